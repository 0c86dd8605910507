// The stored data. Every change to it has to pass `State.rules`, whose rules are in rules/, by
// subject.
part state_caps, state_terms
part rules/rows, rules/meets, rules/events, rules/entries, rules/squads, rules/caps, rules/quotas

import server/private_rows { Private }
import server/saved_state { Tx }
import server/store
import ./contest { Certified, Contest }
import ./meet { CapKind, Caps, Format, Meet, Name, PlacePoints, PointsTable }
import ./race { Entrant, Race, Time }

// A person has one role in a meet at a time, so nobody certifies results while they coach in it.
pub type Role = host | referee | coach(team: Text)

pub table Role.title(self) -> Str {
  :host     => "host"
  :referee  => "referee"
  :coach(_) => "coach"
}

pub data RoleIndexes { member: store.Index<Text>, host: store.Index<Text> }

pub RoleIndexes is store.Indexes<(Text, Text), Role> {
  fn add_keys(edit self, key: (Text, Text), role: Role) {
    @member.add(key.1)
    if role is :host { @host.add(key.1) }
  }
}

pub data Team { name: Name }
pub data Swimmer { team: Text, name: Name }
pub data SwimmerIndexes { team: store.Index<(Text, Text)> }

pub SwimmerIndexes is store.Indexes<(Text, Text), Private<Swimmer>> {
  fn add_keys(edit self, key: (Text, Text), stored: Private<Swimmer>) {
    team = stored.read_for_index(@team).team
    @team.add((key.0, team))
  }
}

// An event takes entries or squads until it's seeded, which gives it a contest.
pub data Event {
  name: Name,
  format: Format = :prelims_final,
  own_points: PointsTable? = none,
  contest: Contest? = none,
}

pub fn Event.points(self, settings: Meet) -> PointsTable { @own_points else settings.points }

// The ids of the meet, the event, the team and the swimmer.
pub type EntryKey = (Text, Text, Text, Text)

pub data Entry { best_time: Time? }
pub data EntryIndexes { team: store.Index<(Text, Text)>, swimmer: store.Index<(Text, Text)> }

pub EntryIndexes is store.Indexes<EntryKey, Private<Entry>> {
  fn add_keys(edit self, key: EntryKey, _entry: Private<Entry>) {
    // The route and the rule on caps both count with these, so a slip here would fool both.
    claim every team: (Text, Text) {
      @team.has(team) == ((old @team).has(team) or team == (key.0, key.2))
    }

    claim every swimmer: (Text, Text) {
      @swimmer.has(swimmer) == ((old @swimmer).has(swimmer) or swimmer == (key.0, key.3))
    }

    (meet_id, _, team_id, swimmer_id) = key
    @team.add((meet_id, team_id))
    @swimmer.add((meet_id, swimmer_id))
  }
}

// The ids of the meet, the event and the squad.
pub type SquadKey = (Text, Text, Text)

pub const legs_in_relay = 4

// Swimmers' ids, in the order that they swim.
pub type Legs = List<Text>
  where it.size <= legs_in_relay and every j in 0..it.size {
    every i in 0..j { it[i] != it[j] }
  }, "can have four swimmers at most, each once"

pub data Squad { team: Text, name: Name, legs: Legs, best_time: Time? }

// Each key is a meet's id, then for some an event's, and then a team's or a swimmer's.
pub data SquadIndexes {
  team: store.Index<(Text, Text)>,
  team_in_event: store.Index<(Text, Text, Text)>,
  swimmer: store.Index<(Text, Text)>,
  swimmer_in_event: store.Index<(Text, Text, Text)>,
}

pub SquadIndexes is store.Indexes<SquadKey, Private<Squad>> {
  fn add_keys(edit self, key: SquadKey, stored: Private<Squad>) {
    // As with entries, the routes and the rules both count with these.
    spec listed = stored.read_for_index(old @team)
    claim every team: (Text, Text) {
      @team.has(team) == ((old @team).has(team) or team == (key.0, listed.team))
    }

    claim every team: (Text, Text, Text) {
      @team_in_event.has(team)
        == ((old @team_in_event).has(team) or team == (key.0, key.1, listed.team))
    }

    claim every swimmer: (Text, Text) {
      @swimmer.has(swimmer)
        == ((old @swimmer).has(swimmer) or (swimmer.0 == key.0 and listed.legs.has(swimmer.1)))
    }

    claim every leg: (Text, Text, Text) {
      @swimmer_in_event.has(leg)
        == ((old @swimmer_in_event).has(leg)
          or ((leg.0, leg.1) == (key.0, key.1) and listed.legs.has(leg.2)))
    }

    (meet_id, event_id, _) = key
    squad = stored.read_for_index(@team)
    @team.add((meet_id, squad.team))
    @team_in_event.add((meet_id, event_id, squad.team))
    for swimmer_id in squad.legs {
      @swimmer.add((meet_id, swimmer_id))
      @swimmer_in_event.add((meet_id, event_id, swimmer_id))
    }
  }
}

// Every key begins with a meet's id, and that id is the owner of each `Private` row.
pub type State {
  pub meets: store.Table<Text, Private<Meet>> = store.Table(),

  // By meet and member.
  pub roles: store.Table<(Text, Text), Role, store.InMemory, RoleIndexes> = store.Table(),

  // By meet and id.
  pub teams: store.Table<(Text, Text), Private<Team>> = store.Table(),
  pub swimmers: store.Table<(Text, Text), Private<Swimmer>, store.InMemory, SwimmerIndexes> =
    store.Table(),
  pub events: store.Table<(Text, Text), Private<Event>> = store.Table(),

  pub entries: store.Table<EntryKey, Private<Entry>, store.InMemory, EntryIndexes> = store.Table(),
  pub squads: store.Table<SquadKey, Private<Squad>, store.InMemory, SquadIndexes> = store.Table(),
}

pub State is store.Tables

pub const database = saved_state.Database<State>.new()

pub fn State.role(self, meet_id: Str, member_id: Str) -> Role? {
  claim result == @roles.row((meet_id, member_id))

  @roles.get((meet_id, member_id))
}

pub State is saved_state.Stored {
  keeps_members = true

  // Each `keep_` function has to be `inline`, so that its rules are proved for every route.
  fn rules(before: State, after: State, edit tx: Tx) {
    keep_row_rules(before, after, edit tx)
    keep_meet_rules(before, after, edit tx)
    keep_event_rules(before, after, edit tx)
    keep_entry_rules(before, after, edit tx)
    keep_squad_rules(before, after, edit tx)
    keep_cap_rules(before, after, edit tx)
    guard_quotas(before, after, edit tx)

    // These are only proved, since they would be too slow to test at each write.
    if not tx.skips_proof {
      proved require if before.is_valid() { after.has_entries_on_own_teams() }
      proved require if before.is_valid() { after.has_fair_contests() }
      proved require if before.is_valid() { after.has_full_squads() }
      proved require if before.is_valid() { after.can_score_finals() }
      proved require seeds_the_entries(before, after)
      proved require if before.is_valid() { keeps_the_seeding(before, after) }
      proved require keeps_swum_squads(before, after)
    }
  }
}

fn contest_of(event: Private<Event>?) -> Contest? { contents(try event).contest }

fn legs_of(squad: Private<Squad>?) -> Legs { contents(squad else return []).legs }

// The rules read any meet's rows. main.stet keeps other code from calling this.
fn contents<T>(stored: Private<T>) -> read T {
  stored.read(private_rows.read_as(stored.owner)) else panic("an owner can read their row")
}
