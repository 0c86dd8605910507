// The stored data. Every change to it has to pass `State.rules`, whose rules are in rules/, by
// subject.
part state_indexes, state_caps, state_terms
part rules/rows, rules/meets, rules/events, rules/entries, rules/squads, rules/caps, rules/quotas

import server/private_rows { Private }
import server/saved_state { Tx }
import server/store
import ./contest { Certified, Contest }
import ./meet { CapKind, Caps, Format, Meet, Name, PlacePoints, PointsTable }
import ./race { Entrant, Race, Time }

// A person has one role in a meet at a time, so nobody certifies results while they coach in it.
pub type Role = host | referee | coach(team: Text)

pub table Role.title(self) -> Str {
  :host     => "host"
  :referee  => "referee"
  :coach(_) => "coach"
}

pub data Team { name: Name }
pub data Swimmer { team: Text, name: Name }

// An event takes entries or squads until it's seeded, which gives it a contest.
pub data Event {
  name: Name,
  format: Format = :prelims_final,
  own_points: PointsTable? = none,
  contest: Contest? = none,
}

pub fn Event.points(self, settings: Meet) -> PointsTable { @own_points else settings.points }

// The ids of the meet, the event, the team and the swimmer.
pub type EntryKey = (Text, Text, Text, Text)

pub data Entry { best_time: Time? }

// The ids of the meet, the event and the squad.
pub type SquadKey = (Text, Text, Text)

pub const legs_in_relay = 4

// Swimmers' ids, in the order that they swim.
pub type Legs = List<Text>
  where it.size <= legs_in_relay and every j in 0..it.size {
    every i in 0..j { it[i] != it[j] }
  }, "can have four swimmers at most, each once"

pub data Squad { team: Text, name: Name, legs: Legs, best_time: Time? }

// Every key begins with a meet's id, and that id is the owner of each `Private` row.
pub type State {
  pub meets: store.Table<Text, Private<Meet>> = store.Table(),

  // By meet and member.
  pub roles: store.Table<(Text, Text), Role, store.InMemory, RoleIndexes> = store.Table(),

  // By meet and id.
  pub teams: store.Table<(Text, Text), Private<Team>> = store.Table(),
  pub swimmers: store.Table<(Text, Text), Private<Swimmer>, store.InMemory, SwimmerIndexes> =
    store.Table(),
  pub events: store.Table<(Text, Text), Private<Event>> = store.Table(),

  pub entries: store.Table<EntryKey, Private<Entry>, store.InMemory, EntryIndexes> = store.Table(),
  pub squads: store.Table<SquadKey, Private<Squad>, store.InMemory, SquadIndexes> = store.Table(),
}

pub State is store.Tables

pub const database = saved_state.Database<State>.new()

pub fn State.role(self, meet_id: Str, member_id: Str) -> Role? {
  claim result == @roles.row((meet_id, member_id))

  @roles.get((meet_id, member_id))
}

pub State is saved_state.Stored {
  keeps_members = true

  // Each `keep_` function has to be `inline`, so that its rules are proved for every route.
  fn rules(before: State, after: State, edit tx: Tx) {
    keep_row_rules(before, after, edit tx)
    keep_meet_rules(before, after, edit tx)
    keep_event_rules(before, after, edit tx)
    keep_entry_rules(before, after, edit tx)
    keep_squad_rules(before, after, edit tx)
    keep_cap_rules(before, after, edit tx)
    guard_quotas(before, after, edit tx)

    // These are only proved, since they would be too slow to test at each write.
    if not tx.skips_proof {
      proved require if before.is_valid() { after.has_entries_on_own_teams() }
      proved require if before.is_valid() { after.has_fair_contests() }
      proved require if before.is_valid() { after.has_full_squads() }
      proved require if before.is_valid() { after.can_score_finals() }
      proved require seeds_the_entries(before, after)
      proved require if before.is_valid() { keeps_the_seeding(before, after) }
      proved require keeps_swum_squads(before, after)
    }
  }
}

fn contest_of(event: Private<Event>?) -> Contest? { contents(try event).contest }

fn legs_of(squad: Private<Squad>?) -> Legs { contents(squad else return []).legs }

// The rules read any meet's rows. main.stet keeps other code from calling this.
fn contents<T>(stored: Private<T>) -> read T {
  stored.read(private_rows.read_as(stored.owner)) else panic("an owner can read their row")
}
