// The stored data, and the rules that every change to it has to pass.
part state_caps, state_terms

import server/private_rows { Private }
import server/saved_state { Tx }
import server/store
import ./contest { Certified, Contest }
import ./meet { CapKind, Caps, Format, Meet, Name, PlacePoints, PointsTable }
import ./race { Entrant, Race, Time }

// A person has one role in a meet at a time, so nobody certifies results while they coach in it.
pub type Role = host | referee | coach(team: Text)

pub table Role.title(self) -> Str {
  :host     => "host"
  :referee  => "referee"
  :coach(_) => "coach"
}

pub data RoleIndexes { member: store.Index<Text>, host: store.Index<Text> }

pub RoleIndexes is store.Indexes<(Text, Text), Role> {
  fn add_keys(edit self, key: (Text, Text), role: Role) {
    @member.add(key.1)
    if role is :host { @host.add(key.1) }
  }
}

pub data Team { name: Name }
pub data Swimmer { team: Text, name: Name }
pub data SwimmerIndexes { team: store.Index<(Text, Text)> }

pub SwimmerIndexes is store.Indexes<(Text, Text), Private<Swimmer>> {
  fn add_keys(edit self, key: (Text, Text), stored: Private<Swimmer>) {
    team = stored.read_for_index(@team).team
    @team.add((key.0, team))
  }
}

// An event takes entries or squads until it's seeded, which gives it a contest.
pub data Event {
  name: Name,
  format: Format = :prelims_final,
  own_points: PointsTable? = none,
  contest: Contest? = none,
}

pub fn Event.points(self, settings: Meet) -> PointsTable { @own_points else settings.points }

// The ids of the meet, the event, the team and the swimmer.
pub type EntryKey = (Text, Text, Text, Text)

pub data Entry { best_time: Time? }
pub data EntryIndexes { team: store.Index<(Text, Text)>, swimmer: store.Index<(Text, Text)> }

pub EntryIndexes is store.Indexes<EntryKey, Private<Entry>> {
  fn add_keys(edit self, key: EntryKey, _entry: Private<Entry>) {
    // The route and the rule on caps both count with these, so a slip here would fool both.
    claim every team: (Text, Text) {
      @team.has(team) == ((old @team).has(team) or team == (key.0, key.2))
    }

    claim every swimmer: (Text, Text) {
      @swimmer.has(swimmer) == ((old @swimmer).has(swimmer) or swimmer == (key.0, key.3))
    }

    (meet_id, _, team_id, swimmer_id) = key
    @team.add((meet_id, team_id))
    @swimmer.add((meet_id, swimmer_id))
  }
}

// The ids of the meet, the event and the squad.
pub type SquadKey = (Text, Text, Text)

pub const legs_in_relay = 4

// Swimmers' ids, in the order that they swim.
pub type Legs = List<Text>
  where it.size <= legs_in_relay and every j in 0..it.size {
    every i in 0..j { it[i] != it[j] }
  }, "can have four swimmers at most, each once"

pub data Squad { team: Text, name: Name, legs: Legs, best_time: Time? }

// Each key is a meet's id, then for some an event's, and then a team's or a swimmer's.
pub data SquadIndexes {
  team: store.Index<(Text, Text)>,
  team_in_event: store.Index<(Text, Text, Text)>,
  swimmer: store.Index<(Text, Text)>,
  swimmer_in_event: store.Index<(Text, Text, Text)>,
}

pub SquadIndexes is store.Indexes<SquadKey, Private<Squad>> {
  fn add_keys(edit self, key: SquadKey, stored: Private<Squad>) {
    // As with entries, the routes and the rules both count with these.
    spec listed = stored.read_for_index(old @team)
    claim every team: (Text, Text) {
      @team.has(team) == ((old @team).has(team) or team == (key.0, listed.team))
    }

    claim every team: (Text, Text, Text) {
      @team_in_event.has(team)
        == ((old @team_in_event).has(team) or team == (key.0, key.1, listed.team))
    }

    claim every swimmer: (Text, Text) {
      @swimmer.has(swimmer)
        == ((old @swimmer).has(swimmer) or (swimmer.0 == key.0 and listed.legs.has(swimmer.1)))
    }

    claim every leg: (Text, Text, Text) {
      @swimmer_in_event.has(leg)
        == ((old @swimmer_in_event).has(leg)
          or ((leg.0, leg.1) == (key.0, key.1) and listed.legs.has(leg.2)))
    }

    (meet_id, event_id, _) = key
    squad = stored.read_for_index(@team)
    @team.add((meet_id, squad.team))
    @team_in_event.add((meet_id, event_id, squad.team))
    for swimmer_id in squad.legs {
      @swimmer.add((meet_id, swimmer_id))
      @swimmer_in_event.add((meet_id, event_id, swimmer_id))
    }
  }
}

// Every key begins with a meet's id, and that id is the owner of each `Private` row.
pub type State {
  pub meets: store.Table<Text, Private<Meet>> = store.Table(),

  // By meet and member.
  pub roles: store.Table<(Text, Text), Role, store.InMemory, RoleIndexes> = store.Table(),

  // By meet and id.
  pub teams: store.Table<(Text, Text), Private<Team>> = store.Table(),
  pub swimmers: store.Table<(Text, Text), Private<Swimmer>, store.InMemory, SwimmerIndexes> =
    store.Table(),
  pub events: store.Table<(Text, Text), Private<Event>> = store.Table(),

  pub entries: store.Table<EntryKey, Private<Entry>, store.InMemory, EntryIndexes> = store.Table(),
  pub squads: store.Table<SquadKey, Private<Squad>, store.InMemory, SquadIndexes> = store.Table(),
}

pub State is store.Tables

pub const database = saved_state.Database<State>.new()

pub fn State.role(self, meet_id: Str, member_id: Str) -> Role? {
  claim result == @roles.row((meet_id, member_id))

  @roles.get((meet_id, member_id))
}

pub State is saved_state.Stored {
  keeps_members = true

  fn rules(before: State, after: State, edit tx: Tx) {
    // A new table won't compile until it's listed here.
    State { meets, roles, teams, swimmers, events, entries, squads } = after

    owned_by_meet = meets.all_changes(before.meets, (id, _, now) => is_owned_by(now, id))
      and teams.all_changes(before.teams, (key, _, now) => is_owned_by(now, key.0))
      and swimmers.all_changes(before.swimmers, (key, _, now) => is_owned_by(now, key.0))
      and events.all_changes(before.events, (key, _, now) => is_owned_by(now, key.0))
      and entries.all_changes(before.entries, (key, _, now) => is_owned_by(now, key.0))
      and squads.all_changes(before.squads, (key, _, now) => is_owned_by(now, key.0))

    kept_owners = tx.keeps_rule("a row is owned by the meet in its key", owned_by_meet)
    proved require kept_owners

    host_changes_caps = meets.all_changes(before.meets, (meet_id, was, now) => {
      (earlier, later) = (contents(was else return true), contents(now else return false))
      before.role(meet_id, tx.user_id) == :host and later == Meet { ..earlier, caps: later.caps }
    })

    kept_settings =
      tx.keeps_rule("only a meet's caps change, and only by its host", host_changes_caps)
    proved require kept_settings

    caps_change_alone = meets.all_old_rows(before.meets, _ => false)
      or (events.all_changes(before.events, (_, _, _) => false)
        and entries.all_changes(before.entries, (_, _, _) => false)
        and squads.all_changes(before.squads, (_, _, _) => false))

    kept_alone = tx.keeps_rule("new caps change no event, entry or squad", caps_change_alone)
    proved require kept_alone

    new_caps_fit = meets.all_changes(before.meets, (meet_id, was, now) => {
      (earlier, later) = (contents(was else return true), contents(now else return true))
      after.first_too_low(meet_id, earlier.caps, later.caps) is none
    })

    kept_new_caps = tx.keeps_rule("new caps leave nobody over them", new_caps_fit)
    proved require kept_new_caps

    points_fall = meets.all_changes(before.meets, (_, was, now) => {
      was is not none or meet.never_rises(contents(now else return true).points)
    })

    kept_points = tx.keeps_rule("a new meet's points never rise", points_fall)
    proved require kept_points

    own_points_fall = events.all_changes(before.events, (_, was, now) => {
      was is not none or meet.never_rises(contents(now else return true).own_points else [])
    })

    kept_own_points = tx.keeps_rule("an event's own points never rise", own_points_fall)
    proved require kept_own_points

    names_print = meets.all_new_values(before.meets, row => contents(row).name, meet.is_printable)
      and teams.all_new_values(before.teams, row => contents(row).name, meet.is_printable)
      and swimmers.all_new_values(before.swimmers, row => contents(row).name, meet.is_printable)
      and events.all_new_values(before.events, row => contents(row).name, meet.is_printable)
      and squads.all_new_values(before.squads, row => contents(row).name, meet.is_printable)

    kept_names = tx.keeps_rule("a new name has no control characters", names_print)
    proved require kept_names

    host_gives_roles = roles.all_changes(before.roles, ((meet_id, member_id), _, new_role) => {
      is_own = member_id == tx.user_id
      before.role(meet_id, tx.user_id) == :host
        or (is_own and new_role is none)
        or (is_own and new_role == :host and not before.meets.has(meet_id))
    })

    kept_roles = tx.keeps_rule("only a meet's host gives out its roles", host_gives_roles)
    proved require kept_roles

    host_stays = roles.all_changes(before.roles, ((meet_id, _), was, now) => {
      was != :host and (now != :host or not before.meets.has(meet_id))
    })

    kept_host = tx.keeps_rule("a meet keeps the host who made it, and has no other", host_stays)
    proved require kept_host

    host_adds_teams = teams.all_changes(before.teams, ((meet_id, _), was, _) => {
      was is none and before.role(meet_id, tx.user_id) == :host
    })

    kept_teams = tx.keeps_rule("only the host adds a team, and it stays", host_adds_teams)
    proved require kept_teams

    coach_adds_swimmers = swimmers.all_changes(before.swimmers, ((meet_id, _), was, now) => {
      was is none
        and now is some(added)
        and before.role(meet_id, tx.user_id) == :coach(contents(added).team)
    })

    kept_swimmers =
      tx.keeps_rule("only a team's coach adds its swimmers, and they stay", coach_adds_swimmers)
    proved require kept_swimmers

    host_adds_events = events.all_changes(before.events, ((meet_id, _), was, now) => {
      earlier = was else return before.role(meet_id, tx.user_id) == :host
      now is some(later) and has_same_settings(contents(earlier), contents(later))
    })

    kept_events = tx.keeps_rule("only the host adds an event, and it stays", host_adds_events)
    proved require kept_events

    referee_runs_races = events.all_changes(before.events, ((meet_id, _), was, now) => {
      (earlier, later) = (contest_of(was), contest_of(now))
      before.role(meet_id, tx.user_id) == :referee
        or later == earlier
        or is_one_scratch(earlier else return false, later else return false)
    })

    kept_races = tx.keeps_rule("only a referee seeds, records or certifies", referee_runs_races)
    proved require kept_races

    // The rule above lets a coach replace a final that hasn't started, so none may slip back to
    // that.
    stays_started = events.all_changes(before.events, ((meet_id, _), was, now) => {
      earlier = contents(was else return true).contest else return true
      later = contents(now else return true).contest else return true
      not earlier.final_ever_had_result()
        or later.final_ever_had_result()
        or later.current is none
        or (before.role(meet_id, tx.user_id) == :referee and later.scratched != earlier.scratched)
    })

    kept_started = tx.keeps_rule("only a referee's scratch reopens a final", stays_started)
    proved require kept_started

    own_scratches = events.all_changes(before.events, (key, was, now) => {
      earlier = contest_of(was)?.scratched else []
      later = contest_of(now)?.scratched else []
      earlier.all(id => later.has(id))
        and later.all(id => earlier.has(id) or may_scratch(before, key, tx.user_id, id))
    })

    kept_scratches = tx.keeps_rule(
      "only their coach or a referee scratches a swimmer, and for good",
      own_scratches,
    )
    proved require kept_scratches

    stays_seeded = events.all_changes(before.events, (_, was, now) => {
      contest_of(was) is none or contest_of(now) is not none
    })

    kept_seeded = tx.keeps_rule("a seeded event stays seeded", stays_seeded)
    proved require kept_seeded

    certified_is_fixed = events.all_changes(before.events, (_, was, now) => {
      (earlier, later) = (certified_races(was), certified_races(now))
      earlier.size <= later.size and later[..earlier.size] == earlier
    })

    kept_certified = tx.keeps_rule("a certified race never changes", certified_is_fixed)
    proved require kept_certified

    entries_close = entries.all_changes(before.entries, ((meet_id, event_id, _, _), _, _) => {
      events.get((meet_id, event_id)) is some(event) and contents(event).contest is none
    })

    kept_deadline = tx.keeps_rule("entries close when their event is seeded", entries_close)
    proved require kept_deadline

    coach_enters = entries.all_changes(
      before.entries,
      ((meet_id, _, team_id, swimmer_id), _, _) => {
        before.role(meet_id, tx.user_id) == :coach(team_id)
          and before.swimmers.get((meet_id, swimmer_id)) is some(swimmer)
          and contents(swimmer).team == team_id
      },
    )

    kept_entries = tx.keeps_rule("only a swimmer's own coach changes their entries", coach_enters)
    proved require kept_entries

    within_caps = entries.all_changes(
      before.entries,
      ((meet_id, event_id, team_id, swimmer_id), was, _) => {
        was is not none
          or (is_swimmer_within_cap(after, meet_id, swimmer_id)
            and is_team_within_caps(after, meet_id, event_id, team_id))
      },
    )

    kept_caps = tx.keeps_rule("no entry takes a swimmer or a team over a cap", within_caps)
    proved require kept_caps

    fits_format = entries.all_changes(
      before.entries,
      (key, _, _) => not is_relay(after, key.0, key.1),
    ) and squads.all_changes(before.squads, (key, _, _) => is_relay(after, key.0, key.1))

    kept_format = tx.keeps_rule("only a relay has squads, and it has no entries", fits_format)
    proved require kept_format

    coach_lists_squads = squads.all_changes(before.squads, ((meet_id, _, _), was, now) => {
      may_list(before, meet_id, tx.user_id, was) and may_list(before, meet_id, tx.user_id, now)
    })

    kept_squads = tx.keeps_rule("only a team's coach changes its squads", coach_lists_squads)
    proved require kept_squads

    legs_are_own = squads.all_changes(before.squads, ((meet_id, _, _), _, now) => {
      squad = contents(now else return true)
      squad.legs.all(
        id => swimmers.get((meet_id, id)) is some(swimmer) and contents(swimmer).team == squad.team
      )
    })

    kept_own_legs = tx.keeps_rule("nobody holds a leg for another team", legs_are_own)
    proved require kept_own_legs

    one_leg_each = squads.all_changes(before.squads, ((meet_id, event_id, _), was, now) => {
      legs_of(now).all(id => {
        legs_of(was).has(id)
          or squads.count_by(it => it.swimmer_in_event, (meet_id, event_id, id)) <= 1
      })
    })

    kept_one_leg = tx.keeps_rule("nobody holds two legs in one event", one_leg_each)
    proved require kept_one_leg

    squads_close = squads.all_changes(before.squads, ((meet_id, event_id, _), was, now) => {
      if contest_of(events.get((meet_id, event_id))) is none { return true }
      (earlier, later) = (contents(was else return false), contents(now else return false))
      later == Squad { ..earlier, legs: later.legs }
    })

    kept_closed = tx.keeps_rule("once a relay is seeded, only its legs change", squads_close)
    proved require kept_closed

    swum_is_fixed = squads.all_changes(before.squads, ((meet_id, event_id, squad_id), _, _) => {
      races = contest_of(events.get((meet_id, event_id))) else return true
      races.current is some(open) and not open.ever_had_result_for(squad_id)
    })

    kept_swum = tx.keeps_rule("a result or a certified race fixes a squad", swum_is_fixed)
    proved require kept_swum

    squads_within_caps = squads.all_changes(before.squads, ((meet_id, event_id, _), was, now) => {
      team_id = contents(now else return true).team
      was is not none or is_team_within_caps(after, meet_id, event_id, team_id)
    })

    kept_squad_caps = tx.keeps_rule("no squad takes a team over a cap", squads_within_caps)
    proved require kept_squad_caps

    legs_within_caps = squads.all_changes(before.squads, ((meet_id, _, _), was, now) => {
      legs_of(now).all(id => legs_of(was).has(id) or is_swimmer_within_cap(after, meet_id, id))
    })

    kept_leg_caps = tx.keeps_rule("no leg takes a swimmer over their cap", legs_within_caps)
    proved require kept_leg_caps

    guard_quotas(before, after, edit tx)

    // These are only proved, since they would be too slow to test at each write.
    if not tx.skips_proof {
      proved require if before.is_valid() { after.has_entries_on_own_teams() }
      proved require if before.is_valid() { after.has_fair_contests() }
      proved require if before.is_valid() { after.has_full_squads() }
      proved require if before.is_valid() { after.can_score_finals() }
      proved require seeds_the_entries(before, after)
      proved require if before.is_valid() { keeps_the_seeding(before, after) }
      proved require keeps_swum_squads(before, after)
    }
  }
}

fn is_owned_by<T>(row: Private<T>?, meet_id: Str) -> Bool {
  stored = row else return true
  stored.owner == meet_id
}

fn has_same_settings(a: Event, b: Event) -> Bool {
  a.name == b.name and a.format == b.format and a.own_points == b.own_points
}

fn contest_of(event: Private<Event>?) -> Contest? { contents(try event).contest }

// Returns whether a change does just what a scratch has to. The open race keeps its other lanes and
// all its results, unless it's a swim-off that's no longer needed, or a final that hasn't started
// and has lost the entrant. The race that takes its place is then the one that is due.
fn is_one_scratch(earlier: Contest, later: Contest) -> Bool {
  entrant_id = later.scratched.last() else return false
  (some(was), some(now)) = (earlier.current, later.current) else return false
  kept_swims = was.swims.filter(swim => swim.entrant.id != entrant_id or swim.outcome is not none)
  may_be_replaced = match was.round {
    :prelims | :timed_final => false
    :swim_off(_) => now.round is :final
    :final => was.swim_of(entrant_id) is not none and not was.ever_had_result()
  }

  later.scratched == earlier.scratched + [entrant_id]
    and later.contenders == earlier.contenders.filter(each => each.swimmer != entrant_id)
    and later.lanes == earlier.lanes
    and later.certified == earlier.certified
    and (now == Race { ..was, swims: kept_swims }
      or (may_be_replaced
        and now == contest.next_race(later.contenders, later.lanes, later.certified.size)))
}

fn may_scratch(state: State, event: (Text, Text), member_id: Str, id: Str) -> Bool {
  (meet_id, event_id) = event
  team_id = match state.squads.get((meet_id, event_id, id)) {
    some(squad) => contents(squad).team
    none => contents(state.swimmers.get((meet_id, id)) else return false).team
  }

  role = state.role(meet_id, member_id)
  role == :referee or role == :coach(team_id)
}

fn certified_races(event: Private<Event>?) -> List<Certified> {
  contest_of(event)?.certified else []
}

fn is_relay(state: State, meet_id: Str, event_id: Str) -> Bool {
  state.events.get((meet_id, event_id)) is some(event) and contents(event).format is :relay
}

fn may_list(state: State, meet_id: Str, member_id: Str, squad: Private<Squad>?) -> Bool {
  state.role(meet_id, member_id) == :coach(contents(squad else return true).team)
}

fn legs_of(squad: Private<Squad>?) -> Legs { contents(squad else return []).legs }

// This and the next count for themselves, so that a slip in the routes' counts isn't in the rules.
fn is_swimmer_within_cap(state: State, meet_id: Str, swimmer_id: Str) -> Bool {
  caps = contents(state.meets.get(meet_id) else return false).caps
  entries = state.entries.count_by(it => it.swimmer, (meet_id, swimmer_id))
  legs = state.squads.count_by(it => it.swimmer, (meet_id, swimmer_id))
  entries + legs <= caps.events_per_swimmer
}

fn is_team_within_caps(state: State, meet_id: Str, event_id: Str, team_id: Str) -> Bool {
  caps = contents(state.meets.get(meet_id) else return false).caps
  in_meet = state.entries.count_by(it => it.team, (meet_id, team_id))
    + state.squads.count_by(it => it.team, (meet_id, team_id))
  in_event = state.entries.count_under((meet_id, event_id, team_id))
    + state.squads.count_by(it => it.team_in_event, (meet_id, event_id, team_id))
  in_meet <= caps.entries_per_team and in_event <= (caps.entries_per_team_per_event else in_event)
}

// The rules read any meet's rows. main.stet keeps other code from calling this.
fn contents<T>(stored: Private<T>) -> read T {
  stored.read(private_rows.read_as(stored.owner)) else panic("an owner can read their row")
}

// These keep a meet's rows and replies to a size that can be handled whole. An honest request can
// break one, so each has a message.
fn guard_quotas(before: State, after: State, edit tx: Tx) {
  few_meets = after.roles.count_by(it => it.host, tx.user_id) <= 1_000
  tx.guard_rule("meets for a host", few_meets, message: "You can host at most 1,000 meets.")

  few_people = after.roles.all_changes(before.roles, ((meet_id, _), _, _) => {
    after.roles.count_under(meet_id) <= 2_000
  })

  tx.guard_rule("people in a meet", few_people, message: "A meet can have at most 2,000 people.")

  few_teams = after.teams.all_changes(before.teams, ((meet_id, _), _, _) => {
    after.teams.count_under(meet_id) <= 500
  })

  tx.guard_rule("teams in a meet", few_teams, message: "A meet can have at most 500 teams.")

  few_swimmers = after.swimmers.all_changes(before.swimmers, ((meet_id, _), _, now) => {
    team = contents(now else return true).team
    after.swimmers.count_by(it => it.team, (meet_id, team)) <= 1_000
  })

  tx.guard_rule(
    "swimmers on a team",
    few_swimmers,
    message: "A team can have at most 1,000 swimmers.",
  )

  few_events = after.events.all_changes(before.events, ((meet_id, _), _, _) => {
    after.events.count_under(meet_id) <= 500
  })

  tx.guard_rule("events in a meet", few_events, message: "A meet can have at most 500 events.")

  few_entries = after.entries.all_changes(before.entries, ((meet_id, event_id, _, _), _, _) => {
    after.entries.count_under((meet_id, event_id)) <= 1_000
  })

  tx.guard_rule(
    "entries in an event",
    few_entries,
    message: "An event can have at most 1,000 entries.",
  )

  few_squads = after.squads.all_changes(before.squads, ((meet_id, event_id, _), _, _) => {
    after.squads.count_under((meet_id, event_id)) <= 1_000
  })

  tx.guard_rule(
    "squads in an event",
    few_squads,
    message: "An event can have at most 1,000 squads.",
  )

  // An event that was saved with more than this can still finish.
  few_swim_offs = after.events.all_changes(before.events, (_, was, now) => {
    swims = swim_off_swims(now)
    swims <= 2_000 or swims <= swim_off_swims(was)
  })

  tx.guard_rule(
    "swims in an event's swim-offs",
    few_swim_offs,
    message: "An event's swim-offs can have at most 2,000 swims in all.",
  )
}

fn swim_off_swims(event: Private<Event>?) -> Int {
  races = contest_of(event) else return 0
  in_open = if races.current is some(open) { size_if_swim_off(open) } else { 0 }
  in_open + races.certified.sum(done => size_if_swim_off(done.race))
}

fn size_if_swim_off(swum: Race) -> Int {
  if swum.round is :swim_off(_) { swum.swims.size } else { 0 }
}
