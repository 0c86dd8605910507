// These tests break each rule in `State.rules` on purpose. The routes never do, so nothing else
// would notice if a rule were weakened or removed.
import ./meet { Caps }
import ./race { Entrant }

const gala = Meet {
  name: "Gala",
  lanes: 2,
  points: [5, 3],
  caps: Caps { events_per_swimmer: 2, entries_per_team: 3, entries_per_team_per_event: 2 },
}

fn add_team(edit state: State, id: Str) {
  state.teams.put(("m", id), Private("m", Team { name: "Team" }))
}

fn add_swimmer(edit state: State, team: Str, id: Str) {
  state.swimmers.put(("m", id), Private("m", Swimmer { team, name: "Swimmer" }))
}

fn add_event(edit state: State, id: Str) {
  state.events.put(("m", id), Private("m", Event { name: "Event" }))
}

fn put_contest(edit state: State, id: Str, races: Contest) {
  state.events.put(("m", id), Private("m", Event { name: "Event", contest: races }))
}

fn seeded() -> Contest {
  ann = Entrant { id: "ann", team: "otters", seed_time: none }
  Contest([ann, Entrant { id: "sam", team: "seals", seed_time: none }], 2)
}

fn with_results(time: Time) -> Contest {
  var races = seeded()
  for swimmer in ["ann", "sam"] { races.record("prelims", swimmer, :finished(time)) }
  races
}

fn in_final(time: Time) -> Contest {
  var races = with_results(time)
  races.certify("prelims", "ref", Moment.epoch(), [])
  races
}

fn enter(edit state: State, event: Str, team: Str, swimmer: Str) {
  state.entries.put(("m", event, team, swimmer), Private("m", Entry { best_time: none }))
}

// Returns whether the rules let `user_id` make this edit to a State that has the meet "m".
fn is_allowed(user_id: Str, make_edit: fn(edit State)) -> Bool {
  is_allowed_from(sample_state(), user_id, make_edit)
}

fn sample_state() -> State {
  var before = State {}
  before.meets.insert("m", Private("m", gala))
  before.roles.insert(("m", "host"), :host)
  before.roles.insert(("m", "ref"), :referee)
  add_team(edit before, "otters")
  before.roles.insert(("m", "coach"), :coach("otters"))
  add_swimmer(edit before, "otters", "ann")
  for id in ["cy", "di"] { add_swimmer(edit before, "otters", id) }
  add_swimmer(edit before, "seals", "sam")
  for id in ["free", "back", "fly"] { add_event(edit before, id) }
  enter(edit before, "free", "otters", "ann")
  put_contest(edit before, "medley", seeded())
  put_contest(edit before, "breast", in_final(30.00))
  before
}

fn is_allowed_from(before: State, user_id: Str, make_edit: fn(edit State)) -> Bool {
  var after = copy before, tx = saved_state.fake_tx(user_id, Moment.epoch())
  make_edit(edit after)
  saved_state.run_rules(before, after, edit tx)
  tx.broken_rule is none
}

test "a row is owned by the meet in its key" {
  owner = each("m", "n")
  (team, event) = (Private(owner, Team { name: "Eels" }), Private(owner, Event { name: "Sprint" }))
  swimmer = Private(owner, Swimmer { team: "otters", name: "Bo" })
  entry = Private(owner, Entry { best_time: 30.00 })
  verdicts = [
    is_allowed("host", state => state.teams.put(("m", "eels"), team)),
    is_allowed("host", state => state.events.put(("m", "sprint"), event)),
    is_allowed("coach", state => state.swimmers.put(("m", "bo"), swimmer)),
    is_allowed("coach", state => state.entries.put(("m", "free", "otters", "ann"), entry)),
  ]
  expect verdicts == [owner == "m"; 4]
  expect is_allowed("host", state => state.meets.put("n", Private(owner, gala))) == (owner == "n")
}

test "a meet's settings never change, apart from its caps" {
  expect is_allowed("host", state => state.meets.insert("n", Private("n", gala)))
  changed = [
    Meet { ..gala, name: "Other" },
    Meet { ..gala, lanes: 8 },
    Meet { ..gala, alternates: 3 },
    Meet { ..gala, points: [5] },
  ]
  for settings in changed {
    expect not is_allowed("host", state => state.meets.put("m", Private("m", settings)))
  }

  expect not is_allowed("host", state => state.meets.remove("m"))
}

fn raise_caps(edit state: State, id: Str, settings: Meet = gala) {
  caps = Caps { events_per_swimmer: 9, entries_per_team: 9 }
  state.meets.put(id, Private(id, Meet { ..settings, caps }))
}

test "only a meet's host changes its caps" {
  for user in ["host", "ref", "coach", "outsider"] {
    expect is_allowed(user, state => raise_caps(edit state, "m")) == (user == "host")
  }
}

// The coach and the referee could make each of these edits alone, and each hosts the meet "n".
test "new caps change no event, entry or squad" {
  (user, table_name) = each(("ref", "events"), ("coach", "entries"), ("coach", "squads"))
  var before = with_relays()
  before.meets.insert("n", Private("n", gala))
  before.roles.insert(("n", user), :host)
  for has_new_caps in [false, true] {
    verdict = is_allowed_from(before, user, state => {
      if has_new_caps { raise_caps(edit state, "n") }
      match table_name {
        "events" => put_contest(edit state, "medley", with_results(30.00))
        "entries" => state.entries.remove(("m", "free", "otters", "ann"))
        else => state.squads.remove(("m", "x", "a"))
      }
    })

    expect verdict == not has_new_caps
  }
}

test "a new meet's points never rise" {
  rising = Private("n", Meet { ..gala, points: [3, 5] })
  expect not is_allowed("host", state => state.meets.insert("n", rising))

  // One that's already saved holds nothing up.
  var before = sample_state()
  before.meets.insert("n", rising)
  before.roles.insert(("n", "host"), :host)
  expect is_allowed_from(before, "host", state => raise_caps(edit state, "n", contents(rising)))
  expect is_allowed_from(before, "host", state => state.meets.insert("o", Private("o", gala)))
}

test "an event's own points never rise, and never change" {
  falling = Private("m", Event { name: "Event", own_points: [5, 3] })
  rising = Private("m", Event { name: "Event", own_points: [3, 5] })
  expect is_allowed("host", state => state.events.put(("m", "sprint"), falling))
  expect not is_allowed("host", state => state.events.put(("m", "sprint"), rising))
  expect not is_allowed("host", state => state.events.put(("m", "fly"), falling))
}

test "an event's format never changes" {
  timed = Private("m", Event { name: "Event", format: :timed_final })
  expect is_allowed("host", state => state.events.put(("m", "sprint"), timed))
  expect not is_allowed("host", state => state.events.put(("m", "fly"), timed))
}

test "only a meet's host gives out its roles" {
  expect is_allowed("host", state => state.roles.put(("m", "ann"), :referee))
  expect not is_allowed("ref", state => state.roles.put(("m", "ann"), :referee))
  expect not is_allowed("ann", state => state.roles.put(("m", "ann"), :host))
  expect not is_allowed("ann", state => state.roles.remove(("m", "ref")))
  expect is_allowed("ref", state => state.roles.remove(("m", "ref")))
}

test "a meet keeps the host who made it, and has no other" {
  expect not is_allowed("host", state => state.roles.remove(("m", "host")))
  expect not is_allowed("host", state => state.roles.put(("m", "host"), :referee))
  expect not is_allowed("host", state => state.roles.put(("m", "ann"), :host))
}

test "only the host adds a team, and it stays" {
  renamed = Private("m", Team { name: "Eels" })
  expect not is_allowed("host", state => state.teams.put(("m", "otters"), renamed))
  expect is_allowed("host", state => add_team(edit state, "seals"))
  expect not is_allowed("coach", state => add_team(edit state, "seals"))
  expect not is_allowed("host", state => state.teams.remove(("m", "otters")))
}

test "only a team's coach adds its swimmers, and they stay" {
  expect is_allowed("coach", state => add_swimmer(edit state, "otters", "bo"))
  expect not is_allowed("coach", state => add_swimmer(edit state, "seals", "bo"))
  expect not is_allowed("host", state => add_swimmer(edit state, "otters", "bo"))
  expect not is_allowed("coach", state => add_swimmer(edit state, "seals", "ann"))
  expect not is_allowed("coach", state => state.swimmers.remove(("m", "ann")))
}

test "only the host adds an event, and it stays" {
  expect is_allowed("host", state => add_event(edit state, "sprint"))
  expect not is_allowed("ref", state => add_event(edit state, "sprint"))
  expect not is_allowed("host", state => state.events.remove(("m", "fly")))
  renamed = Private("m", Event { name: "Sprint" })
  for user in ["host", "ref", "outsider"] {
    expect not is_allowed(user, state => state.events.put(("m", "fly"), renamed))
  }
}

test "only a referee seeds, records or certifies" {
  (recorded, certified) = (with_results(30.00), in_final(30.00))
  for user in ["ref", "host", "coach"] {
    expect is_allowed(user, state => put_contest(edit state, "free", seeded())) == (user == "ref")
    expect is_allowed(user, state => put_contest(edit state, "medley", recorded)) == (user == "ref")
    expect is_allowed(user, state => put_contest(edit state, "medley", certified))
      == (user == "ref")
  }
}

fn may_scratch_from_final(user_id: Str, swimmer: Str) -> Bool {
  var races = in_final(30.00)
  races.scratch(swimmer, :coach)
  is_allowed(user_id, state => put_contest(edit state, "breast", races))
}

test "only their coach or a referee scratches a swimmer" {
  expect may_scratch_from_final("coach", "ann") and may_scratch_from_final("ref", "sam")
  expect not may_scratch_from_final("coach", "sam") and not may_scratch_from_final("host", "ann")
}

// Seeds these swimmers in two lanes. With no best times, they're seeded in this order.
fn heats_of(swimmers: Str) -> Contest {
  Contest(
    swimmers.words().map(swimmer => Entrant { id: swimmer, team: "otters", seed_time: none }),
    2,
  )
}

// Certifies preliminaries in which Ann, Cy, Di and Sam swim these times.
fn after_prelims(times: [Time]) -> Contest {
  var races = heats_of("ann cy di sam")
  for i, swimmer in ["ann", "cy", "di", "sam"] {
    races.record("prelims", swimmer, :finished(times[i]))
  }

  races.certify("prelims", "ref", Moment.epoch(), [])
  races
}

fn Contest.with_result(take self, race_name: Str, entrant_id: Str) -> Contest {
  var races = self
  races.record(race_name, entrant_id, :finished(30.00))
  races
}

fn Contest.without(take self, entrant_id: Str) -> Contest {
  var races = self
  races.scratch(entrant_id, :coach)
  races
}

fn may_change(user_id: Str, earlier: Contest, later: Contest) -> Bool {
  var before = sample_state()
  put_contest(edit before, "relay", earlier)
  is_allowed_from(before, user_id, state => put_contest(edit state, "relay", later))
}

test "only a referee wipes a result, or moves or removes a swimmer" {
  prelims = heats_of("ann cy sam")
  for user in ["ref", "host", "coach", "outsider"] {
    expect may_change(user, prelims.with_result("prelims", "sam"), prelims) == (user == "ref")
    expect may_change(user, prelims, heats_of("sam cy ann")) == (user == "ref")
    expect may_change(user, prelims, heats_of("ann cy")) == (user == "ref")
  }
}

test "a coach's scratch from the preliminaries changes nothing else" {
  prelims = heats_of("ann cy sam")
  expect may_change("coach", prelims, prelims.without("ann"))
  expect not may_change("coach", prelims, heats_of("ann sam cy").without("ann"))
  expect not may_change("coach", prelims, heats_of("ann cy").without("ann"))
  for swimmer in ["ann", "sam"] {
    started = prelims.with_result("prelims", swimmer)
    expect may_change("coach", started, started.without("ann"))
    expect not may_change("coach", started, prelims.without("ann"))
    expect not may_change("coach", prelims, started.without("ann"))
  }
}

test "a coach's scratch never seeds a timed final again" {
  entrants =
    ["ann", "cy", "sam"].map(swimmer => Entrant { id: swimmer, team: "otters", seed_time: none })
  final = Contest(entrants, 2, :timed_final)
  expect may_change("coach", final, final.without("ann"))
  expect not may_change("coach", final, Contest(entrants[1..], 2, :timed_final).without("ann"))
}

test "a coach's scratch replaces a swim-off only by ending its tie" {
  three_tied = after_prelims([31.00, 31.00, 30.00, 31.00])
  started = three_tied.with_result("swim-off-1", "sam")
  expect may_change("coach", started, started.without("ann"))
  expect not may_change("coach", started, three_tied.without("ann"))
  expect may_change("coach", started.without("ann"), started.without("ann").without("cy"))
}

test "a coach's scratch replaces a final only if it hasn't started" {
  final = after_prelims([30.00, 32.00, 33.00, 31.00])
  started = final.with_result("final", "sam")
  expect may_change("coach", final, final.without("ann"))
  expect may_change("coach", started, started.without("di"))
  expect not may_change("coach", started, final.without("ann"))
  expect not may_change("coach", started, final.without("di"))
}

test "only a referee's scratch reopens a final" {
  final = after_prelims([30.00, 32.00, 33.00, 31.00])
  started = final.with_result("final", "sam")
  var cleared = copy started
  cleared.clear("final", "sam")
  expect may_change("ref", started, cleared) and not may_change("ref", started, final)
  expect not may_change("ref", cleared, final)
  expect may_change("ref", cleared, final.without("ann"))
  expect may_change("coach", cleared, cleared.without("di"))
  for swimmer in ["ann", "di"] {
    expect not may_change("coach", cleared, final.without(swimmer))
  }
}

test "not even a referee can undo a scratch" {
  prelims = heats_of("ann cy sam")
  expect not may_change("ref", prelims.without("ann"), prelims)
}

test "a seeded event stays seeded" {
  expect not is_allowed("ref", state => add_event(edit state, "medley"))
}

test "a certified race never changes" {
  corrected = in_final(29.00)
  expect not is_allowed("ref", state => put_contest(edit state, "breast", corrected))
  expect not is_allowed("ref", state => put_contest(edit state, "breast", seeded()))
}

test "entries close when their event is seeded" {
  expect not is_allowed("coach", state => enter(edit state, "medley", "otters", "cy"))
}

test "only a swimmer's own coach changes their entries" {
  expect is_allowed("coach", state => enter(edit state, "back", "otters", "ann"))
  expect not is_allowed("ref", state => enter(edit state, "back", "otters", "ann"))
  expect not is_allowed("coach", state => enter(edit state, "back", "seals", "sam"))
  expect not is_allowed("coach", state => enter(edit state, "back", "otters", "sam"))
  expect not is_allowed("host", state => state.entries.remove(("m", "free", "otters", "ann")))
}

// Returns whether the rules let the Otters add these entries to Ann's in the freestyle.
fn may_enter(entries: [(Str, Str)]) -> Bool {
  is_allowed(
    "coach",
    state => for (event, swimmer) in entries { enter(edit state, event, "otters", swimmer) },
  )
}

test "no entry takes a swimmer or a team over a cap" {
  expect may_enter([("back", "ann"), ("free", "cy")])
  expect not may_enter([("back", "ann"), ("fly", "ann")])
  expect not may_enter([("free", "cy"), ("free", "di")])
  expect not may_enter([("back", "ann"), ("free", "cy"), ("fly", "di")])
}

fn put_squad(edit state: State, event: Str, id: Str, legs: Legs, team: Str = "otters") {
  state.squads.put(("m", event, id), Private("m", Squad {
    team,
    name: "Squad",
    legs,
    best_time: none,
  }))
}

// The sample, with the relays "x" and "y". In "x", the Otters' squad "a" has Cy.
fn with_relays() -> State {
  var state = sample_state()
  for id in ["x", "y"] {
    state.events.put(("m", id), Private("m", Event { name: "Event", format: :relay }))
  }

  put_squad(edit state, "x", "a", ["cy"])
  put_squad(edit state, "x", "s", [], "seals")
  state
}

fn coach_may(make_edit: fn(edit State)) -> Bool {
  is_allowed_from(with_relays(), "coach", make_edit)
}

test "a squad is owned by the meet in its key" {
  owner = each("m", "n")
  squad = Private(owner, Squad { team: "otters", name: "Squad", legs: [], best_time: none })
  expect coach_may(state => state.squads.put(("m", "y", "b"), squad)) == (owner == "m")
}

fn squad_named(name: Name, legs: Legs = []) -> Private<Squad> {
  Private("m", Squad { team: "otters", name, legs, best_time: none })
}

test "a new name has no control characters" {
  name: Name = each("Ann Lee", "Ann\nLee")
  swimmer = Private("m", Swimmer { team: "otters", name })
  verdicts = [
    is_allowed("host", state => state.meets.put("n", Private("n", Meet { ..gala, name }))),
    is_allowed("host", state => state.teams.put(("m", "eels"), Private("m", Team { name }))),
    is_allowed("host", state => state.events.put(("m", "sprint"), Private("m", Event { name }))),
    coach_may(state => state.swimmers.put(("m", "bo"), swimmer)),
    coach_may(state => state.squads.put(("m", "y", "b"), squad_named(name))),
    coach_may(state => state.squads.put(("m", "x", "a"), squad_named(name))),
  ]
  expect verdicts == [name == "Ann Lee"; 6]
}

test "a name that's already saved holds nothing up" {
  var before = with_relays()
  settings = Meet { ..gala, name: "A\nB" }
  before.meets.put("m", Private("m", settings))
  before.squads.put(("m", "x", "a"), squad_named("A\nB"))
  with_di = squad_named("A\nB", ["di"])
  expect is_allowed_from(before, "host", state => raise_caps(edit state, "m", settings))
  expect is_allowed_from(before, "coach", state => state.squads.put(("m", "x", "a"), with_di))
}

test "only a relay has squads, and it has no entries" {
  expect not coach_may(state => put_squad(edit state, "back", "b", []))
  expect not coach_may(state => put_squad(edit state, "nothing", "b", []))
  expect not coach_may(state => enter(edit state, "y", "otters", "di"))
}

test "only a team's coach changes its squads" {
  expect coach_may(state => state.squads.remove(("m", "x", "a")))
  expect not coach_may(state => state.squads.remove(("m", "x", "s")))
  expect not coach_may(state => put_squad(edit state, "x", "s", []))
  expect not coach_may(state => put_squad(edit state, "y", "b", [], "seals"))
  expect not is_allowed_from(with_relays(), "ref", state => put_squad(edit state, "x", "a", []))
}

test "nobody holds two legs in one event, or a leg for another team" {
  expect coach_may(state => put_squad(edit state, "y", "b", ["cy", "di"]))
  expect not coach_may(state => put_squad(edit state, "x", "b", ["di", "cy"]))
  expect not coach_may(state => put_squad(edit state, "x", "a", ["cy", "sam"]))
  expect not coach_may(state => put_squad(edit state, "x", "a", ["cy", "nobody"]))
}

// The sample with relays, where "x" has this contest.
fn with_relay_at(races: Contest) -> State {
  var state = with_relays()
  put_relay(edit state, races)
  state
}

fn put_relay(edit state: State, races: Contest) {
  state.events.put(("m", "x"), Private("m", Event {
    name: "Event",
    format: :relay,
    contest: races,
  }))
}

fn seeded_relay() -> Contest {
  a = Entrant { id: "a", team: "otters", seed_time: none }
  Contest([a, Entrant { id: "s", team: "seals", seed_time: none }], 2, :relay)
}

test "only its coach or a referee scratches a squad" {
  before = with_relay_at(seeded_relay())
  for (user, squad) in [("coach", "a"), ("ref", "s"), ("coach", "s"), ("host", "a")] {
    after = seeded_relay().without(squad)
    expect is_allowed_from(before, user, state => put_relay(edit state, after))
      == (user == "ref" or (user, squad) == ("coach", "a"))
  }
}

test "seeding closes new squads and withdrawals, and fixes names and best times" {
  before = with_relay_at(seeded_relay())
  expect not is_allowed_from(before, "coach", state => put_squad(edit state, "x", "b", []))
  expect not is_allowed_from(before, "coach", state => state.squads.remove(("m", "x", "a")))
  squad = Squad { team: "otters", name: "Squad", legs: ["cy"], best_time: none }
  for changed in [Squad { ..squad, name: "Other" }, Squad { ..squad, best_time: 99.00 }] {
    row = Private("m", changed)
    expect not is_allowed_from(before, "coach", state => state.squads.put(("m", "x", "a"), row))
  }
}

fn may_change_legs(races: Contest) -> Bool {
  is_allowed_from(with_relay_at(races), "coach", state => put_squad(edit state, "x", "a", ["di"]))
}

test "a squad's legs can change until it has a result, or its race is certified" {
  rival_swam = seeded_relay().with_result("final", "s")
  expect may_change_legs(rival_swam) and may_change_legs(rival_swam.without("a"))
  expect not may_change_legs(rival_swam.with_result("final", "a"))
  expect not may_change_legs(rival_swam.without("a").swum(gap: 1))
}

test "a squad's legs stay fixed once its result is cleared, unless it was short of them" {
  is_short = each(true, false)
  var races = seeded_relay().with_result("final", "a")
  races.clear("final", "a", may_have_swum: not is_short)
  expect may_change_legs(races) == is_short and may_change_legs(races.without("a")) == is_short
}

test "a coach's scratch can't make a relay forget a result that was cleared" {
  var races = seeded_relay().with_result("final", "a")
  races.clear("final", "a")
  before = with_relay_at(races)
  for (later, is_fair) in [(races.without("a"), true), (seeded_relay().without("a"), false)] {
    expect is_allowed_from(before, "coach", state => put_relay(edit state, later)) == is_fair
  }
}

test "legs and squads count toward the caps" {
  var before = with_relays()
  put_squad(edit before, "y", "b", ["ann"])
  expect is_allowed_from(before, "coach", state => put_squad(edit state, "x", "a", ["di"]))
  expect not is_allowed_from(before, "coach", state => put_squad(edit state, "x", "a", ["ann"]))
  expect not is_allowed_from(before, "coach", state => put_squad(edit state, "x", "c", []))
  expect not is_allowed_from(before, "coach", state => enter(edit state, "back", "otters", "di"))

  before.squads.remove(("m", "x", "a"))
  expect not is_allowed_from(before, "coach", state => enter(edit state, "back", "otters", "ann"))
  before.entries.remove(("m", "free", "otters", "ann"))
  put_squad(edit before, "y", "c", [])
  expect not is_allowed_from(before, "coach", state => put_squad(edit state, "y", "d", []))
}

fn may_set_caps(before: State, caps: Caps) -> Bool {
  row = Private("m", Meet { ..gala, caps })
  is_allowed_from(before, "host", state => state.meets.put("m", row))
}

test "new caps leave nobody over them" {
  var before = with_relays()
  expect may_set_caps(before, Caps {
    events_per_swimmer: 1,
    entries_per_team: 2,
    entries_per_team_per_event: 1,
  })

  put_squad(edit before, "x", "b", ["ann"])
  expect not may_set_caps(before, Caps { ..gala.caps, events_per_swimmer: 1 })
  expect not may_set_caps(before, Caps { ..gala.caps, entries_per_team: 2 })
  expect not may_set_caps(before, Caps { ..gala.caps, entries_per_team_per_event: 1 })
}

// Returns whether the rules let `user_id` add `room` rows, and no more.
fn has_room_for(user_id: Str, room: Int, add_row: fn(edit State, Text)) -> Bool {
  is_allowed(user_id, state => for i in 0..room { add_row(edit state, "new {i}") })
    and not is_allowed(user_id, state => for i in 0..=room { add_row(edit state, "new {i}") })
}

test "each quota can be filled, but not passed" {
  expect has_room_for("ann", 1_000, (state, id) => state.roles.put((id, "ann"), :host))
  expect has_room_for("host", 2_000 - 3, (state, id) => state.roles.put(("m", id), :referee))
  expect has_room_for("host", 500 - 1, (state, id) => add_team(edit state, id))
  expect has_room_for("coach", 1_000 - 3, (state, id) => add_swimmer(edit state, "otters", id))
  expect has_room_for("host", 500 - 5, (state, id) => add_event(edit state, id))
}

// Forty swimmers tie in this many races, so they have as many swim-offs, counting the open one.
fn after_ties(count: Int) -> Contest {
  var races = heats_of(List.filled_by(40, i => "{i}").join(" "))
  for _ in 0..count { races = races.swum(gap: 0) }
  races
}

// Certifies the open race, with `gap` hundredths between each swimmer and the next.
fn Contest.swum(take self, gap: Int) -> Contest {
  var races = self
  open = copy races.current else panic("the event isn't over")
  for i, swim in open.swims {
    races.record(open.name(), swim.entrant.id, :finished(race.Seconds.units(3_000 + i * gap)))
  }

  races.certify(open.name(), "ref", Moment.epoch(), [])
  races
}

test "an event's swim-offs can fill their quota, but not pass it" {
  expect may_change("ref", after_ties(49), after_ties(50))
  expect not may_change("ref", after_ties(50), after_ties(51))
}

test "an event whose swim-offs are at their quota, or already past it, can still finish" {
  tied = after_ties(each(50, 51))
  final = tied.swum(gap: 1)
  expect may_change("ref", tied, final) and may_change("ref", final, final.swum(gap: 1))
}
