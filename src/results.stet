// The routes that run an event's races.
import error
import json { Json }
import server/http { Request, Response, SignedIn }
import server/private_rows { Private }
import server/verbs { Verbs }
import ./access { Viewer }
import ./contest { Contest, Refusal, Scratcher }
import ./event_view { Status }
import ./meet { Format }
import ./race { Entrant, Outcome, Time }
import ./state { are_squads_of, are_swimmers_of, database, is_start_of, legs_in_relay, State }

// In these paths, `:swimmer` is an entrant's id, so in a relay it's a squad's. It keeps that name
// because the log shows it, and a handler's parameter has to match.
pub fn add_routes(edit router: http.Router<Text>) {
  router.write("POST /meets/:meet/events/:event/seed", seed)
  router.write("PUT /meets/:meet/events/:event/races/:race/results/:swimmer", record)
  router.write("DELETE /meets/:meet/events/:event/races/:race/results/:swimmer", clear)
  router.write("POST /meets/:meet/events/:event/races/:race/certify", certify)
  router.write("POST /meets/:meet/events/:event/entries/:swimmer/scratch", scratch)
}

fn seed(caller: SignedIn<Text>, request: Request, meet: Str, event: Str) -> Response {
  database.write(request, caller, (state, tx) => {
    viewer = access.writer_for(state, tx, meet)
    viewer.require_referee()
    var row = viewer.event(state, event)
    if row.contest is not none {
      fail error.conflict("That event is already seeded.", code: "seeded")
    }

    row.contest = new_contest(state, viewer, event, row.format)
    state.events.put((meet, event), Private(meet, row))
    http.json_of(200, event_view.of(state, viewer, event))
  }) catch failure {
    answer_repeat(failure, caller, request, meet, event)
  }
}

fn new_contest(state: State, viewer: Viewer, event_id: Str, format: Format) -> Contest {
  claim if succeeds {
    is_start_of(
      state.entries.contents(),
      state.squads.contents(),
      (viewer.meet_id(), event_id),
      format,
      result,
    )
  }

  entrants = if format is :relay {
    squads_of(state, viewer, event_id)
  } else {
    swimmers_of(state, viewer, event_id)
  }

  if entrants.is_empty() {
    fail error.conflict("Nobody has entered that event.", code: "no_entries")
  }

  Contest(entrants, viewer.meet(state).lanes, format)
}

// Swimmers' ids are in the order that they were added, which settles equal best times.
fn swimmers_of(state: State, viewer: Viewer, event_id: Str) -> List<Entrant> {
  claim if state.has_entries_on_own_teams() { result.all_distinct(entrant => entrant.id) }
  claim are_swimmers_of(state.entries.contents(), (viewer.meet_id(), event_id), result)
  claim every i in 1..result.size { result[i - 1].id <= result[i].id }

  rows = state.entries.all().under((viewer.meet_id(), event_id)).to_list()
  entrants = rows.map((((_, _, team, swimmer), entry)) => {
    Entrant { id: swimmer, team, seed_time: viewer.open(entry).best_time }
  })

  prove every (key, _) in rows { key.0 == viewer.meet_id() and key.1 == event_id }
  prove every (key, _) in rows { state.entries.row(key) is not none }
  prove rows.all_distinct(row => row.0)
  prove if state.has_entries_on_own_teams() { rows.all_distinct(row => row.0.3) }
  prove if state.has_entries_on_own_teams() { entrants.all_distinct(entrant => entrant.id) }
  entrants.sorted_by(entrant => entrant.id[..])
}

// Squads' ids are in the order that they were entered, which settles equal best times.
fn squads_of(state: State, viewer: Viewer, event_id: Str) -> List<Entrant> {
  claim result.all_distinct(entrant => entrant.id)
  claim are_squads_of(state.squads.contents(), (viewer.meet_id(), event_id), result)

  rows = state.squads.all().under((viewer.meet_id(), event_id)).to_list()
  rows.map((((_, _, id), stored)) => {
    squad = viewer.open(stored)
    Entrant { id, team: squad.team, seed_time: squad.best_time }
  })
}

data NewResult is Json { status: Status = :finished, time: Time? }

fn NewResult.outcome(self) -> Outcome {
  match (@status, @time) {
    (:finished, some(time)) => :finished(time)
    (:disqualified, none) => :disqualified
    (:no_show, none) => :no_show
    else => fail error.bad_request("Send a time if the swimmer finished, and otherwise none.")
  }
}

fn is_short_squad(state: State, viewer: Viewer, event_id: Str, entrant_id: Str) -> Bool {
  viewer.find_squad(state, event_id, entrant_id) is some(squad) and squad.legs.size < legs_in_relay
}

// Refuses a time for a squad that's short of legs. A wrong race or lane has its own refusal, which
// comes first, so this leaves those to `Contest.record`.
fn check_legs_for_time(
  state: State,
  viewer: Viewer,
  event_id: Str,
  race_name: Str,
  entrant_id: Str,
) {
  if is_short_squad(state, viewer, event_id, entrant_id)
      and viewer.event(state, event_id).contest is some(races)
      and races.has_open_lane(race_name, entrant_id) {
    fail error.conflict("A squad needs four legs to have a time.", code: "legs_missing")
  }
}

fn record(
  caller: SignedIn<Text>,
  request: Request,
  meet: Str,
  event: Str,
  race: Str,
  swimmer: Str,
  new: NewResult,
) -> Response {
  (entrant_id, outcome) = (swimmer, new.outcome())
  database.write(request, caller, (state, tx) => {
    viewer = access.writer_for(state, tx, meet)
    viewer.require_referee()
    if outcome is :finished(_) { check_legs_for_time(state, viewer, event, race, entrant_id) }
    change_contest(edit state, viewer, event, races => races.record(race, entrant_id, outcome))
    http.empty(204)
  })
}

fn clear(
  caller: SignedIn<Text>,
  request: Request,
  meet: Str,
  event: Str,
  race: Str,
  swimmer: Str,
) -> Response {
  entrant_id = swimmer
  database.write(request, caller, (state, tx) => {
    viewer = access.writer_for(state, tx, meet)
    viewer.require_referee()

    // A squad can't change while it has a result, so it has the legs that it had then.
    may_have_swum = not is_short_squad(state, viewer, event, entrant_id)
    change_contest(edit state, viewer, event, races => races.clear(race, entrant_id, may_have_swum))
    http.empty(204)
  })
}

fn certify(caller: SignedIn<Text>, request: Request, meet: Str, event: Str, race: Str) -> Response {
  database.write(request, caller, (state, tx) => {
    viewer = access.writer_for(state, tx, meet)
    viewer.require_referee()
    points = viewer.event(state, event).points(viewer.meet(state))
    change_contest(edit state, viewer, event, races => {
      races.certify(race, tx.user_id, tx.now, points)
    })

    http.json_of(200, event_view.of(state, viewer, event))
  }) catch failure {
    answer_repeat(failure, caller, request, meet, event)
  }
}

// Refuses a scratch unless `id` is a squad or a swimmer in the event, whom the viewer may scratch.
fn check_scratch(state: State, viewer: Viewer, event_id: Str, id: Str) -> Scratcher {
  if viewer.find_squad(state, event_id, id) is some(squad) {
    return viewer.require_referee_or_coach_of(squad.team)
  }

  team = viewer.swimmer(state, id).team
  by = viewer.require_referee_or_coach_of(team)
  if not state.entries.has((viewer.meet_id(), event_id, team, id)) { fail error.not_found() }
  by
}

fn scratch(
  caller: SignedIn<Text>,
  request: Request,
  meet: Str,
  event: Str,
  swimmer: Str,
) -> Response {
  entrant_id = swimmer
  database.write(request, caller, (state, tx) => {
    viewer = access.writer_for(state, tx, meet)
    by = check_scratch(state, viewer, event, entrant_id)
    change_contest(edit state, viewer, event, races => races.scratch(entrant_id, by))
    http.json_of(200, event_view.of(state, viewer, event))
  }) catch failure {
    answer_repeat(failure, caller, request, meet, event)
  }
}

// Most events are too large for their replies to be kept, so a repeat gets the event as it is now.
fn answer_repeat(
  failure: error.Error,
  caller: SignedIn<Text>,
  request: Request,
  meet: Str,
  event: Str,
) -> Response {
  if failure.client_code() != "already_done" { fail failure }
  shown = database.read(request, state => {
    event_view.of(state, access.viewer_for(state, caller, meet), event)
  })

  http.json_of(200, shown)
}

fn change_contest(
  edit state: State,
  viewer: Viewer,
  event_id: Str,
  change: fn(edit Contest) fails Refusal,
) {
  var event = viewer.event(state, event_id)
  edit races =
    event.contest else fail error.conflict("That event isn't seeded yet.", code: "not_seeded")
  change(edit races) catch refusal { fail explain(refusal) }
  state.events.put((viewer.meet_id(), event_id), Private(viewer.meet_id(), event))
}

// These messages say "swimmer" of a squad too. They're part of the replies, so they stay.
fn explain(refusal: Refusal) -> error.Error {
  code: error.Sentence = "{refusal}"
  match refusal {
    :no_such_race => error.new(404, "That event has no such race.", code)
    :not_in_race => error.new(404, "That swimmer has no lane in that race.", code)
    :certified => error.conflict("That race is certified, so it can't change.", code)
    :missing_results => error.conflict("Every swimmer in the race needs a result first.", code)
    :already_scratched => error.conflict("That swimmer has already scratched.", code)
    :final_started => error.conflict("The final has had a result, so its lanes are fixed.", code)
    :tie_too_large => error.conflict("More than twelve are tied for a place that scores.", code)
  }
}
