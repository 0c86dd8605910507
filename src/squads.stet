// The routes by which coaches enter their squads in relays.
import error
import json { Json }
import server/http { Created, Reply, Request, Response, SignedIn }
import server/private_rows { Private }
import server/verbs { Verbs }
import ./access { Viewer }
import ./checks { check_name, require_room, require_unseeded }
import ./contest { Contest }
import ./event_view { LegView }
import ./meet { Name }
import ./race { Time }
import ./state { Counted, database, Event, Legs, Squad, State }

pub fn add_routes(edit router: http.Router<Text>) {
  router.write("POST /meets/:meet/events/:event/squads", add)
  router.write("PUT /meets/:meet/events/:event/squads/:squad", change)
  router.write("DELETE /meets/:meet/events/:event/squads/:squad", withdraw)
  router.read("GET /meets/:meet/events/:event/squads", list)
}

data NewSquad is Json { name: Name, legs: Legs, best_time: Time? }

fn NewSquad.of_team(self, team: Str) -> Squad {
  Squad { team, name: @name, legs: @legs, best_time: @best_time }
}

data SquadView { id: Text, team: Text, name: Text, legs: List<LegView>, best_time: Time? }
SquadView is Json { writes_null = true }

data SquadsView is Json { squads: List<SquadView> }

fn squad_view(state: State, viewer: Viewer, id: Str, squad: Squad) -> SquadView {
  legs = event_view.leg_views(state, viewer, squad)
  SquadView { id, team: squad.team, name: squad.name, legs, best_time: squad.best_time }
}

fn relay(state: State, viewer: Viewer, event_id: Str) -> Event {
  event = viewer.event(state, event_id)
  if event.format is not :relay {
    fail error.conflict("Only a relay takes squads.", code: "wrong_format")
  }

  event
}

// Refuses legs that the viewer can't give a squad. Those that it has now are already counted.
fn check_legs(state: State, viewer: Viewer, event_id: Str, legs: Legs, listed: Legs) {
  for id in legs { viewer.require_coach_of(viewer.swimmer(state, id).team) }

  meet_id = viewer.meet_id()
  joining = legs.filter(id => not listed.has(id))
  if joining.any(
    id => state.squads.count_by(it => it.swimmer_in_event, (meet_id, event_id, id)) > 0
  ) {
    fail error.conflict("One of those swimmers is in another squad.", code: "in_another_squad")
  }

  require_room(state, viewer, joining.map(id => Counted.swimmer(id)))
}

fn add(caller: SignedIn<Text>, request: Request, meet: Str, event: Str, new: NewSquad) -> Response {
  database.write(request, caller, (state, tx) => {
    viewer = access.writer_for(state, tx, meet)
    team = viewer.coached_team()
    check_name(new.name)
    require_unseeded(relay(state, viewer, event))
    check_legs(state, viewer, event, new.legs, listed: [])
    require_room(state, viewer, [:team(team), :team_in_event(team, event)])
    (id, squad) = (tx.new_id(), new.of_team(team))
    state.squads.insert((meet, event, id), Private(meet, squad))
    Created(squad_view(state, viewer, id, squad)).respond()
  })
}

// Returns a relay and one of its squads, if the viewer coaches that squad's team.
fn own_squad(state: State, viewer: Viewer, event_id: Str, id: Str) -> (Event, Squad) {
  _ = viewer.coached_team()
  event = relay(state, viewer, event_id)
  squad = error.found(viewer.find_squad(state, event_id, id))
  viewer.require_coach_of(squad.team)
  (event, squad)
}

// Coaches settle legs at the poolside, so those can change until the squad has swum.
fn check_late_change(races: Contest, id: Str, earlier: Squad, later: Squad) {
  claim if succeeds and races.follows_results() { not races.has_time_now(id) }
  claim if succeeds { not races.is_over_or_ever_had_result_for(id) }

  open = races.current else fail error.conflict(
    "That race is certified, so its squads can't change.",
    code: "certified",
  )
  if open.ever_had_result_for(id) {
    fail error.conflict("That squad has had a result, so it can't change.", code: "has_result")
  }

  if later.name != earlier.name or later.best_time != earlier.best_time {
    fail error.conflict("That relay is seeded, so only a squad's legs can change.", code: "seeded")
  }
}

fn change(
  caller: SignedIn<Text>,
  request: Request,
  meet: Str,
  event: Str,
  squad: Str,
  new: NewSquad,
) -> Response {
  database.write(request, caller, (state, tx) => {
    viewer = access.writer_for(state, tx, meet)
    (row, earlier) = own_squad(state, viewer, event, squad)
    later = new.of_team(earlier.team)
    if later.name != earlier.name { check_name(later.name) }
    if row.contest is some(races) { check_late_change(races, squad, earlier, later) }
    check_legs(state, viewer, event, later.legs, listed: earlier.legs)
    state.squads.put((meet, event, squad), Private(meet, later))
    http.json_of(200, squad_view(state, viewer, squad, later))
  })
}

fn withdraw(
  caller: SignedIn<Text>,
  request: Request,
  meet: Str,
  event: Str,
  squad: Str,
) -> Response {
  database.write(request, caller, (state, tx) => {
    (row, _) = own_squad(state, access.writer_for(state, tx, meet), event, squad)
    require_unseeded(row)
    state.squads.remove((meet, event, squad))
    http.empty(204)
  })
}

// Squads' ids are in the order that they were entered.
fn list(caller: SignedIn<Text>, request: Request, meet: Str, event: Str) -> SquadsView {
  database.read(request, state => {
    viewer = access.viewer_for(state, caller, meet)
    _ = viewer.event(state, event)
    rows = state.squads.all().under((meet, event)).to_list()
    squads = rows.map(((key, squad)) => squad_view(state, viewer, key.2, viewer.open(squad)))
    SquadsView { squads }
  })
}
