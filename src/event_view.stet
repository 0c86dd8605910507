// How an event is shown: its heat sheets, its results and who has qualified.
import format
import json { Json }
import ./access { Viewer }
import ./contest { Certified }
import ./meet { Format, PointsTable }
import ./qualifying { Contender }
import ./race { Race, Swim, Time }
import ./scoring { Points }
import ./state { Event, Squad, State }

pub type Stage = entries | prelims | swim_off | final | complete

pub fn stage(event: Event) -> Stage {
  races = event.contest else return :entries
  match races.current?.round {
    some(:prelims) => :prelims
    some(:swim_off(_)) => :swim_off
    some(:final) | some(:timed_final) => :final
    none => :complete
  }
}

pub type Status = finished | disqualified | no_show

pub data LegView { swimmer: Text, name: Text }

pub fn leg_views(state: State, viewer: Viewer, squad: Squad) -> List<LegView> {
  squad.legs.map(swimmer => LegView { swimmer, name: viewer.swimmer(state, swimmer).name })
}

// This has `swimmer`, or else `squad` and `legs`.
pub data EntrantView {
  swimmer: Text? = none,
  squad: Text? = none,
  name: Text,
  legs: List<LegView>? = none,
}

fn entrant_view(state: State, viewer: Viewer, event_id: Str, id: Str) -> EntrantView {
  match viewer.find_squad(state, event_id, id) {
    some(squad) => EntrantView {
      squad: id,
      name: squad.name,
      legs: leg_views(state, viewer, squad),
    }
    none => EntrantView { swimmer: id, name: viewer.swimmer(state, id).name }
  }
}

pub data SwimView {
  heat: Int,
  lane: Int,
  entrant: format.Flat<EntrantView>,
  team: Text,
  seed_time: Time?,
  status: Status?,
  time: Time?,
  place: Int? = none,
  points: Points? = none,
  exact_points: Text? = none,
}

pub data RaceView {
  name: Text,
  certified_by: Text? = none,
  certified_at: Moment? = none,
  swims: List<SwimView>,
}

pub data ContenderView { swimmer: Text, name: Text, team: Text, time: Time }

pub data EventView is Json {
  id: Text,
  name: Text,
  format: Format,
  points: PointsTable,
  stage: Stage,
  races: List<RaceView> = [],
  finalists: List<ContenderView> = [],
  tied: List<ContenderView> = [],
  alternates: List<ContenderView> = [],
  scratched: List<EntrantView> = [],
}

pub fn of(state: State, viewer: Viewer, id: Str) -> EventView {
  (event, settings) = (viewer.event(state, id), viewer.meet(state))
  points = event.points(settings)
  var view = EventView { id, name: event.name, format: event.format, points, stage: stage(event) }
  races = event.contest else return view
  view.races = races.certified.map(done => certified_view(state, viewer, id, done, points))
  if races.current is some(open) {
    swims = by_lane(open).map(swim => swim_view(state, viewer, id, swim))
    view.races.push(RaceView { name: open.name(), swims })
  }

  cut = qualifying.cut(races.contenders, races.lanes)
  alternates = cut.alternates(races.lanes, settings.alternates)
  view.finalists = contender_views(state, viewer, cut.finalists)
  view.tied = contender_views(state, viewer, cut.tied)
  view.alternates = contender_views(state, viewer, alternates)
  view.scratched = races.scratched.map(each => entrant_view(state, viewer, id, each))
  view
}

fn contender_views(state: State, viewer: Viewer, contenders: [Contender]) -> List<ContenderView> {
  contenders.map(each => ContenderView {
    swimmer: each.swimmer,
    name: viewer.swimmer(state, each.swimmer).name,
    team: each.team,
    time: each.time,
  })
}

fn by_lane(shown: Race) -> List<Swim> { shown.swims.sorted_by(swim => (swim.heat, swim.lane)) }

// Only certified results have places, and only a certified final has points.
fn certified_view(
  state: State,
  viewer: Viewer,
  event_id: Str,
  done: Certified,
  points: PointsTable,
) -> RaceView {
  shown = Race { ..done.race, swims: by_lane(done.race) }
  var swims = shown.swims.map(swim => {
    var view = swim_view(state, viewer, event_id, swim)
    if swim.time() is not none { view.place = 1 + shown.beaten_by(swim) }
    view
  })

  if shown.round.is_scored() {
    for i, parts in scoring.shares(shown, points) {
      swims[i].points = scoring.rounded(parts)
      swims[i].exact_points = scoring.exact(parts)
    }
  }

  RaceView { name: done.race.name(), certified_by: done.referee, certified_at: done.at, swims }
}

fn swim_view(state: State, viewer: Viewer, event_id: Str, swim: Swim) -> SwimView {
  SwimView {
    heat: swim.heat,
    lane: swim.lane,
    entrant: format.Flat(entrant_view(state, viewer, event_id, swim.entrant.id)),
    team: swim.entrant.team,
    seed_time: swim.entrant.seed_time,
    status: swim.outcome.map(outcome => status_of(outcome)),
    time: swim.time(),
  }
}

table status_of(outcome: race.Outcome) -> Status {
  :finished(_)  => :finished
  :disqualified => :disqualified
  :no_show      => :no_show
}
