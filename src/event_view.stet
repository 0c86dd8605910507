// How an event is shown: its heat sheets and its results.
import json { Json }
import ./access { Viewer }
import ./race { Race, Swim, Time }
import ./state { Event, State }

pub type Stage = entries | prelims

pub fn stage(event: Event) -> Stage {
  if event.contest is none { :entries } else { :prelims }
}

pub type Status = finished | disqualified | no_show

pub data SwimView {
  heat: Int,
  lane: Int,
  swimmer: Text,
  name: Text,
  team: Text,
  seed_time: Time?,
  status: Status?,
  time: Time?,
}

pub data RaceView { name: Text, swims: List<SwimView> }
pub data EventView is Json { id: Text, name: Text, stage: Stage, races: List<RaceView> = [] }

pub fn of(state: State, viewer: Viewer, id: Str) -> EventView {
  event = viewer.event(state, id)
  var view = EventView { id, name: event.name, stage: stage(event) }
  contest = event.contest else return view
  view.races.push(race_view(state, viewer, contest.current))
  view
}

fn race_view(state: State, viewer: Viewer, shown: Race) -> RaceView {
  by_lane = shown.swims.sorted_by(swim => (swim.heat, swim.lane))
  RaceView { name: shown.name(), swims: by_lane.map(swim => swim_view(state, viewer, swim)) }
}

fn swim_view(state: State, viewer: Viewer, swim: Swim) -> SwimView {
  SwimView {
    heat: swim.heat,
    lane: swim.lane,
    swimmer: swim.entrant.swimmer,
    name: viewer.swimmer(state, swim.entrant.swimmer).name,
    team: swim.entrant.team,
    seed_time: swim.entrant.seed_time,
    status: swim.outcome.map(outcome => status_of(outcome)),
    time: swim.time(),
  }
}

table status_of(outcome: race.Outcome) -> Status {
  :finished(_)  => :finished
  :disqualified => :disqualified
  :no_show      => :no_show
}
