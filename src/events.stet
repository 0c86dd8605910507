// The routes for a meet's events.
import json { Json }
import server/http { Created, Reply, Request, Response, SignedIn }
import server/private_rows { Private }
import server/verbs { Verbs }
import ./access
import ./checks { check_name, check_points }
import ./event_view { EventView, Stage }
import ./meet { Format, Meet, Name, PointsTable }
import ./state { database, Event }

pub fn add_routes(edit router: http.Router<Text>) {
  router.write("POST /meets/:meet/events", add)
  router.read("GET /meets/:meet/events", list)
  router.read("GET /meets/:meet/events/:event", show)
}

data NewEvent is Json { name: Name, format: Format = :prelims_final, points: PointsTable? }

data EventSummary is Json {
  id: Text,
  name: Text,
  format: Format,
  points: PointsTable,
  stage: Stage,
}

data EventsView is Json { events: List<EventSummary> }

fn summary(id: Str, event: Event, settings: Meet) -> EventSummary {
  EventSummary {
    id,
    name: event.name,
    format: event.format,
    points: event.points(settings),
    stage: event_view.stage(event),
  }
}

fn add(caller: SignedIn<Text>, request: Request, meet: Str, new: NewEvent) -> Response {
  database.write(request, caller, (state, tx) => {
    viewer = access.writer_for(state, tx, meet)
    viewer.require_host()
    check_name(new.name)
    if new.points is some(points) { check_points(points) }
    (id, event) =
      (tx.new_id(), Event { name: new.name, format: new.format, own_points: new.points })
    state.events.insert((meet, id), Private(meet, event))
    Created(summary(id, event, viewer.meet(state))).respond()
  })
}

fn list(caller: SignedIn<Text>, request: Request, meet: Str) -> EventsView {
  database.read(request, state => {
    viewer = access.viewer_for(state, caller, meet)
    settings = viewer.meet(state)
    var events = List<EventSummary>()
    for row in state.events.all().under(meet) {
      events.push(summary(row.key().1, viewer.open(row.value()), settings))
    }

    EventsView { events }
  })
}

fn show(caller: SignedIn<Text>, request: Request, meet: Str, event: Str) -> EventView {
  database.read(
    request,
    state => event_view.of(state, access.viewer_for(state, caller, meet), event),
  )
}
