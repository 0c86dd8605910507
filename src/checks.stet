// The refusals that several routes share. Those about the caller's role are in access.stet.
import error
import ./access { Viewer }
import ./meet { PointsTable }
import ./state { Counted, Event, State }

pub fn check_name(name: Str) {
  if not meet.is_printable(name) {
    fail error.with_field(error.bad_request("can't have control characters or line breaks"), "name")
  }
}

pub fn check_points(points: PointsTable) {
  if not meet.never_rises(points) {
    fail error.with_field(error.bad_request("can't rise from one place to the next"), "points")
  }
}

pub fn require_unseeded(event: Event) {
  if event.contest is not none {
    fail error.conflict("Entries closed when that event was seeded.", code: "seeded")
  }
}

// Refuses an entry, a squad or legs that would add one to each of these counts, unless all have
// room. It names the cap of the first that doesn't.
pub fn require_room(state: State, viewer: Viewer, counts: [Counted]) {
  caps = viewer.meet(state).caps
  if counts.first_where(who => not state.has_room(viewer.meet_id(), caps, who)) is some(full) {
    cap = full.cap()
    fail error.conflict("That entry would go over the cap on {cap}.", code: "{cap}")
  }
}
