// The refusals that several routes share. Those about the caller's role are in access.stet.
import error
import ./meet { CapKind, PointsTable }
import ./state { Event }

pub fn check_name(name: Str) {
  if not meet.is_printable(name) {
    fail error.with_field(error.bad_request("can't have control characters or line breaks"), "name")
  }
}

pub fn check_points(points: PointsTable) {
  if not meet.never_rises(points) {
    fail error.with_field(error.bad_request("can't rise from one place to the next"), "points")
  }
}

pub fn require_unseeded(event: Event) {
  if event.contest is not none {
    fail error.conflict("Entries closed when that event was seeded.", code: "seeded")
  }
}

pub fn over_cap(cap: CapKind) -> error.Error {
  error.conflict("That entry would go over the cap on {cap}.", code: "{cap}")
}
