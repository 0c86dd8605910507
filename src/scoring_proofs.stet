// The terms that the claims about points use, and the lemmas that prove them. Times here are in
// hundredths of a second.
part of scoring

// One more than the longest Time, which is a day. As a limit, it takes in every finisher.
const over_any_time = 8_640_001

spec fn faster_than(swims: [Swim], limit: Int) -> Int {
  swims.count(swim => swim.outcome is some(:finished(time)) and time.units < limit)
}

spec fn finished_in(swims: [Swim], exactly: Int) -> Int {
  swims.count(swim => swim.outcome is some(:finished(time)) and time.units == exactly)
}

spec fn parts_for_first(places: Int, points: [PlacePoints]) -> Int {
  points[..max(0, min(places, points.size))].sum() * parts_per_point
}

spec fn covered_by(swims: [Swim], time: Int, points: [PlacePoints]) -> Int {
  parts_for_first(faster_than(swims, time + 1), points)
    - parts_for_first(faster_than(swims, time), points)
}

spec fn are_times_of(times: [Int], swims: [Swim]) -> Bool {
  times.is_sorted() and every limit: Int {
    times.count(time => time < limit) == faster_than(swims, limit)
  }
}

// At most twelve share any time whose places earn points.
pub spec fn has_small_ties(swims: [Swim], points: [PlacePoints]) -> Bool {
  every swim in swims {
    if swim.outcome is some(:finished(time)) {
      finished_in(swims, time.units) <= 12 or covered_by(swims, time.units, points) == 0
    }
  }
}

spec fn even_share(swims: [Swim], time: Int, points: [PlacePoints]) -> Int {
  covered_by(swims, time, points) / max(1, finished_in(swims, time))
}

// The share of an entrant who finished in less than `limit`, and otherwise 0.
spec fn share_under(limit: Int, swim: Swim, swims: [Swim], points: [PlacePoints]) -> Int {
  if swim.outcome is some(:finished(time)) and time.units < limit {
    even_share(swims, time.units, points)
  } else {
    0
  }
}

// What a team's entrants score in one final.
pub spec fn team_share(final: Race, team: Text, points: [PlacePoints]) -> Int {
  final.swims.sum(swim => {
    if swim.entrant.team == team and swim.outcome is some(:finished(time)) {
      even_share(final.swims, time.units, points)
    } else {
      0
    }
  })
}

pub spec fn parts_of(given: [Award], team: Text) -> Int {
  given.sum(award => if award.team == team { award.parts } else { 0 })
}

proof fn splits_evenly(swims: [Swim], time: Int, points: [PlacePoints]) {
  require has_small_ties(swims, points)
  claim even_share(swims, time, points) * finished_in(swims, time)
      == covered_by(swims, time, points) by {
    counts_step(swims, time)
    cases finished_in(swims, time)
  }
}

// Raising the limit by a hundredth adds one share for each entrant who finished in that time.
proof fn shares_step(some_swims: [Swim], swims: [Swim], time: Int, points: [PlacePoints]) {
  claim some_swims.sum(swim => share_under(time + 1, swim, swims, points))
    == some_swims.sum(swim => share_under(time, swim, swims, points))
      + even_share(swims, time, points) * finished_in(some_swims, time)

  if not some_swims.is_empty() {
    shares_step(some_swims[..some_swims.size - 1], swims, time, points)
  }
}

proof fn shares_add_up(swims: [Swim], limit: Int, points: [PlacePoints]) {
  require has_small_ties(swims, points), limit >= 0
  claim swims.sum(swim => share_under(limit, swim, swims, points))
    == parts_for_first(faster_than(swims, limit), points)

  if limit > 0 {
    shares_add_up(swims, limit - 1, points)
    shares_step(swims, swims, limit - 1, points)
    splits_evenly(swims, limit - 1, points)
  }
}

proof fn counts_step(swims: [Swim], time: Int) {
  claim faster_than(swims, time + 1) == faster_than(swims, time) + finished_in(swims, time)
}

proof fn same_results_count_alike(a: [Swim], b: [Swim], limit: Int) {
  require is_permutation(a.map(swim => swim.outcome), b.map(swim => swim.outcome))
  claim faster_than(a, limit) == faster_than(b, limit)

  prove a
      .map(swim => swim.outcome)
      .count(outcome => outcome is some(:finished(time)) and time.units < limit)
    == b
      .map(swim => swim.outcome)
      .count(outcome => outcome is some(:finished(time)) and time.units < limit)
}

// ## Points that never rise

// Places are counted from 0 here.
spec fn parts_at(place: Int, points: [PlacePoints]) -> Int {
  (points.get(place) else 0) * parts_per_point
}

// A run of places is worth at least as much each as any place from its last on, and at most as
// much as any up to its first.
proof fn run_is_bounded(from: Int, count: Int, place: Int, points: PointsTable) {
  require meet.never_rises(points), from >= 0, count >= 0, place >= 0

  spec run = parts_for_first(from + count, points) - parts_for_first(from, points)
  claim if from + count <= place + 1 { run >= count * parts_at(place, points) }
  claim if place <= from { run <= count * parts_at(place, points) }

  if count > 0 { run_is_bounded(from, count - 1, place, points) }
}

proof fn share_is_at_least(swims: [Swim], time: Int, place: Int, points: PointsTable) {
  require meet.never_rises(points), finished_in(swims, time) > 0
  require faster_than(swims, time + 1) <= place + 1
  claim even_share(swims, time, points) >= parts_at(place, points)

  counts_step(swims, time)
  run_is_bounded(faster_than(swims, time), finished_in(swims, time), place, points)
}

proof fn share_is_at_most(swims: [Swim], time: Int, place: Int, points: PointsTable) {
  require meet.never_rises(points), finished_in(swims, time) > 0
  require 0 <= place <= faster_than(swims, time)
  claim even_share(swims, time, points) <= parts_at(place, points)

  counts_step(swims, time)
  run_is_bounded(faster_than(swims, time), finished_in(swims, time), place, points)
}
