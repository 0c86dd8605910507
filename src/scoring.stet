// The points that a final gives. They're counted in parts of a point, so that no split is rounded.
part scoring_proofs

import ./meet { PlacePoints, PointsTable }
import ./race { Race, Swim, Time }

// Every number from 1 to `most_tied` divides this.
pub const parts_per_point = 27_720
const most_tied = 12

// Returns the finishers' times in hundredths, fastest first. A timed final can have 1,000, and team
// scores add up every final, so places are looked up in these and not counted afresh.
fn finish_times(final: Race) -> List<Int> {
  claim are_times_of(result, final.swims)

  final.swims.filter_map(swim => swim.time()?.units).sorted()
}

// How many finished in one time, and the points for the places that they cover.
data Tie { size: Int, points: Int }

fn tie_at(times: [Int], time: Time, points: PointsTable) -> Tie {
  claim every swims: [Swim] {
    if are_times_of(times, swims) {
      result.size == finished_in(swims, time.units)
        and result.points * parts_per_point == covered_by(swims, time.units, points)
    }
  } by {
    counts_step(swims, time.units)
  }

  (ahead, through) = (count_under(times, time.units), count_under(times, time.units + 1))
  covered = points[min(ahead, points.size)..min(through, points.size)]
  Tie { size: through - ahead, points: covered.sum() }
}

fn count_under(times: [Int], limit: Int) -> Int {
  claim if times.is_sorted() { result == times.count(time => time < limit) }

  times.partition_point(time => time < limit)
}

// Returns false if more than twelve tie for a place that earns points.
pub fn can_split(final: Race, points: PointsTable) -> Bool {
  claim result == has_small_ties(final.swims, points)

  times = finish_times(final)
  final.swims.all(swim => {
    tie = tie_at(times, swim.time() else return true, points)
    tie.size <= most_tied or tie.points == 0
  })
}

// Returns the parts of a point that each of a final's entrants scores.
pub fn shares(final: Race, points: PointsTable) -> List<Int> {
  require can_split(final, points)
  claim result.size == final.swims.size
  claim every i, swim in final.swims {
    if swim.outcome is not some(:finished(_)) { result[i] == 0 }
  }

  // Together, those who are tied get exactly the points for the places that they cover.
  claim every i, swim in final.swims {
    if swim.outcome is some(:finished(time)) {
      result[i] == even_share(final.swims, time.units, points)
        and result[i] * finished_in(final.swims, time.units)
          == covered_by(final.swims, time.units, points)
    }
  }

  prove every swim in final.swims {
    if swim.outcome is some(:finished(time)) {
      even_share(final.swims, time.units, points) * finished_in(final.swims, time.units)
        == covered_by(final.swims, time.units, points)
    }
  } by {
    if swim.outcome is some(:finished(time)) { splits_evenly(final.swims, time.units, points) }
  }

  times = finish_times(final)
  final.swims.map(swim => {
    tie = tie_at(times, swim.time() else return 0, points)
    tie.points * parts_per_point / tie.size
  })
}

// With the points that a new meet may have, nobody scores more than someone who beat them, however
// the ties fall and even if the list is shorter than the final.
pub proof fn better_never_earns_less(final: Race, better: Int, worse: Int, points: PointsTable) {
  require can_split(final, points), meet.never_rises(points)
  require 0 <= better < final.swims.size, 0 <= worse < final.swims.size
  require race.did_better(final.swims[better], final.swims[worse])
  claim shares(final, points)[better] >= shares(final, points)[worse]

  if final.swims[better].outcome is some(:finished(time)) {
    spec last_place = faster_than(final.swims, time.units + 1) - 1
    share_is_at_least(final.swims, time.units, last_place, points)
    if final.swims[worse].outcome is some(:finished(other)) {
      share_is_at_most(final.swims, other.units, last_place, points)
    }
  }
}

// However the same results are spread over heats and lanes, each earns the same place and points.
pub proof fn heats_change_no_score(a: Race, b: Race, i: Int, j: Int, points: PointsTable) {
  require can_split(a, points), can_split(b, points)
  require is_permutation(a.swims.map(swim => swim.outcome), b.swims.map(swim => swim.outcome))
  require 0 <= i < a.swims.size, 0 <= j < b.swims.size, a.swims[i].outcome == b.swims[j].outcome
  claim a.beaten_by(a.swims[i]) == b.beaten_by(b.swims[j])
  claim shares(a, points)[i] == shares(b, points)[j]

  if a.swims[i].outcome is some(:finished(time)) {
    same_results_count_alike(a.swims, b.swims, time.units)
    counts_step(a.swims, time.units)
  } else {
    same_results_count_alike(a.swims, b.swims, over_any_time)
  }
}

pub data Award { team: Text, parts: Int }

pub fn awards(final: Race, points: PointsTable) -> List<Award> {
  // No point is made up or lost: the finishers get those for as many places as they fill.
  claim result.sum(award => award.parts)
    == parts_for_first(final.swims.count(swim => swim.outcome is some(:finished(_))), points)

  claim every team: Text { parts_of(result, team) == team_share(final, team, points) }

  parts = shares(final, points)

  proof shares_add_up(final.swims, over_any_time, points)
  List.filled_by(parts.size, i => Award { team: final.swims[i].entrant.team, parts: parts[i] })
}

// Returns each team's parts, by its id. A team that has had nobody in a final is left out.
pub fn totals(given: [Award]) -> Map<Text, Int> {
  claim every team: Text { (result.get(team) else 0) == parts_of(given, team) }

  var parts = Map<Text, Int>()
  for award in given { parts.get_or_insert(award.team, 0) += award.parts }
  parts
}

pub type Points = Decimal(2)

pub fn rounded(parts: Int) -> Points {
  Points.from_ratio(parts, parts_per_point, :half_up) else panic("it's smaller than `parts`")
}

// Returns a whole number, or a fraction in its lowest terms such as "11/3".
pub fn exact(parts: Int) -> Text {
  common = parts.gcd(parts_per_point)
  if common == parts_per_point {
    "{parts / common}"
  } else {
    "{parts / common}/{parts_per_point / common}"
  }
}
