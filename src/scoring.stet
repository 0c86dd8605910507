// The points that a final gives. They're counted in parts of a point, so that no split is rounded.
part scoring_proofs

import ./meet { PlacePoints, PointsTable }
import ./race { Race, Swim }

// Every number from 1 to 12 divides this, and no final has more swimmers than that.
pub const parts_per_point = 27_720

// Returns the parts of a point that one of a final's swimmers scores.
pub fn share(final: Race, swim: Swim, points: PointsTable) -> Int {
  require final.swims.size <= 12, final.swims.has(swim)
  claim if swim.outcome is not some(:finished(_)) { result == 0 }

  // Together, those who are tied get exactly the points for the places that they cover.
  claim if swim.outcome is some(:finished(time)) {
    result == even_share(final.swims, time.units, points)
      and result * finished_in(final.swims, time.units)
        == covered_by(final.swims, time.units, points)
  }

  time = swim.time() else return 0
  ahead = final.beaten_by(swim)
  tied = final.swims.count(other => other.time() == time)
  prove ahead == faster_than(final.swims, time.units)
  prove tied == finished_in(final.swims, time.units)
  proof counts_step(final.swims, time.units)
  proof splits_evenly(final.swims, time.units, points)
  prove tied * (parts_per_point / tied) == parts_per_point by { cases tied }
  covered = points.first_items(ahead + tied).sum() - points.first_items(ahead).sum()
  covered * (parts_per_point / tied)
}

// With the points that a new meet may have, nobody scores more than someone who beat them, however
// the ties fall and even if the list is shorter than the final.
pub proof fn better_never_earns_less(final: Race, better: Swim, worse: Swim, points: PointsTable) {
  require final.swims.size <= 12, final.swims.has(better), final.swims.has(worse)
  require meet.never_rises(points), race.did_better(better, worse)
  claim share(final, better, points) >= share(final, worse, points)

  if better.outcome is some(:finished(time)) {
    spec last_place = faster_than(final.swims, time.units + 1) - 1
    share_is_at_least(final.swims, time.units, last_place, points)
    if worse.outcome is some(:finished(other)) {
      share_is_at_most(final.swims, other.units, last_place, points)
    }
  }
}

pub data Award { team: Text, parts: Int }

pub fn awards(final: Race, points: PointsTable) -> List<Award> {
  require final.swims.size <= 12

  // No point is made up or lost: the finishers get those for as many places as they fill.
  claim result.sum(award => award.parts)
    == parts_for_first(final.swims.count(swim => swim.outcome is some(:finished(_))), points)

  claim every team: Text { parts_of(result, team) == team_share(final, team, points) }

  // This limit is over the longest Time, so it takes in every finisher.
  proof shares_add_up(final.swims, 8_640_001, points)
  final.swims.map(swim => Award { team: swim.entrant.team, parts: share(final, swim, points) })
}

// Returns each team's parts, by its id. A team that has had nobody in a final is left out.
pub fn totals(given: [Award]) -> Map<Text, Int> {
  claim every team: Text { (result.get(team) else 0) == parts_of(given, team) }

  var parts = Map<Text, Int>()
  for award in given { parts.get_or_insert(award.team, 0) += award.parts }
  parts
}

pub type Points = Decimal(2)

pub fn rounded(parts: Int) -> Points {
  Points.from_ratio(parts, parts_per_point, :half_up) else panic("it's smaller than `parts`")
}

// Returns a whole number, or a fraction in its lowest terms such as "11/3".
pub fn exact(parts: Int) -> Text {
  common = parts.gcd(parts_per_point)
  if common == parts_per_point {
    "{parts / common}"
  } else {
    "{parts / common}/{parts_per_point / common}"
  }
}
