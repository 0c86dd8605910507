// A race: who swims in which heat and lane, and how each of them did.
import server/store
import ./meet { LaneCount }

pub type Seconds = Decimal(2)
pub type Time = Seconds where 0.01 <= it <= 86_400

// Whoever has a lane: a swimmer, or in a relay a squad. `id` is theirs, and `team` is their team's.
pub data Entrant { id: Text, team: Text, seed_time: Time? }

// Saved races keep the name that `id` had before there were relays.
pub Entrant is store.Row { id as "swimmer" }

pub type Outcome = finished(Time) | disqualified | no_show

// Heats and lanes are numbered from 1. `outcome` is none until a referee records it.
pub data Swim { entrant: Entrant, heat: Int, lane: Int, outcome: Outcome? = none }

// An event's swim-offs are numbered from 1. A timed final is its event's only race.
pub type Round = prelims | swim_off(Int) | final | timed_final

pub fn Round.is_scored(self) -> Bool { self is :final | :timed_final }

// Its heats are ranked together, by time. `cleared` has those whose results in it were taken back,
// since they may still have swum. It leaves out squads that were short of legs.
pub data Race { round: Round, swims: List<Swim>, cleared: List<Text> = [] }

pub fn Race.name(self) -> Text {
  match @round {
    :prelims => "prelims"
    :swim_off(number) => "swim-off-{number}"
    :final | :timed_final => "final"
  }
}

// Returns none unless the entrant finished fairly.
pub fn Swim.time(self) -> Time? {
  if @outcome is some(:finished(time)) { time } else { none }
}

pub fn Race.swim_of(self, entrant_id: Str) -> read Swim? {
  @swims.first_where(swim => swim.entrant.id == entrant_id)
}

// A name with "now" leaves out the results that were cleared, and one with "ever" counts those that
// `cleared` remembers.
pub fn Race.has_result_now(self) -> Bool { @swims.any(swim => swim.outcome is not none) }
pub fn Race.ever_had_result(self) -> Bool { @has_result_now() or not @cleared.is_empty() }

pub fn Race.ever_had_result_for(self, entrant_id: Str) -> Bool {
  @swim_of(entrant_id)?.outcome is not none or @cleared.has(entrant_id)
}

// Returns how many entrants beat this one. Everyone who finished beat someone who didn't.
pub fn Race.beaten_by(self, swim: Swim) -> Int {
  claim result == @count_better(swim)

  own = swim.time() else return @swims.count(other => other.time() is not none)
  @swims.count(other => other.time() is some(theirs) and theirs < own)
}

pub spec fn did_better(a: Swim, b: Swim) -> Bool {
  a.outcome is some(:finished(time)) and if b.outcome is some(:finished(other)) { time < other }
}

pub spec fn Race.count_better(self, swim: Swim) -> Int {
  @swims.count(other => did_better(other, swim))
}

pub spec fn Race.has_entrant(self, entrant_id: Text) -> Bool {
  any swim in @swims { swim.entrant.id == entrant_id }
}

pub spec fn Race.has_nobody_twice(self) -> Bool { @swims.all_distinct(swim => swim.entrant.id) }

// Both swam in this race, and the first did better.
pub spec fn Race.puts_ahead(self, winner: Text, loser: Text) -> Bool {
  any a in @swims {
    any b in @swims {
      a.entrant.id == winner and b.entrant.id == loser and did_better(a, b)
    }
  }
}

// Seeds the entrants in as few heats as will hold them. Each heat fills from its center outward.
// Those with equal times keep their order, and those with none come last.
pub fn seed(entrants: [Entrant], lanes: LaneCount, seeding: Seeding = :dealt) -> List<Swim> {
  claim is_permutation(result.map(swim => swim.entrant), entrants)
  claim every swim in result { swim.outcome is none }
  claim has_fair_lanes(result, lanes) and is_packed(result, lanes)
  claim has_slowest_first(result)
  claim if seeding is :by_rank { has_heats_by_rank(result) }

  fastest_first = entrants.sorted_by(entrant => entrant.seed_time?.units else Int.max_value())
  swims = List.filled_by(entrants.size, rank => {
    spot = spot_for(rank, entrants.size, lanes, seeding)
    Swim { entrant: fastest_first[rank], heat: spot.heat, lane: lane_for(spot.faster, lanes) }
  })

  // Each heat takes its lanes in order of rank, so no two entrants share one.
  prove every i in 0..swims.size {
    every j in 0..swims.size {
      if i < j and swims[i].heat == swims[j].heat {
        turn_of(swims[i].lane, lanes) < turn_of(swims[j].lane, lanes)
      }
    }
  }

  // A lane that is nearer the center went to an earlier entrant in the same heat.
  prove every rank in 0..swims.size {
    every lane in 1..=lanes {
      if off_center(lane, lanes) < off_center(swims[rank].lane, lanes) {
        is_taken(swims, swims[rank].heat, lane)
      }
    }
  } by {
    spec turn = turn_of(lane, lanes)
    heat_has_no_gap(rank, turn, entrants.size, lanes, seeding)
  }

  swims
}

// How many of the last heats the fastest entrants are spread across.
pub table Seeding | top_heats: Int {
  dealt           | 3
  by_rank         | 1
}

// An entrant's heat, and how many others are seeded ahead of them in it.
data Spot { heat: Int, faster: Int }

// The fastest, whose rank is 0, goes to the last heat, the next to the one before, and so on around
// the top heats, like cards. The rest fill the earlier heats in order, down to heat 1.
fn spot_for(rank: Int, entrant_count: Int, lanes: LaneCount, seeding: Seeding) -> Spot {
  require 0 <= rank < entrant_count
  claim 0 <= result.faster < lanes and 0 <= (result.heat - 1) * lanes < entrant_count

  (heats, top_heats) = (entrant_count.ceil_div(lanes), seeding.top_heats)
  if heats <= top_heats {
    return Spot { heat: heats - rank % heats, faster: rank / heats }
  }

  // In a pool of five lanes or more, heat 1 takes at least the slowest three.
  left_over = entrant_count - (heats - 1) * lanes
  in_later_heats = entrant_count - if lanes >= 5 { max(left_over, 3) } else { left_over }
  if rank >= in_later_heats {
    Spot { heat: 1, faster: rank - in_later_heats }
  } else if rank < top_heats * lanes {
    Spot { heat: heats - rank % top_heats, faster: rank / top_heats }
  } else {
    Spot { heat: heats - rank / lanes, faster: rank % lanes }
  }
}

// The rank of the entrant who is in the same heat as `rank`, with `faster` others ahead of them.
spec fn heat_mate(
  rank: Int,
  faster: Int,
  entrant_count: Int,
  lanes: LaneCount,
  seeding: Seeding,
) -> Int {
  own = spot_for(rank, entrant_count, lanes, seeding)
  heats = entrant_count.ceil_div(lanes)
  stride = if own.heat + seeding.top_heats > heats { min(heats, seeding.top_heats) } else { 1 }
  rank - (own.faster - faster) * stride
}

proof fn heat_has_no_gap(
  rank: Int,
  faster: Int,
  entrant_count: Int,
  lanes: LaneCount,
  seeding: Seeding,
) {
  require 0 <= rank < entrant_count,
    0 <= faster < spot_for(rank, entrant_count, lanes, seeding).faster

  spec other = heat_mate(rank, faster, entrant_count, lanes, seeding)
  claim 0 <= other < rank
    and spot_for(other, entrant_count, lanes, seeding)
      == Spot { ..spot_for(rank, entrant_count, lanes, seeding), faster }
}

// Returns the lane for an entrant who has `faster` others ahead of them in their heat. With eight
// lanes, the order is 4, 5, 3, 6, 2, 7, 1, 8.
fn lane_for(faster: Int, lanes: LaneCount) -> Int {
  center = (lanes + 1) / 2
  if faster % 2 == 0 { center - faster / 2 } else { center + (faster + 1) / 2 }
}

// Undoes `lane_for`.
spec fn turn_of(lane: Int, lanes: Int) -> Int {
  center = (lanes + 1) / 2
  if lane <= center { 2 * (center - lane) } else { 2 * (lane - center) - 1 }
}

// Everyone has a lane of the pool to themselves, and nobody is nearer the center than a faster
// entrant in their heat.
pub spec fn has_fair_lanes(swims: [Swim], lanes: Int) -> Bool {
  (every swim in swims { 1 <= swim.lane <= lanes and 1 <= swim.heat })
    and (every i, a in swims {
      every j, b in swims {
        if i != j and a.heat == b.heat { a.lane != b.lane }
      }
    })
    and every a in swims {
      every b in swims {
        if a.heat == b.heat and is_faster(a.entrant, b.entrant) {
          off_center(a.lane, lanes) <= off_center(b.lane, lanes)
        }
      }
    }
}

// There are as few heats as will hold the entrants, and no empty lane is nearer the center than
// one that's used in the same heat.
pub spec fn is_packed(swims: [Swim], lanes: Int) -> Bool {
  (every swim in swims { (swim.heat - 1) * lanes < swims.size }) and every swim in swims {
    every lane in 1..=lanes {
      if off_center(lane, lanes) < off_center(swim.lane, lanes) { is_taken(swims, swim.heat, lane) }
    }
  }
}

// Nobody in a heat before the last three is faster than anyone in a later heat.
pub spec fn has_slowest_first(swims: [Swim]) -> Bool {
  every early in swims {
    if any last in swims { early.heat + 3 <= last.heat } {
      every later in swims {
        if early.heat < later.heat { not is_faster(early.entrant, later.entrant) }
      }
    }
  }
}

// Nobody is in an earlier heat than someone slower.
pub spec fn has_heats_by_rank(swims: [Swim]) -> Bool {
  every a in swims {
    every b in swims {
      if is_faster(a.entrant, b.entrant) { a.heat >= b.heat }
    }
  }
}

spec fn is_taken(swims: [Swim], heat: Int, lane: Int) -> Bool {
  any swim in swims { swim.heat == heat and swim.lane == lane }
}

spec fn is_faster(a: Entrant, b: Entrant) -> Bool {
  a.seed_time is some(time) and if b.seed_time is some(other) { time < other }
}

// How far a lane is from the middle of the pool, in half lanes.
spec fn off_center(lane: Int, lanes: Int) -> Int { (2 * lane - lanes - 1).abs() }
