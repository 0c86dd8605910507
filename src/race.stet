// A race: who swims in which heat and lane, and how each of them did.
import ./meet { LaneCount }

pub type Seconds = Decimal(2)
pub type Time = Seconds where 0.01 <= it <= 86_400

// `swimmer` and `team` are ids.
pub data Entrant { swimmer: Text, team: Text, seed_time: Time? }

pub type Outcome = finished(Time) | disqualified | no_show

// Heats and lanes are numbered from 1. `outcome` is none until a referee records it.
pub data Swim { entrant: Entrant, heat: Int, lane: Int, outcome: Outcome? = none }

// An event's swim-offs are numbered from 1.
pub type Round = prelims | swim_off(Int) | final

// Its heats are ranked together, by time.
pub data Race { round: Round, swims: List<Swim> }

pub fn Race.name(self) -> Text {
  match @round {
    :prelims => "prelims"
    :swim_off(number) => "swim-off-{number}"
    :final => "final"
  }
}

// Returns none unless the swimmer finished fairly.
pub fn Swim.time(self) -> Time? {
  if @outcome is some(:finished(time)) { time } else { none }
}

pub fn Race.swim_of(self, swimmer: Str) -> read Swim? {
  @swims.first_where(swim => swim.entrant.swimmer == swimmer)
}

// Returns how many swimmers beat this one. Everyone who finished beat someone who didn't.
pub fn Race.beaten_by(self, swim: Swim) -> Int {
  own = swim.time() else return @swims.count(other => other.time() is not none)
  @swims.count(other => other.time() is some(theirs) and theirs < own)
}

// Deals the entrants into as few heats as will hold them, like cards: the fastest goes to the last
// heat, the next to the one before, and so on around. Each heat fills from its center outward.
// Those with equal times keep their order, and those with none come last.
pub fn seed(entrants: [Entrant], lanes: LaneCount) -> List<Swim> {
  claim is_permutation(result.map(swim => swim.entrant), entrants)
  claim every swim in result { swim.outcome is none }
  claim every swim in result {
    1 <= swim.lane <= lanes and 1 <= swim.heat and (swim.heat - 1) * lanes < entrants.size
  }

  claim every i, a in result {
    every j, b in result {
      if i != j and a.heat == b.heat { a.lane != b.lane }
    }
  }

  claim every a in result {
    every b in result {
      if a.heat == b.heat and is_faster(a.entrant, b.entrant) {
        off_center(a.lane, lanes) <= off_center(b.lane, lanes)
      }
    }
  }

  fastest_first = entrants.sorted_by(entrant => entrant.seed_time?.units else Int.max_value())
  heats = entrants.size.ceil_div(lanes)
  List.filled_by(entrants.size, rank => Swim {
    entrant: fastest_first[rank],
    heat: heats - rank % heats,
    lane: lane_for(rank / heats, lanes),
  })
}

// Returns the lane for a swimmer who has `faster` others ahead of them in their heat. With eight
// lanes, the order is 4, 5, 3, 6, 2, 7, 1, 8.
fn lane_for(faster: Int, lanes: LaneCount) -> Int {
  center = (lanes + 1) / 2
  if faster % 2 == 0 { center - faster / 2 } else { center + (faster + 1) / 2 }
}

spec fn is_faster(a: Entrant, b: Entrant) -> Bool {
  a.seed_time is some(time) and if b.seed_time is some(other) { time < other }
}

// How far a lane is from the middle of the pool, in half lanes.
spec fn off_center(lane: Int, lanes: Int) -> Int { (2 * lane - lanes - 1).abs() }
