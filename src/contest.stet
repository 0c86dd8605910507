// The races of one event, from when it's seeded. Nothing here knows about HTTP or the store.
import server/store
import ./meet { LaneCount }
import ./race { Entrant, Outcome, Race }

pub type Contest { pub readonly lanes: LaneCount, pub readonly current: Race }

pub Contest is store.Row

pub type Refusal = no_such_race | not_in_race

pub fn Contest.new(entrants: [Entrant], lanes: LaneCount) -> Contest {
  Contest { lanes, current: Race { round: :prelims, swims: race.seed(entrants, lanes) } }
}

// Sets or clears a swimmer's result. The race is named so that a request that comes late can't land
// in the next one.
pub fn Contest.record(edit self, race_name: Str, swimmer: Str, outcome: Outcome?) {
  if @current.name() != race_name { fail Refusal.no_such_race }
  edit swim = @current.swims.first_where(each => each.entrant.swimmer == swimmer)
    else fail Refusal.not_in_race

  swim.outcome = outcome
}
