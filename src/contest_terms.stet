// The terms that the claims about a contest use.
part of contest

spec fn is_newly_seeded(open: Race, lanes: Int) -> Bool {
  race.has_fair_lanes(open.swims, lanes)
    and race.is_packed(open.swims, lanes)
    and every swim in open.swims { swim.outcome is none }
}

spec fn keeps_lanes(earlier: Race, later: Race, scratched: [Text]) -> Bool {
  later.round == earlier.round
    and (every swim in later.swims { has_lane(earlier, swim) })
    and every swim in earlier.swims { has_lane(later, swim) or scratched.has(swim.entrant.swimmer) }
}

spec fn has_lane(kept: Race, swim: Swim) -> Bool {
  any other in kept.swims {
    other.entrant == swim.entrant and other.heat == swim.heat and other.lane == swim.lane
  }
}

// Every race has fair lanes, whether it's open or certified. Only a scratch leaves a gap in a heat,
// and never in a final.
pub spec fn Contest.has_fair_heats(self) -> Bool {
  (every done in @certified { is_laid_out(done.race, @lanes, @scratched) })
    and if @current is some(open) { is_laid_out(open, @lanes, @scratched) }
}

spec fn is_laid_out(kept: Race, lanes: Int, scratched: [Text]) -> Bool {
  race.has_fair_lanes(kept.swims, lanes)
    and if kept.round is :final or scratched.is_empty() { race.is_packed(kept.swims, lanes) }
}
