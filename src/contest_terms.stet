// The terms that the claims about a contest use.
part of contest

spec fn is_newly_seeded(open: Race, lanes: Int) -> Bool {
  race.has_fair_lanes(open.swims, lanes)
    and race.is_packed(open.swims, lanes)
    and race.has_slowest_first(open.swims)
    and (if open.round is :timed_final { race.has_heats_by_rank(open.swims) })
    and open.cleared.is_empty()
    and every swim in open.swims { swim.outcome is none }
}

spec fn keeps_lanes(earlier: Race, later: Race, scratched: [Text]) -> Bool {
  later.round == earlier.round
    and (every swim in later.swims { has_lane(earlier, swim) })
    and every swim in earlier.swims { has_lane(later, swim) or scratched.has(swim.entrant.id) }
}

spec fn has_lane(kept: Race, swim: Swim) -> Bool {
  any other in kept.swims {
    other.entrant == swim.entrant and other.heat == swim.heat and other.lane == swim.lane
  }
}

pub spec fn first_round(format: Format) -> race.Round {
  if format is :prelims_final { :prelims } else { :timed_final }
}

// An event's first race gains nobody, moves nobody, and loses only those who have scratched.
pub spec fn keeps_first_race(earlier: Contest, later: Contest) -> Bool {
  opaque
  earlier.first_race() is some(was)
    and later.first_race() is some(now)
    and keeps_lanes(was, now, later.scratched)
}

spec fn Contest.first_race(self) -> Race? { @certified.first()?.race else @current }

// This entrant has a time in a timed final, whether it's open or certified.
pub spec fn Contest.has_time_now(self, entrant_id: Text) -> Bool {
  opaque
  @first_race() is some(final) and final.round is :timed_final and any swim in final.swims {
    swim.entrant.id == entrant_id and swim.outcome is some(:finished(_))
  }
}

// The event is over, or this entrant has had a result in its timed final, even one that was
// cleared.
pub spec fn Contest.is_over_or_ever_had_result_for(self, entrant_id: Text) -> Bool {
  opaque
  if @current is some(open) {
    open.round is :timed_final and open.ever_had_result_for(entrant_id)
  }
}

// If a timed final is certified, its ties can be split exactly.
pub spec fn can_score(certified: [Certified], points: [PlacePoints]) -> Bool {
  opaque
  every done in certified {
    if done.race.round is :timed_final { scoring.has_small_ties(done.race.swims, points) }
  }
}

// Every race has fair lanes, whether it's open or certified. Only a scratch leaves a gap in a heat,
// and never in a final that follows preliminaries.
pub spec fn Contest.has_fair_heats(self) -> Bool {
  opaque
  (every done in @certified { is_laid_out(done.race, @lanes, @scratched) })
    and if @current is some(open) { is_laid_out(open, @lanes, @scratched) }
}

spec fn is_laid_out(kept: Race, lanes: Int, scratched: [Text]) -> Bool {
  race.has_fair_lanes(kept.swims, lanes)
    and (if kept.round is :final or scratched.is_empty() { race.is_packed(kept.swims, lanes) })
    and if kept.round is :timed_final { race.has_heats_by_rank(kept.swims) }
}

// No race is held up for a result from someone who has scratched.
pub spec fn Contest.waits_for_no_scratch(self) -> Bool {
  opaque
  if @current is some(open) {
    every swim in open.swims {
      if swim.outcome is none { not @scratched.has(swim.entrant.id) }
    }
  }
}

// Who is in the running, their order and who swims next all follow from the certified results and
// the scratches.
pub spec fn Contest.follows_results(self) -> Bool {
  opaque
  first = @certified.first()
    else return @contenders.is_empty()
      and @current is some(open)
      and open.round is :prelims | :timed_final
      and open.has_nobody_twice()

  if first.race.round is :timed_final {
    return @contenders.is_empty()
      and @current is none
      and @certified.size == 1
      and first.race.has_nobody_twice()
  }

  latest = @current else @certified[@certified.size - 1].race
  first.race.round is :prelims
    and first.race.has_nobody_twice()
    and are_the_eligible(@contenders, first.race, @scratched)
    and are_ranked_by(@contenders, @certified)
    and qualifying.has_room_for_ties(@contenders)
    and is_due(latest, @contenders, @lanes, @scratched)
    and every i, done in @certified {
      done.race.round.is_scored() == (@current is none and i == @certified.size - 1)
    }
}

// The contenders are those who finished the preliminaries and haven't scratched, with their times.
spec fn are_the_eligible(contenders: [Contender], prelims: Race, scratched: [Text]) -> Bool {
  opaque
  (every each in contenders {
    not scratched.has(each.swimmer)
      and any swim in prelims.swims { qualifying.stands_for(each, swim) }
  })
    and every swim in prelims.swims {
      if swim.outcome is some(:finished(_)) and not scratched.has(swim.entrant.id) {
        any each in contenders { qualifying.stands_for(each, swim) }
      }
    }
}

// `a` was faster in the preliminaries, or was as fast and then beat `b` in a certified swim-off.
pub spec fn has_beaten(certified: [Certified], a: Contender, b: Contender) -> Bool {
  a.time < b.time or (a.time == b.time and has_won_swim_off(certified, a.swimmer, b.swimmer))
}

spec fn has_won_swim_off(certified: [Certified], winner: Text, loser: Text) -> Bool {
  any done in certified {
    done.race.round is :swim_off(_) and done.race.puts_ahead(winner, loser)
  }
}

spec fn are_ranked_by(contenders: [Contender], certified: [Certified]) -> Bool {
  opaque
  every a in contenders {
    every b in contenders { qualifying.outranks(a, b) == has_beaten(certified, a, b) }
  }
}

// This is the race that these contenders should swim next. One who has scratched from a swim-off
// may still have a result in it.
spec fn is_due(next: Race, contenders: [Contender], lanes: Int, scratched: [Text]) -> Bool {
  match next.round {
    :prelims | :timed_final => false
    :swim_off(_) => is_due_swim_off(next, contenders, lanes) and every swim in next.swims {
      is_contender(swim, contenders) or scratched.has(swim.entrant.id)
    }
    :final => is_due_final(next, contenders, lanes)
  }
}

spec fn is_contender(swim: Swim, contenders: [Contender]) -> Bool {
  any each in contenders { each.entrant() == swim.entrant }
}

// There's a tie across the last spot, and the race has just those contenders who are in it.
spec fn is_due_swim_off(swim_off: Race, contenders: [Contender], lanes: Int) -> Bool {
  opaque
  qualifying.is_for_one_tie(swim_off, contenders)
    and (any each in contenders { qualifying.is_tied(contenders, each, lanes) })
    and every each in contenders {
      swim_off.has_entrant(each.swimmer) == qualifying.is_tied(contenders, each, lanes)
    }
}

// If a contender is left out, then the final is full, and everyone in it is ahead of them.
spec fn is_due_final(final: Race, contenders: [Contender], lanes: Int) -> Bool {
  opaque
  final.has_nobody_twice()
    and final.swims.size <= lanes
    and (every swim in final.swims { is_contender(swim, contenders) })
    and every left_out in contenders {
      if not final.has_entrant(left_out.swimmer) {
        final.swims.size == lanes and every each in contenders {
          if final.has_entrant(each.swimmer) { qualifying.outranks(each, left_out) }
        }
      }
    }
}

spec fn has_one_new_outcome(
  earlier: Race,
  later: Race,
  entrant_id: Text,
  outcome: Outcome?,
) -> Bool {
  later.round == earlier.round
    and later.swims.size == earlier.swims.size
    and every i, swim in earlier.swims {
      later.swims[i] == if swim.entrant.id == entrant_id { Swim { ..swim, outcome } } else { swim }
    }
}

spec fn has_one_less_swim(earlier: Race, later: Race, entrant_id: Text) -> Bool {
  later.round == earlier.round
    and later.swims == earlier.swims.filter(swim => swim.entrant.id != entrant_id)
}

spec fn is_in_final(open: Race, entrant_id: Text) -> Bool {
  open.round is :final and open.has_entrant(entrant_id)
}

spec fn is_first_alternate(races: Contest, final: Race, first: Contender) -> Bool {
  not final.has_entrant(first.swimmer) and every other in races.contenders {
    final.has_entrant(other.swimmer) or other == first or has_beaten(races.certified, first, other)
  }
}

spec fn takes_place_of(
  alternate: Contender,
  scratched: Text,
  earlier: Race,
  later: Race,
  contenders: [Contender],
) -> Bool {
  later.round is :final and not later.has_entrant(scratched) and every each in contenders {
    later.has_entrant(each.swimmer) == (earlier.has_entrant(each.swimmer) or each == alternate)
  }
}

// This is a swim in the certified preliminaries, by someone who finished and hasn't scratched.
pub spec fn Contest.is_eligible(self, swim: Swim) -> Bool {
  @certified.first() is some(prelims)
    and prelims.race.swims.has(swim)
    and swim.outcome is some(:finished(_))
    and not @scratched.has(swim.entrant.id)
}

// Of two swims in the preliminaries, the first was faster, or as fast and by a swimmer who then
// beat the other in a certified swim-off.
pub spec fn Contest.has_qualified_ahead(self, a: Swim, b: Swim) -> Bool {
  race.did_better(a, b)
    or (a.outcome == b.outcome and has_won_swim_off(@certified, a.entrant.id, b.entrant.id))
}
