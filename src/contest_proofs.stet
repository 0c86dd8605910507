// The lemmas behind the claims about a contest.
part of contest

// ## The next race

spec fn is_made_of(seeded: Race, chosen: [Contender]) -> Bool {
  is_permutation(seeded.swims.map(swim => swim.entrant), chosen.map(each => each.entrant()))
}

proof fn has_just_the_chosen(seeded: Race, chosen: [Contender], contenders: [Contender]) {
  require is_made_of(seeded, chosen), every each in chosen { contenders.has(each) }
  require chosen.all_distinct(each => each.swimmer), contenders.all_distinct(each => each.swimmer)
  claim seeded.has_nobody_twice() and seeded.swims.size == chosen.size
  claim every swim in seeded.swims { is_contender(swim, contenders) }
  claim every each in contenders { seeded.has_entrant(each.swimmer) == chosen.has(each) }
}

proof fn final_is_due(contenders: [Contender], lanes: LaneCount, final: Race) {
  spec made = qualifying.cut(contenders, lanes)

  require contenders.all_distinct(each => each.swimmer)
  require made.tied.is_empty(), is_made_of(final, made.finalists)

  claim is_due_final(final, contenders, lanes)

  has_just_the_chosen(final, made.finalists, contenders)
}

proof fn swim_off_is_due(contenders: [Contender], lanes: LaneCount, swim_off: Race) {
  spec made = qualifying.cut(contenders, lanes)

  require qualifying.has_room_for_ties(contenders)
  require not made.tied.is_empty(), is_made_of(swim_off, made.tied)

  claim is_due_swim_off(swim_off, contenders, lanes)
  claim every swim in swim_off.swims { is_contender(swim, contenders) }

  has_just_the_chosen(swim_off, made.tied, contenders)
  qualifying.cut_goes_by_counts(contenders, lanes, 1)
  qualifying.tied_are_one_level(contenders, lanes)
}

// ## Certifying

proof fn prelims_pick_contenders(
  certified: [Certified],
  scratched: [Text],
  contenders: [Contender],
) {
  require certified.size == 1

  spec prelims = certified[0].race

  require prelims.round is :prelims, prelims.has_nobody_twice()
  require contenders
    == qualifying.finishers(prelims).filter(each => not scratched.has(each.swimmer))

  claim are_the_eligible(contenders, prelims, scratched)
  claim are_ranked_by(contenders, certified)
  claim qualifying.has_room_for_ties(contenders)
}

proof fn swim_off_ranks_contenders(was: Contest, certified: [Certified], after: [Contender]) {
  require was.follows_results(), certified.size == was.certified.size + 1
  require certified[..was.certified.size] == was.certified

  spec swim_off = certified[was.certified.size].race

  require was.current == swim_off, swim_off.round is :swim_off(_)
  require after == qualifying.after_swim_off(was.contenders, swim_off)

  claim are_the_eligible(after, certified[0].race, was.scratched)
  claim are_ranked_by(after, certified)
  claim qualifying.has_room_for_ties(after)

  spec before = was.contenders
  prove is_due_swim_off(swim_off, before, was.lanes)
  prove are_the_eligible(before, certified[0].race, was.scratched)

  prove every i, a in after {
    every j, b in after { qualifying.outranks(a, b) == has_beaten(certified, a, b) }
  } by {
    one_more_race(was.certified, certified, a.swimmer, b.swimmer)
    prove qualifying.outranks(before[i], before[j])
      == has_beaten(was.certified, before[i], before[j])
  }
}

proof fn one_more_race(earlier: [Certified], later: [Certified], winner: Text, loser: Text) {
  require later.size == earlier.size + 1, later[..earlier.size] == earlier

  spec added = later[earlier.size].race
  claim has_won_swim_off(later, winner, loser)
    == (has_won_swim_off(earlier, winner, loser)
      or (added.round is :swim_off(_) and added.puts_ahead(winner, loser)))
}

proof fn final_changes_no_rank(earlier: [Certified], later: [Certified], contenders: [Contender]) {
  require later.size == earlier.size + 1, later[..earlier.size] == earlier
  require later[earlier.size].race.round is :final, are_ranked_by(contenders, earlier)
  claim are_ranked_by(contenders, later)
}

// ## Scratching

spec fn is_without(after: [Contender], before: [Contender], entrant_id: Text) -> Bool {
  after == before.filter(each => each.swimmer != entrant_id)
}

spec fn leaves_lane_empty(earlier: Race, later: Race, entrant_id: Text) -> Bool {
  later.round == earlier.round
    and later.swims
      == earlier.swims.filter(swim => swim.entrant.id != entrant_id or swim.outcome is not none)
    and not (earlier.round is :final and earlier.has_entrant(entrant_id))
}

proof fn scratch_keeps_layout(was: Contest, entrant_id: Text, kept: Race) {
  require was.has_fair_heats(),
    was.current is some(open) and leaves_lane_empty(open, kept, entrant_id)
  claim is_laid_out(kept, was.lanes, was.scratched + [entrant_id])
}

proof fn scratch_keeps_ranks(was: Contest, entrant_id: Text, after: [Contender]) {
  require was.follows_results(), is_without(after, was.contenders, entrant_id)
  require was.current is not none
  claim if was.certified.first() is some(prelims) {
    are_the_eligible(after, prelims.race, was.scratched + [entrant_id])
      and are_ranked_by(after, was.certified)
      and qualifying.has_room_for_ties(after)
  }

  if was.certified.first() is some(prelims) { prove are_ranked_by(after, was.certified) }
}

proof fn scratch_leaves_race_due(was: Contest, entrant_id: Text, after: [Contender], kept: Race) {
  require was.follows_results(), is_without(after, was.contenders, entrant_id)
  require was.current is some(open) and leaves_lane_empty(open, kept, entrant_id)
  require if kept.round is :swim_off(_) { not qualifying.cut(after, was.lanes).tied.is_empty() }
  claim kept.has_nobody_twice()
  claim was.certified.is_empty() or is_due(kept, after, was.lanes, was.scratched + [entrant_id])

  if was.current is some(open) and open.round is :swim_off(_) {
    qualifying.cut_goes_by_counts(after, was.lanes, 1)
    spec tied = qualifying.cut(after, was.lanes).tied[0]
    swim_off_goes_on(open, kept, was.contenders, after, was.lanes, entrant_id, tied)
    prove every swim in kept.swims {
      is_contender(swim, after) or (was.scratched + [entrant_id]).has(swim.entrant.id)
    } by {
      prove is_contender(swim, was.contenders) or was.scratched.has(swim.entrant.id)
    }
  }
}

// One scratch can't move a tie to other swimmers, so one that's left is the one that there was.
proof fn swim_off_goes_on(
  open: Race,
  kept: Race,
  before: [Contender],
  after: [Contender],
  lanes: Int,
  swimmer: Text,
  tied: Contender,
) {
  require before.all_distinct(each => each.swimmer), is_without(after, before, swimmer)
  require is_due_swim_off(open, before, lanes), leaves_lane_empty(open, kept, swimmer)
  require after.has(tied), qualifying.is_tied(after, tied, lanes)
  claim is_due_swim_off(kept, after, lanes)

  prove every each in after {
    kept.has_entrant(each.swimmer) == open.has_entrant(each.swimmer)
  }

  prove kept.has_nobody_twice() and kept.swims.size <= open.swims.size
  prove qualifying.is_for_one_tie(open, before)
  prove qualifying.is_for_one_tie(kept, after)

  if before.first_where(each => qualifying.is_tied(before, each, lanes)) is some(was_tied) {
    prove open.has_entrant(was_tied.swimmer)
    qualifying.tie_stays_put(before, swimmer, lanes, was_tied, tied)
    prove every each in after {
      kept.has_entrant(each.swimmer) == qualifying.is_tied(after, each, lanes)
    } by {
      qualifying.tie_stays_put(before, swimmer, lanes, was_tied, each)
      qualifying.counts_follow_rank(after, each, tied)
    }
  }
}

// Someone who has scratched isn't a contender, so the race is still due without them.
proof fn clearing_leaves_race_due(was: Contest, entrant_id: Text, kept: Race) {
  require was.follows_results(), was.scratched.has(entrant_id)
  require was.current is some(open) and has_one_less_swim(open, kept, entrant_id)
  claim kept.has_nobody_twice()
  claim was.certified.is_empty() or is_due(kept, was.contenders, was.lanes, was.scratched)

  if was.current is some(open) and not was.certified.is_empty() {
    prove every each in was.contenders {
      kept.has_entrant(each.swimmer) == open.has_entrant(each.swimmer)
    }

    if open.round is :swim_off(_) { prove is_due_swim_off(open, was.contenders, was.lanes) }
  }
}

// ## The first alternate

proof fn final_counts_its_contenders(final: Race, contenders: [Contender], lanes: Int) {
  require is_due_final(final, contenders, lanes), contenders.all_distinct(each => each.swimmer)
  claim contenders.count(each => final.has_entrant(each.swimmer)) == final.swims.size

  qualifying.no_more_than_swims(contenders, each => final.has_entrant(each.swimmer), final.swims)
  spec finalists = contenders.filter(each => final.has_entrant(each.swimmer))
  spec ids = finalists.map(each => each.swimmer)

  pigeonhole(final.swims, swim => swim.entrant.id, ids)
}

// If as many contenders as there are lanes are ahead of all the rest, the next race is their final.
proof fn clear_leaders_make_final(
  contenders: [Contender],
  leaders: [Contender],
  lanes: Int,
  next: Race,
) {
  require contenders.all_distinct(each => each.swimmer), is_due(next, contenders, lanes, [])
  require contenders.count(each => leaders.has(each)) == lanes
  require every a in contenders {
    every b in contenders {
      if leaders.has(a) and not leaders.has(b) { qualifying.outranks(a, b) }
    }
  }

  claim next.round is :final
  claim every each in contenders { next.has_entrant(each.swimmer) == leaders.has(each) }

  final_counts_its_contenders(next, contenders, lanes)
}

proof fn alternate_moves_in(
  was: Contest,
  final: Race,
  swimmer: Text,
  first: Contender,
  after: [Contender],
  next: Race,
) {
  require was.follows_results(), was.current == final, is_in_final(final, swimmer)
  require was.contenders.has(first), is_first_alternate(was, final, first)
  require is_without(after, was.contenders, swimmer), is_due(next, after, was.lanes, [])
  claim takes_place_of(first, swimmer, final, next, after)

  spec before = was.contenders
  prove is_due_final(final, before, was.lanes) and are_ranked_by(before, was.certified)
  final_counts_its_contenders(final, before, was.lanes)
  qualifying.scratch_removes_one(before, swimmer, each => final.has_entrant(each.swimmer))
  prove after.count(each => final.has_entrant(each.swimmer)) == was.lanes - 1
  prove after.has(first) and after.all_distinct(each => each.swimmer)
  spec leaders = after.filter(each => final.has_entrant(each.swimmer) or each == first)
  prove leaders.size == was.lanes
  prove after.count(each => leaders.has(each)) == leaders.size
  clear_leaders_make_final(after, leaders, was.lanes, next)
}
