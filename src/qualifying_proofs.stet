// The lemmas behind the claims about qualifying.
part of qualifying

// ## The cut

proof fn counts_follow_order(ranked: [Contender]) {
  claim if is_best_first(ranked) {
    every i, mark in ranked {
      every each in ranked { (count_ahead(ranked, each) <= i) == not outranks(mark, each) }
    }
  }
}

// Says what a contender's counts are, for whichever part of the cut they're in.
spec fn is_counted(contenders: [Contender], made: Cut, own: Contender) -> Bool {
  ahead = count_ahead(contenders, own)
  not_behind = count_not_behind(contenders, own)
  ahead < not_behind
    and ((made.finalists.has(own) and not_behind <= made.finalists.size)
      or (made.tied.has(own)
        and ahead == made.finalists.size
        and not_behind == made.finalists.size + made.tied.size)
      or (made.waiting.has(own)
        and ahead == made.finalists.size + made.tied.size + count_ahead(made.waiting, own)))
}

proof fn counts_by_part(contenders: [Contender], made: Cut, own: Contender) {
  require is_permutation(made.finalists + made.tied + made.waiting, contenders)
  require all_ahead(made.finalists, made.tied) and all_ahead(made.finalists, made.waiting)
  require all_ahead(made.tied, made.waiting), contenders.has(own)
  require every a in made.tied {
    every b in made.tied { not is_ahead(a, b) }
  }

  claim is_counted(contenders, made, own)

  count_splits(contenders, made, other => outranks(other, own))
  count_splits(contenders, made, other => not outranks(own, other))
  prove count_ahead(contenders, own) < count_not_behind(contenders, own)
  prove made.finalists.has(own) or made.tied.has(own) or made.waiting.has(own)
  if made.finalists.has(own) {
    prove count_not_behind(made.tied, own) == 0 and count_not_behind(made.waiting, own) == 0
  } else if made.tied.has(own) {
    prove count_ahead(made.finalists, own) == made.finalists.size
    prove count_not_behind(made.finalists, own) == made.finalists.size
  } else {
    prove count_ahead(made.finalists, own) == made.finalists.size
  }
}

proof fn count_splits(contenders: [Contender], made: Cut, test: fn(Contender) -> Bool) {
  require is_permutation(made.finalists + made.tied + made.waiting, contenders)
  claim contenders.count(test)
    == made.finalists.count(test) + made.tied.count(test) + made.waiting.count(test)
}

pub proof fn tied_are_one_level(contenders: [Contender], lanes: LaneCount) {
  spec made = cut(contenders, lanes)
  claim every own in made.tied {
    made.tied.size == count_level(contenders, own)
      and every other in contenders { made.tied.has(other) == are_level(own, other) }
  }

  prove every each in contenders {
    made.finalists.has(each) or made.tied.has(each) or made.waiting.has(each)
  }

  prove every own in made.tied { made.tied.size == count_level(contenders, own) } by {
    count_splits(contenders, made, other => are_level(other, own))
    prove count_level(made.finalists, own) == 0 and count_level(made.waiting, own) == 0
    prove count_level(made.tied, own) == made.tied.size
  }
}

// ## A scratch

pub proof fn counts_follow_rank(contenders: [Contender], a: Contender, b: Contender) {
  claim if outranks(a, b) {
    count_not_behind(contenders, a) <= count_ahead(contenders, b)
  }

  claim if are_level(a, b) {
    count_ahead(contenders, a) == count_ahead(contenders, b)
      and count_not_behind(contenders, a) == count_not_behind(contenders, b)
  }
}

pub proof fn scratch_removes_one(before: [Contender], swimmer: Text, test: fn(Contender) -> Bool) {
  require before.all_distinct(each => each.swimmer)
  claim before.filter(each => each.swimmer != swimmer).count(test)
    == before.count(test) - Int(before.any(each => each.swimmer == swimmer and test(each)))

  if not before.is_empty() {
    scratch_removes_one(before[..before.size - 1], swimmer, test)
  }
}

pub proof fn tie_stays_put(
  before: [Contender],
  swimmer: Text,
  lanes: Int,
  was_tied: Contender,
  other: Contender,
) {
  require before.all_distinct(each => each.swimmer), is_tied(before, was_tied, lanes)

  spec after = before.filter(each => each.swimmer != swimmer)
  claim if is_tied(after, other, lanes) { are_level(was_tied, other) }

  scratch_removes_one(before, swimmer, each => outranks(each, was_tied))
  scratch_removes_one(before, swimmer, each => not outranks(was_tied, each))
  counts_follow_rank(after, was_tied, other)
  counts_follow_rank(after, other, was_tied)
}

// ## A swim-off

// `now` is `was`, moved back by the number who beat them in the swim-off.
spec fn is_moved(was: Contender, now: Contender, swim_off: Race) -> Bool {
  now.swimmer == was.swimmer
    and now.time == was.time
    and (swim_off.has_entrant(was.swimmer) or now.lost_to == was.lost_to)
    and every swim in swim_off.swims {
      if swim.entrant.id == was.swimmer { now.lost_to == was.lost_to + swim_off.count_better(swim) }
    }
}

spec fn are_moved(before: [Contender], after: [Contender], swim_off: Race) -> Bool {
  after.size == before.size and every i, was in before { is_moved(was, after[i], swim_off) }
}

spec fn count_equal(swim_off: Race, own: Swim) -> Int {
  swim_off.swims.count(other => not did_better(other, own) and not did_better(own, other))
}

// Those who did as well as `a` fill the places up to the next swimmer's.
proof fn places_follow_results(swim_off: Race, a: Swim, b: Swim) {
  require swim_off.swims.has(a)
  claim count_equal(swim_off, a) >= 1
  claim swim_off.count_better(a) + count_equal(swim_off, a) <= swim_off.swims.size
  claim if did_better(a, b) {
    swim_off.count_better(a) + count_equal(swim_off, a) <= swim_off.count_better(b)
  } else {
    swim_off.count_better(b) <= swim_off.count_better(a)
  }
}

proof fn pair_keeps_order(before: [Contender], after: [Contender], swim_off: Race, i: Int, j: Int) {
  require is_for_one_tie(swim_off, before), are_moved(before, after, swim_off)
  require 0 <= i < before.size, 0 <= j < before.size
  claim outranks(after[i], after[j])
    == (outranks(before[i], before[j]) or swim_off.puts_ahead(before[i].swimmer, before[j].swimmer))

  spec first = swim_off.swims.first_where(swim => swim.entrant.id == before[i].swimmer)
  spec second = swim_off.swims.first_where(swim => swim.entrant.id == before[j].swimmer)

  if first is some(a) and second is some(b) {
    // Two who swam off were level before it, so their places in it decide their order.
    places_follow_results(swim_off, a, b)
  }
}

// If each of some contenders has one of some swims, there are no more of them than of those.
pub proof fn no_more_than_swims(
  contenders: [Contender],
  is_chosen: fn(Contender) -> Bool,
  swims: [Swim],
) {
  require contenders.all_distinct(each => each.swimmer)
  require every each in contenders {
    if is_chosen(each) {
      any swim in swims { swim.entrant.id == each.swimmer }
    }
  }

  claim contenders.count(is_chosen) <= swims.size

  pigeonhole(contenders.filter(is_chosen), each => each.swimmer, swims.map(swim => swim.entrant.id))
}

proof fn swim_off_keeps_room(before: [Contender], after: [Contender], swim_off: Race) {
  require has_room_for_ties(before), is_for_one_tie(swim_off, before)
  require are_moved(before, after, swim_off)
  claim has_room_for_ties(after)

  prove every i, own in after { has_room(after, own, count_level(after, own)) } by {
    if swim_off.swims.first_where(swim => swim.entrant.id == own.swimmer) is some(swim) {
      swimmer_keeps_room(before, after, swim_off, i, swim)
    } else {
      other_keeps_room(before, after, swim_off, i)
    }
  }
}

proof fn swimmer_keeps_room(
  before: [Contender],
  after: [Contender],
  swim_off: Race,
  i: Int,
  own: Swim,
) {
  require is_for_one_tie(swim_off, before), are_moved(before, after, swim_off)
  require after.all_distinct(each => each.swimmer), 0 <= i < before.size
  require swim_off.swims.has(own), own.entrant.id == before[i].swimmer
  claim has_room(after, after[i], count_level(after, after[i]))

  spec equals =
    swim_off.swims.filter(swim => not did_better(swim, own) and not did_better(own, swim))
  prove every j, other in after {
    if are_level(other, after[i]) {
      any swim in equals { swim.entrant.id == other.swimmer }
    }
  } by {
    pair_keeps_order(before, after, swim_off, i, j)
    pair_keeps_order(before, after, swim_off, j, i)
  }

  spec moved = after[i]
  no_more_than_swims(after, other => are_level(other, moved), equals)
  prove every j, other in after {
    if other.time == after[i].time and after[i].lost_to < other.lost_to {
      after[i].lost_to + count_equal(swim_off, own) <= other.lost_to
    }
  } by {
    if swim_off.swims.first_where(swim => swim.entrant.id == before[j].swimmer) is some(theirs) {
      places_follow_results(swim_off, own, theirs)
    }
  }
}

proof fn other_keeps_room(before: [Contender], after: [Contender], swim_off: Race, i: Int) {
  require has_room_for_ties(before), is_for_one_tie(swim_off, before)
  require are_moved(before, after, swim_off), 0 <= i < before.size
  require not swim_off.has_entrant(before[i].swimmer)
  claim has_room(after, after[i], count_level(after, after[i]))

  prove every j, other in after {
    are_level(other, after[i]) == are_level(before[j], before[i])
      and outranks(after[i], other) == outranks(before[i], before[j])
      and other.lost_to >= before[j].lost_to
  }
}
