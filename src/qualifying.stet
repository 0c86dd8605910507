// Who reaches the final, who has to swim off for it, and who waits as an alternate.
part qualifying_proofs

import ./meet { AlternateCount, LaneCount }
import ./race { did_better, Entrant, Race, Swim, Time }

// Someone who finished the preliminaries in `time`. `lost_to` counts the swimmers who have since
// beaten them in swim-offs, so it orders those with equal times, and nobody else. A relay has no
// preliminaries, so a contender is never a squad.
pub data Contender { swimmer: Text, team: Text, time: Time, lost_to: Int = 0 }

pub fn is_ahead(a: Contender, b: Contender) -> Bool {
  claim result == outranks(a, b)

  a.rank() < b.rank()
}

pub spec fn outranks(a: Contender, b: Contender) -> Bool {
  a.time < b.time or (a.time == b.time and a.lost_to < b.lost_to)
}

pub spec fn count_ahead(contenders: [Contender], own: Contender) -> Int {
  contenders.count(other => outranks(other, own))
}

// This counts the contender too.
pub spec fn count_not_behind(contenders: [Contender], own: Contender) -> Int {
  contenders.count(other => not outranks(own, other))
}

// There's a lane left for some of those who are level with this contender, but not for all.
pub spec fn is_tied(contenders: [Contender], own: Contender, lanes: Int) -> Bool {
  count_ahead(contenders, own) < lanes < count_not_behind(contenders, own)
}

fn Contender.rank(self) -> (Int, Int) { (@time.units, @lost_to) }

// A swim-off and a final are seeded by the times in the preliminaries.
pub fn Contender.entrant(self) -> Entrant {
  claim result.id == @swimmer and result.team == @team and result.seed_time == @time

  Entrant { id: @swimmer, team: @team, seed_time: @time }
}

// `tied` are level with each other, and only some of them fit in the final. Each list is best
// first.
pub data Cut { finalists: List<Contender>, tied: List<Contender>, waiting: List<Contender> }

pub fn cut(contenders: [Contender], lanes: LaneCount) -> Cut {
  claim is_permutation(result.finalists + result.tied + result.waiting, contenders)
  claim all_ahead(result.finalists, result.tied) and all_ahead(result.finalists, result.waiting)
  claim all_ahead(result.tied, result.waiting)
  claim every a in result.tied {
    every b in result.tied { not is_ahead(a, b) }
  }

  // The final is as full as it can be, unless a tie really is across its last spot.
  claim if result.tied.is_empty() {
    result.finalists.size == min(lanes, contenders.size)
  } else {
    result.finalists.size < lanes < result.finalists.size + result.tied.size
  }

  claim is_best_first(result.waiting)

  ranked = contenders.sorted_by(contender => contender.rank())
  if ranked.size <= lanes { return Cut { finalists: ranked, tied: [], waiting: [] } }

  first_out = ranked[lanes]
  start = ranked.find_where(each => not is_ahead(each, first_out)) else panic("first_out is one")
  end = if start == lanes {
    start
  } else {
    ranked.find_where(each => is_ahead(first_out, each)) else ranked.size
  }

  Cut { finalists: ranked[..start], tied: ranked[start..end], waiting: ranked[end..] }
}

spec fn all_ahead(front: [Contender], back: [Contender]) -> Bool {
  every a in front {
    every b in back { is_ahead(a, b) }
  }
}

spec fn is_best_first(contenders: [Contender]) -> Bool {
  every j, later in contenders {
    every i in 0..j { not outranks(later, contenders[i]) }
  }
}

// Returns the first few who are waiting, and anyone who is level with the last of those. Whoever
// loses the swim-off will be an alternate too, so that leaves room for them.
pub fn Cut.alternates(self, lanes: LaneCount, wanted: AlternateCount) -> List<Contender> {
  claim if is_best_first(@waiting) {
    is_best_first(result) and every contender: Contender {
      result.has(contender)
        == (@waiting.has(contender)
          and @finalists.size + @tied.size + count_ahead(@waiting, contender) < lanes + wanted)
    }
  }

  proof counts_follow_order(@waiting)
  room = lanes + wanted - @finalists.size - @tied.size
  if room <= 0 { return [] }
  last = @waiting.get(room - 1) else return @waiting
  @waiting.filter(contender => not is_ahead(last, contender))
}

// A contender is a finalist, tied or an alternate by how many are ahead of them or level with them.
pub proof fn cut_goes_by_counts(contenders: [Contender], lanes: LaneCount, wanted: AlternateCount) {
  spec made = cut(contenders, lanes)
  claim every each in contenders {
    made.finalists.has(each) == (count_not_behind(contenders, each) <= lanes)
  }

  claim every each in contenders { made.tied.has(each) == is_tied(contenders, each, lanes) }
  claim every each in contenders {
    made.alternates(lanes, wanted).has(each)
      == (lanes <= count_ahead(contenders, each) < lanes + wanted)
  }

  prove every each in contenders { is_counted(contenders, made, each) } by {
    counts_by_part(contenders, made, each)
  }
}

pub fn finishers(prelims: Race) -> List<Contender> {
  claim every contender in result {
    contender.lost_to == 0 and any swim in prelims.swims { stands_for(contender, swim) }
  }

  claim if prelims.has_nobody_twice() { result.all_distinct(each => each.swimmer) }

  claim every swim in prelims.swims {
    if swim.outcome is some(:finished(time)) {
      result.has(Contender { swimmer: swim.entrant.id, team: swim.entrant.team, time })
    }
  }

  prelims.swims.filter_map(swim => {
    Contender { swimmer: swim.entrant.id, team: swim.entrant.team, time: try swim.time() }
  })
}

pub spec fn stands_for(contender: Contender, swim: Swim) -> Bool {
  contender.swimmer == swim.entrant.id
    and contender.team == swim.entrant.team
    and swim.outcome == :finished(contender.time)
}

// Orders those who swam off by how they did. Those who tied again stay level, and so do those who
// didn't finish, behind the rest.
pub fn after_swim_off(contenders: [Contender], swim_off: Race) -> List<Contender> {
  claim result.size == contenders.size
  claim every i, each in contenders { result[i].entrant() == each.entrant() }

  // A winner goes ahead of those they beat, and no other two contenders change their order.
  claim if has_room_for_ties(contenders) and is_for_one_tie(swim_off, contenders) {
    has_room_for_ties(result) and every i, a in contenders {
      every j, b in contenders {
        outranks(result[i], result[j])
          == (outranks(a, b) or swim_off.puts_ahead(a.swimmer, b.swimmer))
      }
    }
  }

  ordered = contenders.map(contender => match swim_off.swim_of(contender.swimmer) {
    some(swim) => Contender { ..contender, lost_to: contender.lost_to + swim_off.beaten_by(swim) }
    none => contender
  })

  proof if has_room_for_ties(contenders) and is_for_one_tie(swim_off, contenders) {
    swim_off_keeps_room(contenders, ordered, swim_off)
  }

  ordered
}

pub spec fn are_level(a: Contender, b: Contender) -> Bool {
  a.time == b.time and a.lost_to == b.lost_to
}

// Nobody is listed twice, and however a swim-off orders those who are level, `lost_to` has room for
// them ahead of the next contender.
pub spec fn has_room_for_ties(contenders: [Contender]) -> Bool {
  contenders.all_distinct(each => each.swimmer)
    and every own in contenders { has_room(contenders, own, count_level(contenders, own)) }
}

// The contenders who are in this race are all those of one level, and there's room to order them.
pub spec fn is_for_one_tie(swim_off: Race, contenders: [Contender]) -> Bool {
  swim_off.has_nobody_twice() and every own in contenders {
    if swim_off.has_entrant(own.swimmer) {
      has_room(contenders, own, swim_off.swims.size) and every other in contenders {
        swim_off.has_entrant(other.swimmer) == are_level(own, other)
      }
    }
  }
}

pub spec fn count_level(contenders: [Contender], own: Contender) -> Int {
  contenders.count(other => are_level(other, own))
}

pub spec fn has_room(contenders: [Contender], own: Contender, places: Int) -> Bool {
  every other in contenders {
    if other.time == own.time and own.lost_to < other.lost_to {
      own.lost_to + places <= other.lost_to
    }
  }
}
