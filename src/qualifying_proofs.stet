// The lemmas behind the claims about qualifying.
part of qualifying

proof fn counts_follow_order(ranked: [Contender]) {
  claim if is_best_first(ranked) {
    every i, mark in ranked {
      every each in ranked { (count_ahead(ranked, each) <= i) == not outranks(mark, each) }
    }
  }

  if is_best_first(ranked) {
    prove every i, mark in ranked {
      every each in ranked { (count_ahead(ranked, each) <= i) == not outranks(mark, each) }
    } by {
      count_at(ranked, i, each)
    }
  }
}

proof fn count_at(ranked: [Contender], at: Int, own: Contender) {
  require is_best_first(ranked), 0 <= at < ranked.size
  claim (count_ahead(ranked, own) <= at) == not outranks(ranked[at], own)

  if outranks(ranked[at], own) {
    prove count_ahead(ranked[..at + 1], own) == at + 1
  } else {
    prove count_ahead(ranked[at..], own) == 0
  }
}

spec fn is_counted(contenders: [Contender], made: Cut, own: Contender) -> Bool {
  ahead = count_ahead(contenders, own)
  not_behind = count_not_behind(contenders, own)
  ahead < not_behind
    and ((made.finalists.has(own) and not_behind <= made.finalists.size)
      or (made.tied.has(own)
        and ahead == made.finalists.size
        and not_behind == made.finalists.size + made.tied.size)
      or (made.waiting.has(own)
        and ahead == made.finalists.size + made.tied.size + count_ahead(made.waiting, own)))
}

proof fn counts_by_part(contenders: [Contender], made: Cut, own: Contender) {
  require is_permutation(made.finalists + made.tied + made.waiting, contenders)
  require all_ahead(made.finalists, made.tied) and all_ahead(made.finalists, made.waiting)
  require all_ahead(made.tied, made.waiting), contenders.has(own)
  require every a in made.tied {
    every b in made.tied { not is_ahead(a, b) }
  }

  claim is_counted(contenders, made, own)

  count_splits(contenders, made, other => outranks(other, own))
  count_splits(contenders, made, other => not outranks(own, other))
  prove count_ahead(contenders, own) < count_not_behind(contenders, own)
  prove made.finalists.has(own) or made.tied.has(own) or made.waiting.has(own)
  if made.finalists.has(own) {
    prove count_not_behind(made.tied, own) == 0 and count_not_behind(made.waiting, own) == 0
    prove count_not_behind(contenders, own) <= made.finalists.size
  } else if made.tied.has(own) {
    prove count_ahead(made.finalists, own) == made.finalists.size
    prove count_ahead(made.tied, own) == 0 and count_ahead(made.waiting, own) == 0
    prove count_not_behind(made.finalists, own) == made.finalists.size
    prove count_not_behind(made.tied, own) == made.tied.size
    prove count_not_behind(made.waiting, own) == 0
  } else {
    prove count_ahead(made.finalists, own) == made.finalists.size
    prove count_ahead(made.tied, own) == made.tied.size
  }
}

proof fn count_splits(contenders: [Contender], made: Cut, test: fn(Contender) -> Bool) {
  require is_permutation(made.finalists + made.tied + made.waiting, contenders)
  claim contenders.count(test)
    == made.finalists.count(test) + made.tied.count(test) + made.waiting.count(test)

  spec joined = made.finalists + made.tied + made.waiting
  permutation_filter(joined, contenders, test)
  permutation_size(joined.filter(test), contenders.filter(test))
  count_join(made.finalists + made.tied, made.waiting, test)
  count_join(made.finalists, made.tied, test)
}
