// The races of one event, from when it's seeded: the preliminaries, any swim-offs and the final, or
// else one timed final. Nothing here knows about HTTP or who may do what.
part contest_terms, contest_proofs

import server/store
import ./meet { Format, LaneCount, PlacePoints, PointsTable }
import ./qualifying { Contender }
import ./race { Entrant, Outcome, Race, Swim }
import ./scoring

pub data Certified { race: Race, referee: Text, at: Moment }

pub type Contest {
  pub readonly lanes: LaneCount,
  pub readonly certified: List<Certified> = [],
  pub readonly current: Race?,  // This is none once the final is certified.

  // Everyone who could still swim the final. It's empty unless preliminaries are certified.
  pub readonly contenders: List<Contender> = [],
  pub readonly scratched: List<Text> = [],  // These are entrants' ids.
}
  // allow(slow-guard): an event has at most 1,000 entries.
  claim every contender in @contenders { not @scratched.has(contender.swimmer) }
  claim if @current is some(open) and open.round is :final {
    is_fair_final(open.swims, @contenders, @lanes)
  }
  // A race is seeded afresh, or else it keeps its lanes and loses only those who scratched.
  claim every method {
    if @current is some(open) {
      is_newly_seeded(open, @lanes)
        or (old @current is some(earlier) and keeps_lanes(earlier, open, @scratched))
    }
  }
  claim every method { @lanes == old @lanes }
  // These aren't claims on each value, since they would be too slow to test whenever one is read.
  claim every method {
    if (old self).has_fair_heats() { @has_fair_heats() }
  }
  claim every method {
    if (old self).follows_results() { @follows_results() }
  }
  claim every method {
    if (old self).waits_for_no_scratch() { @waits_for_no_scratch() }
  }
  claim every method {
    if (old self).follows_results() { keeps_first_race(old self, self) }
  }

pub Contest is store.Row

pub type Scratcher = coach | referee

pub type Refusal =
  | no_such_race
  | not_in_race
  | certified
  | missing_results
  | already_scratched
  | final_started
  | tie_too_large

// A final fits in the pool, and has only contenders. If it leaves one out, then it's full, and has
// nobody who was slower than them.
fn is_fair_final(swims: [Swim], contenders: [Contender], lanes: LaneCount) -> Bool {
  swims.size <= lanes
    and swims.all(swim => contenders.any(each => each.entrant() == swim.entrant))
    and contenders.all(each => {
      swims.any(swim => swim.entrant == each.entrant())
        or (swims.size == lanes
          and swims.all(swim => swim.entrant.seed_time is some(time) and time <= each.time))
    })
}

pub fn Contest.new(
  entrants: [Entrant],
  lanes: LaneCount,
  format: Format = :prelims_final,
) -> Contest {
  claim result.has_fair_heats() and result.waits_for_no_scratch() and result.lanes == lanes
  claim if entrants.all_distinct(entrant => entrant.id) { result.follows_results() }
  claim result.current is some(open)
    and open.round == first_round(format)
    and is_newly_seeded(open, lanes)
    and is_permutation(open.swims.map(swim => swim.entrant), entrants)

  claim result.certified.is_empty() and every id: Text { not result.has_time_now(id) }

  first = if format is :prelims_final {
    Race { round: :prelims, swims: race.seed(entrants, lanes) }
  } else {
    Race { round: :timed_final, swims: race.seed(entrants, lanes, :by_rank) }
  }

  Contest { lanes, current: first }
}

// The harm that must never come to a swimmer who finished the preliminaries and hasn't scratched,
// in a final that's open or certified. It looks only at certified results.
pub proof fn nobody_is_passed_over(races: Contest, final: Race, own: Swim, rival: Swim) {
  require races.follows_results()
  require final.round is :final, races.current == final or races.certified_final() == final
  require races.is_eligible(own), races.certified[0].race.swims.has(rival)

  // I'm left out only if the final is full, and everyone in it has beaten me. So no tie is settled
  // without a swim-off.
  claim if not final.has_entrant(own.entrant.id) {
    final.swims.size == races.lanes
      and if final.has_entrant(rival.entrant.id) { races.has_qualified_ahead(rival, own) }
  }

  // Nobody whom I've beaten is in it unless I am, and nobody who isn't eligible is in it at all.
  claim if final.has_entrant(rival.entrant.id) {
    races.is_eligible(rival)
      and if races.has_qualified_ahead(own, rival) { final.has_entrant(own.entrant.id) }
  }

  spec contenders = races.contenders
  prove is_due_final(final, contenders, races.lanes)
  prove are_the_eligible(contenders, races.certified[0].race, races.scratched)
  if contenders.first_where(each => qualifying.stands_for(each, own)) is some(mine) {
    if final.has_entrant(rival.entrant.id) {
      prove any each in contenders { each.swimmer == rival.entrant.id }
      if contenders.first_where(each => each.swimmer == rival.entrant.id) is some(theirs) {
        prove qualifying.stands_for(theirs, rival)
      }
    }
  }
}

// Returns whether a result for this entrant can be recorded or cleared in this race.
pub fn Contest.has_open_lane(self, race_name: Str, entrant_id: Str) -> Bool {
  claim result
    == (@current is some(open) and open.name() == race_name and open.has_entrant(entrant_id))

  @current is some(open) and open.name() == race_name and open.swim_of(entrant_id) is not none
}

// Gives an entrant a result, in place of any that they have.
pub fn Contest.record(edit self, race_name: Str, entrant_id: Str, outcome: Outcome) {
  claim succeeds
    == (old @current is some(open) and open.name() == race_name and open.has_entrant(entrant_id))

  claim identical(self, Contest { ..old self, current: @current })
  claim if fails { identical(self, old self) }
  claim if succeeds and (old self).follows_results() and old @current is some(earlier) {
    @current is some(later) and has_one_new_outcome(earlier, later, entrant_id, outcome)
  }

  claim every id: Text {
    if @has_time_now(id) {
      (old self).has_time_now(id) or (id == entrant_id and outcome is :finished(_))
    }
  }

  claim every id: Text {
    if (old self).is_over_or_ever_had_result_for(id) { @is_over_or_ever_had_result_for(id) }
  }

  claim if (old self).final_ever_had_result() { @final_ever_had_result() }

  // Any result counts as a swim.
  claim if succeeds {
    @current is some(open) and open.ever_had_result_for(entrant_id)
  }

  claim if old @current is some(earlier) and @current is some(later) {
    later.cleared == earlier.cleared
  }

  var changed = @open_race(race_name)
  at = changed.swims.find_where(each => each.entrant.id == entrant_id) else fail Refusal.not_in_race
  changed.swims[at].outcome = outcome
  @current = changed
}

// Takes back an entrant's result. The race remembers that they had one if they `may_have_swum`,
// which is true of everyone but a squad with fewer than four legs. One who has scratched has their
// lane only for that result, so this leaves it empty.
pub fn Contest.clear(edit self, race_name: Str, entrant_id: Str, may_have_swum: Bool = true) {
  require if not may_have_swum and @current is some(open) { open.round is :timed_final }

  claim succeeds
    == (old @current is some(open) and open.name() == race_name and open.has_entrant(entrant_id))

  claim identical(self, Contest { ..old self, current: @current })
  claim if fails { identical(self, old self) }
  claim if succeeds and (old self).follows_results() and old @current is some(earlier) {
    @current is some(later)
      and if @scratched.has(entrant_id) {
        has_one_less_swim(earlier, later, entrant_id)
      } else {
        has_one_new_outcome(earlier, later, entrant_id, none)
      }
  }

  claim every id: Text {
    if @has_time_now(id) { (old self).has_time_now(id) }
  }

  claim every id: Text {
    if (old self).is_over_or_ever_had_result_for(id) and (id != entrant_id or may_have_swum) {
      @is_over_or_ever_had_result_for(id)
    }
  }

  claim if (old self).final_ever_had_result() { @final_ever_had_result() }

  // Nothing but a result counts as a swim.
  claim if old @current is some(earlier) and @current is some(later) {
    later.cleared == earlier.cleared or earlier.swim_of(entrant_id)?.outcome is not none
  }

  var changed = @open_race(race_name)
  at = changed.swims.find_where(each => each.entrant.id == entrant_id) else fail Refusal.not_in_race
  if may_have_swum and changed.swims[at].outcome is not none {
    changed.cleared.push_unique(entrant_id)
  }

  if @scratched.has(entrant_id) {
    changed.swims.retain(each => each.entrant.id != entrant_id)
    proof if (old self).follows_results() {
      clearing_leaves_race_due(old self, entrant_id, changed)
    }
  } else {
    changed.swims[at].outcome = none
  }

  @current = changed
}

// Makes a race's results permanent, and seeds the race that follows it.
pub fn Contest.certify(edit self, race_name: Str, referee: Str, at: Moment, points: PointsTable) {
  claim succeeds
    == (old @current is some(open)
      and open.name() == race_name
      and (every swim in open.swims { swim.outcome is not none })
      and if open.round is :timed_final { scoring.has_small_ties(open.swims, points) })

  claim if fails { identical(self, old self) }
  claim if succeeds and old @current is some(open) {
    @certified == old @certified + [Certified { race: open, referee, at }]
      and @scratched == old @scratched
  }

  claim every id: Text {
    if @has_time_now(id) { (old self).has_time_now(id) }
  }

  claim every id: Text {
    if (old self).is_over_or_ever_had_result_for(id) { @is_over_or_ever_had_result_for(id) }
  }

  claim if can_score(old @certified, points) { can_score(@certified, points) }

  done = @open_race(race_name)
  if done.swims.any(swim => swim.outcome is none) { fail Refusal.missing_results }
  if done.round is :timed_final and not scoring.can_split(done, points) {
    fail Refusal.tie_too_large
  }

  match done.round {
    :prelims =>
      @contenders = qualifying.finishers(done).filter(each => not @scratched.has(each.swimmer))
    :swim_off(_) => @contenders = qualifying.after_swim_off(@contenders, done)
    :final | :timed_final => {}
  }

  @certified.push(Certified { race: done, referee, at })
  proof if (old self).follows_results() {
    match done.round {
      :prelims => prelims_pick_contenders(@certified, @scratched, @contenders)
      :swim_off(_) => swim_off_ranks_contenders(old self, @certified, @contenders)
      :final => final_changes_no_rank(old @certified, @certified, @contenders)
      :timed_final => {}
    }
  }

  @current = if done.round.is_scored() {
    none
  } else {
    next_race(@contenders, @lanes, @certified.size)
  }
}

// Withdraws an entrant from the rest of the event. Any result that they already have stands. Only a
// referee can say that a final's cleared results were a mistake, and that it hasn't been swum.
pub fn Contest.scratch(edit self, entrant_id: Str, by: Scratcher) {
  claim succeeds
    == (old @current is some(open)
      and not (old @scratched).has(entrant_id)
      and if is_in_final(open, entrant_id) {
        (every swim in open.swims { swim.outcome is none })
          and (open.cleared.is_empty() or by is :referee)
      })

  claim if fails { identical(self, old self) }
  claim if succeeds {
    @scratched == old @scratched + [entrant_id] and @certified == old @certified
  }

  claim every id: Text {
    if @has_time_now(id) { (old self).has_time_now(id) }
  }

  claim every id: Text {
    if (old self).is_over_or_ever_had_result_for(id) { @is_over_or_ever_had_result_for(id) }
  }

  claim if (old self).final_ever_had_result() and by is :coach { @final_ever_had_result() }

  // If a finalist scratches, and one alternate has beaten all the others, then the final is seeded
  // again with that alternate in their place.
  claim every first in old @contenders {
    if succeeds
        and (old self).follows_results()
        and old @current is some(earlier)
        and is_in_final(earlier, entrant_id)
        and is_first_alternate(old self, earlier, first) {
      @current is some(later) and takes_place_of(first, entrant_id, earlier, later, @contenders)
    }
  }

  var open = @current else fail Refusal.certified
  if @scratched.has(entrant_id) { fail Refusal.already_scratched }
  leaves_final = open.round is :final and open.swim_of(entrant_id) is not none
  is_too_late = if by is :referee { open.has_result_now() } else { open.ever_had_result() }
  if leaves_final and is_too_late { fail Refusal.final_started }

  @scratched.push(entrant_id)
  @contenders.retain(each => each.swimmer != entrant_id)
  proof if (old self).follows_results() { scratch_keeps_ranks(old self, entrant_id, @contenders) }

  // One scratch can end a tie for the last spot, but can't move it to other swimmers. So a
  // swim-off either goes on with the results that it has, or isn't needed any more.
  ends_tie = open.round is :swim_off(_) and qualifying.cut(@contenders, @lanes).tied.is_empty()
  if leaves_final or ends_tie {
    next = next_race(@contenders, @lanes, @certified.size)
    prove every first in old @contenders {
      if (old self).follows_results()
          and leaves_final
          and is_first_alternate(old self, open, first) {
        takes_place_of(first, entrant_id, open, next, @contenders)
      }
    } by {
      alternate_moves_in(old self, open, entrant_id, first, @contenders, next)
    }

    @current = next
  } else {
    open.swims.retain(swim => swim.entrant.id != entrant_id or swim.outcome is not none)
    proof if (old self).follows_results() {
      scratch_leaves_race_due(old self, entrant_id, @contenders, open)
    }

    proof if (old self).has_fair_heats() { scratch_keeps_layout(old self, entrant_id, open) }
    @current = open
  }
}

// Returns whether a final that follows preliminaries is open, and has had a result, even one
// that was cleared.
pub fn Contest.final_ever_had_result(self) -> Bool {
  @current is some(open) and open.round is :final and open.ever_had_result()
}

// Returns the only race that scores.
pub fn Contest.certified_final(self) -> Race? {
  claim if @follows_results() {
    if @current is none {
      result is some(final) and final.round.is_scored() and @certified.last()?.race == final
    } else {
      result is none
    }
  }

  @certified.first_where(done => done.race.round.is_scored())?.race
}

// A request names its race, so that one that comes late or twice can't land in the next race.
fn Contest.open_race(self, race_name: Str) -> Race {
  if @current is some(open) and open.name() == race_name { return open }
  if @certified.any(done => done.race.name() == race_name) { fail Refusal.certified }
  fail Refusal.no_such_race
}

// Returns the final, or a swim-off with this number if the final has to wait for one.
pub fn next_race(contenders: [Contender], lanes: LaneCount, swim_off_number: Int) -> Race {
  claim if result.round is :final { is_fair_final(result.swims, contenders, lanes) }
  claim is_newly_seeded(result, lanes)
  claim every swim in result.swims { is_contender(swim, contenders) }
  claim if qualifying.has_room_for_ties(contenders) { is_due(result, contenders, lanes, []) }

  made = qualifying.cut(contenders, lanes)
  next = if made.tied.is_empty() {
    Race { round: :final, swims: race.seed(made.finalists.map(each => each.entrant()), lanes) }
  } else {
    swims = race.seed(made.tied.map(each => each.entrant()), lanes)
    Race { round: :swim_off(swim_off_number), swims }
  }

  proof if qualifying.has_room_for_ties(contenders) {
    if made.tied.is_empty() {
      final_is_due(contenders, lanes, next)
    } else {
      swim_off_is_due(contenders, lanes, next)
    }
  }

  next
}
