// The rules about events, and how their races are seeded, recorded, certified and scratched from.
part of state

inline fn keep_event_rules(before: State, after: State, edit tx: Tx) {
  State { events, .. } = after

  host_adds_events = events.all_changes(before.events, ((meet_id, _), was, now) => {
    earlier = was else return before.role(meet_id, tx.user_id) == :host
    now is some(later) and has_same_settings(contents(earlier), contents(later))
  })

  kept_events = tx.keeps_rule("only the host adds an event, and it stays", host_adds_events)
  proved require kept_events

  own_points_fall = events.all_changes(before.events, (_, was, now) => {
    was is not none or meet.never_rises(contents(now else return true).own_points else [])
  })

  kept_own_points = tx.keeps_rule("an event's own points never rise", own_points_fall)
  proved require kept_own_points

  referee_runs_races = events.all_changes(before.events, ((meet_id, _), was, now) => {
    (earlier, later) = (contest_of(was), contest_of(now))
    before.role(meet_id, tx.user_id) == :referee
      or later == earlier
      or is_one_scratch(earlier else return false, later else return false)
  })

  kept_races = tx.keeps_rule("only a referee seeds, records or certifies", referee_runs_races)
  proved require kept_races

  // The rule above lets a coach replace a final that hasn't started, so none may slip back to that.
  stays_started = events.all_changes(before.events, ((meet_id, _), was, now) => {
    earlier = contents(was else return true).contest else return true
    later = contents(now else return true).contest else return true
    not earlier.final_ever_had_result()
      or later.final_ever_had_result()
      or later.current is none
      or (before.role(meet_id, tx.user_id) == :referee and later.scratched != earlier.scratched)
  })

  kept_started = tx.keeps_rule("only a referee's scratch reopens a final", stays_started)
  proved require kept_started

  stays_seeded = events.all_changes(before.events, (_, was, now) => {
    contest_of(was) is none or contest_of(now) is not none
  })

  kept_seeded = tx.keeps_rule("a seeded event stays seeded", stays_seeded)
  proved require kept_seeded

  certified_is_fixed = events.all_changes(before.events, (_, was, now) => {
    (earlier, later) = (certified_races(was), certified_races(now))
    earlier.size <= later.size and later[..earlier.size] == earlier
  })

  kept_certified = tx.keeps_rule("a certified race never changes", certified_is_fixed)
  proved require kept_certified

  own_scratches = events.all_changes(before.events, (key, was, now) => {
    earlier = contest_of(was)?.scratched else []
    later = contest_of(now)?.scratched else []
    earlier.all(id => later.has(id))
      and later.all(id => earlier.has(id) or may_scratch(before, key, tx.user_id, id))
  })

  kept_scratches =
    tx.keeps_rule("only their coach or a referee scratches a swimmer, and for good", own_scratches)
  proved require kept_scratches
}

fn has_same_settings(a: Event, b: Event) -> Bool {
  a.name == b.name and a.format == b.format and a.own_points == b.own_points
}

fn certified_races(event: Private<Event>?) -> List<Certified> {
  contest_of(event)?.certified else []
}

// Returns whether a change does just what a scratch has to. The open race keeps its other lanes and
// all its results, unless it's a swim-off that's no longer needed, or a final that hasn't started
// and has lost the entrant. The race that takes its place is then the one that is due.
fn is_one_scratch(earlier: Contest, later: Contest) -> Bool {
  entrant_id = later.scratched.last() else return false
  (some(was), some(now)) = (earlier.current, later.current) else return false
  kept_swims = was.swims.filter(swim => swim.entrant.id != entrant_id or swim.outcome is not none)
  may_be_replaced = match was.round {
    :prelims | :timed_final => false
    :swim_off(_) => now.round is :final
    :final => was.swim_of(entrant_id) is not none and not was.ever_had_result()
  }

  later.scratched == earlier.scratched + [entrant_id]
    and later.contenders == earlier.contenders.filter(each => each.swimmer != entrant_id)
    and later.lanes == earlier.lanes
    and later.certified == earlier.certified
    and (now == Race { ..was, swims: kept_swims }
      or (may_be_replaced
        and now == contest.next_race(later.contenders, later.lanes, later.certified.size)))
}

fn may_scratch(state: State, event: (Text, Text), member_id: Str, id: Str) -> Bool {
  (meet_id, event_id) = event
  team_id = match state.squads.get((meet_id, event_id, id)) {
    some(squad) => contents(squad).team
    none => contents(state.swimmers.get((meet_id, id)) else return false).team
  }

  role = state.role(meet_id, member_id)
  role == :referee or role == :coach(team_id)
}
