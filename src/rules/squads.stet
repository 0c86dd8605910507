// The rules about squads and their legs. The others that guard a squad are on its owner and its
// name in rows.stet, on its scratch in events.stet, and on how many there can be in caps.stet and
// quotas.stet. `has_full_squads` and `keeps_swum_squads`, in state_terms.stet, are only proved.
part of state

inline fn keep_squad_rules(before: State, after: State, edit tx: Tx) {
  State { swimmers, events, entries, squads, .. } = after

  fits_format = entries.all_changes(
    before.entries,
    (key, _, _) => not is_relay(after, key.0, key.1),
  ) and squads.all_changes(before.squads, (key, _, _) => is_relay(after, key.0, key.1))

  kept_format = tx.keeps_rule("only a relay has squads, and it has no entries", fits_format)
  proved require kept_format

  coach_lists_squads = squads.all_changes(before.squads, ((meet_id, _, _), was, now) => {
    may_list(before, meet_id, tx.user_id, was) and may_list(before, meet_id, tx.user_id, now)
  })

  kept_squads = tx.keeps_rule("only a team's coach changes its squads", coach_lists_squads)
  proved require kept_squads

  legs_are_own = squads.all_changes(before.squads, ((meet_id, _, _), _, now) => {
    squad = contents(now else return true)
    squad.legs.all(
      id => swimmers.get((meet_id, id)) is some(swimmer) and contents(swimmer).team == squad.team
    )
  })

  kept_own_legs = tx.keeps_rule("nobody holds a leg for another team", legs_are_own)
  proved require kept_own_legs

  one_leg_each = squads.all_changes(before.squads, ((meet_id, event_id, _), was, now) => {
    legs_of(now).all(id => {
      legs_of(was).has(id)
        or squads.count_by(it => it.swimmer_in_event, (meet_id, event_id, id)) <= 1
    })
  })

  kept_one_leg = tx.keeps_rule("nobody holds two legs in one event", one_leg_each)
  proved require kept_one_leg

  squads_close = squads.all_changes(before.squads, ((meet_id, event_id, _), was, now) => {
    if contest_of(events.get((meet_id, event_id))) is none { return true }
    (earlier, later) = (contents(was else return false), contents(now else return false))
    later == Squad { ..earlier, legs: later.legs }
  })

  kept_closed = tx.keeps_rule("once a relay is seeded, only its legs change", squads_close)
  proved require kept_closed

  swum_is_fixed = squads.all_changes(before.squads, ((meet_id, event_id, squad_id), _, _) => {
    races = contest_of(events.get((meet_id, event_id))) else return true
    races.current is some(open) and not open.ever_had_result_for(squad_id)
  })

  kept_swum = tx.keeps_rule("a result or a certified race fixes a squad", swum_is_fixed)
  proved require kept_swum
}

fn is_relay(state: State, meet_id: Str, event_id: Str) -> Bool {
  state.events.get((meet_id, event_id)) is some(event) and contents(event).format is :relay
}

fn may_list(state: State, meet_id: Str, member_id: Str, squad: Private<Squad>?) -> Bool {
  state.role(meet_id, member_id) == :coach(contents(squad else return true).team)
}
