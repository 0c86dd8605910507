// The rules about caps: who can change them, and that nobody is ever over one.
part of state

inline fn keep_cap_rules(before: State, after: State, edit tx: Tx) {
  State { meets, events, entries, squads, .. } = after

  host_changes_caps = meets.all_changes(before.meets, (meet_id, was, now) => {
    (earlier, later) = (contents(was else return true), contents(now else return false))
    before.role(meet_id, tx.user_id) == :host and later == Meet { ..earlier, caps: later.caps }
  })

  kept_settings =
    tx.keeps_rule("only a meet's caps change, and only by its host", host_changes_caps)
  proved require kept_settings

  caps_change_alone = meets.all_old_rows(before.meets, _ => false)
    or (events.all_changes(before.events, (_, _, _) => false)
      and entries.all_changes(before.entries, (_, _, _) => false)
      and squads.all_changes(before.squads, (_, _, _) => false))

  kept_alone = tx.keeps_rule("new caps change no event, entry or squad", caps_change_alone)
  proved require kept_alone

  new_caps_fit = meets.all_changes(before.meets, (meet_id, was, now) => {
    (earlier, later) = (contents(was else return true), contents(now else return true))
    after.first_too_low(meet_id, earlier.caps, later.caps) is none
  })

  kept_new_caps = tx.keeps_rule("new caps leave nobody over them", new_caps_fit)
  proved require kept_new_caps

  within_caps = entries.all_changes(
    before.entries,
    ((meet_id, event_id, team_id, swimmer_id), was, _) => {
      was is not none
        or (is_swimmer_within_cap(after, meet_id, swimmer_id)
          and is_team_within_caps(after, meet_id, event_id, team_id))
    },
  )

  kept_caps = tx.keeps_rule("no entry takes a swimmer or a team over a cap", within_caps)
  proved require kept_caps

  squads_within_caps = squads.all_changes(before.squads, ((meet_id, event_id, _), was, now) => {
    team_id = contents(now else return true).team
    was is not none or is_team_within_caps(after, meet_id, event_id, team_id)
  })

  kept_squad_caps = tx.keeps_rule("no squad takes a team over a cap", squads_within_caps)
  proved require kept_squad_caps

  legs_within_caps = squads.all_changes(before.squads, ((meet_id, _, _), was, now) => {
    legs_of(now).all(id => legs_of(was).has(id) or is_swimmer_within_cap(after, meet_id, id))
  })

  kept_leg_caps = tx.keeps_rule("no leg takes a swimmer over their cap", legs_within_caps)
  proved require kept_leg_caps
}

// This and the next count for themselves, so that a slip in the routes' counts isn't in the rules.
fn is_swimmer_within_cap(state: State, meet_id: Str, swimmer_id: Str) -> Bool {
  caps = contents(state.meets.get(meet_id) else return false).caps
  entries = state.entries.count_by(it => it.swimmer, (meet_id, swimmer_id))
  legs = state.squads.count_by(it => it.swimmer, (meet_id, swimmer_id))
  entries + legs <= caps.events_per_swimmer
}

fn is_team_within_caps(state: State, meet_id: Str, event_id: Str, team_id: Str) -> Bool {
  caps = contents(state.meets.get(meet_id) else return false).caps
  in_meet = state.entries.count_by(it => it.team, (meet_id, team_id))
    + state.squads.count_by(it => it.team, (meet_id, team_id))
  in_event = state.entries.count_under((meet_id, event_id, team_id))
    + state.squads.count_by(it => it.team_in_event, (meet_id, event_id, team_id))
  in_meet <= caps.entries_per_team and in_event <= (caps.entries_per_team_per_event else in_event)
}
