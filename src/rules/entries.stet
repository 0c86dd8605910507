// The rules about entries. caps.stet has how many there can be, and squads.stet keeps them out of
// relays.
part of state

inline fn keep_entry_rules(before: State, after: State, edit tx: Tx) {
  State { events, entries, .. } = after

  coach_enters = entries.all_changes(before.entries, ((meet_id, _, team_id, swimmer_id), _, _) => {
    before.role(meet_id, tx.user_id) == :coach(team_id)
      and before.swimmers.get((meet_id, swimmer_id)) is some(swimmer)
      and contents(swimmer).team == team_id
  })

  kept_entries = tx.keeps_rule("only a swimmer's own coach changes their entries", coach_enters)
  proved require kept_entries

  entries_close = entries.all_changes(before.entries, ((meet_id, event_id, _, _), _, _) => {
    events.get((meet_id, event_id)) is some(event) and contents(event).contest is none
  })

  kept_deadline = tx.keeps_rule("entries close when their event is seeded", entries_close)
  proved require kept_deadline
}
