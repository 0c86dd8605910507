// The rules that hold across the tables: who owns a row, and what its name can be.
part of state

inline fn keep_row_rules(before: State, after: State, edit tx: Tx) {
  // A new table won't compile until it's listed here.
  State { meets, roles: _, teams, swimmers, events, entries, squads } = after

  owned_by_meet = meets.all_changes(before.meets, (id, _, now) => is_owned_by(now, id))
    and teams.all_changes(before.teams, (key, _, now) => is_owned_by(now, key.0))
    and swimmers.all_changes(before.swimmers, (key, _, now) => is_owned_by(now, key.0))
    and events.all_changes(before.events, (key, _, now) => is_owned_by(now, key.0))
    and entries.all_changes(before.entries, (key, _, now) => is_owned_by(now, key.0))
    and squads.all_changes(before.squads, (key, _, now) => is_owned_by(now, key.0))

  kept_owners = tx.keeps_rule("a row is owned by the meet in its key", owned_by_meet)
  proved require kept_owners

  names_print = meets.all_new_values(before.meets, row => contents(row).name, meet.is_printable)
    and teams.all_new_values(before.teams, row => contents(row).name, meet.is_printable)
    and swimmers.all_new_values(before.swimmers, row => contents(row).name, meet.is_printable)
    and events.all_new_values(before.events, row => contents(row).name, meet.is_printable)
    and squads.all_new_values(before.squads, row => contents(row).name, meet.is_printable)

  kept_names = tx.keeps_rule("a new name has no control characters", names_print)
  proved require kept_names
}

fn is_owned_by<T>(row: Private<T>?, meet_id: Str) -> Bool {
  stored = row else return true
  stored.owner == meet_id
}
