// The quotas, which keep a meet's rows and replies to a size that can be handled whole. An honest
// request can break one, so each has a message.
part of state

fn guard_quotas(before: State, after: State, edit tx: Tx) {
  few_meets = after.roles.count_by(it => it.host, tx.user_id) <= 1_000
  tx.guard_rule("meets for a host", few_meets, message: "You can host at most 1,000 meets.")

  few_people = after.roles.all_changes(before.roles, ((meet_id, _), _, _) => {
    after.roles.count_under(meet_id) <= 2_000
  })

  tx.guard_rule("people in a meet", few_people, message: "A meet can have at most 2,000 people.")

  few_teams = after.teams.all_changes(before.teams, ((meet_id, _), _, _) => {
    after.teams.count_under(meet_id) <= 500
  })

  tx.guard_rule("teams in a meet", few_teams, message: "A meet can have at most 500 teams.")

  few_swimmers = after.swimmers.all_changes(before.swimmers, ((meet_id, _), _, now) => {
    team = contents(now else return true).team
    after.swimmers.count_by(it => it.team, (meet_id, team)) <= 1_000
  })

  tx.guard_rule(
    "swimmers on a team",
    few_swimmers,
    message: "A team can have at most 1,000 swimmers.",
  )

  few_events = after.events.all_changes(before.events, ((meet_id, _), _, _) => {
    after.events.count_under(meet_id) <= 500
  })

  tx.guard_rule("events in a meet", few_events, message: "A meet can have at most 500 events.")

  few_entries = after.entries.all_changes(before.entries, ((meet_id, event_id, _, _), _, _) => {
    after.entries.count_under((meet_id, event_id)) <= 1_000
  })

  tx.guard_rule(
    "entries in an event",
    few_entries,
    message: "An event can have at most 1,000 entries.",
  )

  few_squads = after.squads.all_changes(before.squads, ((meet_id, event_id, _), _, _) => {
    after.squads.count_under((meet_id, event_id)) <= 1_000
  })

  tx.guard_rule(
    "squads in an event",
    few_squads,
    message: "An event can have at most 1,000 squads.",
  )

  // An event that was saved with more than this can still finish.
  few_swim_offs = after.events.all_changes(before.events, (_, was, now) => {
    swims = swim_off_swims(now)
    swims <= 2_000 or swims <= swim_off_swims(was)
  })

  tx.guard_rule(
    "swims in an event's swim-offs",
    few_swim_offs,
    message: "An event's swim-offs can have at most 2,000 swims in all.",
  )
}

fn swim_off_swims(event: Private<Event>?) -> Int {
  races = contest_of(event) else return 0
  in_open = if races.current is some(open) { size_if_swim_off(open) } else { 0 }
  in_open + races.certified.sum(done => size_if_swim_off(done.race))
}

fn size_if_swim_off(swum: Race) -> Int {
  if swum.round is :swim_off(_) { swum.swims.size } else { 0 }
}
