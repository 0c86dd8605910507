// The rules about a meet's points, people, teams and swimmers. The one that fixes its settings is
// in caps.stet, since only the caps can change.
part of state

inline fn keep_meet_rules(before: State, after: State, edit tx: Tx) {
  State { meets, roles, teams, swimmers, .. } = after

  points_fall = meets.all_changes(before.meets, (_, was, now) => {
    was is not none or meet.never_rises(contents(now else return true).points)
  })

  kept_points = tx.keeps_rule("a new meet's points never rise", points_fall)
  proved require kept_points

  host_gives_roles = roles.all_changes(before.roles, ((meet_id, member_id), _, new_role) => {
    is_own = member_id == tx.user_id
    before.role(meet_id, tx.user_id) == :host
      or (is_own and new_role is none)
      or (is_own and new_role == :host and not before.meets.has(meet_id))
  })

  kept_roles = tx.keeps_rule("only a meet's host gives out its roles", host_gives_roles)
  proved require kept_roles

  host_stays = roles.all_changes(before.roles, ((meet_id, _), was, now) => {
    was != :host and (now != :host or not before.meets.has(meet_id))
  })

  kept_host = tx.keeps_rule("a meet keeps the host who made it, and has no other", host_stays)
  proved require kept_host

  host_adds_teams = teams.all_changes(before.teams, ((meet_id, _), was, _) => {
    was is none and before.role(meet_id, tx.user_id) == :host
  })

  kept_teams = tx.keeps_rule("only the host adds a team, and it stays", host_adds_teams)
  proved require kept_teams

  coach_adds_swimmers = swimmers.all_changes(before.swimmers, ((meet_id, _), was, now) => {
    was is none
      and now is some(added)
      and before.role(meet_id, tx.user_id) == :coach(contents(added).team)
  })

  kept_swimmers =
    tx.keeps_rule("only a team's coach adds its swimmers, and they stay", coach_adds_swimmers)
  proved require kept_swimmers
}
