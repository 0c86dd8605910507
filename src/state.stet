// The stored data, and the rules that every change to it has to pass.
import server/private_rows { Private }
import server/saved_state { Tx }
import server/store
import ./meet { Meet, Name }

// A person has one role in a meet, so a coach never certifies their own swimmers' results.
pub type Role = host | referee | coach(team: Text)

pub table Role.title(self) -> Str {
  :host     => "host"
  :referee  => "referee"
  :coach(_) => "coach"
}

pub data RoleIndexes { member: store.Index<Text>, host: store.Index<Text> }

pub RoleIndexes is store.Indexes<(Text, Text), Role> {
  fn add_keys(edit self, key: (Text, Text), role: Role) {
    @member.add(key.1)
    if role is :host { @host.add(key.1) }
  }
}

pub data Team { name: Name }
pub data Swimmer { team: Text, name: Name }
pub data SwimmerIndexes { team: store.Index<(Text, Text)> }

pub SwimmerIndexes is store.Indexes<(Text, Text), Private<Swimmer>> {
  fn add_keys(edit self, key: (Text, Text), stored: Private<Swimmer>) {
    team = stored.read_for_index(@team).team
    @team.add((key.0, team))
  }
}

// Every key begins with a meet's id, and that id is the owner of each `Private` row.
pub type State {
  pub meets: store.Table<Text, Private<Meet>> = store.Table(),

  // By meet and member.
  pub roles: store.Table<(Text, Text), Role, store.InMemory, RoleIndexes> = store.Table(),

  // By meet and id.
  pub teams: store.Table<(Text, Text), Private<Team>> = store.Table(),
  pub swimmers: store.Table<(Text, Text), Private<Swimmer>, store.InMemory, SwimmerIndexes> =
    store.Table(),
}

pub State is store.Tables

pub const database = saved_state.Database<State>.new()

pub fn State.role(self, meet_id: Str, member_id: Str) -> Role? {
  claim result == @roles.row((meet_id, member_id))

  @roles.get((meet_id, member_id))
}

pub State is saved_state.Stored {
  keeps_members = true

  fn rules(before: State, after: State, edit tx: Tx) {
    // A new table won't compile until it's listed here.
    State { meets, roles, teams, swimmers } = after

    settings_are_fixed = meets.all_old_rows(before.meets, _ => false)
    kept_settings = tx.keeps_rule("a meet's settings never change", settings_are_fixed)
    proved require kept_settings

    host_gives_roles = roles.all_changes(before.roles, ((meet_id, member_id), _, new_role) => {
      is_own = member_id == tx.user_id
      before.role(meet_id, tx.user_id) == :host
        or (is_own and new_role is none)
        or (is_own and new_role == :host and not before.meets.has(meet_id))
    })

    kept_roles = tx.keeps_rule("only a meet's host gives out its roles", host_gives_roles)
    proved require kept_roles

    host_adds_teams = teams.all_changes(before.teams, ((meet_id, _), _, new_team) => {
      before.role(meet_id, tx.user_id) == :host and new_team is not none
    })

    kept_teams = tx.keeps_rule("only the host adds a team, and it stays", host_adds_teams)
    proved require kept_teams

    coach_adds_swimmers = swimmers.all_changes(before.swimmers, ((meet_id, _), was, now) => {
      was is none
        and now is some(added)
        and before.role(meet_id, tx.user_id) == :coach(contents(added).team)
    })

    kept_swimmers =
      tx.keeps_rule("only a team's coach adds its swimmers, and they stay", coach_adds_swimmers)
    proved require kept_swimmers

    guard_quotas(before, after, edit tx)
  }
}

// The rules read any meet's rows. main.stet keeps other code from calling this.
fn contents<T>(stored: Private<T>) -> read T {
  stored.read(private_rows.read_as(stored.owner)) else panic("an owner can read their row")
}

// These keep one member from filling the server, and keep a meet's replies to a size that can be
// sent whole. An honest request can break one, so each has a message.
fn guard_quotas(before: State, after: State, edit tx: Tx) {
  few_meets = after.roles.count_by(it => it.host, tx.user_id) <= 1_000
  tx.guard_rule("meets for a host", few_meets, message: "You can host at most 1,000 meets.")

  few_people = after.roles.all_changes(before.roles, ((meet_id, _), _, _) => {
    after.roles.count_under(meet_id) <= 2_000
  })

  tx.guard_rule("people in a meet", few_people, message: "A meet can have at most 2,000 people.")

  few_teams = after.teams.all_changes(before.teams, ((meet_id, _), _, _) => {
    after.teams.count_under(meet_id) <= 500
  })

  tx.guard_rule("teams in a meet", few_teams, message: "A meet can have at most 500 teams.")

  few_swimmers = after.swimmers.all_changes(before.swimmers, ((meet_id, _), _, now) => {
    team = contents(now else return true).team
    after.swimmers.count_by(it => it.team, (meet_id, team)) <= 1_000
  })

  tx.guard_rule(
    "swimmers on a team",
    few_swimmers,
    message: "A team can have at most 1,000 swimmers.",
  )
}
