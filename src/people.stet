// The routes that give people their roles in a meet, and take them away.
import error
import json { Json }
import server/http { Created, Reply, Request, Response, SignedIn }
import server/saved_state { Tx }
import server/verbs { Verbs }
import ./access { Viewer }
import ./state { database, Role, State }

pub fn add_routes(edit router: http.Router<Text>) {
  router.read("GET /meets/:meet/people", list)
  router.write("POST /meets/:meet/referees", add_referee)
  router.write("POST /meets/:meet/teams/:team/coaches", add_coach)
  router.write("DELETE /meets/:meet/people/:person", remove)
}

data PersonView is Json { id: Text, name: Text, role: Text, team: Text? }
data PeopleView is Json { people: List<PersonView> }

fn person_view(id: Str, name: Str, role: Role) -> PersonView {
  team = if role is :coach(team_id) { some(team_id) } else { none }
  PersonView { id, name, role: role.title(), team }
}

fn list(caller: SignedIn<Text>, request: Request, meet: Str) -> PeopleView {
  roles = database.read(request, state => {
    viewer = access.viewer_for(state, caller, meet)
    state.roles.all().under(viewer.meet_id()).to_list()
  })

  accounts = database.members()
  people = roles.map((((_, id), role)) => {
    account = accounts.get(id) else panic("an account is never removed")
    person_view(id, account.name, role)
  })

  PeopleView { people }
}

// `name` is the one that the person signed up with.
data Appointee is Json { name: Text }

fn add_referee(caller: SignedIn<Text>, request: Request, meet: Str, who: Appointee) -> Response {
  database.write(request, caller, (state, tx) => {
    viewer = access.writer_for(state, tx, meet)
    viewer.require_host()
    appoint(edit state, tx, viewer, who, :referee)
  })
}

fn add_coach(
  caller: SignedIn<Text>,
  request: Request,
  meet: Str,
  team: Str,
  who: Appointee,
) -> Response {
  database.write(request, caller, (state, tx) => {
    viewer = access.writer_for(state, tx, meet)
    viewer.require_host()
    _ = viewer.team(state, team)
    appoint(edit state, tx, viewer, who, :coach(team))
  })
}

fn appoint(edit state: State, tx: Tx, viewer: Viewer, who: Appointee, role: Role) -> Response {
  // An email address is only a name here. Nothing confirms one, so `by_name` would never find it.
  account = tx.members.any_by_name(who.name)
    else fail error.new(422, "Nobody has signed up with that name.", code: "no_such_member")

  if state.role(viewer.meet_id(), account.id) is not none {
    fail error.conflict("They already have a role in this meet.", code: "has_role")
  }

  state.roles.insert((viewer.meet_id(), account.id), role)
  Created(person_view(account.id, account.name, role)).respond()
}

fn remove(caller: SignedIn<Text>, request: Request, meet: Str, person: Str) -> Response {
  database.write(request, caller, (state, tx) => {
    viewer = access.writer_for(state, tx, meet)
    viewer.require_host_or_self(person)
    if error.found(state.role(meet, person)) is :host {
      fail error.conflict("A meet keeps its host.", code: "is_host")
    }

    state.roles.remove((meet, person))
    tx.withhold_stored_responses(person)
    http.empty(204)
  })
}
