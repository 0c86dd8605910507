// The routes for a meet's teams and their swimmers.
import json { Json }
import server/http { Created, Reply, Request, Response, SignedIn }
import server/private_rows { Private }
import server/verbs { Verbs }
import ./access
import ./checks { check_name }
import ./meet { Name }
import ./name_view { NameView }
import ./state { database, Swimmer, Team }

pub fn add_routes(edit router: http.Router<Text>) {
  router.write("POST /meets/:meet/teams", add_team)
  router.read("GET /meets/:meet/teams", list_teams)
  router.write("POST /meets/:meet/teams/:team/swimmers", add_swimmer)
  router.read("GET /meets/:meet/teams/:team/swimmers", list_swimmers)
}

data Named is Json { name: Name }
data TeamsView is Json { teams: List<NameView> }
data SwimmersView is Json { swimmers: List<NameView> }

fn add_team(caller: SignedIn<Text>, request: Request, meet: Str, new: Named) -> Response {
  database.write(request, caller, (state, tx) => {
    access.writer_for(state, tx, meet).require_host()
    check_name(new.name)
    id = tx.new_id()
    state.teams.insert((meet, id), Private(meet, Team { name: new.name }))
    Created(NameView { id, name: new.name }).respond()
  })
}

fn list_teams(caller: SignedIn<Text>, request: Request, meet: Str) -> TeamsView {
  database.read(request, state => {
    viewer = access.viewer_for(state, caller, meet)
    rows = state.teams.all().under(meet).to_list()
    TeamsView {
      teams: rows.map((((_, id), team)) => NameView { id, name: viewer.open(team).name }),
    }
  })
}

fn add_swimmer(
  caller: SignedIn<Text>,
  request: Request,
  meet: Str,
  team: Str,
  new: Named,
) -> Response {
  database.write(request, caller, (state, tx) => {
    viewer = access.writer_for(state, tx, meet)
    _ = viewer.team(state, team)
    viewer.require_coach_of(team)
    check_name(new.name)
    id = tx.new_id()
    state.swimmers.insert((meet, id), Private(meet, Swimmer { team, name: new.name }))
    Created(NameView { id, name: new.name }).respond()
  })
}

fn list_swimmers(caller: SignedIn<Text>, request: Request, meet: Str, team: Str) -> SwimmersView {
  database.read(request, state => {
    viewer = access.viewer_for(state, caller, meet)
    _ = viewer.team(state, team)
    rows = state.swimmers.all_with_key(it => it.team, (meet, team)).to_list()
    swimmers = rows.map((((_, id), swimmer)) => NameView { id, name: viewer.open(swimmer).name })
    SwimmersView { swimmers }
  })
}
