// The route for team scores. They aren't stored, but added up from the certified finals each time,
// so they can't drift from the results.
import json { Json }
import server/http { Request, SignedIn }
import server/verbs { Verbs }
import ./access { Viewer }
import ./scoring { Award, Points }
import ./state { database, State }

pub fn add_routes(edit router: http.Router<Text>) { router.read("GET /meets/:meet/scores", show) }

data TeamScore { place: Int, team: Text, name: Text, points: Points, exact_points: Text }
data ScoresView is Json { teams: List<TeamScore> }

data Total { team: Text, name: Text, parts: Int }

fn show(caller: SignedIn<Text>, request: Request, meet: Str) -> ScoresView {
  database.read(request, state => {
    totals = team_totals(state, access.viewer_for(state, caller, meet))
    teams = totals.sorted_by(total => -total.parts).map(total => TeamScore {
      place: 1 + totals.count(other => other.parts > total.parts),
      team: total.team,
      name: total.name,
      points: scoring.rounded(total.parts),
      exact_points: scoring.exact(total.parts),
    })

    ScoresView { teams }
  })
}

fn team_totals(state: State, viewer: Viewer) -> List<Total> {
  points = viewer.meet(state).points
  var awards = List<Award>()
  for row in state.events.all().under(viewer.meet_id()) {
    if viewer.open(row.value()).contest is some(races) and races.certified_final() is some(final) {
      awards.append(scoring.awards(final, points))
    }
  }

  parts = scoring.totals(awards)
  state.teams.all().under(viewer.meet_id()).to_list().map((((_, team), stored)) => {
    Total { team, name: viewer.open(stored).name, parts: parts.get(team) else 0 }
  })
}
