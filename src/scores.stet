// The route for team scores. They aren't stored, but added up from the certified finals each time,
// so they can't drift from the results.
part scores_proofs

import json { Json }
import server/http { Request, SignedIn }
import server/verbs { Verbs }
import ./access { Viewer }
import ./contest { Certified, Contest }
import ./meet { PlacePoints }
import ./scoring { Award, Points }
import ./state { database, State }

pub fn add_routes(edit router: http.Router<Text>) { router.read("GET /meets/:meet/scores", show) }

data TeamScore { place: Int, team: Text, name: Text, points: Points, exact_points: Text }
data ScoresView is Json { teams: List<TeamScore> }

data Total { team: Text, name: Text, parts: Int }

fn show(caller: SignedIn<Text>, request: Request, meet: Str) -> ScoresView {
  database.read(request, state => {
    totals = team_totals(state, access.viewer_for(state, caller, meet))
    teams = totals.sorted_by(total => -total.parts).map(total => TeamScore {
      place: 1 + totals.count(other => other.parts > total.parts),
      team: total.team,
      name: total.name,
      points: scoring.rounded(total.parts),
      exact_points: scoring.exact(total.parts),
    })

    ScoresView { teams }
  })
}

fn team_totals(state: State, viewer: Viewer) -> List<Total> {
  // Each of the meet's teams is listed once, with just what its certified finals give it.
  claim result.all_distinct(total => total.team)
  claim every team: Text {
    result.any(total => total.team == team)
      == (state.teams.row((viewer.meet_id(), team)) is not none)
  }

  claim if state.is_valid() {
    every total in result { total.parts == earned(state, viewer.meet_id(), total.team) }
  }

  parts = scoring.totals(awards_of(state, viewer))
  rows = state.teams.all().under(viewer.meet_id()).to_list()
  prove every (key, _) in rows { key.0 == viewer.meet_id() }
  prove rows.all_distinct(row => row.0)
  rows.map((((_, team), stored)) => {
    Total { team, name: viewer.open(stored).name, parts: parts.get(team) else 0 }
  })
}

fn awards_of(state: State, viewer: Viewer) -> List<Award> {
  claim if state.is_valid() {
    every team: Text {
      scoring.parts_of(result, team) == earned(state, viewer.meet_id(), team)
    }
  }

  settings = viewer.meet(state)
  keys = state.events.all().under(viewer.meet_id()).keys()
  var awards = List<Award>()
  for done, key in keys {
    invariant if state.is_valid() {
      every team: Text {
        scoring.parts_of(awards, team) == keys[..done].sum(each => earned_in(state, each, team))
      }
    }

    event = viewer.open(state.events.get(key) else panic("its key was just listed"))
    points = event.points(settings)
    prove key.0 == viewer.meet_id()
    prove event.contest == state.contest_at(key)
    prove state.points_of(key) == points
    proof if state.is_valid() and event.contest is some(races) {
      prove every team: Text {
        earned_in(state, key, team)
          == if races.certified_final() is some(final) {
            scoring.team_share(final, team, points)
          } else {
            0
          }
      } by {
        only_one_final_scores(races, team, points)
      }
    }

    if event.contest is some(races) and races.certified_final() is some(final) {
      awards.append(scoring.awards(final, points))
    }
  }

  prove every team: Text {
    keys.sum(key => earned_in(state, key, team)) == earned(state, viewer.meet_id(), team)
  } by {
    lists_every_event(state, viewer.meet_id(), keys, team)
  }

  awards
}
