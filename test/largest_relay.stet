// Runs the largest relay that's allowed through the built server: 1,000 full squads with the
// longest names, and points for 100 places.
import exec
import json
import settings
import web
import ./driver { add, expect_refusal, named, put_caps, put_time, sign_up, squad_body, start, swim }

const long_name = "🏊".repeat(100)

// A team has room for 1,000 swimmers, so it takes four to fill the relay.
const squads_per_team = 250

fn create_meet(host: web.Client) -> Text {
  caps = json.object().put("events_per_swimmer", 2).put("entries_per_team", 9_999)
  meet = json.object().put("name", "Gala").put("lanes", 12).put("points", List.filled(100, 10_000))
  add(host, "/meets", meet.object("caps", caps).finish())
}

// Brings the other two caps down to just what the full relay needs.
fn tighten_caps(host: web.Client, meet: Str, per_event: Int) {
  caps = json.object().put("events_per_swimmer", 1).put("entries_per_team", squads_per_team)
  put_caps(host, meet, caps.put("entries_per_team_per_event", per_event).finish())
}

fn main() {
  url = settings.url("URL") else panic("URL isn't set")
  var server = start()
  (host, ref) = (sign_up(url, "host"), sign_up(url, "ref"))
  meet = create_meet(host)
  event = add(host, "/meets/{meet}/events", `{"name":"medley","format":"relay"}`)
  _ = add(host, "/meets/{meet}/referees", named("ref"))

  var squads = List<Text>(), coaches = List<web.Client>()
  for name in ["otters", "seals", "eels", "rays"] {
    (coach, team) = (sign_up(url, name), add(host, "/meets/{meet}/teams", named(name)))
    _ = add(host, "/meets/{meet}/teams/{team}/coaches", named(name))
    for _ in 0..squads_per_team {
      legs =
        List.filled_by(4, _ => add(coach, "/meets/{meet}/teams/{team}/swimmers", named(long_name)))
      squads.push(add(coach, "/meets/{meet}/events/{event}/squads", squad_body(long_name, legs)))
    }

    coaches.push(coach)
  }

  var refusal = ""
  _ = add(coaches[0], "/meets/{meet}/events/{event}/squads", squad_body("Extra", [])) catch e {
    refusal = e.code
  }

  if refusal != "409" { panic("the relay took too many squads") }
  listed = json.parse(host.get("/meets/{meet}/events/{event}/squads").body)
  if listed.at("squads").items().map(squad => squad.at("id").text()) != squads {
    panic("the squads aren't in the order entered")
  }

  refusal = ""
  tighten_caps(host, meet, per_event: squads_per_team - 1) catch e { refusal = e.code }
  if refusal != "409" { panic("a team was left over a cap") }
  tighten_caps(host, meet, per_event: squads_per_team)

  // They all tie at first. Then nine ties of twelve cover the places that score.
  _ = ref.post("/meets/{meet}/events/{event}/seed", :empty)
  _ = coaches[3].post("/meets/{meet}/events/{event}/entries/{squads[999]}/scratch", :empty)
  refusal = ""
  swim(ref, meet, event, "final", squads[..999], gap: 0) catch e { refusal = e.code }
  if refusal != "409" { panic("a tie of 999 was certified") }

  // Every result is cleared, which frees no squad, and is then recorded again.
  for squad in squads[..999] {
    result: Url = "/meets/{meet}/events/{event}/races/final/results/{squad}"
    _ = ref.request(result, web.Request { method: "DELETE" })
  }

  last: Url = "/meets/{meet}/events/{event}/squads/{squads[998]}"
  expect_refusal(coaches[3], "PUT", last, squad_body(long_name, []), "409 has_result")
  for squad in squads[108..999] {
    put_time(ref, "/meets/{meet}/events/{event}/races/final/results/{squad}", "time", 30)
  }

  for i, squad in squads[..108] {
    put_time(ref, "/meets/{meet}/events/{event}/races/final/results/{squad}", "time", 1 + i / 12)
  }

  swim(ref, meet, event, "final", [], gap: 0)

  // The squads and their results are really on the disk.
  results = host.get("/meets/{meet}/events/{event}").body
  _ = exec.stop(server, :kill, 0s)
  server = start()
  if host.get("/meets/{meet}/events/{event}").body != results { panic("the results changed") }
  scores = json.parse(host.get("/meets/{meet}/scores").body)
  if scores.at("teams").item(0).at("exact_points").text() != "1000000" {
    panic("the total is wrong")
  }

  _ = exec.stop(server, :term, 10s)
}
