// Runs the largest relay that's allowed through the built server: 1,000 full squads with the
// longest names, and points for 100 places.
import exec
import json
import settings
import web
import ./driver {
  add, create_meet, delete, expect_refusal, ids, named, put, put_time, record, sign_up, squad_body,
  start,
}

const long_name = "🏊".repeat(100)

// A team has room for 1,000 swimmers, so it takes four to fill the relay.
const squads_per_team = 250

// The other two caps are just what the full relay needs.
fn tight_caps(per_event: Int) -> Text {
  caps = json.object().put("events_per_swimmer", 1).put("entries_per_team", squads_per_team)
  caps.put("entries_per_team_per_event", per_event).finish()
}

fn main() {
  url = settings.url("URL") else panic("URL isn't set")
  var server = start()
  (host, ref) = (sign_up(url, "host"), sign_up(url, "ref"))
  meet = create_meet(host, List.filled(100, 10_000))
  event = add(host, "/meets/{meet}/events", `{"name":"medley","format":"relay"}`)
  _ = add(host, "/meets/{meet}/referees", named("ref"))

  var squads = List<Text>(), coaches = List<web.Client>()
  for name in ["otters", "seals", "eels", "rays"] {
    (coach, team) = (sign_up(url, name), add(host, "/meets/{meet}/teams", named(name)))
    _ = add(host, "/meets/{meet}/teams/{team}/coaches", named(name))
    for _ in 0..squads_per_team {
      legs =
        List.filled_by(4, _ => add(coach, "/meets/{meet}/teams/{team}/swimmers", named(long_name)))
      squads.push(add(coach, "/meets/{meet}/events/{event}/squads", squad_body(long_name, legs)))
    }

    coaches.push(coach)
  }

  // There's no room for one more.
  listed: Url = "/meets/{meet}/events/{event}/squads"
  expect_refusal(coaches[0], "POST", listed, squad_body("Extra", []), "409 conflict")
  if ids(host, listed, "squads") != squads { panic("the squads aren't in the order entered") }

  too_low = tight_caps(per_event: squads_per_team - 1)
  expect_refusal(host, "PUT", "/meets/{meet}/caps", too_low, "409 entries_per_team_per_event")
  put(host, "/meets/{meet}/caps", tight_caps(per_event: squads_per_team))

  // They all tie at first. Then nine ties of twelve cover the places that score.
  _ = ref.post("/meets/{meet}/events/{event}/seed", :empty)
  _ = coaches[3].post("/meets/{meet}/events/{event}/entries/{squads[999]}/scratch", :empty)
  record(ref, meet, event, "final", squads[..999], gap: 0)
  certify: Url = "/meets/{meet}/events/{event}/races/final/certify"
  expect_refusal(ref, "POST", certify, `{}`, "409 tie_too_large")

  // Every result is cleared, which frees no squad, and is then recorded again.
  for squad in squads[..999] {
    delete(ref, "/meets/{meet}/events/{event}/races/final/results/{squad}")
  }

  last: Url = "/meets/{meet}/events/{event}/squads/{squads[998]}"
  expect_refusal(coaches[3], "PUT", last, squad_body(long_name, []), "409 has_result")
  record(ref, meet, event, "final", squads[108..999], gap: 0)
  for i, squad in squads[..108] {
    put_time(ref, "/meets/{meet}/events/{event}/races/final/results/{squad}", "time", 1 + i / 12)
  }

  _ = ref.post(certify, :empty)

  // The squads and their results are really on the disk.
  results = host.get("/meets/{meet}/events/{event}").body
  _ = exec.stop(server, :kill, 0s)
  server = start()
  if host.get("/meets/{meet}/events/{event}").body != results { panic("the results changed") }
  scores = json.parse(host.get("/meets/{meet}/scores").body)
  if scores.at("teams").item(0).at("exact_points").text() != "1000000" {
    panic("the total is wrong")
  }

  _ = exec.stop(server, :term, 10s)
}
