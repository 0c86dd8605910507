// Opens a meet that was saved before events had formats or their own points. It runs as before, and
// can have a relay.
import exec
import json
import settings
import web
import ./driver { add, expect_refusal, ids, log_in, sign_up, squad_body, start_on, swim }

// The server of that time wrote these files, so today's can't make them again. The meet has the
// points [6, 4, 1], and allows each swimmer two events. Ann and Bo are Otters, and Sam is a Seal.
// All three swam the freestyle, which is complete. Ann and Sam are in the butterfly's
// preliminaries, and Ann has her time.
const old_data = embed "saved_before_formats_data/"

fn expect_scores(client: web.Client, meet: Str, expected: Str) {
  reply = json.parse(client.get("/meets/{meet}/scores").body)
  scores = reply.at("teams")
    .items()
    .map(team => "{team.at("name").text()} {team.at("exact_points").text()}")
  if scores.join(", ") != expected { panic("the scores are wrong") }
}

fn main() {
  url = settings.url("URL") else panic("URL isn't set")
  var server = start_on(old_data)
  (host, ref) = (log_in(url, "host"), log_in(url, "host-ref"))
  (otters, seals) = (log_in(url, "otters"), log_in(url, "seals"))
  meet = ids(host, "/meets", "meets")[0]
  teams = ids(host, "/meets/{meet}/teams", "teams")
  [ann, bo] =
    ids(host, "/meets/{meet}/teams/{teams[0]}/swimmers", "swimmers") else panic("an Otter is lost")
  sam = ids(host, "/meets/{meet}/teams/{teams[1]}/swimmers", "swimmers")[0]

  events = ids(host, "/meets/{meet}/events", "events")
  for i, stage in ["complete", "prelims"] {
    shown = json.parse(host.get("/meets/{meet}/events/{events[i]}").body)
    if shown.at("stage").text() != stage { panic("the stage changed") }
    if shown.at("format").text() != "prelims_final" { panic("the format is wrong") }
    if shown.at("points").decode<List<Int>>() != [6, 4, 1] { panic("the points aren't the meet's") }
    expect_refusal(
      otters,
      "POST",
      "/meets/{meet}/events/{events[i]}/squads",
      squad_body("A", []),
      "409 wrong_format",
    )
  }

  expect_scores(host, meet, "otters 17/2, seals 5/2")
  swim(ref, meet, events[1], "prelims", [sam], gap: 0)
  swim(ref, meet, events[1], "final", [sam, ann], gap: 1)
  expect_scores(host, meet, "otters 25/2, seals 17/2")

  relay = add(host, "/meets/{meet}/events", `{"name":"medley","format":"relay"}`)
  squads: Url = "/meets/{meet}/events/{relay}/squads"
  expect_refusal(
    otters,
    "PUT",
    "/meets/{meet}/events/{relay}/entries/{bo}",
    "\{}",
    "409 wrong_format",
  )
  expect_refusal(otters, "POST", squads, squad_body("A", [sam]), "403 not_their_coach")
  expect_refusal(otters, "POST", squads, squad_body("A", [ann]), "409 events_per_swimmer")

  body = squad_body("A", [bo])
  squad: Url = "/meets/{meet}/events/{relay}/squads/{add(otters, squads, body)}"
  for other in [ref, seals] {
    expect_refusal(other, "PUT", squad, body, "403 not_their_coach")
  }

  outsider = sign_up(url, "outsider")
  for (method, path) in [("GET", squads), ("POST", squads), ("PUT", squad), ("DELETE", squad)] {
    expect_refusal(outsider, method, path, body, "404 not_found")
  }

  _ = exec.stop(server, :term, 10s)
}
