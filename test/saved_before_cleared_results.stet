// Opens a meet that was saved before cleared results were remembered, when names could have control
// characters and an email address couldn't be appointed.
import exec
import settings
import web
import ./driver {
  add, delete, expect_refusal, ids, log_in, named, put, put_time, squad_body, start, start_on,
}

// The server of that time wrote these files, so today's can't make them again. cleo@example.com has
// an account but no role. The Otters are "Ann\nLee", Bo, Cy, Di, four others, and four whose names
// are 100 control characters. The events are:
// - medley, a seeded relay. Squad "A\nB" has no result, C has a time, and D's time was cleared.
// - free, whose final has a time for Bo.
// - back, whose final had one that was cleared.
// - fly, and the relay sprint, which aren't seeded.
const old_data = embed "saved_before_cleared_results_data/"

// What that server showed for each of `paths` below, on a line of its own.
const old_replies: [u8] = embed "saved_before_cleared_results_replies.txt"

fn main() {
  url = settings.url("URL") else panic("URL isn't set")
  var server = start_on(old_data)
  (host, ref, coach) = (log_in(url, "host"), log_in(url, "ref"), log_in(url, "otters"))
  meet = ids(host, "/meets", "meets")[0]
  team = ids(host, "/meets/{meet}/teams", "teams")[0]
  swimmers = ids(host, "/meets/{meet}/teams/{team}/swimmers", "swimmers")
  [medley, free, back, fly, sprint] =
    ids(host, "/meets/{meet}/events", "events") else panic("an event is lost")
  [a, c, d] =
    ids(host, "/meets/{meet}/events/{medley}/squads", "squads") else panic("a squad is lost")

  paths: List<Url> = [
    "/meets/{meet}",
    "/meets/{meet}/people",
    "/meets/{meet}/teams/{team}/swimmers",
    "/meets/{meet}/events/{medley}/squads",
    "/meets/{meet}/events/{medley}",
    "/meets/{meet}/events/{free}",
    "/meets/{meet}/events/{back}",
  ]
  for i, reply in old_replies.utf8_lossy().lines() {
    if host.get(paths[i]).body != reply.bytes { panic("the meet doesn't read as it did") }
  }

  // The saved names hold nothing up.
  _ = add(host, "/meets/{meet}/referees", named("cleo@example.com"))
  _ = log_in(url, "cleo@example.com").get("/meets/{meet}")
  put(host, "/meets/{meet}/caps", `{"events_per_swimmer":4,"entries_per_team":20}`)
  put_time(coach, "/meets/{meet}/events/{fly}/entries/{swimmers[0]}", "best_time", 30)
  squad_a: Url = "/meets/{meet}/events/{medley}/squads/{a}"
  put(coach, squad_a, squad_body("A\nB", swimmers[8..]))
  expect_refusal(coach, "PUT", squad_a, squad_body("A\nC", []), "400 bad_request")

  // The largest reply that a new squad can have is kept for its repeat.
  once = web.Request {
    method: "POST",
    headers: [("idempotency-key", "once")],
    body: :json(squad_body("🏊".repeat(100), swimmers[8..])),
  }

  replies = List.filled_by(2, _ => coach.request("/meets/{meet}/events/{sprint}/squads", once).body)
  if replies[0] != replies[1] { panic("a repeat got another reply") }

  // A result that was saved counts once it's cleared, even after a kill.
  bo = swimmers[1]
  for (event, id) in [(medley, c), (free, bo)] {
    delete(ref, "/meets/{meet}/events/{event}/races/final/results/{id}")
  }

  _ = exec.stop(server, :kill, 0s)
  server = start()
  squad_c: Url = "/meets/{meet}/events/{medley}/squads/{c}"
  expect_refusal(coach, "PUT", squad_c, squad_body("C", []), "409 has_result")
  scratch: Url = "/meets/{meet}/events/{free}/entries/{bo}/scratch"
  expect_refusal(coach, "POST", scratch, "\{}", "409 final_started")

  // One that the old server cleared doesn't.
  put(coach, "/meets/{meet}/events/{medley}/squads/{d}", squad_body("D", []))
  _ = coach.post("/meets/{meet}/events/{back}/entries/{bo}/scratch", :empty)
  _ = exec.stop(server, :term, 10s)
}
