// Runs the largest event that's allowed through the built server, on real sockets and files. All of
// its swimmers tie twice, so its swim-offs are as large as they can be too.
import exec
import json
import settings
import unix
import ./driver { add, create_meet, expect_refusal, named, put_time, record, sign_up, start, swim }

const most_entries = 1_000

fn main() {
  url = settings.url("URL") else panic("URL isn't set")
  var server = start()
  (host, ref, coach) = (sign_up(url, "host"), sign_up(url, "ref"), sign_up(url, "coach"))
  meet = create_meet(host, [7, 4])
  team = add(host, "/meets/{meet}/teams", named("Otters"))
  event = add(host, "/meets/{meet}/events", named("50 free"))
  _ = add(host, "/meets/{meet}/referees", named("ref"))
  _ = add(host, "/meets/{meet}/teams/{team}/coaches", named("coach"))

  var swimmers = List<Text>()
  for _ in 0..most_entries {
    swimmer = add(coach, "/meets/{meet}/teams/{team}/swimmers", named("🏊".repeat(100)))
    put_time(coach, "/meets/{meet}/events/{event}/entries/{swimmer}", "best_time", 30)
    swimmers.push(swimmer)
  }

  // Another team can't add one more.
  rival = sign_up(url, "rival")
  rivals = add(host, "/meets/{meet}/teams", named("Seals"))
  _ = add(host, "/meets/{meet}/teams/{rivals}/coaches", named("rival"))
  extra = add(rival, "/meets/{meet}/teams/{rivals}/swimmers", named("Sam"))
  entry: Url = "/meets/{meet}/events/{event}/entries/{extra}"
  expect_refusal(rival, "PUT", entry, `{"best_time":30}`, "409 conflict")

  _ = ref.post("/meets/{meet}/events/{event}/seed", :empty)
  swim(ref, meet, event, "prelims", swimmers, gap: 0)
  swim(ref, meet, event, "swim-off-1", swimmers, gap: 0)

  // There's no room for another swim-off, so this one's results have to settle the tie.
  record(ref, meet, event, "swim-off-2", swimmers, gap: 0)
  certify: Url = "/meets/{meet}/events/{event}/races/swim-off-2/certify"
  expect_refusal(ref, "POST", certify, `{}`, "409 conflict")
  swim(ref, meet, event, "swim-off-2", swimmers[..14].reversed(), gap: -1)

  _ = coach.post("/meets/{meet}/events/{event}/entries/{swimmers[0]}/scratch", :empty)
  swim(ref, meet, event, "final", swimmers[1..13], gap: 0)

  // The results are really on the disk.
  results = host.get("/meets/{meet}/events/{event}").body
  _ = exec.stop(server, :kill, 0s)
  server = start()
  if host.get("/meets/{meet}/events/{event}").body != results { panic("the results changed") }
  scores = json.parse(host.get("/meets/{meet}/scores").body)
  if scores.at("teams").item(0).at("exact_points").text() != "11" {
    panic("twelve twelfths don't add up")
  }

  // On Windows, :term is a kill.
  stopped = exec.stop(server, :term, 10s)
  if stopped is not :exited(0) and Process.system() is not :windows {
    panic("the server didn't stop cleanly")
  }
}
