// Runs the largest event that's allowed through the built server, on real sockets and files. All of
// its swimmers tie twice, so its swim-offs are as large as they can be too.
import exec
import json { Json }
import settings
import unix
import web
import ./driver { put_time, sign_up, start, swim }

data Made is Json { id: Text }

const most_entries = 1_000

// Returns the id of what was added.
fn add(client: web.Client, path: Url, name: Str) -> Text {
  client.post_json<Made>(path, json.object().put("name", name).finish()).id
}

fn create_meet(host: web.Client) -> Text {
  caps = json.object().put("events_per_swimmer", 2).put("entries_per_team", 9_999)
  meet = json.object().put("name", "Gala").put("lanes", 12).put("points", [7, 4])
  host.post_json<Made>("/meets", meet.object("caps", caps).finish()).id
}

fn main() {
  url = settings.url("URL") else panic("URL isn't set")
  var server = start()
  (host, ref, coach) = (sign_up(url, "host"), sign_up(url, "ref"), sign_up(url, "coach"))
  meet = create_meet(host)
  team = add(host, "/meets/{meet}/teams", "Otters")
  event = add(host, "/meets/{meet}/events", "50 free")
  _ = add(host, "/meets/{meet}/referees", "ref")
  _ = add(host, "/meets/{meet}/teams/{team}/coaches", "coach")

  var swimmers = List<Text>()
  for _ in 0..most_entries {
    swimmer = add(coach, "/meets/{meet}/teams/{team}/swimmers", "🏊".repeat(100))
    put_time(coach, "/meets/{meet}/events/{event}/entries/{swimmer}", "best_time", 30)
    swimmers.push(swimmer)
  }

  // Another team can't add one more.
  rival = sign_up(url, "rival")
  rivals = add(host, "/meets/{meet}/teams", "Seals")
  _ = add(host, "/meets/{meet}/teams/{rivals}/coaches", "rival")
  extra = add(rival, "/meets/{meet}/teams/{rivals}/swimmers", "Sam")
  var refusal = ""
  put_time(rival, "/meets/{meet}/events/{event}/entries/{extra}", "best_time", 30) catch e {
    refusal = e.code
  }

  if refusal != "409" { panic("the event took too many entries") }

  _ = ref.post("/meets/{meet}/events/{event}/seed", :empty)
  swim(ref, meet, event, "prelims", swimmers, gap: 0)
  swim(ref, meet, event, "swim-off-1", swimmers, gap: 0)

  // There's no room for another swim-off, so this one's results have to settle the tie.
  refusal = ""
  swim(ref, meet, event, "swim-off-2", swimmers, gap: 0) catch e { refusal = e.code }
  if refusal != "409" { panic("the event took too many swim-offs") }
  swim(ref, meet, event, "swim-off-2", swimmers[..14].reversed(), gap: -1)

  _ = coach.post("/meets/{meet}/events/{event}/entries/{swimmers[0]}/scratch", :empty)
  swim(ref, meet, event, "final", swimmers[1..13], gap: 0)

  // The results are really on the disk.
  results = host.get("/meets/{meet}/events/{event}").body
  _ = exec.stop(server, :kill, 0s)
  server = start()
  if host.get("/meets/{meet}/events/{event}").body != results { panic("the results changed") }
  scores = json.parse(host.get("/meets/{meet}/scores").body)
  if scores.at("teams").item(0).at("exact_points").text() != "11" {
    panic("twelve twelfths don't add up")
  }

  // On Windows, :term is a kill.
  stopped = exec.stop(server, :term, 10s)
  if stopped is not :exited(0) and Process.system() is not :windows {
    panic("the server didn't stop cleanly")
  }
}
