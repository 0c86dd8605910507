// Runs the largest event that's allowed through the built server, on real sockets and files. All of
// its swimmers tie twice, so its swim-offs are as large as they can be too.
import exec
import json { Json }
import settings
import unix
import web

data Login is Json { name: Text, password: Text }
data Joined is Json { token: Text }
data Made is Json { id: Text }

const most_entries = 1_000

// Starts the server, and waits until it says that it's ready.
fn start() -> exec.Child {
  program = settings.program("PROGRAM") else panic("PROGRAM isn't set")
  options = exec.Start { output: :pipe, error: :inherit, overrides: exec.any_environment() }
  :started(server) = exec.start(program, options) else panic("the server didn't start")
  if Exec.stream(server, :output)?.next() is none { panic("the server didn't start") }
  server
}

fn sign_up(url: Url, name: Str) -> web.Client {
  var client = web.Client { site: web.site(url) }
  login = Login { name, password: "a long password" }
  token = client.post_json<Joined>("/join", json.encode(login)).token
  client.auth = web.bearer_from_secret(copy token, url)
  client
}

// Returns the id of what was added.
fn add(client: web.Client, path: Url, name: Str) -> Text {
  client.post_json<Made>(path, json.object().put("name", name).finish()).id
}

fn put_time(client: web.Client, path: Url, field: Str, seconds: Int) {
  body = json.object().put(field, seconds).finish()
  _ = client.request(path, web.Request { method: "PUT", body: :json(body) })
}

// Gives the first of `swimmers` 30 seconds, and each of the others `gap` more than the last.
fn swim(ref: web.Client, meet: Str, event: Str, race: Str, swimmers: [Text], gap: Int) {
  for i, swimmer in swimmers {
    put_time(
      ref,
      "/meets/{meet}/events/{event}/races/{race}/results/{swimmer}",
      "time",
      30 + i * gap,
    )
  }

  _ = ref.post("/meets/{meet}/events/{event}/races/{race}/certify", :empty)
}

fn create_meet(host: web.Client) -> Text {
  caps = json.object().put("events_per_swimmer", 2).put("entries_per_team", 9_999)
  meet = json.object().put("name", "Gala").put("lanes", 12).put("points", [7, 4])
  host.post_json<Made>("/meets", meet.object("caps", caps).finish()).id
}

fn main() {
  url = settings.url("URL") else panic("URL isn't set")
  var server = start()
  (host, ref, coach) = (sign_up(url, "host"), sign_up(url, "ref"), sign_up(url, "coach"))
  meet = create_meet(host)
  team = add(host, "/meets/{meet}/teams", "Otters")
  event = add(host, "/meets/{meet}/events", "50 free")
  _ = add(host, "/meets/{meet}/referees", "ref")
  _ = add(host, "/meets/{meet}/teams/{team}/coaches", "coach")

  var swimmers = List<Text>()
  for _ in 0..most_entries {
    swimmer = add(coach, "/meets/{meet}/teams/{team}/swimmers", "🏊".repeat(100))
    put_time(coach, "/meets/{meet}/events/{event}/entries/{swimmer}", "best_time", 30)
    swimmers.push(swimmer)
  }

  // Another team can't add one more.
  rival = sign_up(url, "rival")
  rivals = add(host, "/meets/{meet}/teams", "Seals")
  _ = add(host, "/meets/{meet}/teams/{rivals}/coaches", "rival")
  extra = add(rival, "/meets/{meet}/teams/{rivals}/swimmers", "Sam")
  var refusal = ""
  put_time(rival, "/meets/{meet}/events/{event}/entries/{extra}", "best_time", 30) catch e {
    refusal = e.code
  }

  if refusal != "409" { panic("the event took too many entries") }

  _ = ref.post("/meets/{meet}/events/{event}/seed", :empty)
  swim(ref, meet, event, "prelims", swimmers, gap: 0)
  swim(ref, meet, event, "swim-off-1", swimmers, gap: 0)

  // There's no room for another swim-off, so this one's results have to settle the tie.
  refusal = ""
  swim(ref, meet, event, "swim-off-2", swimmers, gap: 0) catch e { refusal = e.code }
  if refusal != "409" { panic("the event took too many swim-offs") }
  swim(ref, meet, event, "swim-off-2", swimmers[..14].reversed(), gap: -1)

  _ = coach.post("/meets/{meet}/events/{event}/entries/{swimmers[0]}/scratch", :empty)
  swim(ref, meet, event, "final", swimmers[1..13], gap: 0)

  // The results are really on the disk.
  results = host.get("/meets/{meet}/events/{event}").body
  _ = exec.stop(server, :kill, 0s)
  server = start()
  if host.get("/meets/{meet}/events/{event}").body != results { panic("the results changed") }
  scores = json.parse(host.get("/meets/{meet}/scores").body)
  if scores.at("teams").item(0).at("exact_points").text() != "11" {
    panic("twelve twelfths don't add up")
  }

  // On Windows, :term is a kill.
  stopped = exec.stop(server, :term, 10s)
  if stopped is not :exited(0) and Process.system() is not :windows {
    panic("the server didn't stop cleanly")
  }
}
