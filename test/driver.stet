// What the scripts share: starting the built server, and the requests that they send it.
import exec
import io
import json { Json }
import settings
import web

data Login is Json { name: Text, password: Text }
data Joined is Json { token: Text }

// Starts the server, and waits until it says that it's ready.
pub fn start() -> exec.Child {
  program = settings.program("PROGRAM") else panic("PROGRAM isn't set")
  options = exec.Start { output: :pipe, error: :inherit, overrides: exec.any_environment() }
  :started(server) = exec.start(program, options) else panic("the server didn't start")
  if Exec.stream(server, :output)?.next() is none { panic("the server didn't start") }
  server
}

// Starts the server on files that an older release saved.
pub fn start_on(saved: [(Str, [u8])]) -> exec.Child {
  io.make_folders("data")
  for (name, contents) in saved { io.save("data/{name}", contents) }
  start()
}

pub fn sign_up(url: Url, name: Str) -> web.Client { sign_in(url, "/join", name) }
pub fn log_in(url: Url, name: Str) -> web.Client { sign_in(url, "/login", name) }

fn sign_in(url: Url, path: Url, name: Str) -> web.Client {
  var client = web.Client { site: web.site(url) }
  login = Login { name, password: "{name} password" }
  token = client.post_json<Joined>(path, json.encode(login)).token
  client.auth = web.bearer_from_secret(copy token, url)
  client
}

// Makes a meet in the widest pool that allows each swimmer two events, and returns its id.
pub fn create_meet(host: web.Client, points: [Int]) -> Text {
  caps = json.object().put("events_per_swimmer", 2).put("entries_per_team", 9_999)
  meet = json.object().put("name", "Gala").put("lanes", 12).put("points", points)
  add(host, "/meets", meet.object("caps", caps).finish())
}

pub fn put(client: web.Client, path: Url, body: Str) {
  _ = client.request(path, web.Request { method: "PUT", body: :json(body) })
}

pub fn delete(client: web.Client, path: Url) {
  _ = client.request(path, web.Request { method: "DELETE" })
}

pub fn put_time(client: web.Client, path: Url, field: Str, seconds: Int) {
  put(client, path, json.object().put(field, seconds).finish())
}

// Gives the first of `entrants` 30 seconds, and each of the others `gap` more than the last.
pub fn record(ref: web.Client, meet: Str, event: Str, race: Str, entrants: [Text], gap: Int) {
  for i, id in entrants {
    put_time(ref, "/meets/{meet}/events/{event}/races/{race}/results/{id}", "time", 30 + i * gap)
  }
}

// Records those times, and certifies the race.
pub fn swim(ref: web.Client, meet: Str, event: Str, race: Str, entrants: [Text], gap: Int) {
  record(ref, meet, event, race, entrants, gap)
  _ = ref.post("/meets/{meet}/events/{event}/races/{race}/certify", :empty)
}

// Returns the id of what was added.
pub fn add(client: web.Client, path: Url, body: Str) -> Text {
  client.post_json<Made>(path, body).id
}

data Made is Json { id: Text }

pub fn named(name: Str) -> Text { json.object().put("name", name).finish() }

pub fn squad_body(name: Str, legs: [Text]) -> Text {
  json.object().put("name", name).put("legs", legs).finish()
}

pub fn ids(client: web.Client, path: Url, list: Str) -> List<Text> {
  json.parse(client.get(path).body).at(list).items().map(item => item.at("id").text())
}

// `expected` is a status and a code, as in "409 seeded".
pub fn expect_refusal(client: web.Client, method: Str, path: Url, body: Str, expected: Str) {
  :response(reply) = client.send(path, web.Request { method, body: :json(body) })
    else panic("the server didn't answer")
  code = json.parse(reply.body).at("error").text()
  if "{reply.status} {code}" != expected { panic("a request got the wrong refusal") }
}
