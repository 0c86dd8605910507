// What the scenario tests share: the real server on a simulated network, disk and clock, people who
// are signed in to it, and the requests that they send.
import json
import server/scenarios { Reply, TestClient, anonymous, as_user }
import ./main
import ./meet { Caps, Format, Meet, PointsTable }
import ./race { Seconds, Time }

pub fn with_server(scenario: fn()) { scenarios.run(main.main, scenario) }

pub const gala = Meet {
  name: "Gala",
  lanes: 3,
  points: [6, 4, 1],
  caps: Caps { events_per_swimmer: 9, entries_per_team: 99 },
}

pub fn sign_up(name: Str) -> TestClient {
  as_user(name).with_login(anonymous().post("/join", "name={name}&password={name}+password", :form))
}

pub fn log_in(name: Str) -> TestClient {
  as_user(name)
    .with_login(anonymous().post("/login", "name={name}&password={name}+password", :form))
}

// Returns the new meet's path.
pub fn create_meet(host: TestClient, settings: Meet) -> Text {
  "/meets/{host.post("/meets", json.encode(settings)).text_at("id")}"
}

pub fn named(name: Str) -> Text { json.object().put("name", name).finish() }

// Returns a refusal's status and code, as in "409 has_role".
pub fn refusal(reply: Reply) -> Text { "{reply.status()} {reply.text_at("error")}" }

// A meet that has a referee.
pub data TestMeet { path: Text, host: TestClient, ref: TestClient }

// A team that has a coach.
pub data TestTeam { id: Text, path: Text, coach: TestClient }

// The host's account is `name`.
pub fn open_meet(name: Str, settings: Meet) -> TestMeet {
  (host, ref) = (sign_up(name), sign_up("{name}-ref"))
  path = create_meet(host, settings)
  expect host.post("{path}/referees", named("{name}-ref")).status() == 201
  TestMeet { path, host, ref }
}

pub fn TestMeet.put_caps(self, caps: Caps) -> Reply { @host.put("{@path}/caps", json.encode(caps)) }

// The coach's account has the team's name.
pub fn TestMeet.add_team(self, name: Str) -> TestTeam {
  coach = sign_up(name)
  id = @host.post("{@path}/teams", named(name)).text_at("id")
  expect @host.post("{@path}/teams/{id}/coaches", named(name)).status() == 201
  TestTeam { id, path: "{@path}/teams/{id}", coach }
}

// Returns the swimmer's id.
pub fn TestTeam.add_swimmer(self, name: Str) -> Text {
  @coach.post("{@path}/swimmers", named(name)).text_at("id")
}

// Returns the event's path.
pub fn TestMeet.add_event(
  self,
  name: Str,
  format: Format? = none,
  points: PointsTable? = none,
) -> Text {
  body = json.encode(NewEvent { name, format, points })
  "{@path}/events/{@host.post("{@path}/events", body).text_at("id")}"
}

data NewEvent is json.Json { name: Text, format: Format?, points: PointsTable? }

pub fn TestTeam.enter(self, event: Str, swimmer: Str, best_time: Time? = none) -> Reply {
  @coach.put("{event}/entries/{swimmer}", json.encode(NewEntry { best_time }))
}

data NewEntry is json.Json { best_time: Time? }

// Adds a swimmer to the team, enters them and returns their id.
pub fn TestTeam.enter_new(self, event: Str, name: Str, best_time: Time? = none) -> Text {
  swimmer = @add_swimmer(name)
  expect @enter(event, swimmer, best_time).status() == 201
  swimmer
}

// `result` is a time, or a status such as "no_show".
pub fn TestMeet.record(self, event: Str, race_name: Str, entrant_id: Str, result: Str) -> Reply {
  body = match Seconds.read(result) {
    some(time) => json.object().put("time", time)
    none => json.object().put("status", result)
  }

  @ref.put("{event}/races/{race_name}/results/{entrant_id}", body.finish())
}

pub fn TestMeet.clear(self, event: Str, race_name: Str, entrant_id: Str) -> Reply {
  @ref.delete("{event}/races/{race_name}/results/{entrant_id}")
}

// Returns the entrants in an event's latest race, as in "1/2 Ann" for heat 1 and lane 2.
pub fn lanes(event: Reply) -> List<Text> {
  swims = "races.{event.int_at("races.size") - 1}.swims"
  List.filled_by(event.int_at("{swims}.size"), i => {
    (heat, lane) = (event.int_at("{swims}.{i}.heat"), event.int_at("{swims}.{i}.lane"))
    "{heat}/{lane} {event.text_at("{swims}.{i}.name")}"
  })
}

// Records these swimmers' or squads' results, and certifies the race.
pub fn TestMeet.swim(
  self,
  event: Str,
  race_name: Str,
  entrant_ids: [Text],
  results: [Str],
) -> Reply {
  for i, entrant_id in entrant_ids {
    expect @record(event, race_name, entrant_id, results[i]).status() == 204
  }

  @ref.post("{event}/races/{race_name}/certify", "")
}

// Returns the names in one of a reply's lists, such as an event's "alternates".
pub fn names(reply: Reply, list: Str) -> List<Text> {
  List.filled_by(reply.int_at("{list}.size"), i => reply.text_at("{list}.{i}.name"))
}

pub fn scratch(by: TestClient, event: Str, entrant_id: Str) -> Reply {
  by.post("{event}/entries/{entrant_id}/scratch", "")
}

// Returns each team's place, name and exact points, as in "1 otters 22/3".
pub fn TestMeet.scores(self) -> List<Text> {
  reply = @host.get("{@path}/scores")
  List.filled_by(reply.int_at("teams.size"), i => {
    (place, name) = (reply.int_at("teams.{i}.place"), reply.text_at("teams.{i}.name"))
    "{place} {name} {reply.text_at("teams.{i}.exact_points")}"
  })
}

// Returns the names, places and exact points in an event's first race, as in "Ann 2 17/3", from the
// last heat to the first. Someone who didn't finish has "-" for a place.
pub fn placings(event: Reply) -> List<Text> {
  swims = json.decode<List<Placing>>(event.json_at("races.0.swims"))
  swims.sorted_by(swim => -swim.heat).map(swim => {
    "{swim.name} {swim.place.map(place => "{place}") else "-"} {swim.exact_points}"
  })
}

data Placing is json.Json { heat: Int, name: Text, place: Int?, exact_points: Text }

data NewSquad is json.Json { name: Text, legs: List<Text>, best_time: Time? }

pub fn squad_body(name: Str, legs: [Text], best_time: Time? = none) -> Text {
  json.encode(NewSquad { name, legs, best_time })
}

pub fn TestTeam.post_squad(
  self,
  event: Str,
  name: Str,
  legs: [Text],
  best_time: Time? = none,
) -> Reply {
  @coach.post("{event}/squads", squad_body(name, legs, best_time))
}

// Returns the ids of new swimmers, whose names are the words of `swimmers`.
pub fn TestTeam.add_swimmers(self, swimmers: Str) -> List<Text> {
  swimmers.words().map(name => @add_swimmer(name))
}

// Enters a squad, and returns its id.
pub fn TestTeam.add_squad(
  self,
  event: Str,
  name: Str,
  legs: [Text],
  best_time: Time? = none,
) -> Text {
  @post_squad(event, name, legs, best_time).text_at("id")
}

pub fn TestTeam.put_squad(
  self,
  event: Str,
  id: Str,
  name: Str,
  legs: [Text],
  best_time: Time? = none,
) -> Reply {
  @coach.put("{event}/squads/{id}", squad_body(name, legs, best_time))
}

// An event whose preliminaries are certified. `ids` has Ann, Bo, Cy, Di and Ed, or the first few.
pub data Finals { venue: TestMeet, otters: TestTeam, event: Text, ids: List<Text> }

// Enters one Otter for each of `times`, and certifies preliminaries in which they swim those.
pub fn reach_final(settings: Meet = gala, times: [Str] = ["30", "31", "32", "33", "34"]) -> Finals {
  venue = open_meet("host", settings)
  (otters, event) = (venue.add_team("otters"), venue.add_event("free"))
  ids = ["Ann", "Bo", "Cy", "Di", "Ed"][..times.size].map(name => otters.enter_new(event, name))
  _ = venue.ref.post("{event}/seed", "")
  expect venue.swim(event, "prelims", ids, times).status() == 200
  Finals { venue, otters, event, ids }
}
