// What the scenario tests share: people who are signed in, and the requests that they send.
import json
import server/scenarios { Reply, TestClient, anonymous, as_user }
import ./meet { Caps, Meet }
import ./race { Time }

pub const gala = Meet {
  name: "Gala",
  lanes: 3,
  points: [6, 4, 1],
  caps: Caps { events_per_swimmer: 9, entries_per_team: 99 },
}

pub fn sign_up(name: Str) -> TestClient {
  as_user(name).with_login(anonymous().post("/join", "name={name}&password={name}+password", :form))
}

pub fn log_in(name: Str) -> TestClient {
  as_user(name)
    .with_login(anonymous().post("/login", "name={name}&password={name}+password", :form))
}

// Returns the new meet's path.
pub fn create_meet(host: TestClient, settings: Meet) -> Text {
  "/meets/{host.post("/meets", json.encode(settings)).text_at("id")}"
}

pub fn named(name: Str) -> Text { json.object().put("name", name).finish() }

// Returns a refusal's status and code, as in "409 has_role".
pub fn refusal(reply: Reply) -> Text { "{reply.status()} {reply.text_at("error")}" }

// A meet that has a referee.
pub data TestMeet { path: Text, host: TestClient, ref: TestClient }

// A team that has a coach.
pub data TestTeam { id: Text, path: Text, coach: TestClient }

// The host's account is `name`.
pub fn open_meet(name: Str, settings: Meet) -> TestMeet {
  (host, ref) = (sign_up(name), sign_up("{name}-ref"))
  path = create_meet(host, settings)
  expect host.post("{path}/referees", named("{name}-ref")).status() == 201
  TestMeet { path, host, ref }
}

// The coach's account has the team's name.
pub fn TestMeet.add_team(self, name: Str) -> TestTeam {
  coach = sign_up(name)
  id = @host.post("{@path}/teams", named(name)).text_at("id")
  expect @host.post("{@path}/teams/{id}/coaches", named(name)).status() == 201
  TestTeam { id, path: "{@path}/teams/{id}", coach }
}

// Returns the swimmer's id.
pub fn TestTeam.add_swimmer(self, name: Str) -> Text {
  @coach.post("{@path}/swimmers", named(name)).text_at("id")
}

// Returns the event's path.
pub fn TestMeet.add_event(self, name: Str) -> Text {
  "{@path}/events/{@host.post("{@path}/events", named(name)).text_at("id")}"
}

pub fn TestTeam.enter(self, event: Str, swimmer: Str, best_time: Time? = none) -> Reply {
  @coach.put("{event}/entries/{swimmer}", json.encode(NewEntry { best_time }))
}

data NewEntry is json.Json { best_time: Time? }
