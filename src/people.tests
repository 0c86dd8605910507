// Giving people their roles in a meet, and ending them, on the real server.
import json
import random
import server/scenarios { anonymous, as_user }
import ./clients {
  TestMeet, create_meet, gala, named, names, open_meet, refusal, sign_up, TestTeam, with_server,
}
import ./meet { Meet }

with scenarios

// ## Roles

test "a meet is seen only by those who have a role in it, for as long as they have it" {
  with_server(() => {
    (host, ref) = (sign_up("host"), sign_up("ref"))
    path = create_meet(host, gala)
    expect ref.get(path).status() == 404 and ref.get("/meets").int_at("meets.size") == 0

    ref_id = host.post("{path}/referees", named("ref")).text_at("id")
    expect ref.get(path).text_at("name") == "Gala"
    expect ref.get("/meets").text_at("meets.0.name") == "Gala"
    expect ref.get("{path}/people").text_at("people.1.role") == "referee"

    expect host.delete("{path}/people/{ref_id}").status() == 204
    expect ref.get(path).status() == 404 and ref.get("/meets").int_at("meets.size") == 0
  })
}

test "the host gives each person one role, which they can give up" {
  with_server(() => {
    (host, ref) = (sign_up("host"), sign_up("ref"))
    path = create_meet(host, gala)
    ref_id = host.post("{path}/referees", named("ref")).text_at("id")
    host_id = host.get("{path}/people").text_at("people.0.id")
    expect refusal(host.post("{path}/referees", named("host"))) == "409 has_role"
    expect refusal(host.post("{path}/referees", named("nobody"))) == "422 no_such_member"
    expect refusal(ref.post("{path}/referees", named("host"))) == "403 not_host"
    expect refusal(ref.delete("{path}/people/{host_id}")) == "403 not_host"
    expect refusal(host.delete("{path}/people/{host_id}")) == "409 is_host"
    expect ref.delete("{path}/people/{ref_id}").status() == 204
  })
}

test "a coach who is removed leaves her entries, and can come back as a referee" {
  with_server(() => {
    venue = open_meet("host", Meet { ..gala, points: [9, 7, 6] })
    (otters, free) = (venue.add_team("otters"), venue.add_event("free", :timed_final))
    (ann, former) = (otters.enter_new(free, "Ann"), otters.coach)
    id = venue.host.get("{venue.path}/people").text_at("people.2.id")
    expect venue.host.delete("{venue.path}/people/{id}").status() == 204
    expect former.get(venue.path).status() == 404
    expect names(venue.host.get("{free}/entries"), "entries") == ["Ann"]

    expect venue.host.post("{venue.path}/referees", named("otters")).status() == 201
    expect refusal(former.delete("{free}/entries/{ann}")) == "403 not_their_coach"
    expect former.post("{free}/seed", "").status() == 200
    expect TestMeet { ..venue, ref: former }.swim(free, "final", [ann], ["30.00"]).status() == 200
    expect venue.scores() == ["1 otters 9"]
  })
}

// ## The names of accounts

// `path` is "/join" or "/login". This sends JSON, so that any name arrives as it's written.
fn sign_in(path: Str, name: Str) -> scenarios.Reply {
  anonymous().post(path, json.object().put("name", name).put("password", "a long one").finish())
}

test "someone whose name is an email address, or has an @, can referee or coach" {
  with_server(() => {
    venue = open_meet("host", gala)
    (referees, free) = ("{venue.path}/referees", venue.add_event("free"))
    id = venue.host.post("{venue.path}/teams", named("Otters")).text_at("id")
    path = "{venue.path}/teams/{id}"
    accounts: List<Text> = ["ravi@example.com", "Coach@Otters", "coach @ otters", "coach@"]
    people = accounts.map(name => as_user(name).with_login(sign_in("/join", name)))

    expect venue.host.post(referees, named("RAVI@example.com")).status() == 201
    for name in accounts[1..] {
      expect venue.host.post("{path}/coaches", named(name)).status() == 201
    }

    expect names(venue.host.get("{venue.path}/people"), "people")[2..] == accounts
    _ = TestTeam { id, path, coach: people[1] }.enter_new(free, "Ann")
    expect people[0].post("{free}/seed", "").status() == 200
    expect refusal(venue.host.post(referees, named("ravi@example.com"))) == "409 has_role"
    expect refusal(venue.host.post(referees, named("nobody@example.com"))) == "422 no_such_member"
  })
}

const name_parts: List<Text> = ["ann", "Bo", "@", "@otters.org", ".", "+", " ", "/", "É", "ß", "李"]

test "any account that can log in can be appointed by its name" (seed: u64) {
  with_server(() => {
    var rng = random.new(seed)
    venue = open_meet("host", gala)
    for _ in 0..6 {
      name = List.filled_by(1 + rng.below(4), _ => name_parts[rng.below(name_parts.size)]).join("")
      if sign_in("/join", name).status() != 200 { continue }
      id = sign_in("/login", name).text_at("id")
      appointed = venue.host.post("{venue.path}/referees", named(name))
      expect appointed.status() == 201 and appointed.text_at("id") == id
    }
  })
}
