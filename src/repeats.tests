// Writes that are sent again with the same idempotency key, on the real server.
import json
import server/scenarios { TestClient }
import ./clients { gala, named, names, open_meet, refusal, sign_up, squad_body, with_server }
import ./meet { Meet }

with scenarios

// Sends a request twice under one idempotency key.
fn post_twice(by: TestClient, path: Str, key: Str) {
  sender = by.with_header("idempotency-key", key)
  (first, second) = (sender.post(path, ""), sender.post(path, ""))
  expect first.status() == 200 and second.status() == 200 and second.body == first.body
}

test "a write that shows a large event can be repeated, without a copy of it being stored" {
  with_server(() => {
    venue = open_meet("host", gala)
    (otters, free) = (venue.add_team("otters"), venue.add_event("free"))
    ids = List.filled_by(40, i => otters.enter_new(free, "Swimmer {i}"))
    post_twice(venue.ref, "{free}/seed", "seed")
    post_twice(otters.coach, "{free}/entries/{ids[0]}/scratch", "scratch")
    for swimmer in ids[1..] { _ = venue.record(free, "prelims", swimmer, "30") }
    post_twice(venue.ref, "{free}/races/prelims/certify", "certify")
    expect scenarios.stored_rows().count(row => row.value.contains("Swimmer 39")) == 1

    ref_id = venue.host.get("{venue.path}/people").text_at("people.1.id")
    _ = venue.host.delete("{venue.path}/people/{ref_id}")
    late = venue.ref.with_header("idempotency-key", "seed").post("{free}/seed", "")
    expect late.status() == 404
  })
}

test "a meet with the longest settings is made once, and its repeat gets the same reply" {
  with_server(() => {
    most = Int.max_value()
    longest = Meet {
      name: "🏊".repeat(100),
      lanes: 12,
      alternates: 100,
      points: List.filled(100, 10_000),
      caps: meet.Caps {
        events_per_swimmer: most,
        entries_per_team: most,
        entries_per_team_per_event: most,
      },
    }

    (host, body) = (sign_up("host").with_header("idempotency-key", "once"), json.encode(longest))
    (first, second) = (host.post("/meets", body), host.post("/meets", body))
    expect second.status() == 201 and second.body == first.body
  })
}

test "a squad with the longest names is made once, and its repeat gets the same reply" {
  with_server(() => {
    venue = open_meet("host", gala)
    (otters, event) = (venue.add_team("otters"), venue.add_event("medley", :relay))
    name = "🏊".repeat(100)
    body = squad_body(name, List.filled_by(4, _ => otters.add_swimmer(name)), 86_400.00)
    coach = otters.coach.with_header("idempotency-key", "once")
    (first, second) = (coach.post("{event}/squads", body), coach.post("{event}/squads", body))
    expect second.status() == 201 and second.body == first.body
    expect venue.ref.get("{event}/squads").int_at("squads.size") == 1
  })
}

test "once a coach gives up a role in any meet, her repeat is refused, and isn't done twice" {
  with_server(() => {
    settings = Meet { ..gala, points: [9, 7, 6] }
    (venue, other) = (open_meet("host", settings), open_meet("rival", settings))
    otters = venue.add_team("otters")
    id = other.host.post("{other.path}/referees", named("otters")).text_at("id")
    (coach, path) = (otters.coach.with_header("idempotency-key", "once"), "{otters.path}/swimmers")
    (first, second) = (coach.post(path, named("Ann")), coach.post(path, named("Ann")))
    expect first.status() == 201 and second.status() == 201 and second.body == first.body

    expect otters.coach.delete("{other.path}/people/{id}").status() == 204
    expect refusal(coach.post(path, named("Ann"))) == "409 already_done"
    expect names(otters.coach.get(path), "swimmers") == ["Ann"]
  })
}
