// These tests run the real server on a simulated network, disk and clock.
import json
import tasks
import server/access_test { Customer }
import server/request_search
import server/scenarios { Reply, TestClient, anonymous }
import server/two_worlds
import ./clients {
  with_server, Finals, reach_final, create_meet, gala, lanes, log_in, named, names, open_meet,
  refusal, scratch, sign_up, TestMeet, TestTeam,
}
import ./meet
import ./meet_model

with scenarios

// ## Accounts and meets

test "a token works until it's logged out" {
  with_server(() => {
    (phone, laptop) = (sign_up("ann"), log_in("ann"))
    expect phone.post("/logout", "").status() == 204
    expect phone.get("/meets").status() == 401 and laptop.get("/meets").status() == 200
  })
}

test "anyone who is signed in can make a meet, if its settings make sense" {
  with_server(() => {
    host = sign_up("host")
    body = json.encode(gala)
    expect anonymous().post("/meets", body).status() == 401
    made = host.post("/meets", body)
    expect made.status() == 201 and made.int_at("lanes") == 3 and made.int_at("alternates") == 2

    mistakes = [
      (`"lanes":3`, `"lanes":0`),
      (`"lanes":3`, `"lanes":13`),
      ("[6,4,1]", "[6,-4]"),
      ("Gala", " "),
      (`"events_per_swimmer":9`, `"events_per_swimmer":0`),
    ]
    for (good, bad) in mistakes {
      expect host.post("/meets", body.replace(good, bad)).status() == 400
    }
  })
}

test "a new meet's points can stay level, but can't rise" {
  with_server(() => {
    (host, body) = (sign_up("host").with_header("idempotency-key", "once"), json.encode(gala))
    for points in ["[9,6,7]", "[5,0,1]", "[1,5]", "[6,4,1,0,0,1]"] {
      refused = host.post("/meets", body.replace("[6,4,1]", points))
      expect refusal(refused) == "400 bad_request" and refused.text_at("field") == "points"
    }

    // Those saved nothing, and didn't use up the key.
    expect host.get("/meets").int_at("meets.size") == 0
    expect host.post("/meets", body).status() == 201
    for points in ["[5,5,0,0]", "[7]", "[]"] {
      made = log_in("host").post("/meets", body.replace("[6,4,1]", points))
      expect made.status() == 201 and made.json_at("points") == points
    }
  })
}

test "a meet is seen only by those who have a role in it, for as long as they have it" {
  with_server(() => {
    (host, ref) = (sign_up("host"), sign_up("ref"))
    path = create_meet(host, gala)
    expect ref.get(path).status() == 404 and ref.get("/meets").int_at("meets.size") == 0

    ref_id = host.post("{path}/referees", named("ref")).text_at("id")
    expect ref.get(path).text_at("name") == "Gala"
    expect ref.get("/meets").text_at("meets.0.name") == "Gala"
    expect ref.get("{path}/people").text_at("people.1.role") == "referee"

    expect host.delete("{path}/people/{ref_id}").status() == 204
    expect ref.get(path).status() == 404 and ref.get("/meets").int_at("meets.size") == 0
  })
}

test "the host gives each person one role, which they can give up" {
  with_server(() => {
    (host, ref) = (sign_up("host"), sign_up("ref"))
    path = create_meet(host, gala)
    ref_id = host.post("{path}/referees", named("ref")).text_at("id")
    host_id = host.get("{path}/people").text_at("people.0.id")
    expect refusal(host.post("{path}/referees", named("host"))) == "409 has_role"
    expect refusal(host.post("{path}/referees", named("nobody"))) == "422 no_such_member"
    expect refusal(ref.post("{path}/referees", named("host"))) == "403 not_host"
    expect refusal(ref.delete("{path}/people/{host_id}")) == "403 not_host"
    expect refusal(host.delete("{path}/people/{host_id}")) == "409 is_host"
    expect ref.delete("{path}/people/{ref_id}").status() == 204
  })
}

test "meets are listed a page at a time, newest first" {
  with_server(() => {
    host = sign_up("host")
    for name in ["Spring", "Summer"] { _ = create_meet(host, meet.Meet { ..gala, name }) }
    first = host.get("/meets?limit=1")
    expect first.int_at("meets.size") == 1 and first.text_at("meets.0.name") == "Summer"
    expect host.get("/meets?from={first.text_at("next")}").text_at("meets.0.name") == "Spring"
  })
}

// ## Teams

test "the host adds teams and coaches, and each coach adds their own swimmers" {
  with_server(() => {
    venue = open_meet("host", gala)
    (otters, seals) = (venue.add_team("otters"), venue.add_team("seals"))
    expect venue.ref.get("{venue.path}/teams").text_at("teams.1.name") == "seals"
    expect venue.ref.get("{venue.path}/people").text_at("people.2.team") == otters.id

    ann = otters.add_swimmer("Ann")
    expect seals.coach.get("{otters.path}/swimmers").text_at("swimmers.0.id") == ann
    expect seals.coach.get("{seals.path}/swimmers").int_at("swimmers.size") == 0
    for other in [seals.coach, venue.ref, venue.host] {
      expect refusal(other.post("{otters.path}/swimmers", named("Bo"))) == "403 not_their_coach"
    }

    expect refusal(venue.host.post("{otters.path}/coaches", named("host-ref"))) == "409 has_role"
    expect venue.host.post("{venue.path}/teams/nothing/coaches", named("seals")).status() == 404
  })
}

// ## Events

test "an event shows its own points, or else the meet's" {
  with_server(() => {
    venue = open_meet("host", gala)
    events = "{venue.path}/events"
    cases = [
      (`{"name":"free"}`, "[6,4,1]"),
      (`{"name":"fly","points":[8,8]}`, "[8,8]"),
      (`{"name":"fun","points":[]}`, "[]"),
    ]
    for i, (body, points) in cases {
      made = venue.host.post(events, body)
      expect made.status() == 201 and made.json_at("points") == points
      expect venue.ref.get(events).json_at("events.{i}.points") == points
      expect venue.ref.get("{events}/{made.text_at("id")}").json_at("points") == points
    }
  })
}

test "an event's points are checked as a new meet's are" {
  with_server(() => {
    venue = open_meet("host", gala)
    for points in ["[4,8]", "[5,0,1]", "[6,-4]", "[10001]", json.encode(List.filled(101, 1))] {
      refused = venue.host.post("{venue.path}/events", "\{\"name\":\"fly\",\"points\":{points}}")
      as_meet = venue.host.post("/meets", json.encode(gala).replace("[6,4,1]", points))
      expect refused.status() == 400 and refused.body == as_meet.body
      if points == "[4,8]" { expect refused.text_at("field") == "points" }
    }

    expect venue.host.get("{venue.path}/events").int_at("events.size") == 0
  })
}

// ## Entries

test "a coach enters their own swimmers, and can change a best time or withdraw the entry" {
  with_server(() => {
    venue = open_meet("host", gala)
    (otters, seals) = (venue.add_team("otters"), venue.add_team("seals"))
    (free, ann) = (venue.add_event("50 free"), otters.add_swimmer("Ann"))
    expect seals.coach.get("{venue.path}/events").text_at("events.0.name") == "50 free"

    expect refusal(seals.enter(free, ann)) == "403 not_their_coach"
    expect otters.enter(free, ann).status() == 201
    expect otters.enter(free, ann, 31.25).status() == 200
    expect venue.ref.get("{free}/entries").json_at("entries.0.best_time") == "31.25"
    for bad in [
      `{"best_time":0}`,
      `{"best_time":31.255}`,
      `{"best_time":86400.01}`,
      `{"time":31}`,
    ] {
      expect otters.coach.put("{free}/entries/{ann}", bad).status() == 400
    }

    expect refusal(seals.coach.delete("{free}/entries/{ann}")) == "403 not_their_coach"
    expect otters.coach.delete("{free}/entries/{ann}").status() == 204
    expect otters.coach.delete("{free}/entries/{ann}").status() == 404
    expect venue.ref.get("{free}/entries").int_at("entries.size") == 0
  })
}

const tight_caps = meet.Caps {
  events_per_swimmer: 2,
  entries_per_team: 3,
  entries_per_team_per_event: 2,
}

test "an entry that's over a cap is refused until another is withdrawn" {
  with_server(() => {
    venue = open_meet("host", meet.Meet { ..gala, caps: tight_caps })
    (otters, seals) = (venue.add_team("otters"), venue.add_team("seals"))
    (free, back, fly) = (venue.add_event("free"), venue.add_event("back"), venue.add_event("fly"))
    (ann, bo, cy) = (otters.add_swimmer("Ann"), otters.add_swimmer("Bo"), otters.add_swimmer("Cy"))

    expect otters.enter(free, ann).status() == 201 and otters.enter(free, bo).status() == 201
    expect refusal(otters.enter(free, cy)) == "409 entries_per_team_per_event"
    expect otters.enter(back, ann).status() == 201
    expect refusal(otters.enter(fly, ann)) == "409 events_per_swimmer"
    expect refusal(otters.enter(fly, cy)) == "409 entries_per_team"
    expect otters.enter(free, ann, 30.00).status() == 200
    expect seals.enter(free, seals.add_swimmer("Sam")).status() == 201

    expect otters.coach.delete("{free}/entries/{ann}").status() == 204
    expect otters.enter(fly, ann).status() == 201
  })
}

test "entries that are sent at once can't pass a cap together" {
  with_server(() => {
    venue = open_meet("host", meet.Meet { ..gala, caps: tight_caps })
    otters = venue.add_team("otters")
    ann = otters.add_swimmer("Ann")
    paths = ["free", "back", "fly"].map(name => venue.add_event(name))
    statuses =
      simulate(only: [], () => tasks.map_index(3, i => otters.enter(paths[i], ann).status()))
    expect statuses.sorted() == [201, 201, 409]
  })
}

// ## Races

test "a referee seeds an event once, which closes its entries" {
  with_server(() => {
    venue = open_meet("host", gala)
    (otters, free) = (venue.add_team("otters"), venue.add_event("free"))
    expect refusal(venue.ref.post("{free}/seed", "")) == "409 no_entries"
    ann = otters.enter_new(free, "Ann")
    _ = otters.enter_new(free, "Bo", 31.00)
    _ = otters.enter_new(free, "Cy", 29.00)
    _ = otters.enter_new(free, "Di", 30.00)
    expect refusal(venue.record(free, "prelims", ann, "30")) == "409 not_seeded"
    expect refusal(otters.coach.post("{free}/seed", "")) == "403 not_referee"

    expect venue.ref.post("{free}/seed", "").text_at("stage") == "prelims"
    expect lanes(otters.coach.get(free)) == ["1/2 Di", "1/3 Ann", "2/2 Cy", "2/3 Bo"]
    expect refusal(venue.ref.post("{free}/seed", "")) == "409 seeded"
    expect refusal(otters.enter(free, otters.add_swimmer("Ed"))) == "409 seeded"
    expect refusal(otters.coach.delete("{free}/entries/{ann}")) == "409 seeded"
  })
}

test "equal best times are seeded in the order that the swimmers were added, whatever their teams" {
  with_server(() => {
    venue = open_meet("host", gala)
    (otters, seals) = (venue.add_team("otters"), venue.add_team("seals"))
    free = venue.add_event("free")
    (sam, ann) = (seals.add_swimmer("Sam"), otters.add_swimmer("Ann"))
    _ = seals.enter_new(free, "Tia", 30.00)
    _ = otters.enter(free, ann, 30.00)
    _ = seals.enter(free, sam, 30.00)
    expect lanes(venue.ref.post("{free}/seed", "")) == ["1/1 Tia", "1/2 Sam", "1/3 Ann"]
  })
}

test "a referee records a result, and can correct or clear it" {
  with_server(() => {
    venue = open_meet("host", gala)
    (otters, free) = (venue.add_team("otters"), venue.add_event("free"))
    ann = otters.enter_new(free, "Ann")
    _ = venue.ref.post("{free}/seed", "")
    result = "{free}/races/prelims/results/{ann}"

    expect refusal(otters.coach.put(result, `{"time":20}`)) == "403 not_referee"
    expect refusal(venue.record(free, "final", ann, "30")) == "404 no_such_race"
    expect refusal(venue.record(free, "prelims", otters.add_swimmer("Bo"), "30"))
      == "404 not_in_race"
    for bad in [`{}`, `{"time":-1}`, `{"status":"disqualified","time":30}`] {
      expect venue.ref.put(result, bad).status() == 400
    }

    expect venue.record(free, "prelims", ann, "30.45").status() == 204
    expect venue.host.get(free).json_at("races.0.swims.0.time") == "30.45"
    expect venue.record(free, "prelims", ann, "disqualified").status() == 204
    expect venue.host.get(free).text_at("races.0.swims.0.status") == "disqualified"
    expect venue.ref.delete(result).status() == 204
    expect not venue.host.get(free).body.contains("status")
  })
}

test "certifying the preliminaries seeds the final, after a swim-off if its last spot is tied" {
  with_server(() => {
    venue = open_meet("host", gala)
    (otters, free) = (venue.add_team("otters"), venue.add_event("free"))
    ids = ["Ann", "Bo", "Cy", "Di", "Ed", "Flo"].map(name => otters.enter_new(free, name))
    _ = venue.ref.post("{free}/seed", "")
    expect refusal(venue.swim(free, "prelims", [], [])) == "409 missing_results"
    expect refusal(otters.coach.post("{free}/races/prelims/certify", "")) == "403 not_referee"

    waiting = venue.swim(free, "prelims", ids, ["31", "30", "32", "32", "33", "disqualified"])
    expect waiting.text_at("stage") == "swim_off" and lanes(waiting) == ["1/2 Cy", "1/3 Di"]
    expect names(waiting, "finalists") == ["Bo", "Ann"] and names(waiting, "tied") == ["Cy", "Di"]
    expect refusal(venue.swim(free, "prelims", [], [])) == "409 certified"
    expect refusal(venue.record(free, "prelims", ids[0], "29")) == "409 certified"

    ready = venue.swim(free, "swim-off-1", ids[2..4], ["29.5", "29"])
    expect ready.text_at("stage") == "final" and lanes(ready) == ["1/1 Di", "1/2 Bo", "1/3 Ann"]
    expect names(ready, "alternates") == ["Cy", "Ed"]
    expect ready.text_at("races.1.certified_by")
      == venue.ref.get("{venue.path}/people").text_at("people.1.id")
  })
}

test "a swim-off with more than three heats is seeded as the preliminaries were" {
  with_server(() => {
    venue = open_meet("host", meet.Meet { ..gala, lanes: 2 })
    (otters, free) = (venue.add_team("otters"), venue.add_event("free"))
    ids = "A B C D E F G H".words().map(name => otters.enter_new(free, name))
    sheet: List<Text> = ["1/1 G", "1/2 H", "2/1 C", "2/2 F", "3/1 B", "3/2 E", "4/1 A", "4/2 D"]
    expect lanes(venue.ref.post("{free}/seed", "")) == sheet

    tied = venue.swim(free, "prelims", ids, ["30.00"; 8])
    expect tied.text_at("races.1.name") == "swim-off-1" and lanes(tied) == sheet
  })
}

test "only a swimmer who finished has a place, and the others are shown with the reason" {
  with_server(() => {
    venue = open_meet("host", gala)
    (otters, free) = (venue.add_team("otters"), venue.add_event("free"))
    ids = ["Ann", "Bo", "Cy"].map(name => otters.enter_new(free, name))
    _ = venue.ref.post("{free}/seed", "")
    shown = venue.swim(free, "prelims", ids, ["no_show", "31", "disqualified"])
    expect names(shown, "races.0.swims") == ["Cy", "Ann", "Bo"]
    for i, status in ["disqualified", "no_show", "finished"] {
      expect shown.text_at("races.0.swims.{i}.status") == status
      expect shown.json_at("races.0.swims.{i}").contains(`"place"`) == (status == "finished")
    }

    expect shown.int_at("races.0.swims.2.place") == 1
  })
}

test "an event has as many alternates as the host asked for" {
  with_server(() => {
    alternates = each(1, 3)
    venue = open_meet("host", meet.Meet { ..gala, lanes: 1, alternates })
    (otters, free) = (venue.add_team("otters"), venue.add_event("free"))
    ids = ["Ann", "Bo", "Cy", "Di", "Ed"].map(name => otters.enter_new(free, name))
    _ = venue.ref.post("{free}/seed", "")
    shown = venue.swim(free, "prelims", ids, ["30", "31", "32", "33", "34"])
    expect names(shown, "alternates").join(" ") == if alternates == 1 { "Bo" } else { "Bo Cy Di" }
  })
}

// ## Scratches

test "a swimmer's coach or a referee scratches them, and an alternate moves in" {
  with_server(() => {
    Finals { venue, otters, event, ids } = reach_final()
    for other in [venue.host, venue.add_team("seals").coach] {
      expect refusal(scratch(other, event, ids[0])) == "403 not_their_coach"
    }

    expect scratch(otters.coach, event, otters.add_swimmer("Flo")).status() == 404
    reseeded = scratch(otters.coach, event, ids[0])
    expect lanes(reseeded) == ["1/1 Di", "1/2 Bo", "1/3 Cy"]
    expect names(reseeded, "alternates") == ["Ed"] and names(reseeded, "scratched") == ["Ann"]
    expect refusal(scratch(otters.coach, event, ids[0])) == "409 already_scratched"
    expect lanes(scratch(venue.ref, event, ids[2])) == ["1/1 Ed", "1/2 Bo", "1/3 Di"]
  })
}

test "clearing the result of a swimmer who has scratched leaves their lane empty" {
  with_server(() => {
    venue = open_meet("host", gala)
    (otters, free) = (venue.add_team("otters"), venue.add_event("free"))
    ids = ["Ann", "Bo", "Cy"].map(name => otters.enter_new(free, name))
    _ = venue.ref.post("{free}/seed", "")

    // Bo's time is put down for Ann, who never swims.
    _ = venue.record(free, "prelims", ids[0], "31")
    expect scratch(otters.coach, free, ids[0]).status() == 200
    expect venue.ref.delete("{free}/races/prelims/results/{ids[0]}").status() == 204

    expect lanes(venue.host.get(free)) == ["1/1 Cy", "1/3 Bo"]
    expect refusal(venue.record(free, "prelims", ids[0], "31")) == "404 not_in_race"
    expect names(venue.swim(free, "prelims", ids[1..], ["31", "32"]), "finalists") == ["Bo", "Cy"]
  })
}

test "two scratches at once bring in two different alternates" {
  with_server(() => {
    Finals { venue, otters, event, ids } = reach_final()
    senders = [otters.coach, venue.ref]
    _ = simulate(only: [], () => tasks.map_index(2, i => scratch(senders[i], event, ids[i])))
    expect lanes(venue.host.get(event)) == ["1/1 Ed", "1/2 Cy", "1/3 Di"]
  })
}

test "a scratch that races with a result in the final never wipes that result out" {
  with_server(() => {
    Finals { venue, otters, event, ids } = reach_final()
    replies = simulate(only: [], () => tasks.map_index(2, i => {
      if i == 0 {
        venue.record(event, "final", ids[1], "28.75")
      } else {
        scratch(otters.coach, event, ids[0])
      }
    }))

    shown = venue.host.get(event)
    expect replies[0].status() == 204 and shown.body.contains(`"time":28.75`)
    if names(shown, "scratched").is_empty() {
      expect refusal(replies[1]) == "409 final_started"
    } else {
      expect replies[1].status() == 200 and names(shown, "finalists") == ["Bo", "Cy", "Di"]
    }
  })
}

const two_lanes = meet.Meet { ..gala, lanes: 2, points: [9, 7, 6] }

test "a coach can't scratch a finalist once the final has had a result, even if it's cleared" {
  with_server(() => {
    Finals { venue, otters, event, ids } = reach_final(two_lanes, ["30", "31", "32", "32"])
    expect venue.record(event, "final", ids[0], "disqualified").status() == 204
    expect venue.clear(event, "final", ids[0]).status() == 204
    expect refusal(scratch(otters.coach, event, ids[0])) == "409 final_started"

    scenarios.kill()
    scenarios.start([])
    expect refusal(scratch(otters.coach, event, ids[0])) == "409 final_started"
    expect lanes(venue.host.get(event)) == ["1/1 Ann", "1/2 Bo"]
    without_di = scratch(otters.coach, event, ids[3])
    expect without_di.status() == 200 and lanes(without_di) == ["1/1 Ann", "1/2 Bo"]
    expect refusal(scratch(otters.coach, event, ids[1])) == "409 final_started"

    done = venue.swim(event, "final", ids[..2], ["disqualified", "30.50"])
    expect done.text_at("races.1.swims.0.exact_points") == "0"
    expect done.text_at("races.1.swims.1.exact_points") == "9"
  })
}

test "a referee can scratch a finalist while the final has no result, which opens it to coaches" {
  with_server(() => {
    Finals { venue, otters, event, ids } = reach_final(two_lanes, ["30", "31", "32", "33"])
    expect venue.record(event, "final", ids[0], "30").status() == 204
    expect refusal(scratch(venue.ref, event, ids[0])) == "409 final_started"
    expect venue.clear(event, "final", ids[0]).status() == 204
    expect lanes(scratch(venue.ref, event, ids[0])) == ["1/1 Bo", "1/2 Cy"]

    // Bo has no result, so this clears nothing.
    expect venue.clear(event, "final", ids[1]).status() == 204
    expect lanes(scratch(otters.coach, event, ids[1])) == ["1/1 Cy", "1/2 Di"]
  })
}

test "a coach's scratch that races with the clearing of a final's result is always refused" {
  with_server(() => {
    Finals { venue, otters, event, ids } = reach_final()
    _ = venue.record(event, "final", ids[1], "28.75")
    replies = simulate(only: [], () => tasks.map_index(2, i => {
      if i == 0 {
        venue.clear(event, "final", ids[1])
      } else {
        scratch(otters.coach, event, ids[0])
      }
    }))

    expect replies[0].status() == 204 and refusal(replies[1]) == "409 final_started"
  })
}

// ## Scores

test "team scores add up certified finals, with ties split and the disqualified left out" {
  with_server(() => {
    venue = open_meet("host", gala)
    (otters, seals) = (venue.add_team("otters"), venue.add_team("seals"))
    (free, fly) = (venue.add_event("free"), venue.add_event("fly"))
    ids = [
      otters.enter_new(free, "Ann"),
      seals.enter_new(free, "Sam"),
      seals.enter_new(free, "Tia"),
    ]
    for i, team in [otters, seals, seals] { _ = team.enter(fly, ids[i]) }
    for event in [free, fly] {
      _ = venue.ref.post("{event}/seed", "")
      _ = venue.swim(event, "prelims", ids, ["30", "31", "32"])
    }

    for swimmer in ids { _ = venue.record(free, "final", swimmer, "30") }
    expect venue.scores() == ["1 otters 0", "1 seals 0"]
    expect not venue.host.get(free).json_at("races").contains("points")

    tie = venue.swim(free, "final", [], [])
    expect tie.text_at("stage") == "complete" and tie.json_at("races.1.swims.0.points") == "3.67"
    expect venue.scores() == ["1 seals 22/3", "2 otters 11/3"]

    // Ann is in the middle lane, and Tia in the first.
    moved_up = venue.swim(fly, "final", ids, ["31", "disqualified", "32"])
    expect moved_up.int_at("races.1.swims.1.place") == 1
      and moved_up.int_at("races.1.swims.0.place") == 2
    expect moved_up.text_at("races.1.swims.2.exact_points") == "0"
    expect venue.scores() == ["1 seals 34/3", "2 otters 29/3"]
    expect seals.coach.get("{venue.path}/scores").json_at("teams.0.points") == "11.33"
  })
}

test "an event scores by its own points, and the others by the meet's" {
  with_server(() => {
    venue = open_meet("host", gala)
    otters = venue.add_team("otters")
    for (event, won) in [
      (venue.add_event("fly", points: [20]), "20"),
      (venue.add_event("free"), "6"),
    ] {
      ann = otters.enter_new(event, "Ann")
      _ = venue.ref.post("{event}/seed", "")
      _ = venue.swim(event, "prelims", [ann], ["30"])
      expect venue.swim(event, "final", [ann], ["30"]).text_at("races.1.swims.0.exact_points")
        == won
    }

    expect venue.scores() == ["1 otters 26"]
  })
}

// Both may be sent again, so each has an idempotency key.
fn finish_final(finals: Finals, step: Int) -> Reply {
  ref = finals.venue.ref.with_header("idempotency-key", "step-{step}")
  if step == 0 {
    ref.put("{finals.event}/races/final/results/{finals.ids[2]}", `{"time":32}`)
  } else {
    ref.post("{finals.event}/races/final/certify", "")
  }
}

test "whatever fails, a certified final is kept, and scores once" {
  with_server(() => {
    finals = reach_final()
    for i in 0..2 {
      _ = finals.venue.record(finals.event, "final", finals.ids[i], "30")
    }

    replies = simulate(() => [finish_final(finals, 0), finish_final(finals, 1)])

    is_complete = finals.venue.host.get(finals.event).text_at("stage") == "complete"
    if replies[1].end is :status(200) { expect is_complete }
    expect finals.venue.scores() == [if is_complete { "1 otters 11" } else { "1 otters 0" }]

    expect finish_final(finals, 0).status() == 204 and finish_final(finals, 1).status() == 200
    expect finals.venue.scores() == ["1 otters 11"]
  })
}

// ## Repeated writes

// Sends a request twice under one idempotency key.
fn post_twice(by: TestClient, path: Str, key: Str) {
  sender = by.with_header("idempotency-key", key)
  (first, second) = (sender.post(path, ""), sender.post(path, ""))
  expect first.status() == 200 and second.status() == 200 and second.body == first.body
}

test "a write that shows a large event can be repeated, without a copy of it being stored" {
  with_server(() => {
    venue = open_meet("host", gala)
    (otters, free) = (venue.add_team("otters"), venue.add_event("free"))
    ids = List.filled_by(40, i => otters.enter_new(free, "Swimmer {i}"))
    post_twice(venue.ref, "{free}/seed", "seed")
    post_twice(otters.coach, "{free}/entries/{ids[0]}/scratch", "scratch")
    for swimmer in ids[1..] { _ = venue.record(free, "prelims", swimmer, "30") }
    post_twice(venue.ref, "{free}/races/prelims/certify", "certify")
    expect scenarios.stored_rows().count(row => row.value.contains("Swimmer 39")) == 1

    ref_id = venue.host.get("{venue.path}/people").text_at("people.1.id")
    _ = venue.host.delete("{venue.path}/people/{ref_id}")
    late = venue.ref.with_header("idempotency-key", "seed").post("{free}/seed", "")
    expect late.status() == 404
  })
}

test "a meet with the longest settings is made once, and its repeat gets the same reply" {
  with_server(() => {
    most = Int.max_value()
    longest = meet.Meet {
      name: "🏊".repeat(100),
      lanes: 12,
      alternates: 100,
      points: List.filled(100, 10_000),
      caps: meet.Caps {
        events_per_swimmer: most,
        entries_per_team: most,
        entries_per_team_per_event: most,
      },
    }

    (host, body) = (sign_up("host").with_header("idempotency-key", "once"), json.encode(longest))
    (first, second) = (host.post("/meets", body), host.post("/meets", body))
    expect second.status() == 201 and second.body == first.body
  })
}

// ## Whole meets

test "a meet's replies agree with the slow model" (seed: u64) {
  set_time_limit(3m)
  with_server(() => meet_model.run_meet(seed))
}

// ## Every route at once

// A customer is a meet and its people. The tests below find each route by themselves, and copy
// the requests here for those that they can't make up.
fn set_up_customer(name: Str) -> Customer {
  caps = meet.Caps { ..tight_caps, entries_per_team: 6 }
  venue = open_meet(name, meet.Meet { ..gala, name, lanes: 2, caps })
  (path, host, ref) = (venue.path, venue.host, venue.ref)
  spare = sign_up("{name}-spare")
  spare_id = host.post("{path}/referees", named("{name}-spare")).text_at("id")
  (team, rivals) = (venue.add_team("{name}-team"), venue.add_team("{name}-rivals"))
  (free, fly) = (venue.add_event("{name} free"), venue.add_event("{name} fly"))
  _ = sign_up("{name}-gone")
  gone_id = host.post("{path}/referees", named("{name}-gone")).text_at("id")

  (ann, bo) = (team.enter_new(fly, "{name} Ann"), team.enter_new(fly, "{name} Bo"))
  (cy, di) = (rivals.enter_new(fly, "{name} Cy"), rivals.enter_new(fly, "{name} Di"))
  _ = rivals.enter(free, cy, 30.00)
  _ = team.enter(free, bo, 30.00)
  _ = team.coach.delete("{free}/entries/{bo}")
  _ = host.delete("{path}/people/{gone_id}")
  _ = venue.put_caps(meet.Caps { ..caps, entries_per_team: 7 })

  // One relay stays open to squads, and the other is under way.
  medley = venue.add_event("{name} medley", :relay)
  legs = ["Ed", "Flo", "Gus", "Hal"].map(leg => team.add_swimmer("{name} {leg}"))
  open_squad = team.add_squad(medley, "{name} A", [])
  spare_squad = team.add_squad(medley, "{name} B", legs[2..], 120.00)
  _ = team.put_squad(medley, open_squad, "{name} A", legs[..2], 120.00)
  _ = team.coach.delete("{medley}/squads/{spare_squad}")
  _ = ref.get("{medley}/squads")

  // The access test repeats the first of these changes of legs, so that squad gets no result.
  sprint = venue.add_event("{name} sprint", :relay)
  (squad, waiting) =
    (team.add_squad(sprint, "{name} C", []), team.add_squad(sprint, "{name} D", []))
  _ = ref.post("{sprint}/seed", "")
  others = ["Ida", "Jon", "Kit", "Lee"].map(leg => team.add_swimmer("{name} {leg}"))
  _ = team.put_squad(sprint, waiting, "{name} D", others)
  _ = team.put_squad(sprint, squad, "{name} C", legs)
  _ = venue.record(sprint, "final", squad, "119")
  _ = ref.delete("{sprint}/races/final/results/{squad}")

  // Three swimmers tie for two lanes, so the event goes through every stage.
  _ = ref.post("{fly}/seed", "")
  _ = scratch(ref, fly, di)
  _ = venue.record(fly, "prelims", ann, "no_show")
  _ = ref.delete("{fly}/races/prelims/results/{ann}")
  _ = venue.swim(fly, "prelims", [ann, bo, cy], ["30", "30", "30"])
  _ = venue.swim(fly, "swim-off-1", [ann, bo, cy], ["30", "30", "31"])
  for swimmer in [ann, bo] { _ = venue.record(fly, "final", swimmer, "30") }

  for_host = [
    "PUT /meets/:meet/caps",
    "POST /meets/:meet/referees",
    "POST /meets/:meet/teams",
    "POST /meets/:meet/events",
    "POST /meets/:meet/teams/:team/coaches",
  ]
  for_coaches = [
    "POST /meets/:meet/teams/:team/swimmers",
    "PUT DELETE /meets/:meet/events/:event/entries/:swimmer",
    "POST /meets/:meet/events/:event/squads",
    "PUT DELETE /meets/:meet/events/:event/squads/:squad",
  ]
  for_referees = ["POST /meets/:meet/events/:event/seed", "/meets/:meet/events/:event/races/*"]
  Customer {
    people: [host, ref, team.coach, rivals.coach],
    refused: for_host.flat_map(route => [(ref, route), (team.coach, route)])
      + for_coaches.flat_map(route => [(host, route), (ref, route)])
      + for_referees.flat_map(route => [(host, route), (team.coach, route)]),
    leavers: [(spare, host.new_request("DELETE", "{path}/people/{spare_id}", ""))],
  }
}

test "each route keeps meets apart" {
  set_time_limit(5m)

  // Accounts belong to no meet, so any host may appoint anyone by name.
  access_test.run(with_server, set_up_customer, [
    :shared_input("POST /meets/:meet/referees", "name"),
    :shared_input("POST /meets/:meet/teams/:team/coaches", "name"),
  ])
}

test "no sequence of requests breaks a rule" (seed: request_search.Seed) {
  set_time_limit(3m)
  request_search.run(with_server, seed, set_up_customer)
}

// This tries combinations of ids, and there are too many for the two routes that take four. The
// next two tests cover those with real ids.
test "outsiders can't tell that a meet exists" {
  set_time_limit(5m)
  two_worlds.run(
    with_server,
    worlds => {
      (ann, bo) = (sign_up("ann"), sign_up("bo"))
      made = worlds.secretly(
        owner: ann,
        outsiders: [bo, anonymous()],
        () => ann.post("/meets", json.encode(gala)),
      )

      for outsider in [bo, anonymous()] {
        _ = outsider.delete("/meets/{made.text_at("id")}/people/anyone")
      }
    },
    except: [
      "PUT /meets/:meet/events/:event/races/:race/results/:swimmer",
      "DELETE /meets/:meet/events/:event/races/:race/results/:swimmer",
    ],
  )
}

test "an outsider's write gets the same reply whether or not the meet exists" {
  with_server(() => {
    (finals, outsider) = (reach_final(), sign_up("outsider"))
    path = finals.venue.path
    result = "{finals.event}/races/final/results/{finals.ids[0]}"
    person = "{path}/people/{finals.venue.host.get("{path}/people").text_at("people.1.id")}"
    writes = [("PUT", result, `{"time":30}`), ("DELETE", result, ""), ("DELETE", person, "")]
    for (method, target, body) in writes {
      real = outsider.call(method, target, body)
      made_up = outsider.call(method, target.replace(path, "/meets/nothing"), body)
      expect real.status() == 404 and made_up.status() == 404 and real.body == made_up.body
    }
  })
}

// This scene has too many ids for their combinations to be tried, so it sends these writes itself.
const scripted_writes: List<Str> = [
  "PUT /meets/:meet/events/:event/races/:race/results/:swimmer",
  "DELETE /meets/:meet/events/:event/races/:race/results/:swimmer",
  "POST /meets/:meet/events/:event/races/:race/certify",
  "PUT /meets/:meet/events/:event/entries/:swimmer",
  "DELETE /meets/:meet/events/:event/entries/:swimmer",
  "POST /meets/:meet/events/:event/entries/:swimmer/scratch",
  "POST /meets/:meet/events/:event/seed",
  "POST /meets/:meet/events/:event/squads",
  "PUT /meets/:meet/events/:event/squads/:squad",
  "DELETE /meets/:meet/events/:event/squads/:squad",
  "DELETE /meets/:meet/people/:person",
]

// The outsiders have each role in a meet of their own, and try the secret's ids there too.
test "outsiders can't tell what has happened in a meet" {
  set_time_limit(5m)
  two_worlds.run(with_server, except: scripted_writes, worlds => {
    (venue, other) = (open_meet("host", gala), open_meet("rival", gala))
    (otters, seals) = (venue.add_team("otters"), other.add_team("seals"))
    outsiders = [other.host, other.ref, seals.coach]
    shown = worlds.secretly(owner: venue.host, outsiders, () => {
      event = venue.add_event("free")
      ann = otters.enter_new(event, "Ann", 31.00)
      _ = venue.ref.post("{event}/seed", "")
      venue.swim(event, "prelims", [ann], ["30"])
    })

    (ann, ref_id) = (shown.text_at("finalists.0.swimmer"), shown.text_at("races.0.certified_by"))
    for outsider in outsiders {
      for path in [venue.path, other.path] {
        event = "{path}/events/{shown.text_at("id")}"
        for race_name in ["prelims", "final"] {
          _ = outsider.put("{event}/races/{race_name}/results/{ann}", `{"time":30}`)
          _ = outsider.delete("{event}/races/{race_name}/results/{ann}")
          _ = outsider.post("{event}/races/{race_name}/certify", "")
        }

        _ = outsider.put("{event}/entries/{ann}", "\{}")
        _ = outsider.delete("{event}/entries/{ann}")
        _ = scratch(outsider, event, ann)
        _ = outsider.post("{event}/seed", "")
        _ = outsider.delete("{path}/people/{ref_id}")
      }
    }
  })
}

test "outsiders can't tell what squads a meet has" {
  set_time_limit(5m)
  two_worlds.run(with_server, except: scripted_writes, worlds => {
    (venue, other) = (open_meet("host", gala), open_meet("rival", gala))
    (otters, seals) = (venue.add_team("otters"), other.add_team("seals"))
    (medley, own) = (venue.add_event("medley", :relay), other.add_event("medley", :relay))
    outsiders = [seals.coach]
    made = worlds.secretly(owner: venue.host, outsiders, () => {
      otters.post_squad(medley, "A", [otters.add_swimmer("Ann")])
    })

    (squad, ann) = (made.text_at("id"), made.text_at("legs.0.swimmer"))
    for event in [medley, own] {
      _ = seals.post_squad(event, "B", [ann])
      _ = seals.put_squad(event, squad, "B", [])
      _ = seals.coach.delete("{event}/squads/{squad}")
    }
  })
}
