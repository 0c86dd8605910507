// Points and team totals, on the real server.
import server/scenarios { Reply }
import ./clients { Finals, gala, open_meet, placings, reach_final, with_server }
import ./meet { Meet }

with scenarios

test "team scores add up certified finals, with ties split and the disqualified left out" {
  with_server(() => {
    venue = open_meet("host", gala)
    (otters, seals) = (venue.add_team("otters"), venue.add_team("seals"))
    (free, fly) = (venue.add_event("free"), venue.add_event("fly"))
    ids = [
      otters.enter_new(free, "Ann"),
      seals.enter_new(free, "Sam"),
      seals.enter_new(free, "Tia"),
    ]
    for i, team in [otters, seals, seals] { _ = team.enter(fly, ids[i]) }
    for event in [free, fly] {
      _ = venue.ref.post("{event}/seed", "")
      _ = venue.swim(event, "prelims", ids, ["30", "31", "32"])
    }

    for swimmer in ids { _ = venue.record(free, "final", swimmer, "30") }
    expect venue.scores() == ["1 otters 0", "1 seals 0"]
    expect not venue.host.get(free).json_at("races").contains("points")

    tie = venue.swim(free, "final", [], [])
    expect tie.text_at("stage") == "complete" and tie.json_at("races.1.swims.0.points") == "3.67"
    expect venue.scores() == ["1 seals 22/3", "2 otters 11/3"]

    // Ann is in the middle lane, and Tia in the first.
    moved_up = venue.swim(fly, "final", ids, ["31", "disqualified", "32"])
    expect moved_up.int_at("races.1.swims.1.place") == 1
      and moved_up.int_at("races.1.swims.0.place") == 2
    expect moved_up.text_at("races.1.swims.2.exact_points") == "0"
    expect venue.scores() == ["1 seals 34/3", "2 otters 29/3"]
    expect seals.coach.get("{venue.path}/scores").json_at("teams.0.points") == "11.33"
  })
}

test "an event scores by its own points, and the others by the meet's" {
  with_server(() => {
    venue = open_meet("host", gala)
    otters = venue.add_team("otters")
    for (event, won) in [
      (venue.add_event("fly", points: [20]), "20"),
      (venue.add_event("free"), "6"),
    ] {
      ann = otters.enter_new(event, "Ann")
      _ = venue.ref.post("{event}/seed", "")
      _ = venue.swim(event, "prelims", [ann], ["30"])
      expect venue.swim(event, "final", [ann], ["30"]).text_at("races.1.swims.0.exact_points")
        == won
    }

    expect venue.scores() == ["1 otters 26"]
  })
}

test "an event whose own points are empty has places, but scores nothing" {
  with_server(() => {
    venue = open_meet("host", Meet { ..gala, points: [9, 7, 6] })
    (otters, seals) = (venue.add_team("otters"), venue.add_team("seals"))
    free = venue.add_event("free", :timed_final, some([]))
    ids = [otters.enter_new(free, "Ann"), seals.enter_new(free, "Sam")]
    _ = venue.ref.post("{free}/seed", "")
    expect placings(venue.swim(free, "final", ids, ["30.00", "31.00"])) == ["Ann 1 0", "Sam 2 0"]
    expect venue.scores() == ["1 otters 0", "1 seals 0"]
  })
}

// Both may be sent again, so each has an idempotency key.
fn finish_final(finals: Finals, step: Int) -> Reply {
  ref = finals.venue.ref.with_header("idempotency-key", "step-{step}")
  if step == 0 {
    ref.put("{finals.event}/races/final/results/{finals.ids[2]}", `{"time":32}`)
  } else {
    ref.post("{finals.event}/races/final/certify", "")
  }
}

test "whatever fails, a certified final is kept, and scores once" {
  with_server(() => {
    finals = reach_final()
    for i in 0..2 {
      _ = finals.venue.record(finals.event, "final", finals.ids[i], "30")
    }

    replies = simulate(() => [finish_final(finals, 0), finish_final(finals, 1)])

    is_complete = finals.venue.host.get(finals.event).text_at("stage") == "complete"
    if replies[1].end is :status(200) { expect is_complete }
    expect finals.venue.scores() == [if is_complete { "1 otters 11" } else { "1 otters 0" }]

    expect finish_final(finals, 0).status() == 204 and finish_final(finals, 1).status() == 200
    expect finals.venue.scores() == ["1 otters 11"]
  })
}
