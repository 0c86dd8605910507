// Scratches from an event that has preliminaries, on the real server.
import tasks
import server/scenarios
import ./clients {
  Finals, gala, lanes, names, open_meet, reach_final, refusal, scratch, with_server,
}
import ./meet { Meet }

with scenarios

test "a swimmer's coach or a referee scratches them, and an alternate moves in" {
  with_server(() => {
    Finals { venue, otters, event, ids } = reach_final()
    for other in [venue.host, venue.add_team("seals").coach] {
      expect refusal(scratch(other, event, ids[0])) == "403 not_their_coach"
    }

    expect scratch(otters.coach, event, otters.add_swimmer("Flo")).status() == 404
    reseeded = scratch(otters.coach, event, ids[0])
    expect lanes(reseeded) == ["1/1 Di", "1/2 Bo", "1/3 Cy"]
    expect names(reseeded, "alternates") == ["Ed"] and names(reseeded, "scratched") == ["Ann"]
    expect refusal(scratch(otters.coach, event, ids[0])) == "409 already_scratched"
    expect lanes(scratch(venue.ref, event, ids[2])) == ["1/1 Ed", "1/2 Bo", "1/3 Di"]
  })
}

test "clearing the result of a swimmer who has scratched leaves their lane empty" {
  with_server(() => {
    venue = open_meet("host", gala)
    (otters, free) = (venue.add_team("otters"), venue.add_event("free"))
    ids = ["Ann", "Bo", "Cy"].map(name => otters.enter_new(free, name))
    _ = venue.ref.post("{free}/seed", "")

    // Bo's time is put down for Ann, who never swims.
    _ = venue.record(free, "prelims", ids[0], "31")
    expect scratch(otters.coach, free, ids[0]).status() == 200
    expect venue.ref.delete("{free}/races/prelims/results/{ids[0]}").status() == 204

    expect lanes(venue.host.get(free)) == ["1/1 Cy", "1/3 Bo"]
    expect refusal(venue.record(free, "prelims", ids[0], "31")) == "404 not_in_race"
    expect names(venue.swim(free, "prelims", ids[1..], ["31", "32"]), "finalists") == ["Bo", "Cy"]
  })
}

test "two scratches at once bring in two different alternates" {
  with_server(() => {
    Finals { venue, otters, event, ids } = reach_final()
    senders = [otters.coach, venue.ref]
    _ = simulate(only: [], () => tasks.map_index(2, i => scratch(senders[i], event, ids[i])))
    expect lanes(venue.host.get(event)) == ["1/1 Ed", "1/2 Cy", "1/3 Di"]
  })
}

test "a scratch that races with a result in the final never wipes that result out" {
  with_server(() => {
    Finals { venue, otters, event, ids } = reach_final()
    replies = simulate(only: [], () => tasks.map_index(2, i => {
      if i == 0 {
        venue.record(event, "final", ids[1], "28.75")
      } else {
        scratch(otters.coach, event, ids[0])
      }
    }))

    shown = venue.host.get(event)
    expect replies[0].status() == 204 and shown.body.contains(`"time":28.75`)
    if names(shown, "scratched").is_empty() {
      expect refusal(replies[1]) == "409 final_started"
    } else {
      expect replies[1].status() == 200 and names(shown, "finalists") == ["Bo", "Cy", "Di"]
    }
  })
}

const two_lanes = Meet { ..gala, lanes: 2, points: [9, 7, 6] }

test "a coach can't scratch a finalist once the final has had a result, even if it's cleared" {
  with_server(() => {
    Finals { venue, otters, event, ids } = reach_final(two_lanes, ["30", "31", "32", "32"])
    expect venue.record(event, "final", ids[0], "disqualified").status() == 204
    expect venue.clear(event, "final", ids[0]).status() == 204
    expect refusal(scratch(otters.coach, event, ids[0])) == "409 final_started"

    scenarios.kill()
    scenarios.start([])
    expect refusal(scratch(otters.coach, event, ids[0])) == "409 final_started"
    expect lanes(venue.host.get(event)) == ["1/1 Ann", "1/2 Bo"]
    without_di = scratch(otters.coach, event, ids[3])
    expect without_di.status() == 200 and lanes(without_di) == ["1/1 Ann", "1/2 Bo"]
    expect refusal(scratch(otters.coach, event, ids[1])) == "409 final_started"

    done = venue.swim(event, "final", ids[..2], ["disqualified", "30.50"])
    expect done.text_at("races.1.swims.0.exact_points") == "0"
    expect done.text_at("races.1.swims.1.exact_points") == "9"
  })
}

test "a referee can scratch a finalist while the final has no result, which opens it to coaches" {
  with_server(() => {
    Finals { venue, otters, event, ids } = reach_final(two_lanes, ["30", "31", "32", "33"])
    expect venue.record(event, "final", ids[0], "30").status() == 204
    expect refusal(scratch(venue.ref, event, ids[0])) == "409 final_started"
    expect venue.clear(event, "final", ids[0]).status() == 204
    expect lanes(scratch(venue.ref, event, ids[0])) == ["1/1 Bo", "1/2 Cy"]

    // Bo has no result, so this clears nothing.
    expect venue.clear(event, "final", ids[1]).status() == 204
    expect lanes(scratch(otters.coach, event, ids[1])) == ["1/1 Cy", "1/2 Di"]
  })
}

test "results that were cleared in earlier races don't close the final to a coach's scratch" {
  with_server(() => {
    venue = open_meet("host", two_lanes)
    (otters, free) = (venue.add_team("otters"), venue.add_event("free"))
    ids = ["Ann", "Bo", "Cy"].map(name => otters.enter_new(free, name))
    _ = venue.ref.post("{free}/seed", "")
    races: List<(Str, List<Text>, List<Str>)> = [
      ("prelims", ids, ["30.00", "31.00", "31.00"]),
      ("swim-off-1", ids[1..], ["32.00", "31.50"]),
    ]
    for (race_name, swimmers, times) in races {
      for i, swimmer in swimmers {
        expect venue.record(free, race_name, swimmer, times[i]).status() == 204
        expect venue.clear(free, race_name, swimmer).status() == 204
      }

      expect venue.swim(free, race_name, swimmers, times).status() == 200
    }

    expect lanes(venue.host.get(free)) == ["1/1 Ann", "1/2 Cy"]
    reseeded = scratch(otters.coach, free, ids[0])
    expect reseeded.status() == 200 and lanes(reseeded) == ["1/1 Cy", "1/2 Bo"]
  })
}

test "a coach's scratch that races with the clearing of a final's result is always refused" {
  with_server(() => {
    Finals { venue, otters, event, ids } = reach_final()
    _ = venue.record(event, "final", ids[1], "28.75")
    replies = simulate(only: [], () => tasks.map_index(2, i => {
      if i == 0 {
        venue.clear(event, "final", ids[1])
      } else {
        scratch(otters.coach, event, ids[0])
      }
    }))

    expect replies[0].status() == 204 and refusal(replies[1]) == "409 final_started"
  })
}
