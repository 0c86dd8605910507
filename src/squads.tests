// Relays, on the real server.
import random
import tasks
import server/scenarios
import ./clients {
  gala, lanes, names, open_meet, placings, refusal, scratch, sign_up, squad_body, TestMeet,
  TestTeam, with_server,
}
import ./meet { Caps, Meet }
import ./race { Time }

with scenarios

// A relay in six lanes that has no squads yet. `ids` has eight Otters.
data Relay { venue: TestMeet, otters: TestTeam, seals: TestTeam, event: Text, ids: List<Text> }

fn open_relay(caps: Caps = gala.caps) -> Relay {
  venue = open_meet("host", Meet { ..gala, lanes: 6, caps })
  (otters, seals) = (venue.add_team("otters"), venue.add_team("seals"))
  event = venue.add_event("medley", :relay, [8, 4, 2])
  Relay { venue, otters, seals, event, ids: otters.add_swimmers("Ann Cy Di Ed Bo Flo Gus Hal") }
}

// ## Entering squads

test "a coach enters squads, which anyone in the meet can list in the order entered" {
  with_server(() => {
    Relay { venue, otters, seals, event, ids } = open_relay()
    made = otters.post_squad(event, "Z", [ids[1], ids[0]], 120.50)
    expect made.status() == 201 and made.text_at("team") == otters.id
    expect made.text_at("name") == "Z" and made.json_at("best_time") == "120.50"
    expect names(made, "legs") == ["Cy", "Ann"] and made.text_at("legs.0.swimmer") == ids[1]
    expect seals.post_squad(event, "Y", []).json_at("best_time") == "null"
    expect otters.post_squad(event, "X", ids[4..]).status() == 201
    for reader in [venue.host, venue.ref, seals.coach] {
      listed = reader.get("{event}/squads")
      expect names(listed, "squads") == ["Z", "Y", "X"] and listed.json_at("squads.0") == made.body
    }
  })
}

test "a new squad is refused unless its legs are up to four of its team's free swimmers" {
  with_server(() => {
    Relay { venue, otters, seals, event, ids } = open_relay()
    _ = otters.post_squad(event, "A", ids[..1])
    for legs in [copy ids[1..6], [ids[1], ids[2], ids[1]]] {
      refused = otters.post_squad(event, "B", legs)
      expect refused.status() == 400 and refused.text_at("field") == "legs"
    }

    expect otters.post_squad(event, "B", [ids[1], seals.add_swimmer("Sam")]).status() == 403
    expect otters.post_squad(event, "B", [ids[1], "nobody"]).status() == 404
    expect otters.post_squad(event, "B", ["x".repeat(60_000)]).status() == 404
    expect refusal(otters.post_squad(event, "B", [ids[1], ids[0]])) == "409 in_another_squad"
    for other in [venue.host, venue.ref] {
      expect refusal(other.post("{event}/squads", squad_body("B", []))) == "403 not_their_coach"
    }

    expect names(venue.ref.get("{event}/squads"), "squads") == ["A"]
  })
}

test "only a relay has squads, and it has no entries" {
  with_server(() => {
    Relay { venue, otters, event, ids, .. } = open_relay()
    free = venue.add_event("free", each(:prelims_final, :timed_final))
    expect otters.enter(free, ids[0]).status() == 201
    expect otters.post_squad(event, "A", ids[..4]).status() == 201
    expect refusal(otters.post_squad(free, "A", [])) == "409 wrong_format"
    expect refusal(otters.enter(event, ids[4])) == "409 wrong_format"
    expect names(venue.ref.get("{free}/squads"), "squads").is_empty()
    expect names(venue.ref.get("{event}/entries"), "entries").is_empty()
  })
}

test "a squad can't be changed under an individual event, nor an entry withdrawn from a relay" {
  with_server(() => {
    venue = open_meet("host", Meet { ..gala, points: [9, 7, 6] })
    (otters, relay) = (venue.add_team("otters"), venue.add_event("medley", :relay))
    (free, ann) =
      (venue.add_event("free", each(:prelims_final, :timed_final)), otters.add_swimmer("Ann"))
    a = otters.add_squad(relay, "A", [ann])
    expect refusal(otters.put_squad(free, a, "A", [ann])) == "409 wrong_format"
    expect refusal(otters.coach.delete("{free}/squads/{a}")) == "409 wrong_format"
    expect refusal(otters.coach.delete("{relay}/entries/{ann}")) == "409 wrong_format"
  })
}

test "a coach replaces a squad's name, legs and best time, or withdraws it" {
  with_server(() => {
    Relay { venue, otters, event, ids, .. } = open_relay()
    (a, b) = (otters.add_squad(event, "A", ids[..2], 120.00), otters.add_squad(event, "B", []))
    changed = otters.put_squad(event, a, "C", [ids[2], ids[0]])
    expect changed.status() == 200 and changed.text_at("id") == a and changed.text_at("name") == "C"
    expect names(changed, "legs") == ["Di", "Ann"] and changed.json_at("best_time") == "null"
    expect venue.ref.get("{event}/squads").json_at("squads.0") == changed.body

    expect otters.put_squad(event, b, "B", [ids[1], ids[1]]).text_at("field") == "legs"
    expect refusal(otters.put_squad(event, b, "B", ids[..2])) == "409 in_another_squad"
    expect otters.coach.delete("{event}/squads/{a}").status() == 204
    expect otters.coach.delete("{event}/squads/{a}").status() == 404
    expect otters.put_squad(event, a, "A", []).status() == 404
    expect otters.put_squad(event, b, "B", ids[..2]).status() == 200
    expect names(venue.ref.get("{event}/squads"), "squads") == ["B"]
  })
}

test "only its own team's coach changes a squad, and an outsider can't tell that it's there" {
  with_server(() => {
    Relay { venue, otters, seals, event, ids } = open_relay()
    (a, body) = (otters.add_squad(event, "A", ids[..4]), squad_body("B", []))
    listed = venue.ref.get("{event}/squads").body
    expect otters.put_squad(event, a, "A", [seals.add_swimmer("Sam")]).status() == 403
    for other in [venue.host, venue.ref, seals.coach] {
      expect refusal(other.put("{event}/squads/{a}", body)) == "403 not_their_coach"
      expect refusal(other.delete("{event}/squads/{a}")) == "403 not_their_coach"
    }

    outsider = sign_up("outsider")
    requests = [("GET", "", ""), ("POST", "", body), ("PUT", "/{a}", body), ("DELETE", "/{a}", "")]
    for (method, rest, sent) in requests {
      real = outsider.call(method, "{event}/squads{rest}", sent)
      made_up = outsider.call(method, "/meets/no/events/no/squads{rest}", sent)
      expect real.status() == 404 and made_up.status() == 404 and real.body == made_up.body
    }

    expect venue.ref.get("{event}/squads").body == listed
  })
}

const tight_caps = Caps {
  events_per_swimmer: 2,
  entries_per_team: 4,
  entries_per_team_per_event: 2,
}

test "a leg counts toward its swimmer's cap while it's listed, and a squad toward its team's" {
  with_server(() => {
    Relay { venue, otters, event: x, ids, .. } = open_relay(tight_caps)
    (y, ann) = (venue.add_event("free relay", :relay), ids[0])
    expect otters.enter(venue.add_event("free"), ann).status() == 201
    a = otters.add_squad(x, "A", ids[..4])
    expect refusal(otters.post_squad(y, "C", [ann])) == "409 events_per_swimmer"
    expect refusal(otters.enter(venue.add_event("fly"), ann)) == "409 events_per_swimmer"
    expect otters.put_squad(x, a, "A", ids[..4].reversed()).status() == 200

    expect otters.post_squad(x, "B", []).status() == 201
    expect refusal(otters.post_squad(x, "C", [])) == "409 entries_per_team_per_event"
    expect otters.put_squad(x, a, "A", ids[1..4]).status() == 200
    expect otters.post_squad(y, "C", [ann]).status() == 201
    expect refusal(otters.post_squad(y, "D", [])) == "409 entries_per_team"
    expect refusal(otters.enter(venue.add_event("back"), ids[7])) == "409 entries_per_team"
    expect refusal(otters.put_squad(x, a, "A", ids[..4])) == "409 events_per_swimmer"
  })
}

test "squads and entries that are sent at once can't share a swimmer or pass a cap together" {
  with_server(() => {
    Relay { venue, otters, event, ids, .. } =
      open_relay(Caps { ..tight_caps, events_per_swimmer: 1 })
    free = venue.add_event("free")
    statuses = simulate(only: [], () => tasks.map_index(3, i => {
      if i == 0 {
        otters.enter(free, ids[0]).status()
      } else {
        otters.post_squad(event, "{i}", ids[..1]).status()
      }
    }))

    expect statuses.sorted() == [201, 409, 409]
  })
}

// ## Swimming a relay

test "a relay is a timed final between squads, whose points go to their teams once" {
  with_server(() => {
    Relay { venue, otters, seals, event, ids } = open_relay()
    expect refusal(venue.ref.post("{event}/seed", "")) == "409 no_entries"
    squads = [
      otters.add_squad(event, "Otters A", ids[..4], 120.00),
      seals.add_squad(event, "Seals A", seals.add_swimmers("Sam Tia Uma Val"), 118.50),
      otters.add_squad(event, "Otters B", ids[4..], 120.00),
      seals.add_squad(event, "Seals B", []),
    ]
    seeded = venue.ref.post("{event}/seed", "")
    expect seeded.text_at("format") == "relay" and seeded.text_at("stage") == "final"
    expect lanes(seeded) == ["1/2 Otters B", "1/3 Seals A", "1/4 Otters A", "1/5 Seals B"]
    expect seeded.text_at("races.0.swims.0.squad") == squads[2]
    expect names(seeded, "races.0.swims.0.legs") == ["Bo", "Flo", "Gus", "Hal"]
    expect seeded.text_at("races.0.swims.0.legs.0.swimmer") == ids[4]
    expect seeded.json_at("races.0.swims.3.legs") == "[]"
    expect not seeded.json_at("races.0.swims.3").contains("swimmer")

    expect refusal(venue.record(event, "final", ids[0], "119")) == "404 not_in_race"
    expect refusal(venue.record(event, "final", squads[3], "130")) == "409 legs_missing"
    expect venue.host.get(event).body == seeded.body
    done = venue.swim(event, "final", squads, ["119", "119", "125", "no_show"])
    expect placings(done) == ["Otters B 3 2", "Seals A 1 6", "Otters A 1 6", "Seals B - 0"]
    expect venue.scores() == ["1 otters 8", "2 seals 6"]
    expect refusal(venue.record(event, "final", squads[3], "130")) == "409 certified"
  })
}

test "a squad with three legs can be disqualified, but can't have a time" {
  with_server(() => {
    Relay { venue, otters, event, ids, .. } = open_relay()
    a = otters.add_squad(event, "A", ids[..3])
    _ = venue.ref.post("{event}/seed", "")
    expect venue.record(event, "final", a, "disqualified").status() == 204
    expect refusal(venue.record(event, "final", a, "119")) == "409 legs_missing"
    expect venue.host.get(event).text_at("races.0.swims.0.status") == "disqualified"
  })
}

test "a short squad's time gets the refusal for a wrong race or lane first" {
  with_server(() => {
    Relay { venue, otters, event, ids, .. } = open_relay()
    a = otters.add_squad(event, "A", ids[..3])
    expect refusal(venue.record(event, "final", a, "119")) == "409 not_seeded"
    _ = venue.ref.post("{event}/seed", "")
    expect refusal(venue.record(event, "prelims", a, "119")) == "404 no_such_race"
    expect scratch(otters.coach, event, a).status() == 200
    expect refusal(venue.record(event, "final", a, "119")) == "404 not_in_race"
  })
}

test "a seeded squad can be scratched but not withdrawn, and still counts toward the caps" {
  with_server(() => {
    Relay { venue, otters, seals, event, ids } =
      open_relay(Caps { events_per_swimmer: 1, entries_per_team: 2 })
    (a, b) = (otters.add_squad(event, "A", ids[..2]), otters.add_squad(event, "B", []))
    expect refusal(scratch(otters.coach, event, a)) == "409 not_seeded"
    _ = venue.ref.post("{event}/seed", "")
    expect refusal(seals.post_squad(event, "C", [])) == "409 seeded"
    expect refusal(otters.coach.delete("{event}/squads/{a}")) == "409 seeded"
    for other in [venue.host, seals.coach] {
      expect refusal(scratch(other, event, a)) == "403 not_their_coach"
    }

    expect scratch(otters.coach, event, ids[0]).status() == 404
    shown = scratch(otters.coach, event, a)
    expect lanes(shown) == ["1/4 B"] and names(shown, "scratched") == ["A"]
    expect shown.text_at("scratched.0.squad") == a
      and names(shown, "scratched.0.legs") == ["Ann", "Cy"]
    expect not scratch(venue.ref, event, b).json_at("scratched.1").contains("swimmer")

    free = venue.add_event("free")
    expect refusal(otters.enter(free, ids[0])) == "409 events_per_swimmer"
    expect refusal(otters.enter(free, ids[7])) == "409 entries_per_team"
    expect venue.swim(event, "final", [], []).text_at("stage") == "complete"
  })
}

// ## Changing legs at the poolside

test "legs can change after seeding, until the squad has a result or the race is certified" {
  with_server(() => {
    Relay { venue, otters, event, ids, .. } = open_relay()
    a = otters.add_squad(event, "A", ids[..4], 120.00)
    b = otters.add_squad(event, "B", ids[4..])
    expect lanes(venue.ref.post("{event}/seed", "")) == ["1/3 A", "1/4 B"]
    changes: List<(Str, Time?)> = [("A", 119.00), ("A", none), ("C", 120.00)]
    for (name, best_time) in changes {
      expect refusal(otters.put_squad(event, a, name, ids[..4], best_time)) == "409 seeded"
    }

    // Ann is ill, and Bo takes her place.
    with_bo = [ids[4], ids[1], ids[2], ids[3]]
    expect refusal(otters.put_squad(event, a, "A", with_bo, 120.00)) == "409 in_another_squad"
    expect scratch(otters.coach, event, b).status() == 200
    expect refusal(otters.put_squad(event, a, "A", with_bo, 120.00)) == "409 in_another_squad"
    expect otters.put_squad(event, b, "B", []).status() == 200
    expect otters.put_squad(event, a, "A", with_bo, 120.00).status() == 200
    shown = venue.host.get(event)
    expect lanes(shown) == ["1/3 A"] and names(shown, "scratched.0.legs").is_empty()
    expect names(shown, "races.0.swims.0.legs") == ["Bo", "Cy", "Di", "Ed"]

    expect venue.record(event, "final", a, each("119", "disqualified")).status() == 204
    expect refusal(otters.put_squad(event, a, "A", ids[..4], 120.00)) == "409 has_result"
    expect venue.ref.delete("{event}/races/final/results/{a}").status() == 204
    expect refusal(otters.put_squad(event, a, "A", ids[..4], 120.00)) == "409 has_result"

    done = venue.swim(event, "final", [a], ["119"])
    expect refusal(otters.put_squad(event, a, "A", ids[..4], 120.00)) == "409 certified"
    expect refusal(otters.put_squad(event, b, "B", [ids[7]])) == "409 certified"
    expect venue.host.get(event).body == done.body
  })
}

test "where several refusals fit a seeded squad's new name, they come in a fixed order" {
  with_server(() => {
    venue = open_meet("host", Meet { ..gala, points: [9, 7, 6] })
    (otters, seals) = (venue.add_team("otters"), venue.add_team("seals"))
    (event, legs) = (venue.add_event("medley", :relay), otters.add_swimmers("Ann Bo Cy Di"))
    a = otters.add_squad(event, "A", legs)
    _ = venue.ref.post("{event}/seed", "")
    expect refusal(otters.put_squad(event, a, "B", legs)) == "409 seeded"
    expect venue.record(event, "final", a, "119").status() == 204
    expect refusal(otters.put_squad(event, a, "B", legs)) == "409 has_result"
    expect venue.swim(event, "final", [], []).status() == 200
    expect refusal(otters.put_squad(event, a, "B", legs)) == "409 certified"

    unprintable = otters.put_squad(event, a, "A\nB", legs)
    expect unprintable.status() == 400 and unprintable.text_at("field") == "name"
    expect refusal(seals.put_squad(event, a, "A\nB", legs)) == "403 not_their_coach"
    expect refusal(otters.coach.delete("{event}/squads/{a}")) == "409 seeded"
  })
}

test "clearing a result frees a squad that was short of legs, but not one that had four" {
  with_server(() => {
    venue = open_meet("host", Meet {
      ..gala,
      points: [9, 7, 6],
      caps: Caps { ..gala.caps, events_per_swimmer: 1 },
    })

    (otters, event) = (venue.add_team("otters"), venue.add_event("medley", :relay))
    (ids, eve) = (otters.add_swimmers("Ann Bo Cy Di Flo Gus Hal"), otters.add_swimmer("Eve"))
    (a, b) = (otters.add_squad(event, "A", ids[..4]), otters.add_squad(event, "B", ids[4..]))
    _ = venue.ref.post("{event}/seed", "")
    for (squad, result) in [(a, "121"), (b, "no_show")] {
      expect venue.record(event, "final", squad, result).status() == 204
      expect venue.clear(event, "final", squad).status() == 204
    }

    for legs in [[eve] + ids[1..4], ids[..4].reversed()] {
      expect refusal(otters.put_squad(event, a, "A", legs)) == "409 has_result"
    }

    expect refusal(otters.enter(venue.add_event("free"), ids[0])) == "409 events_per_swimmer"
    expect otters.put_squad(event, b, "B", ids[4..] + [eve]).status() == 200
    expect placings(venue.swim(event, "final", [a, b], ["121", "125"])) == ["A 1 9", "B 2 7"]
    expect refusal(otters.put_squad(event, a, "A", ids[..4])) == "409 certified"
  })
}

test "a squad that has swum stays fixed if it scratches, before or after its result is cleared" {
  with_server(() => {
    Relay { venue, otters, event, ids, .. } = open_relay()
    a = otters.add_squad(event, "A", ids[..4])
    _ = venue.ref.post("{event}/seed", "")
    _ = venue.record(event, "final", a, "disqualified")
    scratches_first = each(true, false)
    if scratches_first { expect scratch(otters.coach, event, a).status() == 200 }
    expect venue.clear(event, "final", a).status() == 204
    if not scratches_first { expect scratch(otters.coach, event, a).status() == 200 }

    scenarios.kill()
    scenarios.start([])
    expect refusal(otters.put_squad(event, a, "A", [])) == "409 has_result"
    expect names(venue.host.get(event), "scratched.0.legs") == ["Ann", "Cy", "Di", "Ed"]
  })
}

test "a time that races with a change of legs never goes to a short squad" {
  with_server(() => {
    Relay { venue, otters, event, ids, .. } = open_relay()
    a = otters.add_squad(event, "A", ids[..4])
    _ = venue.ref.post("{event}/seed", "")
    replies = simulate(only: [], () => tasks.map_index(2, i => {
      if i == 0 {
        venue.record(event, "final", a, "119")
      } else {
        otters.put_squad(event, a, "A", ids[..3])
      }
    }))

    shown = venue.host.get(event)
    legs = shown.int_at("races.0.swims.0.legs.size")
    if shown.body.contains(`"status":"finished"`) {
      expect legs == 4 and replies[0].status() == 204 and refusal(replies[1]) == "409 has_result"
    } else {
      expect legs == 3 and refusal(replies[0]) == "409 legs_missing" and replies[1].status() == 200
    }
  })
}

// ## Against a slow model

// `has_swum` is true once the squad has been given any result while it had four legs.
data ModelSquad {
  id: Text,
  legs: List<Text>,
  has_result: Bool = false,
  has_swum: Bool = false,
  is_scratched: Bool = false,
}

test "a squad's legs can change just while it has no result, and never had one with four" (
  seed: u64,
) {
  set_time_limit(3m)
  with_server(() => {
    Relay { venue, otters, event, .. } = open_relay()
    var rng = random.new(seed)
    pools = List.filled_by(4, _ => otters.add_swimmers("A B C D E"))
    var squads = pools.map(pool => {
      legs = copy pool[..3 + rng.below(2)]
      ModelSquad { id: otters.add_squad(event, "A", legs), legs }
    })

    _ = venue.ref.post("{event}/seed", "")
    for _ in 0..60 {
      at = rng.below(squads.size)
      edit squad = squads[at]
      has_lane = squad.has_result or not squad.is_scratched
      match rng.below(12) {
        0 | 1 => {
          result = ["119", "disqualified", "no_show"][rng.below(3)]
          is_taken = has_lane and (result != "119" or squad.legs.size == 4)
          expect (venue.record(event, "final", squad.id, result).status() == 204) == is_taken
          if is_taken { squad.has_result = true }
          if is_taken and squad.legs.size == 4 { squad.has_swum = true }
        }
        2..=5 => {
          expect (venue.clear(event, "final", squad.id).status() == 204) == has_lane
          squad.has_result = false
        }
        6 => {
          expect (scratch(otters.coach, event, squad.id).status() == 409) == squad.is_scratched
          squad.is_scratched = true
        }
        else => {
          legs = pools[at][rng.below(2)..].first_items(3 + rng.below(2))
          reply = otters.put_squad(event, squad.id, "A", legs)
          if squad.has_result or squad.has_swum {
            expect refusal(reply) == "409 has_result"
          } else {
            expect reply.status() == 200
            squad.legs = legs
          }
        }
      }
    }
  })
}
