// Tests of the whole server, which take in every route. Each subject has a file of its own.
import json
import server/access_test { Customer }
import server/request_search
import server/scenarios { anonymous }
import server/two_worlds
import ./clients { gala, named, open_meet, reach_final, scratch, sign_up, with_server }
import ./meet
import ./meet_model

with scenarios

// ## Whole meets

test "a meet's replies agree with the slow model" (seed: u64) {
  set_time_limit(3m)
  with_server(() => meet_model.run_meet(seed))
}

// ## Every route at once

// A customer is a meet and its people. The tests below find each route by themselves, and copy
// the requests here for those that they can't make up.
fn set_up_customer(name: Str) -> Customer {
  caps = meet.Caps { events_per_swimmer: 2, entries_per_team: 6, entries_per_team_per_event: 2 }
  venue = open_meet(name, meet.Meet { ..gala, name, lanes: 2, caps })
  (path, host, ref) = (venue.path, venue.host, venue.ref)
  spare = sign_up("{name}-spare")
  spare_id = host.post("{path}/referees", named("{name}-spare")).text_at("id")
  (team, rivals) = (venue.add_team("{name}-team"), venue.add_team("{name}-rivals"))
  (free, fly) = (venue.add_event("{name} free"), venue.add_event("{name} fly"))
  _ = sign_up("{name}-gone")
  gone_id = host.post("{path}/referees", named("{name}-gone")).text_at("id")

  (ann, bo) = (team.enter_new(fly, "{name} Ann"), team.enter_new(fly, "{name} Bo"))
  (cy, di) = (rivals.enter_new(fly, "{name} Cy"), rivals.enter_new(fly, "{name} Di"))
  _ = rivals.enter(free, cy, 30.00)
  _ = team.enter(free, bo, 30.00)
  _ = team.coach.delete("{free}/entries/{bo}")
  _ = host.delete("{path}/people/{gone_id}")
  _ = venue.put_caps(meet.Caps { ..caps, entries_per_team: 7 })

  // One relay stays open to squads, and the other is under way.
  medley = venue.add_event("{name} medley", :relay)
  legs = ["Ed", "Flo", "Gus", "Hal"].map(leg => team.add_swimmer("{name} {leg}"))
  open_squad = team.add_squad(medley, "{name} A", [])
  spare_squad = team.add_squad(medley, "{name} B", legs[2..], 120.00)
  _ = team.put_squad(medley, open_squad, "{name} A", legs[..2], 120.00)
  _ = team.coach.delete("{medley}/squads/{spare_squad}")
  _ = ref.get("{medley}/squads")

  // The access test repeats the first of these changes of legs, so that squad gets no result.
  sprint = venue.add_event("{name} sprint", :relay)
  (squad, waiting) =
    (team.add_squad(sprint, "{name} C", []), team.add_squad(sprint, "{name} D", []))
  _ = ref.post("{sprint}/seed", "")
  others = ["Ida", "Jon", "Kit", "Lee"].map(leg => team.add_swimmer("{name} {leg}"))
  _ = team.put_squad(sprint, waiting, "{name} D", others)
  _ = team.put_squad(sprint, squad, "{name} C", legs)
  _ = venue.record(sprint, "final", squad, "119")
  _ = ref.delete("{sprint}/races/final/results/{squad}")

  // Three swimmers tie for two lanes, so the event goes through every stage.
  _ = ref.post("{fly}/seed", "")
  _ = scratch(ref, fly, di)
  _ = venue.record(fly, "prelims", ann, "no_show")
  _ = ref.delete("{fly}/races/prelims/results/{ann}")
  _ = venue.swim(fly, "prelims", [ann, bo, cy], ["30", "30", "30"])
  _ = venue.swim(fly, "swim-off-1", [ann, bo, cy], ["30", "30", "31"])
  for swimmer in [ann, bo] { _ = venue.record(fly, "final", swimmer, "30") }

  for_host = [
    "PUT /meets/:meet/caps",
    "POST /meets/:meet/referees",
    "POST /meets/:meet/teams",
    "POST /meets/:meet/events",
    "POST /meets/:meet/teams/:team/coaches",
  ]
  for_coaches = [
    "POST /meets/:meet/teams/:team/swimmers",
    "PUT DELETE /meets/:meet/events/:event/entries/:swimmer",
    "POST /meets/:meet/events/:event/squads",
    "PUT DELETE /meets/:meet/events/:event/squads/:squad",
  ]
  for_referees = ["POST /meets/:meet/events/:event/seed", "/meets/:meet/events/:event/races/*"]
  Customer {
    people: [host, ref, team.coach, rivals.coach],
    refused: for_host.flat_map(route => [(ref, route), (team.coach, route)])
      + for_coaches.flat_map(route => [(host, route), (ref, route)])
      + for_referees.flat_map(route => [(host, route), (team.coach, route)]),
    leavers: [(spare, host.new_request("DELETE", "{path}/people/{spare_id}", ""))],
  }
}

test "each route keeps meets apart" {
  set_time_limit(5m)

  // Accounts belong to no meet, so any host may appoint anyone by name.
  access_test.run(with_server, set_up_customer, [
    :shared_input("POST /meets/:meet/referees", "name"),
    :shared_input("POST /meets/:meet/teams/:team/coaches", "name"),
  ])
}

test "no sequence of requests breaks a rule" (seed: request_search.Seed) {
  set_time_limit(3m)
  request_search.run(with_server, seed, set_up_customer)
}

// This tries combinations of ids, and there are too many for the two routes that take four. The
// next two tests cover those with real ids.
test "outsiders can't tell that a meet exists" {
  set_time_limit(5m)
  two_worlds.run(
    with_server,
    worlds => {
      (ann, bo) = (sign_up("ann"), sign_up("bo"))
      made = worlds.secretly(
        owner: ann,
        outsiders: [bo, anonymous()],
        () => ann.post("/meets", json.encode(gala)),
      )

      for outsider in [bo, anonymous()] {
        _ = outsider.delete("/meets/{made.text_at("id")}/people/anyone")
      }
    },
    except: [
      "PUT /meets/:meet/events/:event/races/:race/results/:swimmer",
      "DELETE /meets/:meet/events/:event/races/:race/results/:swimmer",
    ],
  )
}

test "an outsider's write gets the same reply whether or not the meet exists" {
  with_server(() => {
    (finals, outsider) = (reach_final(), sign_up("outsider"))
    path = finals.venue.path
    result = "{finals.event}/races/final/results/{finals.ids[0]}"
    person = "{path}/people/{finals.venue.host.get("{path}/people").text_at("people.1.id")}"
    writes = [("PUT", result, `{"time":30}`), ("DELETE", result, ""), ("DELETE", person, "")]
    for (method, target, body) in writes {
      real = outsider.call(method, target, body)
      made_up = outsider.call(method, target.replace(path, "/meets/nothing"), body)
      expect real.status() == 404 and made_up.status() == 404 and real.body == made_up.body
    }
  })
}

// This scene has too many ids for their combinations to be tried, so it sends these writes itself.
const scripted_writes: List<Str> = [
  "PUT /meets/:meet/events/:event/races/:race/results/:swimmer",
  "DELETE /meets/:meet/events/:event/races/:race/results/:swimmer",
  "POST /meets/:meet/events/:event/races/:race/certify",
  "PUT /meets/:meet/events/:event/entries/:swimmer",
  "DELETE /meets/:meet/events/:event/entries/:swimmer",
  "POST /meets/:meet/events/:event/entries/:swimmer/scratch",
  "POST /meets/:meet/events/:event/seed",
  "POST /meets/:meet/events/:event/squads",
  "PUT /meets/:meet/events/:event/squads/:squad",
  "DELETE /meets/:meet/events/:event/squads/:squad",
  "DELETE /meets/:meet/people/:person",
]

// The outsiders have each role in a meet of their own, and try the secret's ids there too.
test "outsiders can't tell what has happened in a meet" {
  set_time_limit(5m)
  two_worlds.run(with_server, except: scripted_writes, worlds => {
    (venue, other) = (open_meet("host", gala), open_meet("rival", gala))
    (otters, seals) = (venue.add_team("otters"), other.add_team("seals"))
    outsiders = [other.host, other.ref, seals.coach]
    shown = worlds.secretly(owner: venue.host, outsiders, () => {
      event = venue.add_event("free")
      ann = otters.enter_new(event, "Ann", 31.00)
      _ = venue.ref.post("{event}/seed", "")
      venue.swim(event, "prelims", [ann], ["30"])
    })

    (ann, ref_id) = (shown.text_at("finalists.0.swimmer"), shown.text_at("races.0.certified_by"))
    for outsider in outsiders {
      for path in [venue.path, other.path] {
        event = "{path}/events/{shown.text_at("id")}"
        for race_name in ["prelims", "final"] {
          _ = outsider.put("{event}/races/{race_name}/results/{ann}", `{"time":30}`)
          _ = outsider.delete("{event}/races/{race_name}/results/{ann}")
          _ = outsider.post("{event}/races/{race_name}/certify", "")
        }

        _ = outsider.put("{event}/entries/{ann}", "\{}")
        _ = outsider.delete("{event}/entries/{ann}")
        _ = scratch(outsider, event, ann)
        _ = outsider.post("{event}/seed", "")
        _ = outsider.delete("{path}/people/{ref_id}")
      }
    }
  })
}

test "outsiders can't tell what squads a meet has" {
  set_time_limit(5m)
  two_worlds.run(with_server, except: scripted_writes, worlds => {
    (venue, other) = (open_meet("host", gala), open_meet("rival", gala))
    (otters, seals) = (venue.add_team("otters"), other.add_team("seals"))
    (medley, own) = (venue.add_event("medley", :relay), other.add_event("medley", :relay))
    outsiders = [seals.coach]
    made = worlds.secretly(owner: venue.host, outsiders, () => {
      otters.post_squad(medley, "A", [otters.add_swimmer("Ann")])
    })

    (squad, ann) = (made.text_at("id"), made.text_at("legs.0.swimmer"))
    for event in [medley, own] {
      _ = seals.post_squad(event, "B", [ann])
      _ = seals.put_squad(event, squad, "B", [])
      _ = seals.coach.delete("{event}/squads/{squad}")
    }
  })
}
