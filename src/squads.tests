// Relays, on the real server.
import tasks
import server/scenarios
import ./clients { gala, names, open_meet, refusal, sign_up, squad_body, TestMeet, TestTeam }
import ./main
import ./meet { Caps, Meet }

with scenarios

fn with_server(scenario: fn()) { scenarios.run(main.main, scenario) }

// A relay in six lanes that has no squads yet. `ids` has eight Otters.
data Relay { venue: TestMeet, otters: TestTeam, seals: TestTeam, event: Text, ids: List<Text> }

fn open_relay(caps: Caps = gala.caps) -> Relay {
  venue = open_meet("host", Meet { ..gala, lanes: 6, caps })
  (otters, seals) = (venue.add_team("otters"), venue.add_team("seals"))
  event = venue.add_event("medley", :relay, [8, 4, 2])
  Relay { venue, otters, seals, event, ids: otters.add_swimmers("Ann Cy Di Ed Bo Flo Gus Hal") }
}

// ## Entering squads

test "a coach enters squads, which anyone in the meet can list in the order entered" {
  with_server(() => {
    Relay { venue, otters, seals, event, ids } = open_relay()
    made = otters.post_squad(event, "Z", [ids[1], ids[0]], 120.50)
    expect made.status() == 201 and made.text_at("team") == otters.id
    expect made.text_at("name") == "Z" and made.json_at("best_time") == "120.50"
    expect names(made, "legs") == ["Cy", "Ann"] and made.text_at("legs.0.swimmer") == ids[1]
    expect seals.post_squad(event, "Y", []).json_at("best_time") == "null"
    expect otters.post_squad(event, "X", ids[4..]).status() == 201
    for reader in [venue.host, venue.ref, seals.coach] {
      listed = reader.get("{event}/squads")
      expect names(listed, "squads") == ["Z", "Y", "X"] and listed.json_at("squads.0") == made.body
    }
  })
}

test "a new squad is refused unless its legs are up to four of its team's free swimmers" {
  with_server(() => {
    Relay { venue, otters, seals, event, ids } = open_relay()
    _ = otters.post_squad(event, "A", ids[..1])
    for legs in [copy ids[1..6], [ids[1], ids[2], ids[1]]] {
      refused = otters.post_squad(event, "B", legs)
      expect refused.status() == 400 and refused.text_at("field") == "legs"
    }

    expect otters.post_squad(event, "B", [ids[1], seals.add_swimmer("Sam")]).status() == 403
    expect otters.post_squad(event, "B", [ids[1], "nobody"]).status() == 404
    expect otters.post_squad(event, "B", ["x".repeat(60_000)]).status() == 404
    expect refusal(otters.post_squad(event, "B", [ids[1], ids[0]])) == "409 in_another_squad"
    for other in [venue.host, venue.ref] {
      expect refusal(other.post("{event}/squads", squad_body("B", []))) == "403 not_their_coach"
    }

    expect names(venue.ref.get("{event}/squads"), "squads") == ["A"]
  })
}

test "only a relay has squads, and it has no entries" {
  with_server(() => {
    Relay { venue, otters, event, ids, .. } = open_relay()
    free = venue.add_event("free", each(:prelims_final, :timed_final))
    expect otters.enter(free, ids[0]).status() == 201
    expect otters.post_squad(event, "A", ids[..4]).status() == 201
    expect refusal(otters.post_squad(free, "A", [])) == "409 wrong_format"
    expect refusal(otters.enter(event, ids[4])) == "409 wrong_format"
    expect names(venue.ref.get("{free}/squads"), "squads").is_empty()
    expect names(venue.ref.get("{event}/entries"), "entries").is_empty()
  })
}

test "a coach replaces a squad's name, legs and best time, or withdraws it" {
  with_server(() => {
    Relay { venue, otters, event, ids, .. } = open_relay()
    (a, b) = (otters.add_squad(event, "A", ids[..2], 120.00), otters.add_squad(event, "B", []))
    changed = otters.put_squad(event, a, "C", [ids[2], ids[0]])
    expect changed.status() == 200 and changed.text_at("id") == a and changed.text_at("name") == "C"
    expect names(changed, "legs") == ["Di", "Ann"] and changed.json_at("best_time") == "null"
    expect venue.ref.get("{event}/squads").json_at("squads.0") == changed.body

    expect otters.put_squad(event, b, "B", [ids[1], ids[1]]).text_at("field") == "legs"
    expect refusal(otters.put_squad(event, b, "B", ids[..2])) == "409 in_another_squad"
    expect otters.coach.delete("{event}/squads/{a}").status() == 204
    expect otters.coach.delete("{event}/squads/{a}").status() == 404
    expect otters.put_squad(event, a, "A", []).status() == 404
    expect otters.put_squad(event, b, "B", ids[..2]).status() == 200
    expect names(venue.ref.get("{event}/squads"), "squads") == ["B"]
  })
}

test "only its own team's coach changes a squad, and an outsider can't tell that it's there" {
  with_server(() => {
    Relay { venue, otters, seals, event, ids } = open_relay()
    (a, body) = (otters.add_squad(event, "A", ids[..4]), squad_body("B", []))
    listed = venue.ref.get("{event}/squads").body
    expect otters.put_squad(event, a, "A", [seals.add_swimmer("Sam")]).status() == 403
    for other in [venue.host, venue.ref, seals.coach] {
      expect refusal(other.put("{event}/squads/{a}", body)) == "403 not_their_coach"
      expect refusal(other.delete("{event}/squads/{a}")) == "403 not_their_coach"
    }

    outsider = sign_up("outsider")
    requests = [("GET", "", ""), ("POST", "", body), ("PUT", "/{a}", body), ("DELETE", "/{a}", "")]
    for (method, rest, sent) in requests {
      real = outsider.call(method, "{event}/squads{rest}", sent)
      made_up = outsider.call(method, "/meets/no/events/no/squads{rest}", sent)
      expect real.status() == 404 and made_up.status() == 404 and real.body == made_up.body
    }

    expect venue.ref.get("{event}/squads").body == listed
  })
}

test "a squad with the longest names is made once, and its repeat gets the same reply" {
  with_server(() => {
    Relay { venue, otters, event, .. } = open_relay()
    name = "\u{1}".repeat(100)
    body = squad_body(name, List.filled_by(4, _ => otters.add_swimmer(name)), 86_400.00)
    coach = otters.coach.with_header("idempotency-key", "once")
    (first, second) = (coach.post("{event}/squads", body), coach.post("{event}/squads", body))
    expect second.status() == 201 and second.body == first.body
    expect venue.ref.get("{event}/squads").int_at("squads.size") == 1
  })
}

const tight_caps = Caps {
  events_per_swimmer: 2,
  entries_per_team: 4,
  entries_per_team_per_event: 2,
}

test "a leg counts toward its swimmer's cap while it's listed, and a squad toward its team's" {
  with_server(() => {
    Relay { venue, otters, event: x, ids, .. } = open_relay(tight_caps)
    (y, ann) = (venue.add_event("free relay", :relay), ids[0])
    expect otters.enter(venue.add_event("free"), ann).status() == 201
    a = otters.add_squad(x, "A", ids[..4])
    expect refusal(otters.post_squad(y, "C", [ann])) == "409 events_per_swimmer"
    expect refusal(otters.enter(venue.add_event("fly"), ann)) == "409 events_per_swimmer"
    expect otters.put_squad(x, a, "A", ids[..4].reversed()).status() == 200

    expect otters.post_squad(x, "B", []).status() == 201
    expect refusal(otters.post_squad(x, "C", [])) == "409 entries_per_team_per_event"
    expect otters.put_squad(x, a, "A", ids[1..4]).status() == 200
    expect otters.post_squad(y, "C", [ann]).status() == 201
    expect refusal(otters.post_squad(y, "D", [])) == "409 entries_per_team"
    expect refusal(otters.enter(venue.add_event("back"), ids[7])) == "409 entries_per_team"
    expect refusal(otters.put_squad(x, a, "A", ids[..4])) == "409 events_per_swimmer"
  })
}

test "squads and entries that are sent at once can't share a swimmer or pass a cap together" {
  with_server(() => {
    Relay { venue, otters, event, ids, .. } =
      open_relay(Caps { ..tight_caps, events_per_swimmer: 1 })
    free = venue.add_event("free")
    statuses = simulate(only: [], () => tasks.map_index(3, i => {
      if i == 0 {
        otters.enter(free, ids[0]).status()
      } else {
        otters.post_squad(event, "{i}", ids[..1]).status()
      }
    }))

    expect statuses.sorted() == [201, 409, 409]
  })
}
