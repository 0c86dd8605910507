// Relays, on the real server.
import tasks
import server/scenarios
import ./clients { gala, names, open_meet, refusal, squad_body, TestMeet, TestTeam }
import ./main
import ./meet { Caps, Meet }

with scenarios

fn with_server(scenario: fn()) { scenarios.run(main.main, scenario) }

// A relay in six lanes that has no squads yet. `ids` has eight Otters.
data Relay { venue: TestMeet, otters: TestTeam, seals: TestTeam, event: Text, ids: List<Text> }

fn open_relay(caps: Caps = gala.caps) -> Relay {
  venue = open_meet("host", Meet { ..gala, lanes: 6, caps })
  (otters, seals) = (venue.add_team("otters"), venue.add_team("seals"))
  event = venue.add_event("medley", :relay, [8, 4, 2])
  Relay { venue, otters, seals, event, ids: otters.add_swimmers("Ann Cy Di Ed Bo Flo Gus Hal") }
}

// ## Entering squads

test "a coach enters squads, which anyone in the meet can list in the order entered" {
  with_server(() => {
    Relay { venue, otters, seals, event, ids } = open_relay()
    made = otters.post_squad(event, "Z", [ids[1], ids[0]], 120.50)
    expect made.status() == 201 and made.text_at("team") == otters.id
    expect made.text_at("name") == "Z" and made.json_at("best_time") == "120.50"
    expect names(made, "legs") == ["Cy", "Ann"] and made.text_at("legs.0.swimmer") == ids[1]
    expect seals.post_squad(event, "Y", []).json_at("best_time") == "null"
    expect otters.post_squad(event, "X", ids[4..]).status() == 201
    for reader in [venue.host, venue.ref, seals.coach] {
      listed = reader.get("{event}/squads")
      expect names(listed, "squads") == ["Z", "Y", "X"] and listed.json_at("squads.0") == made.body
    }
  })
}

test "a new squad is refused unless its legs are up to four of its team's free swimmers" {
  with_server(() => {
    Relay { venue, otters, seals, event, ids } = open_relay()
    _ = otters.post_squad(event, "A", ids[..1])
    for legs in [copy ids[1..6], [ids[1], ids[2], ids[1]]] {
      refused = otters.post_squad(event, "B", legs)
      expect refused.status() == 400 and refused.text_at("field") == "legs"
    }

    expect otters.post_squad(event, "B", [ids[1], seals.add_swimmer("Sam")]).status() == 403
    expect otters.post_squad(event, "B", [ids[1], "nobody"]).status() == 404
    expect otters.post_squad(event, "B", ["x".repeat(60_000)]).status() == 404
    expect refusal(otters.post_squad(event, "B", [ids[1], ids[0]])) == "409 in_another_squad"
    for other in [venue.host, venue.ref] {
      expect refusal(other.post("{event}/squads", squad_body("B", []))) == "403 not_their_coach"
    }

    expect names(venue.ref.get("{event}/squads"), "squads") == ["A"]
  })
}

test "only a relay has squads, and it has no entries" {
  with_server(() => {
    Relay { venue, otters, event, ids, .. } = open_relay()
    free = venue.add_event("free", each(:prelims_final, :timed_final))
    expect otters.enter(free, ids[0]).status() == 201
    expect otters.post_squad(event, "A", ids[..4]).status() == 201
    expect refusal(otters.post_squad(free, "A", [])) == "409 wrong_format"
    expect refusal(otters.enter(event, ids[4])) == "409 wrong_format"
    expect names(venue.ref.get("{free}/squads"), "squads").is_empty()
    expect names(venue.ref.get("{event}/entries"), "entries").is_empty()
  })
}

const tight_caps = Caps {
  events_per_swimmer: 2,
  entries_per_team: 4,
  entries_per_team_per_event: 2,
}

test "squads and entries that are sent at once can't share a swimmer or pass a cap together" {
  with_server(() => {
    Relay { venue, otters, event, ids, .. } =
      open_relay(Caps { ..tight_caps, events_per_swimmer: 1 })
    free = venue.add_event("free")
    statuses = simulate(only: [], () => tasks.map_index(3, i => {
      if i == 0 {
        otters.enter(free, ids[0]).status()
      } else {
        otters.post_squad(event, "{i}", ids[..1]).status()
      }
    }))

    expect statuses.sorted() == [201, 409, 409]
  })
}
