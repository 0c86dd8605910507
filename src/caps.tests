// Keeping to a meet's caps, and changing them, on the real server. squads.tests has how squads and
// legs count toward them.
import json
import random
import tasks
import server/scenarios
import ./clients {
  create_meet, gala, open_meet, refusal, scratch, sign_up, TestMeet, TestTeam, with_server,
}
import ./meet { Caps, Meet }

with scenarios

fn caps_of(swimmer: Int, team: Int, team_in_event: meet.Cap? = none) -> Caps {
  Caps {
    events_per_swimmer: swimmer,
    entries_per_team: team,
    entries_per_team_per_event: team_in_event,
  }
}

fn open_with(caps: Caps) -> TestMeet { open_meet("host", Meet { ..gala, caps }) }

fn shown_caps(venue: TestMeet) -> Caps {
  json.decode<Caps>(venue.ref.get(venue.path).json_at("caps"))
}

// ## Entries that go over a cap

const tight_caps = Caps {
  events_per_swimmer: 2,
  entries_per_team: 3,
  entries_per_team_per_event: 2,
}

test "an entry that's over a cap is refused until another is withdrawn" {
  with_server(() => {
    venue = open_meet("host", Meet { ..gala, caps: tight_caps })
    (otters, seals) = (venue.add_team("otters"), venue.add_team("seals"))
    (free, back, fly) = (venue.add_event("free"), venue.add_event("back"), venue.add_event("fly"))
    (ann, bo, cy) = (otters.add_swimmer("Ann"), otters.add_swimmer("Bo"), otters.add_swimmer("Cy"))

    expect otters.enter(free, ann).status() == 201 and otters.enter(free, bo).status() == 201
    expect refusal(otters.enter(free, cy)) == "409 entries_per_team_per_event"
    expect otters.enter(back, ann).status() == 201
    expect refusal(otters.enter(fly, ann)) == "409 events_per_swimmer"
    expect refusal(otters.enter(fly, cy)) == "409 entries_per_team"
    expect otters.enter(free, ann, 30.00).status() == 200
    expect seals.enter(free, seals.add_swimmer("Sam")).status() == 201

    expect otters.coach.delete("{free}/entries/{ann}").status() == 204
    expect otters.enter(fly, ann).status() == 201
  })
}

test "namesakes each have their own cap, and one who is at hers can still drop her best time" {
  with_server(() => {
    venue = open_meet("host", Meet { ..gala, points: [9, 7, 6], caps: caps_of(1, 99) })
    (otters, x, y) = (venue.add_team("otters"), venue.add_event("X"), venue.add_event("Y"))
    (first, second) = (otters.add_swimmer("Ann"), otters.add_swimmer("Ann"))
    expect otters.enter(x, first, 31.25).json_at("best_time") == "31.25"
    expect refusal(otters.enter(y, first)) == "409 events_per_swimmer"
    expect otters.enter(y, second).status() == 201

    changed = otters.coach.put("{x}/entries/{first}", `{}`)
    expect changed.status() == 200 and changed.json_at("best_time") == "null"
    expect venue.ref.get("{x}/entries").json_at("entries.0.best_time") == "null"
  })
}

test "entries that are sent at once can't pass a cap together" {
  with_server(() => {
    venue = open_meet("host", Meet { ..gala, caps: tight_caps })
    otters = venue.add_team("otters")
    ann = otters.add_swimmer("Ann")
    paths = ["free", "back", "fly"].map(name => venue.add_event(name))
    statuses =
      simulate(only: [], () => tasks.map_index(3, i => otters.enter(paths[i], ann).status()))
    expect statuses.sorted() == [201, 201, 409]
  })
}

// ## New caps that everyone fits

test "a higher cap on events lets a refused squad in, once it's sent again" {
  with_server(() => {
    venue = open_with(caps_of(2, 10))
    otters = venue.add_team("otters")
    ann = otters.enter_new(venue.add_event("free"), "Ann")
    expect otters.enter(venue.add_event("back"), ann).status() == 201
    relay = venue.add_event("medley", :relay)
    expect refusal(otters.post_squad(relay, "A", [ann])) == "409 events_per_swimmer"

    earlier = venue.host.get(venue.path).body
    changed = venue.put_caps(caps_of(3, 10))
    expect changed.status() == 200
    expect changed.body == earlier.replace(`"events_per_swimmer":2`, `"events_per_swimmer":3`)
    expect changed.int_at("caps.events_per_swimmer") == 3
    expect otters.coach.get(venue.path).body == changed.body
    expect otters.coach.get("/meets").json_at("meets.0") == changed.body
    expect venue.host.get("{relay}/squads").int_at("squads.size") == 0

    expect otters.post_squad(relay, "A", [ann]).status() == 201
    expect refusal(otters.enter(venue.add_event("fly"), ann)) == "409 events_per_swimmer"
  })
}

test "a higher cap on a team's entries makes room for just that many more squads" {
  with_server(() => {
    venue = open_with(caps_of(3, 2))
    (otters, relay) = (venue.add_team("otters"), venue.add_event("medley", :relay))
    _ = otters.enter_new(venue.add_event("free"), "Ann")
    expect otters.post_squad(relay, "A", []).status() == 201
    expect refusal(otters.post_squad(relay, "B", [])) == "409 entries_per_team"

    expect venue.put_caps(caps_of(3, 3)).status() == 200
    expect otters.post_squad(relay, "B", []).status() == 201
    expect refusal(otters.post_squad(relay, "C", [])) == "409 entries_per_team"
  })
}

test "caps can come down, and the one for each event can be added and removed" {
  with_server(() => {
    venue = open_with(caps_of(5, 40))
    (otters, x, y) = (venue.add_team("otters"), venue.add_event("X"), venue.add_event("Y"))
    (ann, bo, cy) = (otters.enter_new(x, "Ann"), otters.add_swimmer("Bo"), otters.add_swimmer("Cy"))
    expect venue.put_caps(caps_of(2, 3, 2)).status() == 200
    expect otters.enter(x, bo).status() == 201
    expect refusal(otters.enter(x, cy)) == "409 entries_per_team_per_event"

    without = each(
      `{"events_per_swimmer":2,"entries_per_team":3}`,
      `{"events_per_swimmer":2,"entries_per_team":3,"entries_per_team_per_event":null}`,
    )
    expect venue.host.put("{venue.path}/caps", without).status() == 200
    expect not venue.host.get(venue.path).body.contains("entries_per_team_per_event")
    expect otters.enter(x, cy).status() == 201
    expect refusal(otters.enter(y, ann)) == "409 entries_per_team"
  })
}

test "new caps leave events, scores and the host's other meets as they were" {
  with_server(() => {
    venue = open_with(caps_of(2, 4, 2))
    other = create_meet(venue.host, Meet { ..gala, caps: caps_of(2, 4, 2) })
    (otters, free, fly) =
      (venue.add_team("otters"), venue.add_event("free"), venue.add_event("fly"))
    ids = ["Ann", "Bo"].map(name => otters.enter_new(free, name))
    for id in ids { _ = otters.enter(fly, id) }
    for event in [free, fly] { _ = venue.ref.post("{event}/seed", "") }
    for race_name in ["prelims", "final"] { _ = venue.swim(free, race_name, ids, ["30", "31"]) }
    expect venue.record(fly, "prelims", ids[0], "30").status() == 204

    paths = [free, fly, "{free}/entries", "{fly}/entries", "{venue.path}/scores", other]
    earlier = paths.map(path => venue.host.get(path).body)
    expect venue.put_caps(caps_of(3, 9, 5)).status() == 200
    expect paths.map(path => venue.host.get(path).body) == earlier

    expect refusal(otters.enter(fly, otters.add_swimmer("Cy"))) == "409 seeded"
    expect venue.swim(fly, "prelims", ids[1..], ["31"]).status() == 200
    expect venue.swim(fly, "final", ids, ["30", "31"]).text_at("stage") == "complete"
    expect venue.scores() == ["1 otters 20"]
  })
}

// ## New caps that are refused

test "only the host changes the caps, which are checked as a new meet's are" {
  with_server(() => {
    venue = open_meet("host", gala)
    (path, settings) = ("{venue.path}/caps", venue.host.get(venue.path).body)
    refused = [
      (venue.add_team("otters").coach, "403 not_host"),
      (venue.ref, "403 not_host"),
      (sign_up("outsider"), "404 not_found"),
    ]
    for (sender, expected) in refused {
      expect refusal(sender.put(path, json.encode(caps_of(3, 10)))) == expected
      expect venue.host.get(venue.path).body == settings
    }

    mistakes = [
      (`{"events_per_swimmer":0,"entries_per_team":10}`, "events_per_swimmer"),
      (`{"events_per_swimmer":3,"entries_per_team":-1}`, "entries_per_team"),
      (
        `{"events_per_swimmer":3,"entries_per_team":10,"entries_per_team_per_event":0}`,
        "entries_per_team_per_event",
      ),
      (`{"events_per_swimmer":3}`, "entries_per_team"),
      (`{"events_per_swimmer":3,"entries_per_team":10,"lanes":8}`, "lanes"),
    ]
    for (body, field) in mistakes {
      reply = venue.host.put(path, body)
      expect reply.status() == 400 and reply.text_at("field") == field
      expect venue.host.get(venue.path).body == settings
    }

    same = venue.put_caps(gala.caps)
    expect same.status() == 200 and same.body == settings
  })
}

test "a cap comes down as far as what's entered, and further once that's withdrawn" {
  with_server(() => {
    venue = open_meet("host", gala)
    (_, otters) = (venue.add_team("seals"), venue.add_team("otters"))
    (free, relay) = (venue.add_event("free"), venue.add_event("medley", :relay))
    ann = otters.enter_new(free, "Ann")
    (a, _) = (otters.add_squad(relay, "A", [ann]), otters.add_squad(relay, "B", []))
    too_low = [
      (caps_of(1, 2, 1), "409 events_per_swimmer"),
      (caps_of(2, 2, 1), "409 entries_per_team"),
      (caps_of(99, 999, 1), "409 entries_per_team_per_event"),
    ]
    for current in [gala.caps, caps_of(2, 3, 2)] {
      expect venue.put_caps(current).status() == 200
      for (caps, expected) in too_low {
        expect refusal(venue.put_caps(caps)) == expected and shown_caps(venue) == current
      }
    }

    expect otters.coach.delete("{relay}/squads/{a}").status() == 204
    expect venue.put_caps(caps_of(1, 2, 1)).status() == 200
  })
}

fn id_and_name(id: Str, name: Str) -> Text {
  json.object().put("id", id).put("name", name).finish()
}

test "a cap that's too low says who has the highest count" {
  with_server(() => {
    venue = open_with(caps_of(5, 40))
    (seals, otters) = (venue.add_team("Seals"), venue.add_team("Otters"))
    (x, y) = (venue.add_event("X"), venue.add_event("Y"))
    _ = seals.enter(y, seals.enter_new(x, "Di"))
    ann = ["Ann", "Bo", "Cy"].map(name => otters.enter_new(x, name))[0]
    _ = otters.enter(y, ann)
    _ = otters.add_squad(venue.add_event("medley", :relay), "A", [ann])

    (team, event) = (id_and_name(otters.id, "Otters"), id_and_name(x.cut_last('/').1 else "", "X"))
    too_low = [
      (
        caps_of(1, 40),
        "events_per_swimmer",
        "3,\"team\":{team},\"swimmer\":{id_and_name(ann, "Ann")}",
      ),
      (caps_of(3, 1), "entries_per_team", "5,\"team\":{team}"),
      (caps_of(3, 5, 2), "entries_per_team_per_event", "3,\"team\":{team},\"event\":{event}"),
    ]
    settings = venue.host.get(venue.path).body
    for (caps, cap, over) in too_low {
      refused = venue.put_caps(caps)
      expect refusal(refused) == "409 {cap}"
      expect refused.text_at("message") == "Somebody would already be over that cap on {cap}."
      expect refused.json_at("over") == "\{\"count\":{over}}"
      expect venue.host.get(venue.path).body == settings
    }

    expect venue.put_caps(caps_of(3, 5, 3)).status() == 200
  })
}

test "an entry that's scratched or swum holds the caps up, but one in another meet doesn't" {
  with_server(() => {
    (venue, other) = (open_meet("host", gala), open_meet("rival", gala))
    (otters, free) = (venue.add_team("otters"), venue.add_event("free", :timed_final))
    (ann, bo) = (otters.enter_new(free, "Ann"), otters.enter_new(free, "Bo"))
    expect otters.enter(venue.add_event("fly"), ann).status() == 201
    _ = venue.ref.post("{free}/seed", "")
    expect scratch(otters.coach, free, ann).status() == 200
    expect venue.swim(free, "final", [bo], ["30"]).text_at("stage") == "complete"

    expect refusal(venue.put_caps(caps_of(1, 3, 2))) == "409 events_per_swimmer"
    expect refusal(venue.put_caps(caps_of(2, 2, 2))) == "409 entries_per_team"
    expect refusal(venue.put_caps(caps_of(2, 3, 1))) == "409 entries_per_team_per_event"
    expect venue.put_caps(caps_of(2, 3, 2)).status() == 200
    expect other.put_caps(caps_of(1, 1, 1)).status() == 200
  })
}

test "an entry that races with a lower cap never ends up over it" {
  with_server(() => {
    venue = open_with(caps_of(2, 9))
    (otters, fly) = (venue.add_team("otters"), venue.add_event("fly"))
    (ann, relay) =
      (otters.enter_new(venue.add_event("free"), "Ann"), venue.add_event("4x50", :relay))
    replies = simulate(only: [], () => tasks.map_index(3, i => match i {
      0 => venue.put_caps(caps_of(1, 9))
      1 => otters.enter(fly, ann)
      else => otters.post_squad(relay, "A", [ann])
    }))

    added = venue.ref.get("{fly}/entries").int_at("entries.size")
      + venue.ref.get("{relay}/squads").int_at("squads.size")
    statuses = replies.map(reply => reply.status())
    if shown_caps(venue) == caps_of(1, 9) {
      expect added == 0 and statuses == [200, 409, 409]
    } else {
      expect added == 1 and statuses[0] == 409 and statuses.sorted() == [201, 409, 409]
    }
  })
}

// ## Against a slow model

// An entry, or a squad with one leg or none. `path` is where it's withdrawn.
data Listed { event: Int, team: Int, swimmer: Text?, path: Text = "" }

// Returns whether nobody is over a cap, by comparing everything that's listed with everything else.
fn all_fit(listed: [Listed], caps: Caps) -> Bool {
  listed.all(one => {
    own = listed.count(other => other.swimmer is not none and other.swimmer == one.swimmer)
    teammates = listed.filter(other => other.team == one.team)
    in_event = teammates.count(other => other.event == one.event)
    own <= caps.events_per_swimmer
      and teammates.size <= caps.entries_per_team
      and in_event <= (caps.entries_per_team_per_event else in_event)
  })
}

// Returns how many are listed under the same cap as `one`, including itself.
fn counted_with(one: Listed, listed: [Listed], cap: Str) -> Int {
  listed.count(other => match cap {
    "events_per_swimmer" => other.swimmer is not none and other.swimmer == one.swimmer
    "entries_per_team" => other.team == one.team
    else => other.team == one.team and other.event == one.event
  })
}

// A refusal has to name someone who is over its cap, with their count, and nobody's may be higher.
fn expect_over(
  refused: scenarios.Reply,
  listed: [Listed],
  caps: Caps,
  teams: [TestTeam],
  events: [Text],
) {
  (cap, count) = (refused.text_at("error"), refused.int_at("over.count"))
  expect count > json.parse(json.encode(caps)).at(cap).int()
  expect listed.map(one => counted_with(one, listed, cap)).max() == count
  expect listed.any(one => {
    counted_with(one, listed, cap) == count
      and teams[one.team].id == refused.text_at("over.team.id")
      and match cap {
        "events_per_swimmer" => one.swimmer == some(refused.text_at("over.swimmer.id"))
        "entries_per_team" => true
        else => events[one.event].ends_with("/{refused.text_at("over.event.id")}")
      }
  })
}

test "new caps, entries and squads are accepted just when they leave nobody over a cap" (
  seed: u64,
) {
  set_time_limit(3m)
  with_server(() => {
    var rng = random.new(seed), caps = gala.caps, listed = List<Listed>()
    venue = open_with(caps)
    teams = ["otters", "seals"].map(name => venue.add_team(name))
    swimmers = teams.map(team => team.add_swimmers("A B C"))
    events = [venue.add_event("free"), venue.add_event("fly"), venue.add_event("medley", :relay)]
    for _ in 0..40 {
      step = rng.below(6)
      if step < 2 {
        wanted = caps_of(1 + rng.below(3), 1 + rng.below(7), meet.Cap.of(rng.below(4)))
        fits = all_fit(listed, wanted)
        changed = venue.put_caps(wanted)
        expect changed.status() == if fits { 200 } else { 409 }
        if fits { caps = wanted } else { expect_over(changed, listed, wanted, teams, events) }
        expect shown_caps(venue) == caps
      } else if step == 2 and not listed.is_empty() {
        gone = listed.remove(rng.below(listed.size))
        expect teams[gone.team].coach.delete(gone.path).status() == 204
      } else {
        (event, team) = (rng.below(3), rng.below(2))
        (id, is_relay) = (swimmers[team][rng.below(3)], event == 2)
        is_in = listed.any(one => one.event == event and one.swimmer == some(id))
        if is_in and not is_relay { continue }
        var new = Listed { event, team, swimmer: if is_in { none } else { some(id) } }
        reply = if is_relay {
          teams[team].post_squad(events[event], "A", if is_in { [] } else { [id] })
        } else {
          teams[team].enter(events[event], id)
        }

        fits = all_fit(listed + [new], caps)
        expect reply.status() == if fits { 201 } else { 409 }
        if not fits { continue }
        new.path = events[event]
          + if is_relay { "/squads/{reply.text_at("id")}" } else { "/entries/{id}" }
        listed.push(new)
      }
    }
  })
}
