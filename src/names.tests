// Which new names are taken, on the real server.
import json
import server/scenarios
import ./clients { gala, named, open_meet, TestMeet, TestTeam, with_server }

with scenarios

// A meet with a relay that isn't seeded, and has one squad.
data Scene { venue: TestMeet, otters: TestTeam, relay: Text, squad: Text }

fn open_scene() -> Scene {
  venue = open_meet("host", gala)
  (otters, relay) = (venue.add_team("otters"), venue.add_event("medley", :relay))
  Scene { venue, otters, relay, squad: otters.add_squad(relay, "A", []) }
}

// Gives the name to a new meet, team, swimmer, event and squad, and then to the existing squad.
fn Scene.send(self, name: Str) -> List<scenarios.Reply> {
  (host, path) = (@venue.host, @venue.path)
  [
    host.post("/meets", json.encode(gala).replace(`"Gala"`, json.quote(name))),
    host.post("{path}/teams", named(name)),
    @otters.coach.post("{@otters.path}/swimmers", named(name)),
    host.post("{path}/events", named(name)),
    @otters.post_squad(@relay, name, []),
    @otters.put_squad(@relay, @squad, name, []),
  ]
}

fn Scene.lists(self) -> List<Text> {
  path = @venue.path
  paths: List<Text> = [
    "/meets",
    "{path}/teams",
    "{@otters.path}/swimmers",
    "{path}/events",
    "{@relay}/squads",
  ]
  paths.map(list => @venue.host.get(list).body)
}

test "a new name can't have a control character or a line break" {
  with_server(() => {
    scene = open_scene()
    earlier = scene.lists()
    for name in ["Ann\nLee", "Ann\tLee", "\u{0}", "Ann\u{7f}", "Ann\u{85}Lee", "Ann\u{2028}Lee"] {
      for reply in scene.send(name) {
        expect reply.status() == 400 and reply.text_at("field") == "name"
      }
    }

    expect scene.lists() == earlier
  })
}

test "a new name can be in any script, and have joiners and marks of direction" {
  with_server(() => {
    scene = open_scene()
    for name in ["Zoë O'Neil-李", "Ann\u{200c}Lee", "Ann\u{200f}Lee"] {
      replies = scene.send(name)
      expect replies.map(reply => reply.status()) == [201, 201, 201, 201, 201, 200]
      expect replies.all(reply => reply.text_at("name") == name)
    }
  })
}
