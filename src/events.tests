// Adding and showing events, on the real server.
import json
import server/scenarios
import ./clients { gala, open_meet, with_server }

with scenarios

test "an event shows its format, which has to be one that's known" {
  with_server(() => {
    venue = open_meet("host", gala)
    events = "{venue.path}/events"
    expect venue.host.post(events, `{"name":"IM","format":"medley"}`).status() == 400
    expect venue.host.post(events, `{"name":"free"}`).text_at("format") == "prelims_final"
    made = venue.host.post(events, `{"name":"fly","format":"timed_final"}`)
    expect made.text_at("format") == "timed_final"
    expect venue.ref.get(events).text_at("events.1.format") == "timed_final"
    expect venue.ref.get("{events}/{made.text_at("id")}").text_at("format") == "timed_final"
  })
}

test "an event shows its own points, or else the meet's" {
  with_server(() => {
    venue = open_meet("host", gala)
    events = "{venue.path}/events"
    cases = [
      (`{"name":"free"}`, "[6,4,1]"),
      (`{"name":"fly","points":[8,8]}`, "[8,8]"),
      (`{"name":"fun","points":[]}`, "[]"),
    ]
    for i, (body, points) in cases {
      made = venue.host.post(events, body)
      expect made.status() == 201 and made.json_at("points") == points
      expect venue.ref.get(events).json_at("events.{i}.points") == points
      expect venue.ref.get("{events}/{made.text_at("id")}").json_at("points") == points
    }
  })
}

test "an event's points are checked as a new meet's are" {
  with_server(() => {
    venue = open_meet("host", gala)
    for points in ["[4,8]", "[5,0,1]", "[6,-4]", "[10001]", json.encode(List.filled(101, 1))] {
      refused = venue.host.post("{venue.path}/events", "\{\"name\":\"fly\",\"points\":{points}}")
      as_meet = venue.host.post("/meets", json.encode(gala).replace("[6,4,1]", points))
      expect refused.status() == 400 and refused.body == as_meet.body
      if points == "[4,8]" { expect refused.text_at("field") == "points" }
    }

    expect venue.host.get("{venue.path}/events").int_at("events.size") == 0
  })
}
