// Entering swimmers in events, on the real server. caps.tests has the entries that go over a cap.
import server/scenarios
import ./clients { gala, open_meet, refusal, with_server }

with scenarios

test "a coach enters their own swimmers, and can change a best time or withdraw the entry" {
  with_server(() => {
    venue = open_meet("host", gala)
    (otters, seals) = (venue.add_team("otters"), venue.add_team("seals"))
    (free, ann) = (venue.add_event("50 free"), otters.add_swimmer("Ann"))
    expect seals.coach.get("{venue.path}/events").text_at("events.0.name") == "50 free"

    expect refusal(seals.enter(free, ann)) == "403 not_their_coach"
    expect otters.enter(free, ann).status() == 201
    expect otters.enter(free, ann, 31.25).status() == 200
    expect venue.ref.get("{free}/entries").json_at("entries.0.best_time") == "31.25"
    for bad in [
      `{"best_time":0}`,
      `{"best_time":31.255}`,
      `{"best_time":86400.01}`,
      `{"time":31}`,
    ] {
      expect otters.coach.put("{free}/entries/{ann}", bad).status() == 400
    }

    expect refusal(seals.coach.delete("{free}/entries/{ann}")) == "403 not_their_coach"
    expect otters.coach.delete("{free}/entries/{ann}").status() == 204
    expect otters.coach.delete("{free}/entries/{ann}").status() == 404
    expect venue.ref.get("{free}/entries").int_at("entries.size") == 0
  })
}
