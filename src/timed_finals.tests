// Timed finals, on the real server. Each swimmer's name is their rank by best time.
import server/scenarios
import ./clients {
  gala, lanes, names, open_meet, placings, refusal, scratch, TestMeet, TestTeam, with_server,
}
import ./meet { LaneCount, Meet, PointsTable }
import ./race { Seconds }

with scenarios

// `ids` has the swimmers, fastest first.
data TimedFinal { venue: TestMeet, otters: TestTeam, event: Text, ids: List<Text> }

fn seed_final(size: Int, pool: LaneCount, points: PointsTable? = none) -> TimedFinal {
  venue = open_meet("host", Meet { ..gala, lanes: pool, points: [9, 7, 6, 4, 3] })
  (otters, event) = (venue.add_team("otters"), venue.add_event("free", :timed_final, points))
  slowest_first = List.filled_by(size, i => {
    otters.enter_new(event, "{size - i}", Seconds.units(3_000 + size - i))
  })

  expect venue.host.get(event).text_at("stage") == "entries"
  expect venue.ref.post("{event}/seed", "").text_at("stage") == "final"
  TimedFinal { venue, otters, event, ids: slowest_first.reversed() }
}

const heat_sheets: List<(Int, LaneCount, Text)> = [
  (
    13,
    6,
    "1/2 13, 1/3 11, 1/4 12, 2/2 9, 2/3 7, 2/4 8, 2/5 10, 3/1 5, 3/2 3, 3/3 1, 3/4 2, 3/5 4, 3/6 6",
  ),
  (7, 6, "1/2 7, 1/3 5, 1/4 6, 2/2 3, 2/3 1, 2/4 2, 2/5 4"),
  (2, 6, "1/3 1, 1/4 2"),
  (5, 4, "1/2 5, 2/1 3, 2/2 1, 2/3 2, 2/4 4"),
]

test "a timed final is one race, with the fastest in its last heat" {
  (size, pool, sheet) = heat_sheets[each(0..heat_sheets.size)]
  with_server(() => {
    TimedFinal { venue, event, ids, .. } = seed_final(size, pool)
    shown = venue.host.get(event)
    expect shown.int_at("races.size") == 1 and shown.text_at("races.0.name") == "final"
    expect lanes(shown).join(", ") == sheet
    expect refusal(venue.record(event, "prelims", ids[0], "30")) == "404 no_such_race"
  })
}

test "places in a timed final go by time across its heats, and every listed place scores" {
  with_server(() => {
    TimedFinal { venue, otters, event, ids } = seed_final(6, 2)
    expect lanes(venue.host.get(event)) == ["1/1 5", "1/2 6", "2/1 3", "2/2 4", "3/1 1", "3/2 2"]
    done = venue.swim(event, "final", ids, ["31", "disqualified", "30", "31", "32", "31"])
    expect done.text_at("stage") == "complete" and done.int_at("races.size") == 1
    expect placings(done) == ["1 2 17/3", "2 - 0", "3 1 9", "4 2 17/3", "5 5 3", "6 2 17/3"]
    for list in ["finalists", "tied", "alternates"] { expect names(done, list).is_empty() }
    expect venue.scores() == ["1 otters 29"]
    expect refusal(venue.record(event, "final", ids[0], "29")) == "409 certified"
    expect refusal(scratch(otters.coach, event, ids[0])) == "409 certified"
  })
}

test "a scratch from a timed final moves nobody, and a result that's recorded stands and scores" {
  with_server(() => {
    TimedFinal { venue, otters, event, ids } = seed_final(6, 2)
    _ = venue.record(event, "final", ids[4], "32")
    _ = venue.record(event, "final", ids[5], "31")
    for who in [0, 5] {
      expect scratch(otters.coach, event, ids[who]).status() == 200
    }

    expect lanes(venue.host.get(event)) == ["1/1 5", "1/2 6", "2/1 3", "2/2 4", "3/2 2"]
    done = venue.swim(event, "final", ids[1..4], ["33", "34", "35"])
    expect placings(done) == ["2 3 6", "3 4 4", "4 5 3", "5 2 7", "6 1 9"]
  })
}

fn swim_large_tie(final: TimedFinal) -> scenarios.Reply {
  _ = final.venue.record(final.event, "final", final.ids[0], "29")
  final.venue.swim(final.event, "final", final.ids[1..], ["30"; 13])
}

test "thirteen can't tie for a place that earns points, but twelve can" {
  with_server(() => {
    final = seed_final(14, 1, [5, 3])
    expect refusal(swim_large_tie(final)) == "409 tie_too_large"
    expect final.venue.host.get(final.event).text_at("stage") == "final"
    done = final.venue.swim(final.event, "final", final.ids[13..], ["31"])
    tied = List.filled_by(12, i => "{i + 2} 2 1/4")
    expect placings(done).join(", ") == "1 1 5, {tied.join(", ")}, 14 14 0"
    expect final.venue.scores() == ["1 otters 8"]
  })
}

test "thirteen can tie for a place that earns nothing" {
  with_server(() => {
    final = seed_final(14, 1, [5, 0])
    expect placings(swim_large_tie(final))[1..] == List.filled_by(13, i => "{i + 2} 2 0")
    expect final.venue.scores() == ["1 otters 5"]
  })
}
