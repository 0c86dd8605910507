import ./race { Seconds }

// Records each result, which is a time in seconds or "dq", and certifies the race.
fn Contest.swim(edit self, race_name: Str, results: Str) {
  for result in results.words() {
    (swimmer, time) = result.cut('=')
    outcome: Outcome = if Seconds.read(time else "") is some(seconds) {
      :finished(seconds)
    } else {
      :disqualified
    }

    @record(race_name, swimmer, outcome)
  }

  @certify(race_name, "ref", Moment.epoch(), [])
}

// Seeds the swimmers who are named in `results`, in three lanes.
fn seeded(results: Str) -> Contest {
  Contest(
    results.words().map(each => Entrant { id: each.cut('=').0, team: "otters", seed_time: none }),
    3,
  )
}

fn after_prelims(results: Str) -> Contest {
  var races = seeded(results)
  races.swim("prelims", results)
  races
}

// Returns the current race's name and its swimmers, in the order of their heats and lanes.
fn Contest.shown(self) -> Text {
  open = @current else return "over"
  swims = open.swims.sorted_by(swim => (swim.heat, swim.lane))
  "{open.name()}: {swims.map(swim => swim.entrant.id).join(" ")}"
}

expect after_prelims("a=34 b=33 c=32 d=31 e=dq").shown() == "final: b d c"
expect after_prelims("a=30 b=dq").shown() == "final: a"
expect after_prelims("a=30 b=31 c=31 d=32").shown() == "final: c a b"

test "the final waits for as many swim-offs as it takes" {
  var races = after_prelims("a=30 b=31 c=32 d=32 e=32")
  expect races.shown() == "swim-off-1: e c d"
  expect races.record("final", "a", :no_show) fails Refusal.no_such_race
  races.swim("swim-off-1", "c=33 d=32 e=32")
  expect races.shown() == "swim-off-2: d e"
  races.swim("swim-off-2", "d=29 e=28")
  expect races.shown() == "final: e a b"
  races.swim("final", "a=30 b=31 e=32")
  expect races.shown() == "over" and races.certified.size == 4
}

test "a race is certified once, and only when every swimmer has a result" {
  var races = seeded("a b")
  expect races.swim("prelims", "a=30") fails Refusal.missing_results
  races.swim("prelims", "b=31")
  expect races.swim("prelims", "") fails Refusal.certified
  expect races.record("prelims", "b", :finished(29.00)) fails Refusal.certified
}

test "an event that nobody finishes ends with an empty final" {
  var races = after_prelims("a=dq")
  races.swim("final", "")
  expect races.shown() == "over"
}

fn after_scratches(results: Str, swimmers: Str) -> Contest {
  var races = after_prelims(results)
  for swimmer in swimmers.words() { races.scratch(swimmer, :coach) }
  races
}

// The first alternate moves in and the lanes are seeded again, unless they've scratched too.
expect after_scratches("a=30 b=31 c=32 d=33 e=34", "a").shown() == "final: d b c"
expect after_scratches("a=30 b=31 c=32 d=33 e=34", "d a").shown() == "final: e b c"
expect after_scratches("a=30 b=31 c=32 d=dq", "a").shown() == "final: b c"

// A scratch can start a swim-off between alternates, or end the need for one.
expect after_scratches("a=30 b=31 c=32 d=33 e=33", "a").shown() == "swim-off-1: d e"
expect after_scratches("a=30 b=31 c=32 d=32", "a").shown() == "final: d b c"
expect after_scratches("a=30 b=31 c=32 d=32", "c").shown() == "final: d a b"

test "a swim-off that's still needed keeps its lanes and its results" {
  var races = after_prelims("a=30 b=31 c=32 d=32 e=32 f=32")
  races.record("swim-off-1", "e", :finished(31.00))
  for swimmer in ["a", "c"] { races.scratch(swimmer, :coach) }
  races.swim("swim-off-1", "d=33 f=32")
  expect races.shown() == "final: f b e"
}

test "a swim-off's order still holds when later spots open" {
  var races = after_prelims("a=30 b=31 c=32 d=32 e=32")
  races.swim("swim-off-1", "c=dq d=33 e=32")
  races.scratch("a", :coach)
  expect races.shown() == "final: d b e"
  races.scratch("b", :coach)
  expect races.shown() == "final: c e d"
}

test "a scratch in the preliminaries leaves a lane empty, or a result that can't qualify" {
  var races = seeded("a b c")
  races.record("prelims", "a", :finished(29.00))
  for swimmer in ["a", "b"] { races.scratch(swimmer, :coach) }
  expect races.shown() == "prelims: c a"
  expect races.scratch("b", :coach) fails Refusal.already_scratched
  races.swim("prelims", "c=30")
  expect races.shown() == "final: c"
}

test "a swim-off doesn't wait for a scratched swimmer whose result is cleared" {
  var races = after_prelims("a=30 b=31 c=32 d=32 e=32")
  races.record("swim-off-1", "c", :finished(31.00))
  races.scratch("c", :coach)
  races.record("swim-off-1", "c", :disqualified)
  expect races.shown() == "swim-off-1: e c d"
  races.clear("swim-off-1", "c")
  races.swim("swim-off-1", "d=33 e=32")
  expect races.shown() == "final: e a b"
}

test "once the final has a result, only those who aren't in it can scratch" {
  var races = after_prelims("a=30 b=31 c=32 d=33")
  races.record("final", "a", :finished(29.00))
  expect races.scratch("b", :coach) fails Refusal.final_started
  races.scratch("d", :coach)
  races.swim("final", "b=30 c=31")
  expect races.scratch("a", :coach) fails Refusal.certified
}
