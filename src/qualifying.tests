import ./race { Outcome, Seconds }

// The swimmers are named a, b, c and so on.
fn field(seconds: [Int]) -> List<Contender> {
  List.filled_by(seconds.size, i => Contender {
    swimmer: "abcdefgh"[i..i + 1],
    team: "otters",
    time: Seconds.units(seconds[i] * 100),
  })
}

// Returns the finalists, the tied and two alternates, for a pool with three lanes.
fn shown(contenders: [Contender]) -> Text {
  made = cut(contenders, 3)
  groups = [made.finalists, made.tied, made.alternates(3, 2)]
  groups.map(group => group.map(each => each.swimmer).join("")).join("|")
}

expect shown([]) == "||"
expect shown(field([31, 30])) == "ba||"
expect shown(field([35, 34, 33, 32, 31, 30])) == "fed||cb"
expect shown(field([30, 31, 31, 32])) == "abc||d"
expect shown(field([30, 31, 32, 32, 33, 34])) == "ab|cd|e"
expect shown(field([30, 30, 30, 30, 30, 31])) == "|abcde|"
expect shown(field([30, 31, 32, 33, 34, 34, 35])) == "abc||def"

fn swim_off(results: [(Str, Outcome)]) -> Race {
  swims = results.map(((swimmer, outcome)) => {
    Swim {
      entrant: Entrant { id: swimmer, team: "otters", seed_time: none },
      heat: 1,
      lane: 1,
      outcome,
    }
  })

  Race { round: :swim_off(1), swims }
}

test "a swim-off orders only those who were tied, however fast or slow it is" {
  tie = field([30, 31, 32, 32, 33])
  for (winner, loser) in [
    (Outcome.finished(20.00), Outcome.finished(21.00)),
    (:finished(50.00), :finished(51.00)),
    (:finished(50.00), :disqualified),
  ] {
    expect shown(after_swim_off(tie, swim_off([("c", loser), ("d", winner)]))) == "abd||ce"
  }
}

test "those who tie again, or who all fail to finish, are still tied" {
  tie = field([30, 32, 32, 32, 32])
  first = swim_off([
    ("b", :finished(33.00)),
    ("c", :finished(32.00)),
    ("d", :finished(32.00)),
    ("e", :finished(31.00)),
  ])
  still_tied = after_swim_off(tie, first)
  expect shown(still_tied) == "ae|cd|b"
  expect after_swim_off(still_tied, swim_off([("c", :no_show), ("d", :disqualified)])) == still_tied
  second = swim_off([("c", :finished(41.00)), ("d", :finished(40.00))])
  expect shown(after_swim_off(still_tied, second)) == "aed||cb"
}
