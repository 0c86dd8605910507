import ./race { Entrant, Outcome, Seconds }

// Each result is a time in seconds, or "dq".
fn final_of(results: Str) -> Race {
  var swims = List<Swim>()
  for result in results.words() {
    outcome: Outcome = if Seconds.read(result) is some(time) {
      :finished(time)
    } else {
      :disqualified
    }

    entrant = Entrant { id: "{swims.size}", team: "otters", seed_time: none }
    swims.push(Swim { entrant, heat: 1, lane: swims.size + 1, outcome })
  }

  Race { round: :final, swims }
}

// Returns each swimmer's points.
fn scored(results: Str, points: PointsTable) -> Text {
  awards(final_of(results), points).map(award => exact(award.parts)).join(" ")
}

expect scored("31 30 30.01", [6, 4, 1]) == "1 6 4"
expect scored("30 30 31", [6, 4, 1]) == "5 5 1"
expect scored("30 30 30", [6, 4, 1]) == "11/3 11/3 11/3"
expect scored("dq 31 32 33", [6, 4, 1]) == "0 6 4 1"
expect scored("30 31 32 32 33", [6, 4, 1]) == "6 4 1/2 1/2 0"
expect scored("30 30", []) == "0 0"
expect scored("dq dq", [6, 4]) == "0 0"
expect scored("30 ".repeat(11), [1]) == "1/11 ".repeat(11).trim()
expect scored("30 ".repeat(12), List.filled(100, 10_000)) == "10000 ".repeat(12).trim()

// Places go past twelve, and any number can tie for nothing.
expect scored("30 ".repeat(12) + "31 32", List.filled(13, 2)) == "2 ".repeat(13) + "0"
expect scored("30 ".repeat(13) + "29", [5, 0]) == "0 ".repeat(13) + "5"
expect scored("dq ".repeat(13) + "29", [5, 3]) == "0 ".repeat(13) + "5"
expect not can_split(final_of("30 ".repeat(13) + "29"), [5, 3])
expect not can_split(final_of("30 ".repeat(13)), List.filled(13, 1))

// An older meet's list can rise, so a tie may cover points that its first place doesn't earn.
expect not can_split(final_of("30 ".repeat(13) + "29"), [5, 0, 1])

expect rounded(parts_per_point * 11 / 3) == 3.67 and rounded(parts_per_point / 8) == 0.13

test "three thirds of a point make a whole one" {
  third = Award { team: "otters", parts: parts_per_point / 3 }
  by_team = totals([third, Award { team: "seals", parts: 0 }, third, third])
  expect by_team == Map.of_pairs([("otters", parts_per_point), ("seals", 0)])
}
