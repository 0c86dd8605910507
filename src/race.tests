// Swimmer 1 is the fastest, and is entered last.
fn field(size: Int) -> List<Entrant> {
  List.filled_by(size, i => Entrant {
    swimmer: "{size - i}",
    team: "otters",
    seed_time: Seconds.units(3_000 + size - i),
  })
}

fn lanes_by_speed(size: Int, lanes: LaneCount) -> List<Int> {
  seed(field(size), lanes).sorted_by(swim => swim.entrant.seed_time else 0).map(swim => swim.lane)
}

expect lanes_by_speed(8, 8) == [4, 5, 3, 6, 2, 7, 1, 8]
expect lanes_by_speed(6, 6) == [3, 4, 2, 5, 1, 6]
expect lanes_by_speed(5, 5) == [3, 4, 2, 5, 1]
expect lanes_by_speed(3, 10) == [5, 6, 4]
expect seed([], 8).is_empty()

// Returns each heat's swimmers, from the lowest lane to the highest.
fn heat_sheet(swims: [Swim]) -> Text {
  in_order = swims.sorted_by(swim => (swim.heat, swim.lane))
  heats = in_order.chunks_by(swim => swim.heat)
  heats.map(heat => heat.map(swim => swim.entrant.swimmer).join(" ")).join(" | ")
}

expect heat_sheet(seed(field(9), 4)) == "9 3 6 | 8 2 5 | 7 1 4"
expect heat_sheet(seed(field(5), 4)) == "2 4 | 5 1 3"
expect heat_sheet(seed(field(2), 1)) == "2 | 1"

test "equal times keep their order, and a swimmer with no time comes last" {
  entrants = [
    Entrant { swimmer: "new", team: "otters", seed_time: none },
    Entrant { swimmer: "slow", team: "otters", seed_time: 86_400.00 },
    Entrant { swimmer: "first", team: "otters", seed_time: 30.00 },
    Entrant { swimmer: "second", team: "otters", seed_time: 30.00 },
  ]
  expect heat_sheet(seed(entrants, 4)) == "slow first second new"
}

test "heats differ in size by one at most" (size: u8, lanes: LaneCount) {
  swims = seed(field(size), lanes)
  sizes = List.filled_by(Int(size).ceil_div(lanes), i => swims.count(swim => swim.heat == i + 1))
  expect sizes.all(a => sizes.all(b => a <= b + 1))
}
