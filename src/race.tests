// Swimmer 1 is the fastest, and is entered last.
fn field(size: Int) -> List<Entrant> {
  List.filled_by(size, i => Entrant {
    id: "{size - i}",
    team: "otters",
    seed_time: Seconds.units(3_000 + size - i),
  })
}

fn lanes_by_speed(size: Int, lanes: LaneCount) -> List<Int> {
  seed(field(size), lanes).sorted_by(swim => swim.entrant.seed_time else 0).map(swim => swim.lane)
}

expect lanes_by_speed(8, 8) == [4, 5, 3, 6, 2, 7, 1, 8]
expect lanes_by_speed(6, 6) == [3, 4, 2, 5, 1, 6]
expect lanes_by_speed(5, 5) == [3, 4, 2, 5, 1]
expect lanes_by_speed(3, 10) == [5, 6, 4]
expect seed([], 8).is_empty()

// Returns each heat's swimmers, from the lowest lane to the highest.
fn heat_sheet(swims: [Swim]) -> Text {
  in_order = swims.sorted_by(swim => (swim.heat, swim.lane))
  heats = in_order.chunks_by(swim => swim.heat)
  heats.map(heat => heat.map(swim => swim.entrant.id).join(" ")).join(" | ")
}

expect heat_sheet(seed(field(9), 4)) == "9 3 6 | 8 2 5 | 7 1 4"
expect heat_sheet(seed(field(5), 4)) == "2 4 | 5 1 3"
expect heat_sheet(seed(field(2), 1)) == "2 | 1"

test "equal times keep their order, and a swimmer with no time comes last" {
  entrants = [
    Entrant { id: "new", team: "otters", seed_time: none },
    Entrant { id: "slow", team: "otters", seed_time: 86_400.00 },
    Entrant { id: "first", team: "otters", seed_time: 30.00 },
    Entrant { id: "second", team: "otters", seed_time: 30.00 },
  ]
  expect heat_sheet(seed(entrants, 4)) == "slow first second new"
}

// Returns each heat's swimmers from the center out, starting with the last heat.
fn from_center(size: Int, lane_order: [Int], seeding: Seeding = :dealt) -> Text {
  lanes = LaneCount.of(lane_order.size) else panic("the pool has 1 to 12 lanes")
  swims = seed(field(size), lanes, seeding)
  heats = swims.sorted_by(swim => -swim.heat).chunks_by(swim => swim.heat).map(heat => {
    used = lane_order.first_items(heat.size)
    used.map(lane => heat.first_where(swim => swim.lane == lane)?.entrant.id else "-").join(" ")
  })

  heats.join(" | ")
}

const six = [3, 4, 2, 5, 1, 6]
const full_three = "1 4 7 10 13 16 | 2 5 8 11 14 17 | 3 6 9 12 15 18"

// Only the last three heats are dealt.
expect from_center(13, six) == "1 4 7 10 13 | 2 5 8 11 | 3 6 9 12"
expect from_center(28, six) == "{full_three} | 19 20 21 22 23 24 | 25 26 27 28"

// Heat 1 takes the slowest three, but only in five lanes or more.
expect from_center(31, six) == "{full_three} | 19 20 21 22 23 24 | 25 26 27 28 | 29 30 31"
expect from_center(19, six) == "1 4 7 10 13 16 | 2 5 8 11 14 | 3 6 9 12 15 | 17 18 19"
expect from_center(17, [3, 4, 2, 5, 1]) == "1 4 7 10 13 | 2 5 8 11 14 | 3 6 9 12 | 15 16 17"
expect from_center(13, [2, 3, 1, 4]) == "1 4 7 10 | 2 5 8 11 | 3 6 9 12 | 13"

// A timed final deals no heats.
expect from_center(13, six, :by_rank) == "1 2 3 4 5 6 | 7 8 9 10 | 11 12 13"
expect from_center(7, six, :by_rank) == "1 2 3 4 | 5 6 7"
expect from_center(2, six, :by_rank) == "1 2"
expect from_center(5, [2, 3, 1, 4], :by_rank) == "1 2 3 4 | 5"

test "the last three heats differ in size by one at most" (size: u8, lanes: LaneCount) {
  swims = seed(field(size), lanes)
  sizes = List.filled_by(Int(size).ceil_div(lanes), i => swims.count(swim => swim.heat == i + 1))
  dealt = sizes.last_items(3)
  expect dealt.all(a => dealt.all(b => a <= b + 1))
}
