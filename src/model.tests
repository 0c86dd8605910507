// Runs generated events on both a Contest and a slow model, and compares them after each step. The
// model is written from SPEC.md and NOTES.md, and calls none of the real code.
import random
import ./contest { Contest }
import ./meet { Format, LaneCount, PointsTable }
import ./qualifying
import ./race { Entrant, Outcome, Seconds, Time }
import ./scoring

// With few swimmers, lanes and times, most events have ties.
pub type Who = Int where 0 <= it < 6
pub type Lanes = Int where 1 <= it <= 4
pub type Alternates = Int where 1 <= it <= 3
pub type BestTime = Int where 1 <= it <= 3
pub type Result = fast | middling | slow | disqualified | no_show

pub type Step =
  | record(Who, Result?)
  | retract(Who, Result)  // Records a result, and clears it.
  | scratch(Who, is_by_referee: Bool)
  | certify
  | swim([Result; 6])  // Records whichever results are missing, and certifies them.

pub data Setup { lanes: Lanes, alternates: Alternates, best_times: [BestTime?; 6] }

pub const everyone: List<Int> = [0, 1, 2, 3, 4, 5]
pub const points: PointsTable = [9, 5, 2]
pub const timed_points: PointsTable = [9, 7, 4, 4, 1]
const unfinished = 3

// The order in which a heat's lanes are filled: from the middle out, where an even pool starts just
// below its middle and an odd one goes up first.
fn lane_order(lanes: Int) -> List<Int> {
  List.filled_by(lanes, i => i + 1).sorted_by(lane => {
    ((2 * lane - lanes - 1).abs(), if lanes % 2 == 0 { lane } else { -lane })
  })
}

expect [1, 2, 3, 4].map(lanes => lane_order(lanes)) == [[1], [1, 2], [2, 3, 1], [2, 3, 1, 4]]

// Returns the swimmers in each heat, from heat 1 on. They and `ranked` are fastest first.
fn heats_of(ranked: [Int], lanes: Int) -> List<List<Int>> {
  var heats = List<List<Int>>()
  while heats.size * lanes < ranked.size { heats.push([]) }

  var dealt = heats.size
  var filling = heats.size - 3
  for who in ranked {
    if heats.last_items(3).any(heat => heat.size < lanes) {
      heats[dealt - 1].push(who)
      dealt = if dealt == 1 or dealt == heats.size - 2 { heats.size } else { dealt - 1 }
    } else {
      if heats[filling - 1].size == lanes { filling -= 1 }
      heats[filling - 1].push(who)
    }
  }

  if heats.size > 3 and lanes >= 5 and heats[0].size < 3 {
    (others, slowest) = (ranked[..ranked.size - 3], ranked.last_items(3))
    return [copy slowest] + heats_of(others, lanes)
  }

  heats
}

// The same for a timed final, where the fastest fill the last heat, and so on.
fn timed_heats_of(ranked: [Int], lanes: Int) -> List<List<Int>> {
  if ranked.size <= lanes { return [copy ranked] }
  if lanes >= 5 and ranked.size - lanes < 3 {
    return [copy ranked.last_items(3), copy ranked[..ranked.size - 3]]
  }

  timed_heats_of(ranked[lanes..], lanes) + [copy ranked[..lanes]]
}

// Returns each swimmer's heat and lane.
fn spots_of(ranked: [Int], lanes: Int, is_timed: Bool) -> Map<Int, (Int, Int)> {
  var spots = Map<Int, (Int, Int)>()
  order = lane_order(lanes)
  heats = if is_timed { timed_heats_of(ranked, lanes) } else { heats_of(ranked, lanes) }
  for i, heat in heats {
    for turn, who in heat { spots[who] = (i + 1, order[turn]) }
  }

  spots
}

// Lower is better, and both ways of not finishing are equally bad.
fn speed(result: Result) -> Int { min(Int(result), unfinished) }

pub type Stage = prelims | swim_off | final | over

// `marks` has each contender's speed in the preliminaries, and then in each of their swim-offs.
// `spots` has the heat and the lane of everyone who was seeded in the latest race, and `recorded`
// counts the results that it was ever given.
pub data Model {
  setup: Setup,
  is_timed: Bool,
  stage: Stage,
  racing: List<Int> = everyone,
  spots: Map<Int, (Int, Int)> = Map(),
  results: Map<Int, Result> = Map(),
  recorded: Int = 0,
  marks: Map<Int, List<Int>> = Map(),
  scratched: List<Int> = [],
  swim_offs: Int = 0,
}

pub fn Model.new(setup: Setup, format: Format) -> Model {
  is_timed = format is not :prelims_final
  var model = Model { setup, is_timed, stage: if is_timed { :final } else { :prelims } }
  model.seed()
  model
}

// Nobody has a mark before the preliminaries, so best times alone order those.
fn Model.seed(edit self) {
  by_entry = @racing.sorted_by(who => (@setup.best_times[who] else 99, who))
  @spots = spots_of(by_entry.sorted_by(each => @marks.get(each) else []), @setup.lanes, @is_timed)
}

pub fn Model.race_name(self) -> Text {
  if @stage is :swim_off { "swim-off-{@swim_offs + 1}" } else { @stage.name }
}

// Returns the contenders for whom `test` holds, given how many are ahead and how many are level.
fn Model.those(self, test: fn(Int, Int) -> Bool) -> List<Int> {
  everyone.filter(who => {
    own = @marks.get(who) else return false
    test(@marks.count((_, other) => other < own), @marks.count((_, other) => other == own))
  })
}

pub fn Model.finalists(self) -> List<Int> {
  @those((ahead, level) => ahead + level <= @setup.lanes)
}

pub fn Model.tied(self) -> List<Int> {
  @those((ahead, level) => ahead < @setup.lanes < ahead + level)
}

pub fn Model.alternates(self) -> List<Int> {
  @those((ahead, _) => @setup.lanes <= ahead < @setup.lanes + @setup.alternates)
}

fn Model.line_up(edit self) {
  @results = Map()
  @recorded = 0
  @stage = if @tied().is_empty() { :final } else { :swim_off }
  @racing = if @stage is :final { @finalists() } else { @tied() }
  @seed()
}

// This and the next two return false if the step is refused.
pub fn Model.record(edit self, who: Int, result: Result?) -> Bool {
  if @stage is :over or not @racing.has(who) { return false }
  if result is some(given) { @results[who] = given } else { _ = @results.swap_remove(who) }
  if result is not none { @recorded += 1 }
  @empty_lanes()
  true
}

// Someone who has scratched is in a race only for as long as they have a result in it.
fn Model.empty_lanes(edit self) {
  @racing = @racing.filter(who => @results.has(who) or not @scratched.has(who))
}

pub fn Model.certify(edit self) -> Bool {
  if @stage is :over or not @racing.all(who => @results.has(who)) { return false }
  if @stage is :final {
    @stage = :over
    return true
  }

  for who, result in @results {
    is_out = @scratched.has(who) or (@stage is :prelims and speed(result) == unfinished)
    if not is_out { @marks.get_or_insert(who, []).push(speed(result)) }
  }

  if @stage is :swim_off { @swim_offs += 1 }
  @line_up()
  true
}

pub fn Model.scratch(edit self, who: Int, is_by_referee: Bool) -> Bool {
  is_finalist = not @is_timed and @stage is :final and @racing.has(who)
  results = if is_by_referee { @results.size } else { @recorded }
  if @stage is :over or @scratched.has(who) or (is_finalist and results > 0) { return false }

  @scratched.push(who)
  _ = @marks.swap_remove(who)
  @empty_lanes()
  if is_finalist or (@stage is :swim_off and @tied().is_empty()) { @line_up() }
  true
}

// Walks down the finish order, and returns the places that have this swimmer's time.
pub fn Model.places_of(self, who: Int) -> List<Int> {
  own = speed(@results.get(who) else panic("every swimmer has a result"))
  if own == unfinished { return [] }
  var covered = List<Int>()
  for i, other in @results.values().map(result => speed(result)).sorted() {
    if other == own { covered.push(i + 1) }
  }

  covered
}

fn Model.points(self) -> PointsTable {
  if @is_timed { timed_points } else { points }
}

// Returns a finalist's points in sixtieths, which split evenly among up to six swimmers.
pub fn Model.sixtieths_of(self, who: Int) -> Int {
  covered = @places_of(who)
  if covered.is_empty() { return 0 }
  60 * covered.sum(place => @points().get(place - 1) else 0) / covered.size
}

pub fn outcome(result: Result) -> Outcome {
  match result {
    :fast | :middling | :slow => :finished(Seconds.units(3_000 + Int(result)))
    :disqualified => :disqualified
    :no_show => :no_show
  }
}

fn number(id: Str) -> Int { id.to_int() else panic("each id is a number") }

fn numbers(contenders: [qualifying.Contender]) -> List<Int> {
  contenders.map(each => number(each.swimmer)).sorted()
}

fn record_or_clear(edit real: Contest, race_name: Str, id: Str, result: Result?) {
  match result {
    some(given) => real.record(race_name, id, outcome(given))
    none => real.clear(race_name, id)
  }
}

fn take_step(edit real: Contest, edit model: Model, step: Step) {
  name = model.race_name()
  var is_accepted = true
  match step {
    :record(who, result) => {
      record_or_clear(edit real, name, "{who}", result) catch _ { is_accepted = false }
      expect is_accepted == model.record(who, result)
    }
    :retract(who, result) => {
      take_step(edit real, edit model, :record(who, result))
      take_step(edit real, edit model, :record(who, none))
    }
    :scratch(who, is_by_referee) => {
      real.scratch("{who}", if is_by_referee { :referee } else { :coach }) catch _ {
        is_accepted = false
      }

      expect is_accepted == model.scratch(who, is_by_referee)
    }
    :certify => {
      real.certify(name, "ref", Moment.epoch(), model.points()) catch _ { is_accepted = false }
      expect is_accepted == model.certify()
    }
    :swim(results) => {
      missing = model.racing.filter(who => not model.results.has(who))
      for who in missing { take_step(edit real, edit model, :record(who, results[who])) }
      take_step(edit real, edit model, :certify)
    }
  }
}

fn expect_same(real: Contest, model: Model) {
  cut = qualifying.cut(real.contenders, real.lanes)
  expect numbers(cut.finalists) == model.finalists() and numbers(cut.tied) == model.tied()
  expect numbers(cut.alternates(real.lanes, model.setup.alternates)) == model.alternates()
  expect (real.current is none) == (model.stage is :over)
  expect (real.certified_final() is not none) == (model.stage is :over)

  latest = real.current else real.certified_final() else panic("there's always a race")
  expect model.stage is :over or latest.name() == model.race_name()
  expect latest.swims.map(swim => number(swim.entrant.id)).sorted() == model.racing
  for i, swim in latest.swims {
    who = number(swim.entrant.id)
    expect model.spots.get(who) == (swim.heat, swim.lane)
    expect swim.outcome == model.results.get(who).map(result => outcome(result))
    if model.stage is :over {
      expect 60 * scoring.shares(latest, model.points())[i] == 27_720 * model.sixtieths_of(who)
    }
  }
}

pub fn Setup.best_time(self, who: Int) -> Time? { Seconds.units(4_000 + try @best_times[who]) }

fn run_event(setup: Setup, steps: [Step]) {
  entrants = everyone.map(who => {
    Entrant { id: "{who}", team: "otters", seed_time: setup.best_time(who) }
  })

  for format in [Format.prelims_final, Format.timed_final] {
    var real = Contest(entrants, setup.lanes, format), model = Model(setup, format)
    expect_same(real, model)
    for step in steps {
      take_step(edit real, edit model, step)
      expect_same(real, model)
    }
  }
}

test "an event agrees with the model" (setup: Setup, steps: List<Step>) { run_event(setup, steps) }

pub fn draw_setup(edit rng: random.Rng) -> Setup {
  var best_times: [BestTime?; 6] = [none; 6]
  for edit time in best_times { time = BestTime.of(rng.below(4)) }
  Setup { lanes: 1 + rng.below(4), alternates: 1 + rng.below(3), best_times }
}

// A generated list seldom has a long run of swim-offs with scratches among them, but these do.
pub fn draw_step(edit rng: random.Rng) -> Step {
  kinds = 2 + rng.below(4)
  var results = [Result.fast; 6]
  for edit result in results { result = Result.all[rng.below(kinds)] }
  match rng.below(7) {
    0 | 1 => :swim(results)
    2 => :record(rng.below(6), results[0])
    3 => :record(rng.below(6), none)
    4 => :retract(rng.below(6), results[0])
    else => :scratch(rng.below(6), rng.below(3) == 0)
  }
}

test "long events that are full of ties agree with the model" {
  var rng = random.new(1)
  for _ in 0..3_000 {
    setup = draw_setup(edit rng)
    run_event(setup, List.filled_by(14, _ => draw_step(edit rng)))
  }
}

fn expect_seeded(real: Contest, ranked: [Int], is_timed: Bool = false) {
  open = real.current else panic("the event isn't over")
  spots = Map.of(open.swims, swim => (number(swim.entrant.id), (swim.heat, swim.lane)))
  expect spots == spots_of(ranked, real.lanes, is_timed)
}

// The best times are out of order, and some are equal or missing.
fn large_field(size: Int) -> List<Entrant> {
  List.filled_by(size, who => {
    seed_time = Time.of(Seconds.units(who * 7 % 31))
    Entrant { id: "{who}", team: "otters", seed_time }
  })
}

fn ranks_of(entrants: [Entrant]) -> List<Int> {
  List.filled_by(entrants.size, who => who).sorted_by(who => entrants[who].seed_time else 99)
}

// The model's events are too small to have many heats, so this tries seeding by itself.
test "large preliminaries and their swim-offs are seeded as the model says" {
  (lanes, size) = (LaneCount.of(each(1..=12)) else panic("it's in range"), each(13..=100))
  entrants = large_field(size)
  ranked = ranks_of(entrants)
  var real = Contest(entrants, lanes)
  expect_seeded(real, ranked)

  for who in ranked { real.record("prelims", "{who}", :finished(30.00)) }
  real.certify("prelims", "ref", Moment.epoch(), points)
  expect_seeded(real, ranked)
}

test "timed finals in every pool are seeded as the model says" {
  lanes = LaneCount.of(each(1..=12)) else panic("it's in range")
  entrants = large_field(each(1..=100))
  expect_seeded(Contest(entrants, lanes, :timed_final), ranks_of(entrants), is_timed: true)
}
