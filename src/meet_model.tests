// Runs a drawn meet through the server, with three teams and five events that take turns until
// all are complete. Each has a slow model, which is compared with the replies after every step.
import json { Json }
import random
import server/scenarios { Reply }
import ./clients { gala, open_meet, scratch, TestMeet, TestTeam }
import ./meet { Format, Meet }
import ./model { everyone, Model, Result, Setup, Step }
import ./race { Seconds }

// The parts of an event's reply that are compared. A swimmer's or a squad's name is its number in
// the model.
data ShownSwim {
  heat: Int,
  lane: Int,
  name: Text,
  team: Text,
  status: Text? = none,
  time: Seconds? = none,
  place: Int? = none,
  exact_points: Text? = none,
}

data ShownRace { name: Text, swims: List<ShownSwim> }
data Named { name: Text }

data ShownEvent is Json {
  stage: Text,
  races: List<ShownRace>,
  finalists: List<Named>,
  tied: List<Named>,
  alternates: List<Named>,
  scratched: List<Named>,
}

// `ids` has each swimmer's or squad's id, by its number. `certified` is how the model says that the
// certified races should be shown.
data Event { path: Text, ids: List<Text>, model: Model, certified: List<ShownRace> = [] }

// `swimmers` has each one's id, by their number.
data World { venue: TestMeet, teams: List<TestTeam>, swimmers: List<Text> }

const team_names: List<Text> = ["otters", "seals", "eels"]

// The teams take turns, so that their order isn't that of their swimmers.
fn team_of(who: Int) -> Int { (who + 1) % 3 }

fn fraction(sixtieths: Int) -> Text {
  common = sixtieths.gcd(60)
  if common == 60 { "{sixtieths / 60}" } else { "{sixtieths / common}/{60 / common}" }
}

fn World.expected_race(self, state: Model, is_certified: Bool) -> ShownRace {
  swims = state.racing.map(who => {
    (heat, lane) = state.spots.get(who) else panic("everyone in a race was seeded")
    var swim = ShownSwim { heat, lane, name: "{who}", team: @teams[team_of(who)].id }
    if state.results.get(who) is some(result) {
      if model.outcome(result) is :finished(time) { swim.time = time }
      swim.status = if swim.time is none { result.name } else { "finished" }
    }

    if is_certified {
      swim.place = state.places_of(who).min()
      if state.stage is :final { swim.exact_points = fraction(state.sixtieths_of(who)) }
    }

    swim
  })

  ShownRace { name: state.race_name(), swims: swims.sorted_by(swim => (swim.heat, swim.lane)) }
}

fn numbers(named: [Named]) -> List<Int> {
  named.map(each => each.name.to_int() else panic("each name is a number"))
}

fn World.expect_event(self, event: Event) {
  (shown, state) = (json.decode<ShownEvent>(@venue.host.get(event.path).body), event.model)
  var races = copy event.certified
  if state.stage is not :over { races.push(@expected_race(state, is_certified: false)) }
  expect shown.races == races
  expect shown.stage == if state.stage is :over { "complete" } else { state.stage.name }
  expect numbers(shown.finalists).sorted() == state.finalists()
  expect numbers(shown.tied).sorted() == state.tied()
  expect numbers(shown.alternates).sorted() == state.alternates()
  expect numbers(shown.alternates).map(who => state.marks.get(who) else []).is_sorted()
  expect numbers(shown.scratched) == state.scratched
}

fn World.expect_scores(self, events: [Event]) {
  var sixtieths = [0; 3]
  for event in events {
    if event.model.stage is not :over { continue }
    for who in event.model.racing { sixtieths[team_of(who)] += event.model.sixtieths_of(who) }
  }

  best_first = [0, 1, 2].sorted_by(team => -sixtieths[team])
  expected = best_first.map(team => {
    ahead = best_first.find_where(other => sixtieths[other] == sixtieths[team])
      else panic("it's level with itself")
    "{ahead + 1} {team_names[team]} {fraction(sixtieths[team])}"
  })

  expect @venue.scores() == expected
}

fn World.record(self, event: Event, who: Int, result: Result?) -> Reply {
  (race_name, entrant_id) = (event.model.race_name(), event.ids[who])
  given =
    result else return @venue.ref.delete("{event.path}/races/{race_name}/results/{entrant_id}")
  text = if model.outcome(given) is :finished(time) { "{time}" } else { given.name }
  @venue.record(event.path, race_name, entrant_id, text)
}

fn World.take_step(self, edit event: Event, step: Step) {
  match step {
    :record(who, result) => {
      reply = @record(event, who, result)
      expect reply.status() == if event.model.record(who, result) { 204 } else { 404 }
    }
    :retract(who, result) => {
      @take_step(edit event, :record(who, result))
      @take_step(edit event, :record(who, none))
    }
    :scratch(who, is_by_referee) => {
      sender = if is_by_referee { @venue.ref } else { @teams[team_of(who)].coach }
      reply = scratch(sender, event.path, event.ids[who])
      expect reply.status() == if event.model.scratch(who, is_by_referee) { 200 } else { 409 }
    }
    :certify => {
      earlier = copy event.model
      reply = @venue.swim(event.path, earlier.race_name(), [], [])
      if event.model.certify() {
        expect reply.status() == 200
        event.certified.push(@expected_race(earlier, is_certified: true))
      } else {
        expect reply.status() == if earlier.stage is :over { 404 } else { 409 }
      }
    }
    :swim(results) => {
      missing = event.model.racing.filter(who => not event.model.results.has(who))
      for who in missing { @take_step(edit event, :record(who, results[who])) }
      @take_step(edit event, :certify)
    }
  }
}

fn World.enter_swimmers(self, event: Str, setup: Setup) -> List<Text> {
  for who in reverse everyone {
    expect @teams[team_of(who)].enter(event, @swimmers[who], setup.best_time(who)).status() == 201
  }

  @swimmers
}

fn World.enter_squads(self, event: Str, setup: Setup) -> List<Text> {
  everyone.map(who => {
    team = @teams[team_of(who)]
    team.add_squad(
      event,
      "{who}",
      [@swimmers[who]] + team.add_swimmers("b c d"),
      setup.best_time(who),
    )
  })
}

fn World.seed_event(self, setup: Setup, format: Format) -> Event {
  own_points = if format is :prelims_final { none } else { some(model.timed_points) }
  path = @venue.add_event("free", format, own_points)
  ids = if format is :relay { @enter_squads(path, setup) } else { @enter_swimmers(path, setup) }
  expect @venue.ref.post("{path}/seed", "").status() == 200
  Event { path, ids, model: Model(setup, format) }
}

pub fn run_meet(seed: u64) {
  var rng = random.new(seed)
  Setup { lanes, alternates, .. } = model.draw_setup(edit rng)
  venue = open_meet("host", Meet { ..gala, lanes, alternates, points: model.points })
  teams = team_names.map(name => venue.add_team(name))
  swimmers = everyone.map(who => teams[team_of(who)].add_swimmer("{who}"))
  world = World { venue, teams, swimmers }
  formats: List<Format> = [:prelims_final, :prelims_final, :prelims_final, :timed_final, :relay]
  var events = formats.map(format => {
    world.seed_event(Setup { ..model.draw_setup(edit rng), lanes, alternates }, format)
  })

  while events.any(event => event.model.stage is not :over) {
    at = rng.below(events.size)
    world.take_step(edit events[at], model.draw_step(edit rng))
    world.expect_event(events[at])
    world.expect_scores(events)
  }

  for event in events { world.expect_event(event) }
}
