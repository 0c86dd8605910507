// The terms that the claims about team totals use, and the lemmas that prove them.
part of scores

// What a team has scored, over every certified final of every event in its meet.
spec fn earned(state: State, meet_id: Text, team: Text) -> Int {
  event_keys(state, meet_id).sum(key => earned_in(state, key, team))
}

spec fn event_keys(state: State, meet_id: Text) -> [(Text, Text)] {
  state.events.entries().map(row => row.0).filter(key => key.0 == meet_id)
}

spec fn earned_in(state: State, event: (Text, Text), team: Text) -> Int {
  opaque
  races = state.contest_at(event) else return 0
  earned_from(races.certified, team, state.points_of(event))
}

spec fn earned_from(certified: [Certified], team: Text, points: [PlacePoints]) -> Int {
  certified.sum(done => {
    if done.race.round is :final | :timed_final {
      scoring.team_share(done.race, team, points)
    } else {
      0
    }
  })
}

proof fn only_one_final_scores(races: Contest, team: Text, points: [PlacePoints]) {
  require races.follows_results()
  claim earned_from(races.certified, team, points)
    == if races.certified_final() is some(final) {
      scoring.team_share(final, team, points)
    } else {
      0
    }
}

proof fn lists_every_event(state: State, meet_id: Text, keys: [(Text, Text)], team: Text) {
  require keys.all_distinct(key => key)
  require every key: (Text, Text) {
    keys.has(key) == (key.0 == meet_id and state.events.row(key) is not none)
  }

  claim keys.sum(key => earned_in(state, key, team)) == earned(state, meet_id, team)

  spec all_keys = state.events.entries().map(row => row.0)
  prove all_keys.all_distinct(key => key)
  spec listed = event_keys(state, meet_id)
  prove listed.all_distinct(key => key)
  prove every key in keys { listed.has(key) }
  prove every key in listed { keys.has(key) }
  prove is_permutation(keys, listed)
}
