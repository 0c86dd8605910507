// What's proved of the stored data, though it's never tested as the server runs. A new server
// starts out valid, and `State.rules` has every change prove that it stays so.
part of state

pub spec fn State.is_valid(self) -> Bool {
  @has_entries_on_own_teams()
    and @has_fair_contests()
    and @has_full_squads()
    and @can_score_finals()
}

pub proof fn new_state_is_valid() { claim State {}.is_valid() }

pub spec fn State.contest_at(self, event: (Text, Text)) -> Contest? {
  contest_of(@events.row(event))
}

pub spec fn State.points_of(self, event: (Text, Text)) -> [PlacePoints] {
  if @events.row(event) is some(row) and contents(row).own_points is some(own) { return own }
  if @meets.row(event.0) is some(settings) { contents(settings).points } else { [] }
}

// So nobody is entered in one event twice.
pub spec fn State.has_entries_on_own_teams(self) -> Bool {
  every key: EntryKey {
    if @entries.row(key) is not none {
      @swimmers.row((key.0, key.3)) is some(swimmer) and contents(swimmer).team == key.2
    }
  }
}

spec fn State.has_fair_contests(self) -> Bool {
  every key: (Text, Text) {
    if contest_of(@events.row(key)) is some(races) {
      races.has_fair_heats()
        and races.follows_results()
        and races.waits_for_no_scratch()
        and @meets.row(key.0) is some(settings)
        and contents(settings).lanes == races.lanes
    }
  }
}

// Every squad that has a time has four legs.
spec fn State.has_full_squads(self) -> Bool {
  every key: SquadKey {
    if @squads.row(key) is some(squad)
        and @contest_at((key.0, key.1)) is some(races)
        and races.has_time_now(key.2) {
      contents(squad).legs.size == 4
    }
  }
}

// No certified tie is too large to split by its event's points, which would spoil the team scores.
spec fn State.can_score_finals(self) -> Bool {
  every key: (Text, Text) {
    if @contest_at(key) is some(races) { contest.can_score(races.certified, @points_of(key)) }
  }
}

// A contest begins with the race that its format calls for, which has just its entries or squads.
spec fn seeds_the_entries(before: State, after: State) -> Bool {
  every key: (Text, Text) {
    if contest_of(before.events.row(key)) is none
        and after.events.row(key) is some(row)
        and contents(row).contest is some(races) {
      is_start_of(
        after.entries.contents(),
        after.squads.contents(),
        key,
        contents(row).format,
        races,
      )
    }
  }
}

// Not even a referee can undo a seeding, or replace it with another.
spec fn keeps_the_seeding(before: State, after: State) -> Bool {
  every key: (Text, Text) {
    if before.contest_at(key) is some(earlier) {
      after.contest_at(key) is some(later)
        and (later == earlier or contest.keeps_first_race(earlier, later))
    }
  }
}

// Once four have swum a relay, nothing takes that back, and their squad never changes.
spec fn keeps_swum_squads(before: State, after: State) -> Bool {
  every key: SquadKey {
    if before.is_fixed_for_good(key) {
      after.is_fixed_for_good(key) and after.squads.row(key) == before.squads.row(key)
    }
  }
}

// The squad has four legs, and either its relay is over or it has had a result, cleared or not.
spec fn State.is_fixed_for_good(self, key: SquadKey) -> Bool {
  @squads.row(key) is some(squad)
    and contents(squad).legs.size == 4
    and @contest_at((key.0, key.1)) is some(races)
    and races.is_over_or_ever_had_result_for(key.2)
}

pub spec fn is_start_of(
  entries: SpecMap<EntryKey, Private<Entry>>,
  squads: SpecMap<SquadKey, Private<Squad>>,
  event: (Text, Text),
  format: Format,
  races: Contest,
) -> Bool {
  opaque
  races.current is some(open)
    and open.round == contest.first_round(format)
    and if format is :relay {
      are_squads_of(squads, event, open.swims.map(swim => swim.entrant))
    } else {
      are_swimmers_of(entries, event, open.swims.map(swim => swim.entrant))
    }
}

// These are all of an event's entries and no others, each with its team and its best time.
pub spec fn are_swimmers_of(
  entries: SpecMap<EntryKey, Private<Entry>>,
  event: (Text, Text),
  entrants: [Entrant],
) -> Bool {
  (every entrant in entrants {
    entries.get((event.0, event.1, entrant.team, entrant.id)) is some(entry)
      and contents(entry).best_time == entrant.seed_time
  })
    and every key: EntryKey {
      if (key.0, key.1) == event and entries.get(key) is not none {
        any entrant in entrants { entrant.team == key.2 and entrant.id == key.3 }
      }
    }
}

// The same for a relay's squads.
pub spec fn are_squads_of(
  squads: SpecMap<SquadKey, Private<Squad>>,
  event: (Text, Text),
  entrants: [Entrant],
) -> Bool {
  (every entrant in entrants {
    squads.get((event.0, event.1, entrant.id)) is some(squad)
      and contents(squad).team == entrant.team
      and contents(squad).best_time == entrant.seed_time
  })
    and every key: SquadKey {
      if (key.0, key.1) == event and squads.get(key) is not none {
        any entrant in entrants { entrant.id == key.2 }
      }
    }
}
