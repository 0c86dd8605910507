// Counting toward the caps. A swimmer's legs count as their events, and a team's squads as its
// entries.
part of state

// Whose entries a cap counts, by their ids.
pub type Counted = swimmer(Text) | team(Text) | team_in_event(team: Text, event: Text)

pub table Counted.cap(self) -> CapKind {
  :swimmer(_)          => :events_per_swimmer
  :team(_)             => :entries_per_team
  :team_in_event(_, _) => :entries_per_team_per_event
}

fn State.count(self, meet_id: Str, who: Counted) -> Int {
  match who {
    :swimmer(id) => @events_of_swimmer(meet_id, id)
    :team(id) => @entries_of_team(meet_id, id)
    :team_in_event(team, event) => @entries_of_team_in_event(meet_id, event, team)
  }
}

// As a claim on `count` itself, this would keep the rule on legs' caps from being proved.
pub proof fn count_is_true(state: State, meet_id: Text, who: Counted) {
  claim if state.true_count(meet_id, who) is some(count) { state.count(meet_id, who) == count }
}

fn State.events_of_swimmer(self, meet_id: Str, swimmer_id: Str) -> Int {
  @entries.count_by(it => it.swimmer, (meet_id, swimmer_id))
    + @squads.count_by(it => it.swimmer, (meet_id, swimmer_id))
}

fn State.entries_of_team(self, meet_id: Str, team_id: Str) -> Int {
  @entries.count_by(it => it.team, (meet_id, team_id))
    + @squads.count_by(it => it.team, (meet_id, team_id))
}

fn State.entries_of_team_in_event(self, meet_id: Str, event_id: Str, team_id: Str) -> Int {
  @entries.count_under((meet_id, event_id, team_id))
    + @squads.count_by(it => it.team_in_event, (meet_id, event_id, team_id))
}

// ## Room for one more

// Returns whether their cap has room for another entry, squad or leg.
pub fn State.has_room(self, meet_id: Str, caps: Caps, who: Counted) -> Bool {
  claim result == allows(caps, who.cap(), @count(meet_id, who) + 1)

  most = caps.limit(who.cap()) else return true
  @count(meet_id, who) < most
}

// ## New caps

pub data Tally { who: Counted, count: Int }

// Finds one of the `later` caps that somebody is already over, and returns whoever has the highest
// count for it, or none if everyone fits. They all fit the `earlier` ones, so only a cap that comes
// down needs any counting.
pub fn State.first_too_low(self, meet_id: Str, earlier: Caps, later: Caps) -> Tally? {
  claim if result is some(top) {
    comes_down(top.who.cap(), earlier, later)
      and @is_highest(meet_id, top.who.cap(), result)
      and not allows(later, top.who.cap(), top.count)
      and not @fits_cap(meet_id, later, top.who.cap())
  }

  claim every cap: CapKind {
    if result is none and comes_down(cap, earlier, later) { @fits_cap(meet_id, later, cap) }
  }

  // So the caps that weren't counted hold everyone too.
  claim if result is none and @fits_caps(meet_id, earlier) { @fits_caps(meet_id, later) }

  @too_low(meet_id, earlier, later, :events_per_swimmer)
    else @too_low(meet_id, earlier, later, :entries_per_team)
    else @too_low(meet_id, earlier, later, :entries_per_team_per_event)
}

// The same for one of the caps.
fn State.too_low(self, meet_id: Str, earlier: Caps, later: Caps, cap: CapKind) -> Tally? {
  claim if result is some(top) {
    comes_down(cap, earlier, later)
      and @is_highest(meet_id, cap, result)
      and not allows(later, cap, top.count)
  }

  claim if result is none and comes_down(cap, earlier, later) { @fits_cap(meet_id, later, cap) }

  most = try later.limit(cap)
  if earlier.limit(cap) is some(was) and most >= was { return none }
  top = try match cap {
    :events_per_swimmer => @top_swimmer(meet_id)
    :entries_per_team => @top_team(meet_id)
    :entries_per_team_per_event => @top_team_in_event(meet_id)
  }

  if top.count > most { top } else { none }
}

fn State.top_swimmer(self, meet_id: Str) -> Tally? {
  claim @is_highest(meet_id, :events_per_swimmer, result)

  swimmers = @swimmers.all().under(meet_id).keys()
  (_, id) = try swimmers.max_by(key => @events_of_swimmer(meet_id, key.1))
  Tally { who: :swimmer(id), count: @events_of_swimmer(meet_id, id) }
}

fn State.top_team(self, meet_id: Str) -> Tally? {
  claim @is_highest(meet_id, :entries_per_team, result)

  teams = @teams.all().under(meet_id).keys()
  (_, id) = try teams.max_by(key => @entries_of_team(meet_id, key.1))
  Tally { who: :team(id), count: @entries_of_team(meet_id, id) }
}

fn State.top_team_in_event(self, meet_id: Str) -> Tally? {
  claim @is_highest(meet_id, :entries_per_team_per_event, result)

  (teams, events) = (@teams.all().under(meet_id).keys(), @events.all().under(meet_id).keys())
  var highest: Tally? = none
  for at, (_, event_id) in events {
    invariant if highest is some(top) {
      top.who is :team_in_event(_, _) and @true_count(meet_id, top.who) == top.count
    }

    invariant every done in events[..at] {
      every team in teams {
        highest is some(top) and @entries_of_team_in_event(meet_id, done.1, team.1) <= top.count
      }
    }

    (_, id) = try teams.max_by(key => @entries_of_team_in_event(meet_id, event_id, key.1))
    count = @entries_of_team_in_event(meet_id, event_id, id)
    if highest is some(top) and top.count >= count { continue }
    highest = Tally { who: :team_in_event(id, event_id), count }
  }

  highest
}

// ## The terms that the claims use

// These work out the counts and limits for themselves, so that a slip above isn't in them too.
pub spec fn comes_down(cap: CapKind, earlier: Caps, later: Caps) -> Bool {
  match cap {
    :events_per_swimmer => later.events_per_swimmer < earlier.events_per_swimmer
    :entries_per_team => later.entries_per_team < earlier.entries_per_team
    :entries_per_team_per_event => later.entries_per_team_per_event is some(most)
      and if earlier.entries_per_team_per_event is some(was) { most < was }
  }
}

pub spec fn State.fits_caps(self, meet_id: Text, caps: Caps) -> Bool {
  @fits_cap(meet_id, caps, :events_per_swimmer)
    and @fits_cap(meet_id, caps, :entries_per_team)
    and @fits_cap(meet_id, caps, :entries_per_team_per_event)
}

// None of a meet's swimmers or teams is over this one of `caps`, counting legs and squads.
pub spec fn State.fits_cap(self, meet_id: Text, caps: Caps, cap: CapKind) -> Bool {
  every who: Counted {
    if who.cap() == cap and @true_count(meet_id, who) is some(count) { allows(caps, cap, count) }
  }
}

pub spec fn allows(caps: Caps, cap: CapKind, count: Int) -> Bool {
  match cap {
    :events_per_swimmer => count <= caps.events_per_swimmer
    :entries_per_team => count <= caps.entries_per_team
    :entries_per_team_per_event => if caps.entries_per_team_per_event is some(most) {
      count <= most
    }
  }
}

// Their count toward their cap, with legs and squads, or none if they aren't in the meet.
pub spec fn State.true_count(self, meet_id: Text, who: Counted) -> Int? {
  match who {
    :swimmer(id) => {
      if @swimmers.row((meet_id, id)) is none { return none }
      counted(@entries.rows_with(it => it.swimmer, (meet_id, id)))
        + counted(@squads.rows_with(it => it.swimmer, (meet_id, id)))
    }
    :team(id) => {
      if @teams.row((meet_id, id)) is none { return none }
      counted(@entries.rows_with(it => it.team, (meet_id, id)))
        + counted(@squads.rows_with(it => it.team, (meet_id, id)))
    }
    :team_in_event(team, event) => {
      if @teams.row((meet_id, team)) is none or @events.row((meet_id, event)) is none {
        return none
      }

      @entries.count_in(:under((meet_id, event, team)))
        + counted(@squads.rows_with(it => it.team_in_event, (meet_id, event, team)))
    }
  }
}

// This is someone in the meet, with their true count toward that cap, and nobody's is higher. It's
// none only if there's nobody to count.
pub spec fn State.is_highest(self, meet_id: Text, cap: CapKind, found: Tally?) -> Bool {
  (if found is some(top) {
    top.who.cap() == cap and @true_count(meet_id, top.who) == top.count
  })
    and every other: Counted {
      if other.cap() == cap and @true_count(meet_id, other) is some(count) {
        found is some(top) and count <= top.count
      }
    }
}

// The store stops counting at a number of rows that the quotas put far out of reach.
spec fn counted<K: Key, V>(rows: SpecMap<K, V>) -> Int { min(rows.size(), 1 << 50) }
