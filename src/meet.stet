// What the host decides about a meet. Only the caps can change once it's made, so a race keeps its
// lanes, and a certified final its points.
import json { Json }
import unicode

pub type Name = Text
  where not unicode.trim(it).is_empty() and it.char_count() <= 100, "must have 1 to 100 characters"

// A new name has to pass this. It isn't part of the type, since names that were saved may not.
pub fn is_printable(name: Str) -> Bool {
  name.char_list().all(c => Int(c) is not 0x00..=0x1f | 0x7f..=0x9f | 0x2028 | 0x2029)
}

test "just the control characters and the two separators can't be printed" {
  for code in 0..=0x10ffff {
    c = Char.of(u32(code)) else continue
    is_refused = code < 32 or 127 <= code < 160 or c == '\u{2028}' or c == '\u{2029}'
    expect is_printable("Ann{c}") == not is_refused
  }
}

pub type LaneCount = Int where 1 <= it <= 12
pub type AlternateCount = Int where 1 <= it <= 100
pub type Cap = Int where it >= 1
pub type PlacePoints = Int where 0 <= it <= 10_000

// The points for first place, then for second, and so on. Places past the end score nothing.
pub type PointsTable = List<PlacePoints> where it.size <= 100

// A new list has to pass this. It isn't part of the type, since older meets' lists may not.
pub fn never_rises(points: [PlacePoints]) -> Bool {
  claim result == every j in 0..points.size {
    every i in 0..j { points[i] >= points[j] }
  }

  for i in 1..points.size {
    if points[i] > points[i - 1] { return false }
  }

  true
}

// How an event is swum. A relay is a timed final between squads.
pub type Format = prelims_final | timed_final | relay

pub data Caps is Json {
  events_per_swimmer: Cap,
  entries_per_team: Cap,
  entries_per_team_per_event: Cap? = none,
}

pub type CapKind = events_per_swimmer | entries_per_team | entries_per_team_per_event

// Returns none for a cap that the meet doesn't have.
pub fn Caps.limit(self, cap: CapKind) -> Cap? {
  match cap {
    :events_per_swimmer => @events_per_swimmer
    :entries_per_team => @entries_per_team
    :entries_per_team_per_event => @entries_per_team_per_event
  }
}

pub data Meet is Json {
  name: Name,
  lanes: LaneCount,
  alternates: AlternateCount = 2,
  points: PointsTable,
  caps: Caps,
}
