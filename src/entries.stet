// The routes by which coaches enter their swimmers in events.
import error
import json { Json }
import server/http { Request, Response, SignedIn }
import server/private_rows { Private }
import server/verbs { Verbs }
import ./access { Viewer }
import ./checks { require_room, require_unseeded }
import ./race { Time }
import ./state { database, Entry, EntryKey, State }

pub fn add_routes(edit router: http.Router<Text>) {
  router.write("PUT /meets/:meet/events/:event/entries/:swimmer", enter)
  router.write("DELETE /meets/:meet/events/:event/entries/:swimmer", withdraw)
  router.read("GET /meets/:meet/events/:event/entries", list)
}

data NewEntry is Json { best_time: Time? }

data EntryView { swimmer: Text, name: Text, team: Text, best_time: Time? }
EntryView is Json { writes_null = true }

data EntriesView is Json { entries: List<EntryView> }

fn entry_view(state: State, viewer: Viewer, swimmer_id: Str, entry: Entry) -> EntryView {
  swimmer = viewer.swimmer(state, swimmer_id)
  EntryView {
    swimmer: swimmer_id,
    name: swimmer.name,
    team: swimmer.team,
    best_time: entry.best_time,
  }
}

// Returns the key of a swimmer's entry, which may not exist yet, if the viewer may change it.
fn key_to_change(state: State, viewer: Viewer, event_id: Str, swimmer_id: Str) -> EntryKey {
  team_id = viewer.swimmer(state, swimmer_id).team
  viewer.require_coach_of(team_id)
  event = viewer.event(state, event_id)
  if event.format is :relay {
    fail error.conflict("A relay takes only squads.", code: "wrong_format")
  }

  require_unseeded(event)
  (viewer.meet_id(), event_id, team_id, swimmer_id)
}

// For a swimmer who is already entered, this only changes their best time.
fn enter(
  caller: SignedIn<Text>,
  request: Request,
  meet: Str,
  event: Str,
  swimmer: Str,
  new: NewEntry,
) -> Response {
  database.write(request, caller, (state, tx) => {
    viewer = access.writer_for(state, tx, meet)
    key = key_to_change(state, viewer, event, swimmer)
    is_new = not state.entries.has(key)
    if is_new {
      (_, _, team, _) = key
      require_room(state, viewer, [:swimmer(swimmer), :team(team), :team_in_event(team, event)])
    }

    entry = Entry { best_time: new.best_time }
    state.entries.put(key, Private(meet, entry))
    http.json_of(if is_new { 201 } else { 200 }, entry_view(state, viewer, swimmer, entry))
  })
}

fn withdraw(
  caller: SignedIn<Text>,
  request: Request,
  meet: Str,
  event: Str,
  swimmer: Str,
) -> Response {
  database.write(request, caller, (state, tx) => {
    key = key_to_change(state, access.writer_for(state, tx, meet), event, swimmer)
    if not state.entries.has(key) { fail error.not_found() }
    state.entries.remove(key)
    http.empty(204)
  })
}

fn list(caller: SignedIn<Text>, request: Request, meet: Str, event: Str) -> EntriesView {
  database.read(request, state => {
    viewer = access.viewer_for(state, caller, meet)
    _ = viewer.event(state, event)
    rows = state.entries.all().under((meet, event)).to_list()
    entries = rows.map(((key, entry)) => entry_view(state, viewer, key.3, viewer.open(entry)))
    EntriesView { entries }
  })
}
