// The routes that make and show meets, and change their caps.
import format
import json { Json }
import server/http { Created, Reply, Request, Response, SignedIn }
import server/private_rows { Private }
import server/verbs { Verbs }
import ./access { Viewer }
import ./checks { check_name, check_points }
import ./meet { Caps, Meet }
import ./name_view { NameView }
import ./state { database, State, Swimmer, Tally }

pub fn add_routes(edit router: http.Router<Text>) {
  // allow(mass-assignment): a Meet holds only what its host decides.
  router.write("POST /meets", create)
  router.read("GET /meets", list)
  router.read("GET /meets/:meet", show)

  // Lowering the caps counts everyone's entries, which takes a few seconds in the largest meet.
  router.with(http.Options { cpu: 10s }, group => group.write("PUT /meets/:meet/caps", change_caps))
}

data MeetView is Json { id: Text, meet: format.Flat<Meet> }

fn create(caller: SignedIn<Text>, request: Request, new: Meet) -> Response {
  database.write(request, caller, (state, tx) => {
    check_name(new.name)
    check_points(new.points)
    id = tx.new_id()
    state.meets.insert(id, Private(id, new))
    state.roles.insert((id, tx.user_id), :host)
    Created(MeetView { id, meet: format.Flat(new) }).respond()
  })
}

fn change_caps(caller: SignedIn<Text>, request: Request, meet: Str, caps: Caps) -> Response {
  database.write(request, caller, (state, tx) => {
    viewer = access.writer_for(state, tx, meet)
    viewer.require_host()
    settings = viewer.meet(state)
    if state.first_too_low(meet, settings.caps, caps) is some(over) {
      return refuse_caps(state, viewer, over)
    }

    state.meets.put(meet, Private(meet, Meet { ..settings, caps }))
    http.json_of(200, meet_view(state, viewer))
  })
}

data OverView { count: Int, team: NameView, swimmer: NameView? = none, event: NameView? = none }
data CapsRefusal is Json { error: Text, message: Text, over: OverView }

// This is a response and not a failure, since `http.coded_errors` has no room for `over`.
fn refuse_caps(state: State, viewer: Viewer, over: Tally) -> Response {
  count = over.count
  view = match over.who {
    :swimmer(id) => {
      Swimmer { team, name } = viewer.swimmer(state, id)
      OverView { count, team: team_view(state, viewer, team), swimmer: NameView { id, name } }
    }
    :team(id) => OverView { count, team: team_view(state, viewer, id) }
    :team_in_event(team, id) => {
      event = NameView { id, name: viewer.event(state, id).name }
      OverView { count, team: team_view(state, viewer, team), event }
    }
  }

  cap = over.who.cap().name
  message = "Somebody would already be over that cap on {cap}."
  http.json(409, json.encode(CapsRefusal { error: cap, message, over: view }))
}

fn team_view(state: State, viewer: Viewer, id: Str) -> NameView {
  NameView { id, name: viewer.team(state, id).name }
}

type PageSize = Int where 1 <= it <= 200
data Wanted is http.Query { from: Text = "", limit: PageSize = 50 }

data MeetsView { meets: List<MeetView>, next: Text? }
MeetsView is Json { writes_null = true }

// Lists the meets in which the caller has a role, newest first.
fn list(caller: SignedIn<Text>, request: Request, wanted: Wanted) -> MeetsView {
  database.read(request, state => {
    roles = state.roles.all_with_key(it => it.member, caller.id).reversed()
    page = roles.page(wanted.from, wanted.limit, ((id, _), _) => id)
    meets = page.items.map(id => meet_view(state, access.viewer_for(state, caller, id)))
    MeetsView { meets, next: page.next }
  })
}

fn show(caller: SignedIn<Text>, request: Request, meet: Str) -> MeetView {
  database.read(request, state => meet_view(state, access.viewer_for(state, caller, meet)))
}

fn meet_view(state: State, viewer: Viewer) -> MeetView {
  MeetView { id: viewer.meet_id(), meet: format.Flat(viewer.meet(state)) }
}
