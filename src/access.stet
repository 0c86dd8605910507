// Who may do what. Everyone who has a role in a meet may read all of it, and nobody else can tell
// that it exists. Handlers look inside rows only through a Viewer.
import error
import server/http
import server/private_rows { Private, Reader }
import server/saved_state { Tx }
import ./contest { Scratcher }
import ./meet { Meet }
import ./state { Event, Role, Squad, State, Swimmer, Team }

// Someone who has a role in one meet. The fields are private, so that handlers can't test the role
// or read a row themselves.
pub check Viewer { reader: Reader, id: Text, role: Role }

// An outsider's refusal is the same whether or not the meet exists, and whatever it holds.
pub fn viewer_for(state: State, caller: http.SignedIn<Text>, meet_id: Str) -> Viewer {
  claim succeeds == (state.role(meet_id, caller.id) is not none)
  claim if succeeds { result.reader.owner == meet_id }
  claim if fails refusal { identical(refusal, error.not_found()) }

  role = error.found(state.role(meet_id, caller.id))
  Viewer { reader: private_rows.read_as(meet_id), id: caller.id, role }
}

// Use this inside a change, so that a proof of the rules knows who is making it.
pub fn writer_for(state: State, tx: Tx, meet_id: Str) -> Viewer {
  claim succeeds == (state.role(meet_id, tx.user_id) is not none)
  claim if succeeds { result.reader.owner == meet_id }
  claim if fails refusal { identical(refusal, error.not_found()) }

  role = error.found(state.role(meet_id, tx.user_id))
  Viewer { reader: private_rows.read_as(meet_id), id: tx.user_id, role }
}

pub fn Viewer.meet_id(self) -> Str { @reader.owner }

pub fn Viewer.open<T: Copy + Owned>(self, stored: Private<T>) -> T {
  stored.read(@reader) else panic("a row is owned by the meet in its key")
}

pub fn Viewer.meet(self, state: State) -> Meet {
  @open(state.meets.get(@meet_id()) else panic("a role is in a meet that exists"))
}

pub fn Viewer.team(self, state: State, id: Str) -> Team {
  @open(error.found(state.teams.get((@meet_id(), id))))
}

pub fn Viewer.swimmer(self, state: State, id: Str) -> Swimmer {
  @open(error.found(state.swimmers.get((@meet_id(), id))))
}

pub fn Viewer.event(self, state: State, id: Str) -> Event {
  @open(error.found(state.events.get((@meet_id(), id))))
}

pub fn Viewer.find_squad(self, state: State, event_id: Str, id: Str) -> Squad? {
  @open(try state.squads.get((@meet_id(), event_id, id)))
}

// Returns the id of the viewer's team, and refuses anyone who isn't a coach.
pub fn Viewer.coached_team(self) -> Text {
  :coach(team_id) =
    @role else fail error.forbidden("Only a team's coach can do that.", code: "not_their_coach")
  team_id
}

pub fn Viewer.require_host(self) {
  if @role is not :host {
    fail error.forbidden("Only the host can do that.", code: "not_host")
  }
}

pub fn Viewer.require_referee(self) {
  if @role is not :referee {
    fail error.forbidden("Only a referee can do that.", code: "not_referee")
  }
}

// Anyone may give up their own role.
pub fn Viewer.require_host_or_self(self, member_id: Str) {
  if member_id != @id { @require_host() }
}

pub fn Viewer.require_coach_of(self, team_id: Str) {
  if @role != :coach(team_id) {
    fail error.forbidden("Only that team's coach can do that.", code: "not_their_coach")
  }
}

// Returns which of the two the viewer is.
pub fn Viewer.require_referee_or_coach_of(self, team_id: Str) -> Scratcher {
  if @role is :referee { return :referee }
  @require_coach_of(team_id)
  :coach
}
