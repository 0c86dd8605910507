// The routes that make and show meets.
import format
import json { Json }
import server/http { Created, Reply, Request, Response, SignedIn }
import server/private_rows { Private }
import server/verbs { Verbs }
import ./meet { Meet }
import ./state { database }

pub fn add_routes(edit router: http.Router<Text>) {
  // allow(mass-assignment): a Meet holds only what its host decides.
  router.write("POST /meets", create)
}

data MeetView is Json { id: Text, meet: format.Flat<Meet> }

fn create(caller: SignedIn<Text>, request: Request, new: Meet) -> Response {
  database.write(request, caller, (state, tx) => {
    id = tx.new_id()
    state.meets.insert(id, Private(id, new))
    Created(MeetView { id, meet: format.Flat(new) }).respond()
  })
}
