// The design freeze.
import error
import server/http { Request, Response, SignedIn }
import server/verbs { Verbs }
import ./access
import ./state { database }

pub fn add_routes(edit router: http.Router<Text>) { router.write("POST /freeze", freeze) }

fn freeze(caller: SignedIn<Text>, request: Request) -> Response {
  database.write(request, caller, (state, tx) => {
    access.require_architect(state, tx.user_id)
    if state.is_frozen() {
      fail error.conflict("the design is frozen already", code: "frozen")
    }

    frozen = access.stamp(tx)
    state.frozen = frozen
    http.json_of(201, frozen)
  })
}
