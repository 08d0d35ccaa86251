// The route that freezes the design, for good.
import error
import server/http { Request, Response, SignedIn }
import server/verbs { Verbs }
import ./access

pub fn add_routes(edit router: http.Router<Text>) { router.write("POST /freeze", freeze) }

fn freeze(caller: SignedIn<Text>, request: Request) -> Response {
  access.write_as_architect(caller, request, (state, tx) => {
    if state.is_frozen() {
      fail error.conflict("the design is frozen already", code: "frozen")
    }

    frozen = access.stamp(tx)
    state.frozen = frozen
    http.json_of(201, frozen)
  })
}
