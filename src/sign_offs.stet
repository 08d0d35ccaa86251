// The routes by which a second architect signs off a plan. `Basis.needs_sign_off` says which plans
// need that.
import error
import json { Json }
import server/http { Request, Response, SignedIn }
import server/verbs { Verbs }
import ./access
import ./lookups
import ./plan { Plan, SignOff }

pub fn add_routes(edit router: http.Router<Text>) {
  router.read("GET /sign-offs", list)

  // allow(mass-assignment): the architect chooses the whole plan.
  router.write("PUT /sign-offs/mine", sign_off)
  router.write("DELETE /sign-offs/mine", take_back)
}

data SignOffs is Json { sign_offs: List<SignOff> }

fn list(caller: SignedIn<Text>, request: Request) -> SignOffs {
  access.read_board(caller, request, state => SignOffs {
    sign_offs: state.sign_offs.all().values(),
  })
}

// An architect has one sign-off at a time, since the next merge would make any others stale.
fn sign_off(caller: SignedIn<Text>, request: Request, plan: Plan) -> Response {
  access.write_as_architect(caller, request, (state, tx) => {
    basis = lookups.basis_for(state, plan)  // It refuses whatever a merge would at once.
    if not basis.needs_sign_off() {
      fail error.conflict("this merge needs no sign-off before the freeze", code: "not_frozen")
    }

    signature = SignOff { signed: access.stamp(tx), plan }
    state.sign_offs.put(tx.user_id, signature)
    http.json_of(200, signature)
  })
}

fn take_back(caller: SignedIn<Text>, request: Request) -> Response {
  access.write_as_architect(caller, request, (state, tx) => {
    state.sign_offs.remove(tx.user_id)
    http.empty(204)
  })
}
