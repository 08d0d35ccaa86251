// Finds what a call names on the board. Each fails with the reply to send if that isn't there, or
// has moved on.
import error
import ./basis { Basis }
import ./catalog { Catalog }
import ./change_request { ChangeRequest }
import ./plan { Plan }
import ./state { State }

pub fn open_request(state: State, id: Str) -> ChangeRequest {
  asked = error.found(state.requests.get(id))
  if asked.status is not :open {
    fail error.conflict("the request is already {asked.status}", code: "closed")
  }

  asked
}

// A decision is about the figures that its maker saw, and those depend on the catalog.
pub fn catalog_at(state: State, version: Int) -> Catalog {
  claim succeeds == (state.catalog().version == version)
  claim if succeeds { result == state.catalog() }

  current = state.catalog()
  if current.version != version {
    fail error.conflict("the catalog is at version {current.version}", code: "stale_catalog")
  }

  current
}

// Fails unless the plan is for open requests and the current catalog.
pub fn basis_for(state: State, plan: Plan) -> Basis {
  claim if succeeds { state.is_basis(plan, result) }

  Basis {
    current: catalog_at(state, plan.catalog_version),
    requests: plan.requests.map(id => open_request(state, id)),
    is_frozen: state.is_frozen(),
    waived: plan.waived(),
  }
}
