// A plan together with all that the board has saved about it.
import ./catalog { Catalog }
import ./change { Change }
import ./change_request { ChangeRequest }
import ./forecasts { Proposal }
import ./name { Name }

// Everything that a verdict depends on.
pub data Basis {
  current: Catalog,
  requests: List<ChangeRequest>,
  is_frozen: Bool,
  waived: List<Name> = [],
}

pub fn Basis.proposal(self) -> Proposal {
  claim result.current == @current and result.change_lists == @requests.map(it => it.changes)
  claim forecasts.changes_in(result.change_lists) == @changes()

  Proposal { current: @current, change_lists: @requests.map(it => it.changes) }
}

pub spec fn Basis.changes(self) -> [Change] { @requests.flat_map(it => it.changes) }

// Whether a second architect has to sign off the plan. No override waives that.
pub fn Basis.needs_sign_off(self) -> Bool {
  @is_frozen or @requests.any(request => {
    not change.weakened(request.changes).is_empty() or change.weakens_errors(request.changes)
  })
}
