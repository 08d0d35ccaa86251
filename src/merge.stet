// Decides whether some requests may be merged, and works out the catalog that results.
import ./catalog { Catalog, Entry }
import ./change { Change }
import ./change_request { ChangeRequest }
import ./problem { Problem }
import ./review { Review }

// Everything that a verdict depends on.
pub data Basis { current: Catalog, requests: List<ChangeRequest> }

pub fn Basis.changes(self) -> List<Change> { @requests.flat_map(request => request.changes) }

pub type Verdict =
  | admitted(Catalog)
  | not_approved(at: Size, problems: List<Problem>)  // the request at this position, by itself
  | incompatible(List<Problem>)                      // Each is approved, but not all together.

pub fn judge(basis: Basis) -> Verdict {
  claim if result is :admitted(next) {
    next.version == basis.current.version + 1
      and change.is_applied(basis.current.messages(), basis.changes(), next.messages())
  }

  for at, request in basis.requests {
    alone = Review(basis.current, request.changes)
    if not alone.problems.is_empty() { return :not_approved(at, alone.problems) }
  }

  together = Review(basis.current, basis.changes())
  if not together.problems.is_empty() { return :incompatible(together.problems) }
  entries = together.impacts.map(it => Entry { message: it.message, delay: it.delay })
  :admitted(basis.current.followed_by(entries))
}
