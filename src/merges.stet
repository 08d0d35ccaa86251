// The routes that merge requests, and show the catalog and how it came to be.
import error
import format
import json { Json }
import server/http { Created, Reply, Request, Response, SignedIn }
import server/verbs { Verbs }
import ./access
import ./change_request { Stamp }
import ./history { Merge }
import ./lookups
import ./merge { Judgment }
import ./paging { Paging }
import ./plan { Override, Plan }
import ./state { State }
import ./timing { Allowance }
import ./views { CatalogView, DelayView }

pub fn add_routes(edit router: http.Router<Text>) {
  router.read("GET /catalog", show_catalog)
  router.read("GET /merges", list)
  router.read("GET /merges/:catalog_version", show)

  // A plan may take a calculation for each team, and then waits behind any answers that have come
  // in, which have 30 s of their own.
  router.with(http.Options { time_limit: 5m }, group => {
    // allow(mass-assignment): the architect chooses the whole plan.
    group.write("POST /merges", merge_requests)
  })
}

fn show_catalog(caller: SignedIn<Text>, request: Request) -> CatalogView {
  access.read_board(caller, request, views.catalog_view)
}

data MergeView {
  catalog_version: Int,
  merged: Stamp,
  signed_off: Stamp?,
  requests: List<Text>,
  override: Override?,
}

data MergesView { merges: List<MergeView>, next: Text? }
MergeView is Json { writes_null = true }
MergesView is Json { writes_null = true }

fn merge_view(version: Int, record: Merge) -> MergeView {
  Merge { merged, plan, signed_off, .. } = record
  MergeView {
    catalog_version: version,
    merged,
    signed_off,
    requests: plan.requests,
    override: plan.override,
  }
}

// Any text will do, even an empty one, since an unknown team just has no merges.
data Filter { delayed: Text? }
Filter is http.Query { null_is_none = false }

fn list(caller: SignedIn<Text>, request: Request, filter: Filter, paging: Paging) -> MergesView {
  access.read_board(caller, request, state => {
    page = if filter.delayed is some(team) {
      state.merges
        .all_with_key(it => it.delayed, team)
        .reversed()
        .page(paging.from, paging.limit, merge_view)
    } else {
      state.merges.all().reversed().page(paging.from, paging.limit, merge_view)
    }

    MergesView { merges: page.items, next: page.next }
  })
}

data MergeWithDelays { merge: format.Flat<MergeView>, errors: Allowance?, delays: List<DelayView>? }
MergeWithDelays is Json { writes_null = true }

fn show(caller: SignedIn<Text>, request: Request, catalog_version: Int) -> MergeWithDelays {
  access.read_board(caller, request, state => {
    record = error.found(state.merges.get(catalog_version))
    MergeWithDelays {
      merge: format.Flat { value: merge_view(catalog_version, record) },
      errors: record.errors,
      delays: record.delays.map(kept => kept.map(views.merged_delay_view)),
    }
  })
}

fn merge_requests(caller: SignedIn<Text>, request: Request, plan: Plan) -> Response {
  // Judging takes a calculation for each request, so it's done first, while other writers go on.
  // Refusals are left to the write, which first has to see whether this repeats an earlier call.
  judged: Judgment? = access.read_board(caller, request, state => {
    if not state.is_architect(caller.id) { return none }
    basis = lookups.basis_for(state, plan) catch _ { return none }
    Judgment(basis)
  }) catch error.Error { status: 403, .. } {
    none
  }

  access.write_as_architect(caller, request, (state, tx) => {
    // Whatever happened in the meantime, a plan that the board now allows is merged.
    claim if lookups.basis_for(old state, plan) returns saved
        and Judgment(saved) returns fresh
        and fresh.verdict is :admitted(next)
        and (not saved.needs_sign_off()
          or (old state).second_sign_off(old tx.user_id, plan) is not none) {
      succeeds and result.status == 201 and state.catalog() == next
    }

    // Whatever has been answered in the meantime, a plan that passed takes no more calculation.
    claim if judged is some(early)
        and early.verdict is :admitted(_)
        and lookups.basis_for(old state, plan) returns saved
        and saved.current == early.basis.current
        and saved.requests.map(it => it.changes) == early.basis.requests.map(it => it.changes) {
      timing.worst_delays never called
    }

    basis = lookups.basis_for(state, plan)

    // To refuse if the basis has changed would let any team block the merge, by answering often.
    verdict = if judged is some(early) { early.verdict_on(basis) } else { Judgment(basis).verdict }
    match verdict {
      :not_approved(at, problems) =>
        views.refusal("request {plan.requests[at]} isn't approved", problems)
      :incompatible(problems) => views.refusal("the requests can't be merged together", problems)
      :admitted(next) => {
        signed_off = state.second_sign_off(tx.user_id, plan)
        if basis.needs_sign_off() and signed_off is none {
          fail error.conflict(
            "another architect has to sign off exactly this merge",
            code: "needs_sign_off",
          )
        }

        delays = history.delay_changes(basis.current, next)
        record = Merge { merged: access.stamp(tx), plan, signed_off, delays, errors: next.errors }
        state.record_merge(record, next)
        Created(merge_view(next.version, record)).respond()
      }
    }
  })
}
