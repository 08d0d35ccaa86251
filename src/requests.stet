// The routes that file, show and withdraw requests.
import error
import json { Json }
import server/http { Created, Reply, Request, Response, SignedIn }
import server/saved_state { Tx }
import server/verbs { Verbs }
import ./access
import ./allowance { AllowanceDraft }
import ./catalog { Catalog }
import ./change { Change }
import ./change_request { Answer, ChangeRequest, Sentence, Stamp, Status }
import ./consent
import ./impact
import ./lookups
import ./message { Draft, Message }
import ./name { Name }
import ./paging { Paging }
import ./problem { Origin }
import ./review { Review, Terms }
import ./state { State }
import ./timing { Allowance }
import ./views { RequestView }

pub const max_open_per_team = 200
pub const max_changes = 200

pub fn add_routes(edit router: http.Router<Text>) {
  router.write("POST /requests", file)
  router.read("GET /requests", list)
  router.read("GET /requests/:id", show)
  router.write("POST /requests/:id/withdraw", withdraw)
}

data Named { name: Name }
type Wish = add(Draft) | change(Draft) | remove(Named) | set_errors(AllowanceDraft) | clear_errors
Wish is Json { tag = :member("action") }

type Wishes = List<Wish> where 1 <= it.size <= max_changes, "must have 1 to 200 changes"
data NewRequest is Json { title: Sentence, changes: Wishes }

fn file(caller: SignedIn<Text>, request: Request, new: NewRequest) -> Response {
  access.write_as_engineer(caller, request, (state, tx, team) => {
    require_quota(state, team)

    current = state.catalog()
    var changes = List<Change>()
    for at, wish in new.changes {
      changes.push(change_for(current, team, wish) catch e {
        has_name = wish is :add(_) | :change(_) | :remove(_)
        fail error.with_field(e, if has_name { "changes[{at}].name" } else { "changes[{at}]" })
      })
    }

    file_changes(edit state, edit tx, team, new.title, changes, :filing)
  })
}

// Fails unless the team may have another open request.
pub fn require_quota(state: State, team: Name) {
  if state.requests.count_by(it => it.open_for_team, team) >= max_open_per_team {
    fail error.conflict("your team has {max_open_per_team} open requests", code: "over_quota")
  }
}

// Files a new request, or refuses it if the changes don't fit the catalog.
pub fn file_changes(
  edit state: State,
  edit tx: Tx,
  team: Name,
  title: Sentence,
  changes: [Change],
  origin: Origin,
) -> Response {
  // A request is filed whatever its delays are, so long as there are delays to discuss.
  impacts = impact.forecast(state.catalog(), changes) catch problem {
    return views.refusal("the changes don't fit the catalog", [problem], origin)
  }

  id = tx.new_id()
  filed = access.stamp(tx)

  // To file a request is to consent to what it does to the team's own messages today.
  answers = [Answer { team, given: filed, decision: :consent(consent.figures_for(team, impacts)) }]
  asked = ChangeRequest { title, team, filed, changes, answers }
  state.requests.insert(id, asked)
  review = Review.of(impacts, Terms(asked, state.is_frozen()))
  Created(views.request_view(state, id, asked, review)).respond()
}

fn change_for(current: Catalog, team: Name, wish: Wish) -> Change {
  claim if succeeds { result.is_within(team) }
  claim if succeeds {
    match wish {
      :add(draft) => result.before is none and result.after == draft.rounded(team)
      :change(draft) => result.before is some(before)
        and before.name == draft.name
        and result.after == draft.rounded(team, before.jitter_us)
      :remove(named) => result.before?.name == named.name and result.after is none
      :set_errors(draft) => result == Change.of_allowance(current.errors, draft.rounded())
      :clear_errors => result == Change.of_allowance(current.errors, none)
    }
  }

  match wish {
    :add(draft) => Change { before: none, after: draft.rounded(team) }
    :remove(named) => Change { before: own_message(current, team, named.name), after: none }
    :change(draft) => {
      before = own_message(current, team, draft.name)
      after = draft.rounded(team, before.jitter_us)
      if before == after {
        fail error.conflict("the message is like that already", code: "unchanged")
      }

      Change { before, after }
    }
    :set_errors(draft) => allowance_change(current, draft.rounded())
    :clear_errors => allowance_change(current, none)
  }
}

fn allowance_change(current: Catalog, after: Allowance?) -> Change {
  if current.errors == after {
    fail error.conflict("the allowance for errors is like that already", code: "unchanged")
  }

  Change.of_allowance(current.errors, after)
}

fn own_message(current: Catalog, team: Name, name: Name) -> Message {
  entry = current.named(name)
    else fail error.conflict("the catalog has no such message", code: "no_such_message")
  access.require_team(team, entry.message.team)
  entry.message
}

data Filter is http.Query { status: Status = :open }
data Summary is Json { id: Text, title: Text, team: Text, filed: Stamp, status: Status }
data Summaries { requests: List<Summary>, next: Text? }
Summaries is Json { writes_null = true }

fn list(caller: SignedIn<Text>, request: Request, filter: Filter, paging: Paging) -> Summaries {
  access.read_board(caller, request, state => {
    rows = state.requests.all_with_key(it => it.status, filter.status.name)
    page = rows.page(paging.from, paging.limit, (id, asked) => {
      Summary { id, title: asked.title, team: asked.team, filed: asked.filed, status: asked.status }
    })

    Summaries { requests: page.items, next: page.next }
  })
}

fn show(caller: SignedIn<Text>, request: Request, id: Str) -> RequestView {
  access.read_board(caller, request, state => {
    asked = error.found(state.requests.get(id))
    views.request_view(state, id, asked, state.review(asked))
  })
}

fn withdraw(caller: SignedIn<Text>, request: Request, id: Str) -> Response {
  access.write_as_engineer(caller, request, (state, _, team) => {
    var asked = lookups.open_request(state, id)
    access.require_team(team, asked.team)
    asked.status = :withdrawn
    state.requests.put(id, asked)
    http.json_of(200, views.request_view(state, id, asked, none))
  })
}
