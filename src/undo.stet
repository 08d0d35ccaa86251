// The route that asks to undo a merge. It only files a request, which is then like any other.
import error
import json { Json }
import server/http { Request, Response, SignedIn }
import server/verbs { Verbs }
import ./access
import ./change { Change }
import ./change_request { ChangeRequest, Sentence }
import ./name { Name }
import ./requests { max_changes }
import ./state { State }

pub fn add_routes(edit router: http.Router<Text>) {
  router.write("POST /merges/:catalog_version/undo", file)
}

data NewUndo is Json { title: Sentence }

fn file(caller: SignedIn<Text>, request: Request, catalog_version: Int, new: NewUndo) -> Response {
  access.write_as_engineer(caller, request, (state, tx, team) => {
    claim if succeeds and result.status == 201 {
      any id: Text {
        (old state).requests.row(id) is none
          and state.requests.row(id) is some(asked)
          and asked.status is :open
          and is_undo(old state, catalog_version, asked.team, asked.changes)
      }
    }

    claim identical(state.merges, (old state).merges) and state.catalog() == (old state).catalog()
    claim every id: Text {
      if (old state).requests.row(id) is some(earlier) { state.requests.row(id) == earlier }
    }

    changes = changes_for(state, catalog_version, team)
    requests.require_quota(state, team)
    requests.file_changes(edit state, edit tx, team, new.title, changes, :undone_merge)
  })
}

// Returns the opposite of each change that made this version. Fails unless the team may ask for all
// of them.
fn changes_for(state: State, version: Int, team: Name) -> List<Change> {
  claim if succeeds { is_undo(state, version, team, result) }

  record = error.found(state.merges.get(version))
  merged = record.plan.requests.map(id => {
    state.requests.get(id) else panic("requests are never removed")
  })

  if not merged.any(asked => asked.team == team) {
    fail error.forbidden("your team had no request in this merge", code: "other_team")
  }

  // To share a merge with another team is not to have a say over its messages.
  changes = merged.flat_map(asked => asked.changes).map(made => made.opposite())
  if not changes.all(it => it.is_within(team)) {
    fail error.forbidden("this merge changed another team's messages", code: "other_team")
  }

  if changes.size > max_changes {
    fail error.conflict("the undo would have over {max_changes} changes", code: "too_many_changes")
  }

  changes
}

// The team had a request in this merge, and the changes are the opposite of all that it made.
spec fn is_undo(state: State, version: Int, team: Name, changes: [Change]) -> Bool {
  record = state.merges.row(version) else return false
  any merged: List<ChangeRequest> {
    merged.size == record.plan.requests.size
      and every at, asked in merged { state.requests.row(record.plan.requests[at]) == asked }
      and any asked in merged { asked.team == team }
      and change.are_opposite(merged.flat_map(asked => asked.changes), changes)
  }
}
