// The route that asks to undo a merge. It only files a request, which is then like any other.
import error
import json { Json }
import server/http { Request, Response, SignedIn }
import server/verbs { Verbs }
import ./access
import ./change { Change }
import ./change_request { Sentence }
import ./requests { max_changes }
import ./seat { Name }
import ./state { State }

pub fn add_routes(edit router: http.Router<Text>) {
  router.write("POST /merges/:catalog_version/undo", file)
}

data NewUndo is Json { title: Sentence }

fn file(caller: SignedIn<Text>, request: Request, catalog_version: Int, new: NewUndo) -> Response {
  access.write_as_engineer(caller, request, (state, tx, team) => {
    changes = changes_for(state, catalog_version, team)
    requests.require_quota(state, team)
    requests.file_changes(edit state, edit tx, team, new.title, changes)
  })
}

// Returns the opposite of each change that made this version. Fails unless the team may ask for all
// of them.
fn changes_for(state: State, version: Int, team: Name) -> List<Change> {
  record = error.found(state.merges.get(version))
  merged = record.plan.requests.map(id => {
    state.requests.get(id) else panic("requests are never removed")
  })

  if not merged.any(asked => asked.team == team) {
    fail error.forbidden("your team had no request in this merge", code: "other_team")
  }

  // To share a merge with another team is not to have a say over its messages.
  changes = merged.flat_map(asked => asked.changes).map(made => made.opposite())
  if not changes.all(it => it.is_within(team)) {
    fail error.forbidden("this merge changed another team's messages", code: "other_team")
  }

  if changes.size > max_changes {
    fail error.conflict("the undo would have over {max_changes} changes", code: "too_many_changes")
  }

  changes
}
