// The routes by which a team sees the requests that affect it, and answers them.
import json { Json }
import server/http { Request, Response, SignedIn }
import server/verbs { Verbs }
import ./access
import ./change_request { Answer, Sentence }
import ./consent
import ./impact
import ./requests
import ./review { Review }
import ./state { database }
import ./views

pub fn add_routes(edit router: http.Router<Text>) {
  router.write("POST /requests/:id/consent", give_consent)
  router.write("POST /requests/:id/objection", object)
}

data Consent is Json { catalog_version: Size }

fn give_consent(caller: SignedIn<Text>, request: Request, id: Str, sent: Consent) -> Response {
  database.write(request, caller, (state, tx) => {
    team = access.team_of(state, tx.user_id)
    var asked = requests.open_request(state, id)
    current = requests.catalog_at(state, sent.catalog_version)
    impacts = impact.forecast(current, asked.changes) catch problem {
      return views.refusal("the request has no delays to consent to", [problem])
    }

    figures = consent.figures_for(team, impacts)
    asked.set_answer(Answer { team, given: access.stamp(tx), decision: :consent(figures) })
    state.requests.put(id, asked)
    http.json_of(200, views.request_view(state, id, asked, Review.of(impacts, asked.answers)))
  })
}

data Objection is Json { reason: Sentence }

// An objection takes back the team's consent. It needs no catalog version, so it's never too stale.
fn object(caller: SignedIn<Text>, request: Request, id: Str, sent: Objection) -> Response {
  database.write(request, caller, (state, tx) => {
    team = access.team_of(state, tx.user_id)
    var asked = requests.open_request(state, id)
    asked.set_answer(Answer { team, given: access.stamp(tx), decision: :objection(sent.reason) })
    state.requests.put(id, asked)
    http.json_of(200, views.request_view(state, id, asked, state.review(asked)))
  })
}
