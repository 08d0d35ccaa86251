// The routes by which a team sees the requests that affect it, and answers them.
import json { Json }
import server/http { Request, Response, SignedIn }
import server/verbs { Verbs }
import ./access
import ./change_request { Answer, ChangeRequest, Sentence }
import ./consent
import ./impact
import ./paging { Paging }
import ./requests
import ./review { Review }
import ./seat { Name }
import ./state { database, State }
import ./views { AnswerView, DelayView }

pub fn add_routes(edit router: http.Router<Text>) {
  router.read("GET /inbox", show_inbox)
  router.write("POST /requests/:id/consent", give_consent)
  router.write("POST /requests/:id/objection", object)
}

// `answer` and `delays` are those of the team whose inbox it is.
data Summons {
  id: Text,
  title: Text,
  team: Text,
  needs_consent: Bool,
  answer: AnswerView?,
  delays: List<DelayView>,
}

data Inbox { catalog_version: Int, requests: List<Summons>, next: Text? }
Summons is Json { writes_null = true }
Inbox is Json { writes_null = true }

fn show_inbox(caller: SignedIn<Text>, request: Request, paging: Paging) -> Inbox {
  access.read_board(caller, request, state => {
    team = access.team_of(state, caller.id)

    // Each request takes a calculation, so the limit is on those looked at, and not on those found.
    page = state.requests
      .all_with_key(it => it.status, "open")
      .page(paging.from, paging.limit, (id, _) => copy id)
    found = page.items.filter_map(id => summons(state, team, id, requests.open_request(state, id)))
    Inbox { catalog_version: state.catalog().version, requests: found, next: page.next }
  })
}

fn summons(state: State, team: Name, id: Str, asked: ChangeRequest) -> Summons? {
  review = try state.review(asked)
  needs_consent = review.awaits(team)
  if not review.teams_called_in().has(team) or (asked.team == team and not needs_consent) {
    return none
  }

  affected = review.impacts.filter(it => it.message.team == team and it.is_affected())
  Summons {
    id,
    title: asked.title,
    team: asked.team,
    needs_consent,
    answer: asked.answers.first_where(it => it.team == team).map(views.answer_view),
    delays: affected.map(views.delay_view),
  }
}

data Consent is Json { catalog_version: Size }

fn give_consent(caller: SignedIn<Text>, request: Request, id: Str, sent: Consent) -> Response {
  // The figures come from the version of the catalog that the team says it looked at.
  claim before impact.forecast(current, _) { current.version == sent.catalog_version }

  database.write(request, caller, (state, tx) => {
    team = access.team_of(state, tx.user_id)
    var asked = requests.open_request(state, id)
    current = requests.catalog_at(state, sent.catalog_version)
    impacts = impact.forecast(current, asked.changes) catch problem {
      return views.refusal("the request has no delays to consent to", [problem])
    }

    figures = consent.figures_for(team, impacts)
    asked.set_answer(Answer { team, given: access.stamp(tx), decision: :consent(figures) })
    state.requests.put(id, asked)
    http.json_of(200, views.request_view(state, id, asked, Review.of(impacts, state.terms(asked))))
  })
}

data Objection is Json { reason: Sentence }

// An objection takes back the team's consent. It needs no catalog version, so it's never too stale.
fn object(caller: SignedIn<Text>, request: Request, id: Str, sent: Objection) -> Response {
  database.write(request, caller, (state, tx) => {
    team = access.team_of(state, tx.user_id)
    var asked = requests.open_request(state, id)
    asked.set_answer(Answer { team, given: access.stamp(tx), decision: :objection(sent.reason) })
    state.requests.put(id, asked)
    http.json_of(200, views.request_view(state, id, asked, state.review(asked)))
  })
}
