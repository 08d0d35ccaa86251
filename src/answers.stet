// The routes by which a team sees the requests that affect it, and answers them.
import json { Json }
import server/http { Request, Response, SignedIn }
import server/store
import server/verbs { Verbs }
import ./access
import ./change_request { Answer, ChangeRequest, Sentence }
import ./consent
import ./impact
import ./lookups
import ./name { Name }
import ./paging { Paging }
import ./review { Review, Terms }
import ./state { State }
import ./views { AnswerView, DelayView }

pub fn add_routes(edit router: http.Router<Text>) {
  router.read("GET /inbox", show_inbox)
  router.write("POST /requests/:id/consent", give_consent)
  router.write("POST /requests/:id/objection", object)
}

// `answer` and `delays` are those of the team whose inbox it is.
data Summons {
  id: Text,
  title: Text,
  team: Text,
  needs_consent: Bool,
  answer: AnswerView?,
  delays: List<DelayView>,
}

data Inbox { catalog_version: Int, requests: List<Summons>, next: Text? }
Summons is Json { writes_null = true }
Inbox is Json { writes_null = true }

fn show_inbox(caller: SignedIn<Text>, request: Request, paging: Paging) -> Inbox {
  access.read_board(caller, request, state => inbox(state, caller.id, paging))
}

// Each request takes a calculation, so the limit is on those looked at, and not on those found.
fn open_ids(state: State, paging: Paging) -> store.Page<Text> {
  state.requests
    .all_with_key(it => it.status, "open")
    .page(paging.from, paging.limit, (id, _) => copy id)
}

fn inbox(state: State, member_id: Str, paging: Paging) -> Inbox {
  // Of the requests on this page, none that calls in the member's team is left out.
  claim if succeeds {
    state.seats.row(member_id) is some(:engineer(member))
      and every id in open_ids(state, paging).items {
        if state.requests.row(id) is some(asked) and is_due(state, member.team, asked) {
          any found in result.requests { found.id == id }
        }
      }
  }

  // Each has the team's figures at this version, which are those that a consent to it would save.
  claim if succeeds {
    result.catalog_version == state.catalog().version
      and state.seats.row(member_id) is some(:engineer(member))
      and every found in result.requests {
        state.requests.row(found.id) is some(asked)
          and has_figures(state, member.team, asked, found.delays)
      }
  }

  team = access.team_of(state, member_id)
  page = open_ids(state, paging)
  var found = List<Summons>()
  for id in page.items {
    if summons(state, team, id, lookups.open_request(state, id)) is some(due) { found.push(due) }
  }

  Inbox { catalog_version: state.catalog().version, requests: found, next: page.next }
}

// It's another team's request and would delay this one, or it's waiting for this team's consent.
spec fn is_due(state: State, team: Name, asked: ChangeRequest) -> Bool {
  asked.status is :open
    and ((asked.team != team and impact.calls_in(state.catalog(), asked.changes, team))
      or lacks_consent(state, team, asked))
}

spec fn lacks_consent(state: State, team: Name, asked: ChangeRequest) -> Bool {
  impact.forecast(state.catalog(), asked.changes) returns impacts and any effect in impacts {
    effect.message.team == team and consent.is_missing(effect, asked.answers, state.is_frozen())
  }
}

// The delays are those of the team's messages that are new, changed or slower, and no others.
spec fn has_figures(state: State, team: Name, asked: ChangeRequest, delays: [DelayView]) -> Bool {
  impact.forecast(state.catalog(), asked.changes) returns impacts
    and every effect in impacts {
      if effect.message.team == team and effect.is_affected() {
        any shown in delays { shown.is_of(effect) }
      }
    }
    and every shown in delays {
      any effect in impacts {
        effect.message.team == team and effect.is_affected() and shown.is_of(effect)
      }
    }
}

fn summons(state: State, team: Name, id: Str, asked: ChangeRequest) -> Summons? {
  claim if is_due(state, team, asked) { result is not none }
  claim if result is some(found) { found.needs_consent == lacks_consent(state, team, asked) }
  claim if result is some(found) {
    found.id == id and has_figures(state, team, asked, found.delays)
  }

  review = try state.review(asked)
  needs_consent = review.awaits(team)
  is_called_in = impact.teams_called_in(review.impacts).has(team)
  if not is_called_in or (asked.team == team and not needs_consent) { return none }

  affected = review.impacts.filter(it => it.message.team == team and it.is_affected())
  Summons {
    id,
    title: asked.title,
    team: asked.team,
    needs_consent,
    answer: asked.answers.first_where(it => it.team == team).map(views.answer_view),
    delays: affected.map(views.delay_view),
  }
}

data Consent is Json { catalog_version: Size }

fn give_consent(caller: SignedIn<Text>, request: Request, id: Str, sent: Consent) -> Response {
  // The figures come from the version of the catalog that the team says it looked at.
  claim before impact.forecast(current, _) { current.version == sent.catalog_version }

  access.write_as_engineer(caller, request, (state, tx, team) => {
    var asked = lookups.open_request(state, id)
    current = lookups.catalog_at(state, sent.catalog_version)
    impacts = impact.forecast(current, asked.changes) catch problem {
      return views.refusal("the request has no delays to consent to", [problem])
    }

    figures = consent.figures_for(team, impacts)
    asked.set_answer(Answer { team, given: access.stamp(tx), decision: :consent(figures) })
    state.requests.put(id, asked)
    review = Review.of(impacts, Terms(asked, state.is_frozen()))
    http.json_of(200, views.request_view(state, id, asked, review))
  })
}

data Objection is Json { reason: Sentence }

// An objection takes back the team's consent, and holds up the request if it's the team's own. It
// needs no catalog version, so it's never too stale.
fn object(caller: SignedIn<Text>, request: Request, id: Str, sent: Objection) -> Response {
  access.write_as_engineer(caller, request, (state, tx, team) => {
    var asked = lookups.open_request(state, id)
    asked.set_answer(Answer { team, given: access.stamp(tx), decision: :objection(sent.reason) })
    state.requests.put(id, asked)
    http.json_of(200, views.request_view(state, id, asked, state.review(asked)))
  })
}
