// How the catalog, requests and their reviews are shown to clients.
import format
import json { Json }
import server/http { Response }
import ./change { Change }
import ./change_request { Answer, ChangeRequest, Stamp, Status }
import ./history { DelayChange }
import ./impact { Impact }
import ./message { Message }
import ./name { Name }
import ./problem { Kind, Origin, Problem }
import ./review { Review }
import ./state { State }
import ./timing { Allowance }

pub data EntryView { message: format.Flat<Message>, delay_us: Int, margin_us: Int }
pub data CatalogView { version: Int, frozen: Stamp?, errors: Allowance?, messages: List<EntryView> }
pub CatalogView is Json { writes_null = true }

pub fn catalog_view(state: State) -> CatalogView {
  claim result.version == state.catalog().version and result.errors == state.catalog().errors
  claim result.messages.map(it => (it.message.value, it.delay_us))
    == state.catalog().entries.map(entry => (entry.message, Int(entry.delay)))

  current = state.catalog()
  messages = current.entries.map(entry => EntryView {
    message: format.Flat { value: entry.message },
    delay_us: entry.delay,
    margin_us: entry.message.deadline_us - entry.delay,
  })

  CatalogView { version: current.version, frozen: state.frozen, errors: current.errors, messages }
}

pub data ProblemView { problem: Kind, name: Name?, team: Name?, explanation: Text }
pub ProblemView is Json { writes_null = true }

fn problem_view(problem: Problem, origin: Origin) -> ProblemView {
  Problem { kind, name, team } = problem
  ProblemView { problem: kind, name, team, explanation: problem.explanation(origin) }
}

data Refusal is Json { error: Text, message: Text, problems: List<ProblemView> }

// A 409 in the shape of the server's other errors, with the problems added.
pub fn refusal(message: Str, problems: [Problem], origin: Origin = :filing) -> Response {
  shown = problems.map(it => problem_view(it, origin))
  http.json(409, json.encode(Refusal { error: "refused", message, problems: shown }))
}

pub data DelayView {
  name: Text,
  team: Text,
  is_safety: Bool,
  deadline_us: Int,
  delay_before_us: Int?,
  delay_us: Int,
  margin_us: Int,
}

pub DelayView is Json { writes_null = true }

fn DelayView.new(message: Message, before: Size?, after: Size) -> DelayView {
  DelayView {
    name: message.name,
    team: message.team,
    is_safety: message.is_safety,
    deadline_us: message.deadline_us,
    delay_before_us: before,
    delay_us: after,
    margin_us: message.deadline_us - after,
  }
}

pub spec fn DelayView.is_of(self, effect: Impact) -> Bool {
  @name == effect.message.name
    and @team == effect.message.team
    and @delay_before_us == effect.before.map(was => Int(was.delay))
    and @delay_us == effect.delay
    and @margin_us == effect.message.deadline_us - effect.delay
}

pub fn delay_view(effect: Impact) -> DelayView {
  claim result.is_of(effect)

  DelayView(effect.message, effect.before?.delay, effect.delay)
}

pub fn merged_delay_view(kept: DelayChange) -> DelayView {
  DelayView(kept.message, kept.before, kept.after)
}

pub data CalledIn { team: Text, needs_consent: Bool }
pub CalledIn is Json

pub data ReviewView {
  catalog_version: Int,
  is_approved: Bool,
  problems: List<ProblemView>,
  weakens_safety: List<Name>,
  weakens_errors: Bool,
  called_in: List<CalledIn>,
  delays: List<DelayView>,  // of the messages that are new or changed, or whose delay would change
}

pub ReviewView is Json

// Each message that's new, changed or slower is listed with its delay, and its team is called in.
spec fn ReviewView.shows(self, impacts: [Impact]) -> Bool {
  every effect in impacts {
    if effect.is_affected() {
      (any shown in @delays { shown.is_of(effect) })
        and any called in @called_in { called.team == effect.message.team }
    }
  }
    and every shown in @delays {
      any effect in impacts { shown.is_of(effect) }
    }
}

fn review_view(state: State, changes: [Change], review: Review) -> ReviewView {
  claim result.catalog_version == state.catalog().version and result.shows(review.impacts)

  ReviewView {
    catalog_version: state.catalog().version,
    is_approved: review.problems.is_empty(),
    problems: review.problems.map(it => problem_view(it, :filing)),
    weakens_safety: change.weakened(changes),
    weakens_errors: change.weakens_errors(changes),
    called_in: impact.teams_called_in(review.impacts)
      .map(team => CalledIn { team, needs_consent: review.awaits(team) }),
    delays: review.impacts.filter(it => it.before?.delay != it.delay).map(delay_view),
  }
}

pub data AcceptedView { name: Text, delay_us: Int }

// It has one of `consent` and `objection`.
pub data AnswerView {
  team: Text,
  given: Stamp,
  consent: List<AcceptedView>? = none,
  objection: Text? = none,
}

pub AnswerView is Json

pub fn answer_view(answer: Answer) -> AnswerView {
  Answer { team, given, decision } = answer
  match decision {
    :objection(reason) => AnswerView { team, given, objection: reason }
    :consent(figures) => {
      consent = figures.map(it => AcceptedView { name: it.message.name, delay_us: it.delay })
      AnswerView { team, given, consent }
    }
  }
}

// It has the first two fields or the last two, and any of them may be null.
pub data ChangeView {
  before: Message?? = none,
  after: Message?? = none,
  errors_before: Allowance?? = none,
  errors_after: Allowance?? = none,
}

pub ChangeView is Json

fn change_view(asked: Change) -> ChangeView {
  if asked.errors is some(errors) {
    ChangeView { errors_before: some(errors.before), errors_after: some(errors.after) }
  } else {
    ChangeView { before: some(asked.before), after: some(asked.after) }
  }
}

pub data RequestView {
  id: Text,
  title: Text,
  team: Text,
  filed: Stamp,
  status: Status,
  changes: List<ChangeView>,
  answers: List<AnswerView>,
  review: ReviewView?,
}

pub RequestView is Json { writes_null = true }

pub fn request_view(state: State, id: Str, asked: ChangeRequest, review: Review?) -> RequestView {
  // Callers pass the review so that it's only calculated once, and it has to be this request's.
  proved require if asked.status is :open {
    review is some(given)
      and if impact.forecast(state.catalog(), asked.changes) returns impacts {
        given.impacts == impacts
      }
  }

  claim if asked.status is :open
      and impact.forecast(state.catalog(), asked.changes) returns impacts {
    result.review is some(shown)
      and shown.catalog_version == state.catalog().version
      and shown.shows(impacts)
  }

  ChangeRequest { title, team, filed, status, changes, answers } = asked
  RequestView {
    id,
    title,
    team,
    filed,
    status,
    changes: changes.map(change_view),
    answers: answers.map(answer_view),
    review: review.map(it => review_view(state, changes, it)),
  }
}
