// Whether some changes are fit to merge. A review is never stored, since each merge can change it.
import ./catalog { Catalog }
import ./change { Change }
import ./change_request { Answer, ChangeRequest }
import ./consent
import ./impact { Impact }
import ./name { Name }
import ./problem { Problem }

// There are no impacts if the changes don't apply, or if some delay has no bound.
pub data Review { impacts: List<Impact>, problems: List<Problem> }

// What the changes are judged by.
pub data Terms {
  answers: List<Answer>,
  objected_by: Name?,  // the request's own team, if that objects
  is_frozen: Bool,
  waived: List<Name>,  // the messages that an architect's override names
}

pub fn Terms.new(request: ChangeRequest, is_frozen: Bool, waived: [Name] = []) -> Terms {
  claim result.answers == request.answers and result.objected_by == request.objected_by()
  claim result.is_frozen == is_frozen and result.waived == waived

  Terms { answers: request.answers, objected_by: request.objected_by(), is_frozen, waived }
}

pub spec fn Terms.are_met_by(self, impacts: [Impact]) -> Bool {
  @objected_by is none and every effect in impacts {
    deadline_problem(effect, self) is none and consent_problem(effect, self) is none
  }
}

pub fn Review.new(current: Catalog, changes: [Change], terms: Terms) -> Review {
  claim if impact.forecast(current, changes) returns impacts {
    result.impacts == impacts
  } else {
    result.impacts.is_empty() and not result.problems.is_empty()
  }

  claim if result.problems.is_empty() { impact.is_forecast(current, changes, result.impacts) }
  claim if result.problems.is_empty() { terms.are_met_by(result.impacts) }

  // A message that's a safety message now is reported if it would be late, whatever its new mark.
  claim every effect in result.impacts {
    if current.has_safety(effect.message.name) and effect.delay > effect.message.deadline_us {
      any found in result.problems { found.kind is :unsafe and found.name == effect.message.name }
    }
  }

  impacts = impact.forecast(current, changes) catch problem {
    return Review { impacts: [], problems: [problem] }
  }

  Review.of(impacts, terms)
}

pub fn Review.of(impacts: [Impact], terms: Terms) -> Review {
  missed_deadlines = impacts.filter_map(effect => deadline_problem(effect, terms))
  missing_consents = impacts.filter_map(effect => consent_problem(effect, terms))
  var problems = missed_deadlines + missing_consents
  if terms.objected_by is some(team) {
    problems.push(Problem { kind: :objected, name: none, team })
  }

  Review { impacts, problems }
}

fn deadline_problem(effect: Impact, terms: Terms) -> Problem? {
  if not effect.is_late() { return none }
  if effect.message.is_safety or effect.was_safety { return Problem(:unsafe, effect.message) }

  // A message that's already late is no fault of changes that leave it no worse.
  if not effect.is_affected() or terms.waived.has(effect.message.name) { return none }
  Problem(:late, effect.message)
}

fn consent_problem(effect: Impact, terms: Terms) -> Problem? {
  if not consent.is_missing(effect, terms.answers, terms.is_frozen) { return none }
  if terms.waived.has(effect.message.name) { return none }
  Problem(:needs_consent, effect.message)
}

pub fn Review.awaits(self, team: Name) -> Bool {
  @problems.any(problem => problem.kind is :needs_consent and problem.team == team)
}
