// Whether some changes are fit to merge. A review is never stored, since each merge can change it.
import ./catalog { Catalog }
import ./change { Change }
import ./impact { Impact }
import ./problem { Problem }

// There are no impacts if the changes don't apply, or if some delay has no bound.
pub data Review { impacts: List<Impact>, problems: List<Problem> }

pub fn Review.new(current: Catalog, changes: [Change]) -> Review {
  claim if result.problems.is_empty() { impact.is_forecast(current, changes, result.impacts) }
  claim if result.problems.is_empty() {
    every effect in result.impacts { deadline_problem(effect) is none }
  }

  impacts = impact.forecast(current, changes) catch problem {
    return Review { impacts: [], problems: [problem] }
  }

  Review.of(impacts)
}

pub fn Review.of(impacts: [Impact]) -> Review {
  Review { impacts, problems: impacts.filter_map(deadline_problem) }
}

// A message that's already late is no fault of changes that leave it no worse.
fn deadline_problem(effect: Impact) -> Problem? {
  if not effect.is_late() { return none }
  if effect.message.is_safety { return Problem(:unsafe, effect.message) }
  if effect.is_affected() { Problem(:late, effect.message) } else { none }
}
