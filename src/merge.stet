// Decides whether some requests may be merged, and works out the catalog that results.
import ./catalog { Catalog, Entry }
import ./change { Change }
import ./change_request { Answer, ChangeRequest }
import ./consent
import ./impact { Impact }
import ./problem { Problem }
import ./review { Review, Terms }
import ./seat { Name }

// Everything that a verdict depends on.
pub data Basis {
  current: Catalog,
  requests: List<ChangeRequest>,
  is_frozen: Bool,
  waived: List<Name> = [],
}

pub fn Basis.changes(self) -> List<Change> {
  claim every request in @requests {
    every asked in request.changes { result.has(asked) }
  }

  claim every asked in result {
    any request in @requests { request.changes.has(asked) }
  }

  @requests.flat_map(request => request.changes)
}

pub fn Basis.answers(self) -> List<Answer> {
  claim every answer in result {
    any request in @requests { request.answers.has(answer) }
  }

  @requests.flat_map(request => request.answers)
}

fn Basis.terms(self, answers: [Answer]) -> Terms {
  Terms { answers, is_frozen: @is_frozen, waived: @waived }
}

pub type Verdict =
  | admitted(Catalog)
  | not_approved(at: Size, problems: List<Problem>)  // the request at this position, by itself
  | incompatible(List<Problem>)                      // Each is approved, but not all together.

pub fn judge(basis: Basis) -> Verdict {
  // Catalog's own claims say that no safety message is late. These are about the step to it.
  claim if result is :admitted(next) {
    next.version == basis.current.version + 1
      and change.is_applied(basis.current.messages(), basis.changes(), next.messages())
  }

  // Without an override that names it, no message loses more margin than its team has allowed.
  claim if result is :admitted(next) {
    every entry in next.entries {
      basis.waived.has(entry.message.name)
        or consent.is_respected(
          basis.current,
          basis.answers(),
          entry.message,
          entry.delay,
          basis.is_frozen,
        )
    }
  }

  // Without an override that names it, no message becomes late, or later.
  claim if result is :admitted(next) {
    every entry in next.entries {
      entry.delay <= entry.message.deadline_us
        or basis.waived.has(entry.message.name)
        or any was in basis.current.entries {
          was.message == entry.message and entry.delay <= was.delay
        }
    }
  }

  // No merge moves the point that losses are counted from past what the team has agreed to.
  claim if result is :admitted(next) {
    every entry in next.entries {
      if entry.agreed_delay is some(agreed) {
        consent.has_agreed(basis.current, basis.answers(), entry.message, agreed)
      }
    }
  }

  for at, request in basis.requests {
    alone = Review(basis.current, request.changes, basis.terms(request.answers))
    if not alone.problems.is_empty() { return :not_approved(at, alone.problems) }
  }

  answers = basis.answers()
  together = Review(basis.current, basis.changes(), basis.terms(answers))
  if not together.problems.is_empty() { return :incompatible(together.problems) }
  :admitted(basis.current.followed_by(together.impacts.map(it => entry_for(it, answers))))
}

fn entry_for(effect: Impact, answers: [Answer]) -> Entry {
  agreed_delay = consent.agreed_delay(effect, answers).map(agreed => min(agreed, effect.delay))
  Entry { message: effect.message, delay: effect.delay, agreed_delay }
}
