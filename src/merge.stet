// Decides whether some requests may be merged, and works out the catalog that results.
import ./admissible { is_sound }
import ./basis { Basis }
import ./catalog { Catalog, Entry }
import ./change
import ./change_request { Answer }
import ./consent
import ./forecasts { Forecasts, Workings }
import ./impact { Impact }
import ./message { Message }
import ./problem { Problem }
import ./review { Review, Terms }
import ./timing

pub type Verdict =
  | admitted(Catalog)
  | not_approved(at: Size, problems: List<Problem>)  // the request at this position, by itself
  | incompatible(List<Problem>)                      // Each is approved, but not all together.

// A verdict, and what it was reached on. Only `judge` can have made it.
pub type Judgment { pub readonly basis: Basis, pub readonly verdict: Verdict, workings: Workings? }
  claim (@verdict, @workings) == judge(@basis)
  claim if @verdict is :admitted(next) { is_sound(@basis, next) and @workings is not none }
  claim if @workings is some(worked) { worked.forecasts.proposal == @basis.proposal() }

pub fn Judgment.new(take basis: Basis) -> Judgment {
  claim result.basis == old basis

  (verdict, workings) = judge(basis)
  Judgment { basis, verdict, workings }
}

// The verdict on a later basis. If that has the same catalog and changes, the workings still apply.
pub fn Judgment.verdict_on(self, later: Basis) -> Verdict {
  claim if result is :admitted(next) { is_sound(later, next) }
  claim if judge(later) returns (fresh, _) and fresh is :admitted(_) { result == fresh }
  claim if @verdict is :admitted(_) and @basis.proposal() == later.proposal() {
    timing.worst_delays never called
  }

  if later == @basis { return @verdict }
  if @workings is some(worked) and worked.forecasts.proposal == later.proposal() {
    // To judge it afresh would only make these same workings again.
    prove if judge(later) returns (_, some(fresh)) { worked == fresh }
    return review_plan(later, worked.forecasts).unless(worked.unseen)
  }

  judge(later).0
}

// This stops calculating as soon as the plan is refused, and so may have no workings to return.
pub fn judge(basis: Basis) -> (Verdict, Workings?) {
  claim if result.0 is :admitted(next) { is_sound(basis, next) and result.1 is not none }
  claim if result.1 is some(worked) {
    worked.forecasts.proposal == basis.proposal()
      and result.0 == review_plan(basis, worked.forecasts).unless(worked.unseen)
  }

  proposal = basis.proposal()
  var alone = List<List<Impact>>()
  for at, request in basis.requests {
    invariant alone.size == at and proposal.begins_with(alone)

    review = Review(basis.current, request.changes, Terms(request, basis.is_frozen, basis.waived))
    if not review.problems.is_empty() { return (:not_approved(at, review.problems), none) }
    alone.push(review.impacts)
  }

  expected = Forecasts(proposal, alone) catch problem { return (:incompatible([problem]), none) }
  verdict = review_plan(basis, expected)
  if verdict is not :admitted(_) { return (verdict, none) }

  workings = Workings(expected)
  (verdict.unless(workings.unseen), workings)
}

fn Verdict.unless(take self, unseen: [Problem]) -> Verdict {
  if self is :admitted(_) and not unseen.is_empty() { :incompatible(unseen) } else { self }
}

// The verdict, provided that every delayed team was called in.
fn review_plan(basis: Basis, expected: Forecasts) -> Verdict {
  proved require expected.proposal == basis.proposal()
  claim if result is :admitted(next) and expected.are_announced() { is_sound(basis, next) }

  // No request rides along on another's consents, or on the room that another makes.
  claim if result is :admitted(_) {
    every request in basis.requests {
      Review(basis.current, request.changes, Terms(request, basis.is_frozen, basis.waived)).problems
        .is_empty()
    }
  }

  var consents = List<Answer>()
  for at, request in basis.requests {
    invariant every done in basis.requests[..at] {
      Review(basis.current, done.changes, Terms(done, basis.is_frozen, basis.waived)).problems
        .is_empty()
    }

    invariant every message: Message, delay: Int {
      if consent.has_accepted(consents, message, basis.current.delay_of(message), delay) {
        consent.has_agreed(basis.current, basis.requests, message, delay)
      }
    }

    alone = Review.of(expected.alone[at], Terms(request, basis.is_frozen, basis.waived))
    prove alone
      == Review(basis.current, request.changes, Terms(request, basis.is_frozen, basis.waived))
    if not alone.problems.is_empty() { return :not_approved(at, alone.problems) }
    consents.append(consent.still_needed(request.answers, alone.impacts))
  }

  terms = Terms {
    answers: consents,
    objected_by: none,
    is_frozen: basis.is_frozen,
    waived: basis.waived,
  }

  together = Review.of(expected.together, terms)
  if not together.problems.is_empty() { return :incompatible(together.problems) }

  entries = together.impacts.map(it => entry_for(it, consents))
  prove entries.map(it => it.message.stream()) == together.impacts.map(it => it.message.stream())
  errors = change.apply_to_allowance(basis.current.errors, expected.proposal.changes()) catch _ {
    panic("the joint review found that the changes apply")
  }

  next = basis.current.followed_by(entries, errors)
  prove admissible.messages_in(next) == together.impacts.map(it => it.message)
  prove next.is_calculated()
  prove every effect in together.impacts {
    basis.waived.has(effect.message.name)
      or consent.is_respected(
        basis.current, basis.requests, effect.message, effect.delay, basis.is_frozen,
      )
  }

  prove admissible.keeps_margins(basis, next)
  prove admissible.keeps_deadlines(basis, next)
  prove if expected.are_announced() { is_sound(basis, next) } by {
    admissible.needs_two_to_weaken(basis, next)
  }

  :admitted(next)
}

fn entry_for(effect: Impact, answers: [Answer]) -> Entry {
  agreed_delay = consent.agreed_delay(effect, answers).map(agreed => min(agreed, effect.delay))
  Entry { message: effect.message, delay: effect.delay, agreed_delay }
}
