// Decides whether some requests may be merged, and works out the catalog that results.
//
// A plan is judged in four steps, and the first that finds a problem refuses it.
//
//   Step                                  Calculates delays          Reads the answers
//   1. Each request passes by itself.     once for each request      yes
//   2. They all pass together.            once                       yes
//   3. Each delayed team was called in.   up to once for each team   no
//   4. The next catalog is built.         no                         yes
//
// `calculate` does all of the calculating, which may take many seconds, and returns it as
// Forecasts. Those don't depend on the answers, so if one arrives, `reread` only repeats the
// reading. Either is followed by `conclude`, which calculates nothing.
import ./admissible { are_approved, is_sound }
import ./basis { Basis }
import ./catalog { Catalog, Entry }
import ./change
import ./change_request { Answer }
import ./consent
import ./forecasts { Forecasts }
import ./impact { Impact }
import ./message { Message }
import ./problem { Problem }
import ./review { Review, Terms }
import ./timing

pub type Verdict =
  | admitted(Catalog)
  | not_approved(at: Size, problems: List<Problem>)  // the request at this position, by itself
  | incompatible(List<Problem>)                      // Each is approved, but not all together.

// A verdict, and what it was reached on. It has no forecasts if step 1 or 2 refused the plan.
pub type Judgment {
  pub readonly basis: Basis,
  pub readonly verdict: Verdict,
  forecasts: Forecasts?,
}
  claim if @verdict is :admitted(next) { is_sound(@basis, next) and are_approved(@basis) }
  claim if @verdict is :admitted(_) { @forecasts is not none }
  claim if calculate(@basis) returns found { @forecasts == found }
  claim if @forecasts is some(kept) {
    kept.proposal == @basis.proposal()
      and passes(@basis, kept)
      and @verdict == conclude(@basis, kept, joint_terms(@basis, kept.alone))
  }

pub fn Judgment.new(take basis: Basis) -> Judgment {
  claim result.basis == old basis

  found = calculate(basis) catch refusal {
    return Judgment { basis, verdict: refusal, forecasts: none }
  }

  verdict = conclude(basis, found, joint_terms(basis, found.alone))
  Judgment { basis, verdict, forecasts: found }
}

// The verdict on a later basis. If that has the same catalog and changes, the forecasts still hold.
pub fn Judgment.verdict_on(self, later: Basis) -> Verdict {
  claim if result is :admitted(next) { is_sound(later, next) and are_approved(later) }
  claim if Judgment(later) returns fresh and fresh.verdict is :admitted(_) {
    result == fresh.verdict
  }

  claim if @verdict is :admitted(_) and @basis.proposal() == later.proposal() {
    timing.worst_delays never called
  }

  if later == @basis { return @verdict }
  if @forecasts is some(kept) and kept.proposal == later.proposal() {
    // To calculate them afresh would only make these same forecasts again.
    prove if calculate(later) returns fresh { kept == fresh }
    return reread(later, kept)
  }

  Judgment(later).verdict
}

// Takes steps 1 and 2, and calculates for step 3. To spare the rest of the calculations, it fails
// with the verdict as soon as the plan is refused.
fn calculate(basis: Basis) -> Forecasts fails Verdict {
  claim if succeeds {
    result.proposal == basis.proposal() and passes(basis, result)
  }

  claim if fails refusal { refusal is not :admitted(_) }

  proposal = basis.proposal()
  var alone = List<List<Impact>>()
  for at, request in basis.requests {
    invariant alone.size == at and proposal.begins_with(alone)
    invariant every done in basis.requests[..at] { admissible.is_approved(basis, done) }

    review = Review(basis.current, request.changes, Terms(request, basis.is_frozen, basis.waived))
    if not review.problems.is_empty() { fail Verdict.not_approved(at, review.problems) }
    alone.push(review.impacts)
  }

  together = Review(basis.current, proposal.changes(), joint_terms(basis, alone))
  if not together.problems.is_empty() { fail Verdict.incompatible(together.problems) }
  Forecasts(proposal, alone, together.impacts)
}

// Judges the plan by its answers as they are now, and by delays that were calculated earlier.
fn reread(basis: Basis, kept: Forecasts) -> Verdict {
  proved require kept.proposal == basis.proposal()
  claim if passes(basis, kept) {
    result == conclude(basis, kept, joint_terms(basis, kept.alone))
  } else {
    result is not :admitted(_)
  }

  for at, request in basis.requests {
    invariant every done in basis.requests[..at] { admissible.is_approved(basis, done) }

    terms = Terms(request, basis.is_frozen, basis.waived)
    review = Review.of(kept.alone[at], terms)
    prove review == Review(basis.current, request.changes, terms)
    if not review.problems.is_empty() { return :not_approved(at, review.problems) }
  }

  terms = joint_terms(basis, kept.alone)
  together = Review.of(kept.together, terms)
  if not together.problems.is_empty() { return :incompatible(together.problems) }
  conclude(basis, kept, terms)
}

// The plan passes steps 1 and 2.
spec fn passes(basis: Basis, found: Forecasts) -> Bool {
  are_approved(basis)
    and joint_terms(basis, found.alone) returns _
    and joint_terms(basis, found.alone).are_met_by(found.together)
}

// What the requests are judged by together. Each brings just the consents that it needs by itself.
fn joint_terms(basis: Basis, alone: [List<Impact>]) -> Terms {
  proved require alone.size == basis.requests.size and basis.proposal().begins_with(alone)
  claim result.is_frozen == basis.is_frozen and result.waived == basis.waived
  claim every message: Message, delay: Int {
    if consent.has_accepted(result.answers, message, basis.current.delay_of(message), delay) {
      consent.has_agreed(basis.current, basis.requests, message, delay)
    }
  }

  var answers = List<Answer>()
  for at, request in basis.requests {
    answers.append(consent.still_needed(request.answers, alone[at]))
  }

  Terms { answers, objected_by: none, is_frozen: basis.is_frozen, waived: basis.waived }
}

// Takes steps 3 and 4, for a plan that has passed the first two on these terms.
fn conclude(basis: Basis, found: Forecasts, terms: Terms) -> Verdict {
  proved require found.proposal == basis.proposal() and passes(basis, found)
  proved require terms == joint_terms(basis, found.alone)
  claim if result is :admitted(next) { is_sound(basis, next) }

  if not found.not_called_in.is_empty() { return :incompatible(found.not_called_in) }

  entries = found.together.map(it => entry_for(it, terms.answers))
  prove entries.map(it => it.message.stream()) == found.together.map(it => it.message.stream())
  errors = change.apply_to_allowance(basis.current.errors, found.proposal.changes()) catch _ {
    panic("the joint review found that the changes apply")
  }

  next = basis.current.followed_by(entries, errors)
  prove admissible.messages_in(next) == found.together.map(it => it.message)
  prove next.is_calculated()
  prove every effect in found.together {
    basis.waived.has(effect.message.name)
      or consent.is_respected(
        basis.current, basis.requests, effect.message, effect.delay, basis.is_frozen,
      )
  }

  prove admissible.keeps_margins(basis, next)
  prove admissible.keeps_deadlines(basis, next)
  prove is_sound(basis, next) by { admissible.needs_two_to_weaken(basis, next) }
  :admitted(next)
}

fn entry_for(effect: Impact, answers: [Answer]) -> Entry {
  agreed_delay = consent.agreed_delay(effect, answers).map(agreed => min(agreed, effect.delay))
  Entry { message: effect.message, delay: effect.delay, agreed_delay }
}
