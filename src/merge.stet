// Decides whether some requests may be merged, and works out the catalog that results.
import ./catalog { Catalog, Entry }
import ./change { Change }
import ./change_request { Answer, ChangeRequest }
import ./consent
import ./forecasts { Forecasts, Proposal, Workings }
import ./impact { Impact }
import ./message { Message }
import ./name { Name }
import ./problem { Problem }
import ./review { Review, Terms }
import ./timing

// Everything that a verdict depends on.
pub data Basis {
  current: Catalog,
  requests: List<ChangeRequest>,
  is_frozen: Bool,
  waived: List<Name> = [],
}

pub fn Basis.proposal(self) -> Proposal {
  claim result.current == @current and result.requests == @requests.map(it => it.changes)
  claim forecasts.changes_in(result.requests) == changes_in(@requests)

  Proposal { current: @current, requests: @requests.map(it => it.changes) }
}

// Whether a second architect has to sign off the plan. No override waives that.
pub fn Basis.needs_sign_off(self) -> Bool {
  @is_frozen or @requests.any(request => {
    not change.weakened(request.changes).is_empty() or change.weakens_errors(request.changes)
  })
}

pub type Verdict =
  | admitted(Catalog)
  | not_approved(at: Size, problems: List<Problem>)  // the request at this position, by itself
  | incompatible(List<Problem>)                      // Each is approved, but not all together.

// A verdict, and what it was reached on. Only `judge` can have made it.
pub type Judgment { pub readonly basis: Basis, pub readonly verdict: Verdict, workings: Workings? }
  claim (@verdict, @workings) == judge(@basis)
  claim if @verdict is :admitted(next) { is_sound(@basis, next) and @workings is not none }
  claim if @workings is some(worked) { worked.forecasts.proposal == @basis.proposal() }

pub fn Judgment.new(take basis: Basis) -> Judgment {
  claim result.basis == old basis

  (verdict, workings) = judge(basis)
  Judgment { basis, verdict, workings }
}

// The verdict on a later basis. If that has the same catalog and changes, the workings still apply.
pub fn Judgment.verdict_on(self, later: Basis) -> Verdict {
  claim if result is :admitted(next) { is_sound(later, next) }
  claim if judge(later) returns (fresh, _) and fresh is :admitted(_) { result == fresh }
  claim if @verdict is :admitted(_) and @basis.proposal() == later.proposal() {
    timing.worst_delays never called
  }

  if later == @basis { return @verdict }
  if @workings is some(worked) and worked.forecasts.proposal == later.proposal() {
    // To judge it afresh would only make these same workings again.
    prove if judge(later) returns (_, some(fresh)) { worked == fresh }
    return review_plan(later, worked.forecasts).unless(worked.unseen)
  }

  judge(later).0
}

spec fn is_sound(basis: Basis, next: Catalog) -> Bool {
  is_admissible(basis, next)
    and (basis.needs_sign_off()
      or (next.keeps_safety_of(basis.current) and next.keeps_allowance_of(basis.current)))
}

// A plan that one architect may merge alone leaves every safety message as well protected as it
// was, and the allowance for errors as strict.
proof fn needs_two_to_weaken(basis: Basis, next: Catalog) {
  require is_admissible(basis, next)
  claim basis.needs_sign_off() or next.keeps_safety_of(basis.current)
  claim basis.needs_sign_off() or next.keeps_allowance_of(basis.current)

  if basis.needs_sign_off() { return }
  spec changes = changes_in(basis.requests)
  prove every asked in changes {
    if asked.before is some(before) and before.is_safety {
      any other in changes { other.after is some(after) and after.is_as_strict_as(before) }
    }
  }

  prove every was in messages_in(basis.current) {
    if was.is_safety {
      any now in messages_in(next) { now.is_as_strict_as(was) }
    }
  }
}

// If the very next merge makes the opposite changes, the messages and the allowance are as they
// were. So are the delays, if they were calculated, as those of every admissible catalog are.
pub proof fn undo_restores(made: Basis, undoing: Basis, restored: Catalog) {
  require is_admissible(made, undoing.current), is_admissible(undoing, restored)
  require change.are_opposite(changes_in(made.requests), changes_in(undoing.requests))
  claim messages_in(restored) == messages_in(made.current)
  claim restored.errors == made.current.errors
  claim if made.current.is_calculated() or made.current == Catalog.empty() {
    restored.entries.map(entry => entry.delay) == made.current.entries.map(entry => entry.delay)
  }

  change.opposite_restores_messages(
    messages_in(made.current),
    changes_in(made.requests),
    messages_in(undoing.current),
    changes_in(undoing.requests),
    messages_in(restored),
  )
}

// Catalog's own claims say that no safety message is late. This is about the step to it.
pub spec fn is_admissible(basis: Basis, next: Catalog) -> Bool {
  next.version == basis.current.version + 1
    and change.is_applied(messages_in(basis.current), changes_in(basis.requests), messages_in(next))
    and change.is_allowance_applied(basis.current.errors, changes_in(basis.requests), next.errors)
    and catalog.is_timed(next.entries, next.errors)
    and next.is_calculated()
    and every request in basis.requests { request.objected_by() is none }
    and keeps_safety_in_time(basis.current, next)
    and calls_in_the_delayed(basis, next)
    and keeps_margins(basis, next)
    and keeps_deadlines(basis, next)
    and keeps_agreements(basis, next)
}

// Whatever the override, what was a safety message before the merge is in time after it.
spec fn keeps_safety_in_time(current: Catalog, next: Catalog) -> Bool {
  every entry in next.entries {
    if current.has_safety(entry.message.name) { entry.delay <= entry.message.deadline_us }
  }
}

// Whatever the override, a message gets slower only by what its team has been called in about. It
// goes by name, so that a message is covered even if its own team changes it in the same merge.
spec fn calls_in_the_delayed(basis: Basis, next: Catalog) -> Bool {
  every entry in next.entries {
    every was in basis.current.entries {
      if was.message.name == entry.message.name and entry.delay > was.delay {
        basis.proposal().is_announced(entry.message, entry.delay)
      }
    }
  }
}

// Without an override that names it, no message loses more margin than its team has allowed.
spec fn keeps_margins(basis: Basis, next: Catalog) -> Bool {
  every entry in next.entries {
    basis.waived.has(entry.message.name)
      or consent.is_respected(
        basis.current, basis.requests, entry.message, entry.delay, basis.is_frozen,
      )
  }
}

// Without an override that names it, no message becomes late, or later.
spec fn keeps_deadlines(basis: Basis, next: Catalog) -> Bool {
  every entry in next.entries {
    entry.delay <= entry.message.deadline_us
      or basis.waived.has(entry.message.name)
      or is_no_slower(basis.current, entry)
  }
}

// No merge moves the point that losses are counted from past what the team has agreed to, or
// past the message's delay.
spec fn keeps_agreements(basis: Basis, next: Catalog) -> Bool {
  every entry in next.entries {
    if entry.agreed_delay is some(agreed) {
      agreed <= entry.delay
        and consent.has_agreed(basis.current, basis.requests, entry.message, agreed)
    }
  }
}

spec fn is_no_slower(current: Catalog, entry: Entry) -> Bool {
  any was in current.entries { was.message == entry.message and entry.delay <= was.delay }
}

spec fn messages_in(listed: Catalog) -> [Message] { listed.entries.map(entry => entry.message) }
spec fn changes_in(requests: [ChangeRequest]) -> [Change] { requests.flat_map(it => it.changes) }

// This stops calculating as soon as the plan is refused, and so may have no workings to return.
pub fn judge(basis: Basis) -> (Verdict, Workings?) {
  claim if result.0 is :admitted(next) { is_sound(basis, next) and result.1 is not none }
  claim if result.1 is some(worked) {
    worked.forecasts.proposal == basis.proposal()
      and result.0 == review_plan(basis, worked.forecasts).unless(worked.unseen)
  }

  proposal = basis.proposal()
  var alone = List<List<Impact>>()
  for at, request in basis.requests {
    invariant alone.size == at and proposal.begins_with(alone)

    review = Review(basis.current, request.changes, Terms(request, basis.is_frozen, basis.waived))
    if not review.problems.is_empty() { return (:not_approved(at, review.problems), none) }
    alone.push(review.impacts)
  }

  expected = Forecasts(proposal, alone) catch problem { return (:incompatible([problem]), none) }
  verdict = review_plan(basis, expected)
  if verdict is not :admitted(_) { return (verdict, none) }

  workings = Workings(expected)
  (verdict.unless(workings.unseen), workings)
}

fn Verdict.unless(take self, unseen: [Problem]) -> Verdict {
  if self is :admitted(_) and not unseen.is_empty() { :incompatible(unseen) } else { self }
}

// The verdict, provided that every delayed team was called in.
fn review_plan(basis: Basis, expected: Forecasts) -> Verdict {
  proved require expected.proposal == basis.proposal()
  claim if result is :admitted(next) and expected.are_announced() { is_sound(basis, next) }

  // No request rides along on another's consents, or on the room that another makes.
  claim if result is :admitted(_) {
    every request in basis.requests {
      Review(basis.current, request.changes, Terms(request, basis.is_frozen, basis.waived)).problems
        .is_empty()
    }
  }

  var consents = List<Answer>()
  for at, request in basis.requests {
    invariant every done in basis.requests[..at] {
      Review(basis.current, done.changes, Terms(done, basis.is_frozen, basis.waived)).problems
        .is_empty()
    }

    invariant every message: Message, delay: Int {
      if consent.has_accepted(consents, message, basis.current.delay_of(message), delay) {
        consent.has_agreed(basis.current, basis.requests, message, delay)
      }
    }

    alone = Review.of(expected.alone[at], Terms(request, basis.is_frozen, basis.waived))
    prove alone
      == Review(basis.current, request.changes, Terms(request, basis.is_frozen, basis.waived))
    if not alone.problems.is_empty() { return :not_approved(at, alone.problems) }
    consents.append(consent.still_needed(request.answers, alone.impacts))
  }

  terms = Terms {
    answers: consents,
    objected_by: none,
    is_frozen: basis.is_frozen,
    waived: basis.waived,
  }

  together = Review.of(expected.together, terms)
  if not together.problems.is_empty() { return :incompatible(together.problems) }

  entries = together.impacts.map(it => entry_for(it, consents))
  prove entries.map(it => it.message.stream()) == together.impacts.map(it => it.message.stream())
  errors = change.apply_to_allowance(basis.current.errors, expected.proposal.changes()) catch _ {
    panic("the joint review found that the changes apply")
  }

  next = basis.current.followed_by(entries, errors)
  prove messages_in(next) == together.impacts.map(it => it.message)
  prove next.is_calculated()
  prove every effect in together.impacts {
    basis.waived.has(effect.message.name)
      or consent.is_respected(
        basis.current, basis.requests, effect.message, effect.delay, basis.is_frozen,
      )
  }

  prove keeps_margins(basis, next)
  prove keeps_deadlines(basis, next)
  prove if expected.are_announced() { is_sound(basis, next) } by {
    needs_two_to_weaken(basis, next)
  }

  :admitted(next)
}

fn entry_for(effect: Impact, answers: [Answer]) -> Entry {
  agreed_delay = consent.agreed_delay(effect, answers).map(agreed => min(agreed, effect.delay))
  Entry { message: effect.message, delay: effect.delay, agreed_delay }
}
