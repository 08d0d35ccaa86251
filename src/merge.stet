// Decides whether some requests may be merged, and works out the catalog that results.
import ./catalog { Catalog, Entry }
import ./change { Change }
import ./change_request { Answer, ChangeRequest }
import ./consent
import ./impact { Impact }
import ./message { Message }
import ./problem { Problem }
import ./review { Review, Terms }
import ./seat { Name }

// Everything that a verdict depends on.
pub data Basis {
  current: Catalog,
  requests: List<ChangeRequest>,
  is_frozen: Bool,
  waived: List<Name> = [],
}

pub fn Basis.changes(self) -> List<Change> {
  claim every request in @requests {
    every asked in request.changes { result.has(asked) }
  }

  claim every asked in result {
    any request in @requests { request.changes.has(asked) }
  }

  @requests.flat_map(request => request.changes)
}

// Whether a second architect has to sign off the plan. No override waives that.
pub fn Basis.needs_sign_off(self) -> Bool {
  @is_frozen or @requests.any(request => {
    not change.weakened(request.changes).is_empty() or change.weakens_errors(request.changes)
  })
}

fn Basis.terms(self, answers: [Answer], vetoed_by: Name?) -> Terms {
  claim result.answers == answers and result.is_frozen == @is_frozen and result.waived == @waived
  claim result.vetoed_by == vetoed_by

  Terms { answers, vetoed_by, is_frozen: @is_frozen, waived: @waived }
}

pub type Verdict =
  | admitted(Catalog)
  | not_approved(at: Size, problems: List<Problem>)  // the request at this position, by itself
  | incompatible(List<Problem>)                      // Each is approved, but not all together.

// A verdict, and what it was reached on. Only `judge` can have made it.
pub type Judgment { pub readonly basis: Basis, pub readonly verdict: Verdict }
  claim @verdict == judge(@basis)
  claim if @verdict is :admitted(next) { is_admissible(@basis, next) }
  claim if @verdict is :admitted(next) {
    @basis.needs_sign_off()
      or (next.keeps_safety_of(@basis.current) and next.keeps_allowance_of(@basis.current))
  }

pub fn Judgment.new(take basis: Basis) -> Judgment {
  claim result.basis == old basis

  verdict = judge(basis)
  if verdict is :admitted(next) {
    proof needs_two_to_weaken(basis, next)
  }

  Judgment { basis, verdict }
}

// A plan that one architect may merge alone leaves every safety message as well protected as it
// was, and the allowance for errors as strict.
proof fn needs_two_to_weaken(basis: Basis, next: Catalog) {
  require is_admissible(basis, next)
  claim basis.needs_sign_off() or next.keeps_safety_of(basis.current)
  claim basis.needs_sign_off() or next.keeps_allowance_of(basis.current)

  if basis.needs_sign_off() { return }
  spec changes = changes_in(basis.requests)
  prove every asked in changes {
    if asked.before is some(before) and before.is_safety {
      any other in changes { other.after is some(after) and after.is_as_strict_as(before) }
    }
  }

  prove every was in messages_in(basis.current) {
    if was.is_safety {
      any now in messages_in(next) { now.is_as_strict_as(was) }
    }
  }
}

// If the very next merge makes the opposite changes, the messages and the allowance are as they
// were. So are the delays, if they were calculated, as those of every admissible catalog are.
pub proof fn undo_restores(made: Basis, undoing: Basis, restored: Catalog) {
  require is_admissible(made, undoing.current), is_admissible(undoing, restored)
  require change.are_opposite(changes_in(made.requests), changes_in(undoing.requests))
  claim messages_in(restored) == messages_in(made.current)
  claim restored.errors == made.current.errors
  claim if made.current.is_calculated() or made.current == Catalog.empty() {
    restored.entries.map(entry => entry.delay) == made.current.entries.map(entry => entry.delay)
  }

  change.opposite_restores_messages(
    messages_in(made.current),
    changes_in(made.requests),
    messages_in(undoing.current),
    changes_in(undoing.requests),
    messages_in(restored),
  )
}

// Catalog's own claims say that no safety message is late. This is about the step to it.
pub spec fn is_admissible(basis: Basis, next: Catalog) -> Bool {
  next.version == basis.current.version + 1
    and change.is_applied(messages_in(basis.current), changes_in(basis.requests), messages_in(next))
    and change.is_allowance_applied(basis.current.errors, changes_in(basis.requests), next.errors)
    and catalog.is_timed(next.entries, next.errors)
    and next.is_calculated()
    and every request in basis.requests { request.vetoed_by() is none }
    and keeps_safety_in_time(basis.current, next)
    and calls_in_the_delayed(basis, next)
    and keeps_margins(basis, next)
    and keeps_deadlines(basis, next)
    and keeps_agreements(basis, next)
}

// Whatever the override, what was a safety message before the merge is in time after it.
spec fn keeps_safety_in_time(current: Catalog, next: Catalog) -> Bool {
  every entry in next.entries {
    if current.has_safety(entry.message.name) { entry.delay <= entry.message.deadline_us }
  }
}

// Whatever the override, a message gets slower only by what its team has been called in about. It
// goes by name, so that a message is covered even if its own team changes it in the same merge.
spec fn calls_in_the_delayed(basis: Basis, next: Catalog) -> Bool {
  every entry in next.entries {
    every was in basis.current.entries {
      if was.message.name == entry.message.name and entry.delay > was.delay {
        is_announced(basis, entry.message, entry.delay)
      }
    }
  }
}

spec fn is_announced(basis: Basis, message: Message, delay: Int) -> Bool {
  any shown: List<ChangeRequest> { is_announced_by(basis, shown, message, delay) }
}

// These requests each call in the message's team, and would make it this slow without the rest.
spec fn is_announced_by(
  basis: Basis,
  shown: [ChangeRequest],
  message: Message,
  delay: Int,
) -> Bool {
  not shown.is_empty()
    and every request in shown {
      basis.requests.has(request) and impact.calls_in(basis.current, request.changes, message.team)
    }
    and impact.would_take(basis.current, changes_in(shown), message, delay)
}

// Without an override that names it, no message loses more margin than its team has allowed.
spec fn keeps_margins(basis: Basis, next: Catalog) -> Bool {
  every entry in next.entries {
    basis.waived.has(entry.message.name)
      or consent.is_respected(
        basis.current, basis.requests, entry.message, entry.delay, basis.is_frozen,
      )
  }
}

// Without an override that names it, no message becomes late, or later.
spec fn keeps_deadlines(basis: Basis, next: Catalog) -> Bool {
  every entry in next.entries {
    entry.delay <= entry.message.deadline_us
      or basis.waived.has(entry.message.name)
      or is_no_slower(basis.current, entry)
  }
}

// No merge moves the point that losses are counted from past what the team has agreed to, or
// past the message's delay.
spec fn keeps_agreements(basis: Basis, next: Catalog) -> Bool {
  every entry in next.entries {
    if entry.agreed_delay is some(agreed) {
      agreed <= entry.delay
        and consent.has_agreed(basis.current, basis.requests, entry.message, agreed)
    }
  }
}

spec fn is_no_slower(current: Catalog, entry: Entry) -> Bool {
  any was in current.entries { was.message == entry.message and entry.delay <= was.delay }
}

spec fn messages_in(listed: Catalog) -> [Message] { listed.entries.map(entry => entry.message) }
spec fn changes_in(requests: [ChangeRequest]) -> [Change] { requests.flat_map(it => it.changes) }

pub fn judge(basis: Basis) -> Verdict {
  claim if result is :admitted(next) { is_admissible(basis, next) }

  // No request rides along on another's consents, or on the room that another makes.
  claim if result is :admitted(_) {
    every request in basis.requests {
      Review(
        basis.current,
        request.changes,
        basis.terms(request.answers, request.vetoed_by()),
      ).problems.is_empty()
    }
  }

  var called_in = List<List<Name>>(), consents = List<Answer>()
  for at, request in basis.requests {
    invariant called_in.size == at and are_called_in(basis, called_in)
    invariant every message: Message, delay: Int {
      if consent.has_accepted(consents, message, basis.current.delay_of(message), delay) {
        consent.has_agreed(basis.current, basis.requests, message, delay)
      }
    }

    alone =
      Review(basis.current, request.changes, basis.terms(request.answers, request.vetoed_by()))
    if not alone.problems.is_empty() { return :not_approved(at, alone.problems) }
    called_in.push(alone.teams_called_in())
    consents.append(consent.still_needed(request.answers, alone.impacts))
  }

  together = Review(basis.current, basis.changes(), basis.terms(consents, vetoed_by: none))
  if not together.problems.is_empty() { return :incompatible(together.problems) }

  unseen = unseen_delays(basis, called_in, together.impacts)
  if not unseen.is_empty() { return :incompatible(unseen) }

  entries = together.impacts.map(it => entry_for(it, consents))
  prove entries.map(it => it.message.stream()) == together.impacts.map(it => it.message.stream())
  errors = change.apply_to_allowance(basis.current.errors, basis.changes()) catch _ {
    panic("the joint review found that the changes apply")
  }

  next = basis.current.followed_by(entries, errors)
  prove messages_in(next) == together.impacts.map(it => it.message)
  prove next.is_calculated()
  prove every effect in together.impacts {
    basis.waived.has(effect.message.name)
      or consent.is_respected(
        basis.current, basis.requests, effect.message, effect.delay, basis.is_frozen,
      )
  }

  prove keeps_margins(basis, next)
  prove keeps_deadlines(basis, next)
  :admitted(next)
}

// Each list has teams that are called in by the request at its position.
spec fn are_called_in(basis: Basis, called_in: [List<Name>]) -> Bool {
  called_in.size <= basis.requests.size and every at, teams in called_in {
    every team in teams {
      impact.calls_in(basis.current, basis.requests[at].changes, team)
    }
  }
}

// An inbox shows each request by itself, and one that leaves a message alone may still delay it
// when it's merged with others.
fn unseen_delays(basis: Basis, called_in: [List<Name>], together: [Impact]) -> List<Problem> {
  proved require called_in.size == basis.requests.size and are_called_in(basis, called_in)
  proved require every effect in together {
    impact.would_take(basis.current, changes_in(basis.requests), effect.message, effect.delay)
  }

  claim if result.is_empty() {
    every effect in together {
      if is_slower(basis.current, effect) { is_announced(basis, effect.message, effect.delay) }
    }
  }

  // Many teams are called in by the same requests, and share a calculation.
  var problems = List<Problem>(), forecasts = Map<List<Int>, List<Impact>>()
  for done, effect in together {
    invariant every shown, impacts in forecasts { impacts == impacts_of(basis, shown) }
    invariant if problems.is_empty() {
      every earlier in together[..done] {
        if is_slower(basis.current, earlier) { is_announced(basis, earlier.message, earlier.delay) }
      }
    }

    if not is_slower(basis.current, effect) { continue }
    team = effect.message.team

    // If every request calls the team in, there's nothing to compare.
    if not called_in.is_empty() and called_in.all(teams => teams.has(team)) {
      prove is_announced_by(basis, basis.requests, effect.message, effect.delay)
      continue
    }

    shown = List.filled_by(called_in.size, at => at).filter(at => called_in[at].has(team))
    expected = forecasts.get_or_insert_by(shown, () => impacts_of(basis, shown))
    if expected.any(it => it.message == effect.message and effect.delay <= it.delay) {
      prove is_announced_by(basis, requests_at(basis, shown), effect.message, effect.delay)
    } else {
      problems.push(Problem(:not_called_in, effect.message))
    }
  }

  problems
}

// Whether the delay is longer than that of the catalog's message of the same name.
fn is_slower(current: Catalog, effect: Impact) -> Bool {
  current.entries.any(was => was.message.name == effect.message.name and effect.delay > was.delay)
}

fn requests_at(basis: Basis, positions: [Int]) -> List<ChangeRequest> {
  positions.map(at => basis.requests[at])
}

// What just the requests at these positions would do, or nothing if they don't fit by themselves.
fn impacts_of(basis: Basis, positions: [Int]) -> List<Impact> {
  if positions.is_empty() { return [] }
  changes = requests_at(basis, positions).flat_map(it => it.changes)
  impact.forecast(basis.current, changes) catch _ { [] }
}

fn entry_for(effect: Impact, answers: [Answer]) -> Entry {
  agreed_delay = consent.agreed_delay(effect, answers).map(agreed => min(agreed, effect.delay))
  Entry { message: effect.message, delay: effect.delay, agreed_delay }
}
