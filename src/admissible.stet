// What has to be true of every merge, and what follows from that. merge.stet decides on a plan, and
// is proved to admit nothing else. None of this is built into the program.
import ./basis { Basis }
import ./catalog { Catalog, Entry }
import ./change
import ./change_request { ChangeRequest }
import ./consent
import ./message { Message }
import ./review { Review, Terms }

// Catalog's own claims say that no safety message is late. This is about the step to it.
pub spec fn is_admissible(basis: Basis, next: Catalog) -> Bool {
  next.version == basis.current.version + 1
    and change.is_applied(messages_in(basis.current), basis.changes(), messages_in(next))
    and change.is_allowance_applied(basis.current.errors, basis.changes(), next.errors)
    and catalog.is_timed(next.entries, next.errors)
    and next.is_calculated()
    and every request in basis.requests { request.objected_by() is none }
    and keeps_safety_in_time(basis.current, next)
    and calls_in_the_delayed(basis, next)
    and keeps_margins(basis, next)
    and keeps_deadlines(basis, next)
    and keeps_agreements(basis, next)
}

// Whatever the override, what was a safety message before the merge is in time after it.
spec fn keeps_safety_in_time(current: Catalog, next: Catalog) -> Bool {
  every entry in next.entries {
    if current.has_safety(entry.message.name) { entry.delay <= entry.message.deadline_us }
  }
}

// Whatever the override, a message gets slower only by what its team has been called in about. It
// goes by name, so that a message is covered even if its own team changes it in the same merge.
spec fn calls_in_the_delayed(basis: Basis, next: Catalog) -> Bool {
  every entry in next.entries {
    every was in basis.current.entries {
      if was.message.name == entry.message.name and entry.delay > was.delay {
        basis.proposal().is_announced(entry.message, entry.delay)
      }
    }
  }
}

// Without an override that names it, no message loses more margin than its team has allowed.
pub spec fn keeps_margins(basis: Basis, next: Catalog) -> Bool {
  every entry in next.entries {
    basis.waived.has(entry.message.name)
      or consent.is_respected(
        basis.current, basis.requests, entry.message, entry.delay, basis.is_frozen,
      )
  }
}

// Without an override that names it, no message becomes late, or later.
pub spec fn keeps_deadlines(basis: Basis, next: Catalog) -> Bool {
  every entry in next.entries {
    entry.delay <= entry.message.deadline_us
      or basis.waived.has(entry.message.name)
      or is_no_slower(basis.current, entry)
  }
}

// No merge moves the point that losses are counted from past what the team has agreed to, or
// past the message's delay.
spec fn keeps_agreements(basis: Basis, next: Catalog) -> Bool {
  every entry in next.entries {
    if entry.agreed_delay is some(agreed) {
      agreed <= entry.delay
        and consent.has_agreed(basis.current, basis.requests, entry.message, agreed)
    }
  }
}

spec fn is_no_slower(current: Catalog, entry: Entry) -> Bool {
  any was in current.entries { was.message == entry.message and entry.delay <= was.delay }
}

pub spec fn messages_in(listed: Catalog) -> [Message] { listed.entries.map(entry => entry.message) }

// No request rides along on another's consents, or on the room that another makes.
pub spec fn are_approved(basis: Basis) -> Bool {
  every request in basis.requests { is_approved(basis, request) }
}

pub spec fn is_approved(basis: Basis, request: ChangeRequest) -> Bool {
  terms = Terms(request, basis.is_frozen, basis.waived)
  Review(basis.current, request.changes, terms) returns _
    and Review(basis.current, request.changes, terms).problems.is_empty()
}

// The merge is admissible, and weakens nothing unless a second architect has to sign it off.
pub spec fn is_sound(basis: Basis, next: Catalog) -> Bool {
  is_admissible(basis, next)
    and (basis.needs_sign_off()
      or (next.keeps_safety_of(basis.current) and next.keeps_allowance_of(basis.current)))
}

// A plan that one architect may merge alone leaves every safety message as well protected as it
// was, and the allowance for errors as strict.
pub proof fn needs_two_to_weaken(basis: Basis, next: Catalog) {
  require is_admissible(basis, next)
  claim basis.needs_sign_off() or next.keeps_safety_of(basis.current)
  claim basis.needs_sign_off() or next.keeps_allowance_of(basis.current)

  if basis.needs_sign_off() { return }
  spec changes = basis.changes()
  prove every asked in changes {
    if asked.before is some(before) and before.is_safety {
      any other in changes { other.after is some(after) and after.is_as_strict_as(before) }
    }
  }

  prove every was in messages_in(basis.current) {
    if was.is_safety {
      any now in messages_in(next) { now.is_as_strict_as(was) }
    }
  }
}

// If the very next merge makes the opposite changes, the messages and the allowance are as they
// were. So are the delays, if they were calculated, as those of every admissible catalog are.
pub proof fn undo_restores(made: Basis, undoing: Basis, restored: Catalog) {
  require is_admissible(made, undoing.current), is_admissible(undoing, restored)
  require change.are_opposite(made.changes(), undoing.changes())
  claim messages_in(restored) == messages_in(made.current)
  claim restored.errors == made.current.errors
  claim if made.current.is_calculated() or made.current == Catalog.empty() {
    restored.entries.map(entry => entry.delay) == made.current.entries.map(entry => entry.delay)
  }

  change.opposite_restores_messages(
    messages_in(made.current),
    made.changes(),
    messages_in(undoing.current),
    undoing.changes(),
    messages_in(restored),
  )
}
