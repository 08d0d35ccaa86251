// Changes to a list of messages, and to the allowance for errors.
import ./allowance { AllowanceChange }
import ./message { Message }
import ./name { Name }
import ./problem { Problem }
import ./timing { Allowance }

pub const max_messages = 1_000

// Adds, replaces or removes one message. `before` is that message as the request found it. A change
// to the allowance has `errors` instead.
pub data Change { before: Message?, after: Message?, errors: AllowanceChange? = none }
  where errors is none or (before is none and after is none)

pub fn Change.of_allowance(before: Allowance?, after: Allowance?) -> Change {
  Change { before: none, after: none, errors: AllowanceChange { before, after } }
}

// The change that undoes this one.
pub fn Change.opposite(self) -> Change {
  if @errors is some(asked) { return Change.of_allowance(asked.after, asked.before) }
  Change { before: @after, after: @before }
}

// They're the same changes in the same order, each with its before and after swapped.
pub spec fn are_opposite(made: [Change], undoing: [Change]) -> Bool {
  undoing.size == made.size and every at in 0..made.size {
    undoing[at].before == made[at].after
      and undoing[at].after == made[at].before
      and undoing[at].errors?.before == made[at].errors?.after
      and undoing[at].errors?.after == made[at].errors?.before
      and (undoing[at].errors is none) == (made[at].errors is none)
  }
}

pub fn Change.is_within(self, team: Name) -> Bool {
  (@before is none or @before?.team == team) and (@after is none or @after?.team == team)
}

// The names of the safety messages that these changes remove, unmark or give a longer period or
// deadline. A name that's removed and added again counts as changed.
pub fn weakened(changes: [Change]) -> List<Name> {
  claim result.is_empty() == every change in changes {
    if change.before is some(before) and before.is_safety {
      any other in changes { other.after is some(after) and after.is_as_strict_as(before) }
    }
  }

  changes.filter_map(change => {
    before = try change.before
    is_kept = changes.any(other => other.after is some(after) and after.is_as_strict_as(before))
    if before.is_safety and not is_kept { before.name } else { none }
  })
}

pub fn weakens_errors(changes: [Change]) -> Bool {
  changes.any(change => change.errors is some(asked) and asked.relaxes())
}

// The highest priority comes first, and no two messages share a priority or a name.
pub spec fn is_well_formed(messages: [Message]) -> Bool {
  every j in 0..messages.size {
    every i in 0..j {
      messages[i].priority < messages[j].priority and messages[i].name != messages[j].name
    }
  }
}

// `changed` has what the changes add and what they leave alone, and nothing else. Whatever they
// replace or remove was there, just as they found it, and nothing that they add was there to stay.
pub spec fn is_applied(messages: [Message], changes: [Change], changed: [Message]) -> Bool {
  every change in changes {
    if change.before is some(before) { messages.has(before) }
  }
    and every change in changes {
      if change.after is some(after) { changed.has(after) }
    }
    and every change in changes {
      if change.after is some(after) and messages.has(after) { is_replaced(after, changes) }
    }
    and every message in messages { is_replaced(message, changes) or changed.has(message) }
    and every message in changed {
      changes.any(change => change.after == message)
        or (messages.has(message) and not is_replaced(message, changes))
    }
}

spec fn is_replaced(message: Message, changes: [Change]) -> Bool {
  any change in changes { change.before == message }
}

// The changes take effect at once, so two messages can swap their priorities.
pub fn apply(messages: [Message], changes: [Change]) -> List<Message> fails Problem {
  claim if succeeds { is_applied(messages, changes, result) }
  claim if succeeds and is_well_formed(messages) { is_well_formed(result) }

  for at, change in changes {
    before = change.before else continue
    if not messages.has(before) { fail Problem(:outdated, before) }
    if changes[..at].any(earlier => earlier.before == before) {
      fail Problem(:changed_twice, before)
    }
  }

  var changed = messages.filter(message => not changes.any(change => change.before == message))
  for change in changes {
    if change.after is some(after) { insert(edit changed, after) }
  }

  changed
}

// The allowance is what the changes ask for, and was just as they found it. If none asks, it stays.
pub spec fn is_allowance_applied(
  errors: Allowance?,
  changes: [Change],
  changed: Allowance?,
) -> Bool {
  every change in changes {
    if change.errors is some(asked) { asked.before == errors and asked.after == changed }
  } and (changed == errors or any change in changes { change.errors is not none })
}

pub fn apply_to_allowance(errors: Allowance?, changes: [Change]) -> Allowance? fails Problem {
  claim if succeeds { is_allowance_applied(errors, changes, result) }

  asked = changes.filter_map(change => change.errors)
  if asked.any(it => it.before != errors) { fail Problem.with_allowance(:outdated) }
  if asked.size > 1 { fail Problem.with_allowance(:changed_twice) }
  (asked.first() else return errors).after
}

pub proof fn opposite_restores_messages(
  first: [Message],
  made: [Change],
  second: [Message],
  undoing: [Change],
  third: [Message],
) {
  require is_well_formed(first), is_well_formed(third), are_opposite(made, undoing)
  require is_applied(first, made, second), is_applied(second, undoing, third)
  claim third == first

  // Every message is back.
  prove every message in first { third.has(message) }

  // There are no others, and their priorities allow only one order.
  prove every message in third { first.has(message) }
}

fn insert(edit messages: List<Message>, new: Message) fails Problem {
  claim if succeeds and is_well_formed(old messages) { is_well_formed(messages) }
  claim if succeeds { not (old messages).has(new) }
  claim if succeeds {
    every message: Message {
      messages.has(message) == (message == new or (old messages).has(message))
    }
  }

  if messages.any(other => other.name == new.name) { fail Problem(:name_taken, new) }
  if messages.any(other => other.priority == new.priority) { fail Problem(:priority_taken, new) }
  if messages.size >= max_messages { fail Problem(:catalog_full, new) }
  at = messages.find_where(other => other.priority > new.priority) else messages.size
  messages.insert(at, new)
}
