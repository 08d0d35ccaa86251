// The record of a merge. It has the delays that it changed, since only the latest catalog is kept.
import ./catalog { Catalog }
import ./change_request { Stamp }
import ./message { Message }
import ./plan { Plan }
import ./timing { Allowance }

pub data Merge {
  merged: Stamp,
  plan: Plan,
  signed_off: Stamp? = none,
  delays: List<DelayChange>? = none,  // none only if it was saved before merges kept them
  errors: Allowance? = none,          // the allowance as the merge left it
}

// One message as the merge left it. `before` goes by name, so it's none only if the name is new.
pub data DelayChange { message: Message, before: Size?, after: Size }

pub fn DelayChange.is_slower(self) -> Bool { @before is some(before) and @after > before }

// Returns each message that's new, changed, slower or faster in `next`, in order of priority.
pub fn delay_changes(current: Catalog, next: Catalog) -> List<DelayChange> {
  claim are_delay_changes(current, next, result)

  next.entries.filter_map(entry => {
    was = current.named(entry.message.name)
    if was?.message == entry.message and was?.delay == entry.delay { return none }
    DelayChange { message: entry.message, before: was?.delay, after: entry.delay }
  })
}

// The delays have each message that's not in both catalogs with the same figures and delay, and no
// others. Each has its delay in the next catalog, and that of its name in the current one.
pub spec fn are_delay_changes(current: Catalog, next: Catalog, delays: [DelayChange]) -> Bool {
  every entry in next.entries {
    (any was in current.entries { was.message == entry.message and was.delay == entry.delay })
      != any kept in delays { kept.message == entry.message }
  }
    and every kept in delays {
      any entry in next.entries { entry.message == kept.message and entry.delay == kept.after }
    }
    and every kept in delays {
      if kept.before is some(before) {
        any was in current.entries {
          was.message.name == kept.message.name and was.delay == before
        }
      } else {
        every was in current.entries { was.message.name != kept.message.name }
      }
    }
}

pub spec fn Merge.has_slowed(self, team: Str) -> Bool {
  @delays is some(delays) and any kept in delays { kept.message.team == team and kept.is_slower() }
}

// Such a record shows a team slowed just if one of its messages takes longer than its name did.
pub proof fn shows_each_slowed_team(record: Merge, current: Catalog, next: Catalog, team: Text) {
  require record.delays is some(delays) and are_delay_changes(current, next, delays)
  claim record.has_slowed(team) == any entry in next.entries {
    entry.message.team == team and any was in current.entries {
      was.message.name == entry.message.name and entry.delay > was.delay
    }
  }
}
