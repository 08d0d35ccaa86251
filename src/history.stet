// What a merge did to the delays. It's saved with the merge, since only the latest catalog is kept.
import ./catalog { Catalog }
import ./message { Message }

// One message as the merge left it. `before` goes by name, so it's none only if the name is new.
pub data DelayChange { message: Message, before: Size?, after: Size }

pub fn DelayChange.is_slower(self) -> Bool { @before is some(before) and @after > before }

// Returns each message that's new, changed, slower or faster in `next`, in order of priority.
pub fn delay_changes(current: Catalog, next: Catalog) -> List<DelayChange> {
  claim are_delay_changes(current, next, result)

  next.entries.filter_map(entry => {
    was = current.named(entry.message.name)
    if was?.message == entry.message and was?.delay == entry.delay { return none }
    DelayChange { message: entry.message, before: was?.delay, after: entry.delay }
  })
}

// The delays have each message that's not in both catalogs with the same figures and delay, and no
// others. Each has its delay in the next catalog, and that of its name in the current one.
pub spec fn are_delay_changes(current: Catalog, next: Catalog, delays: [DelayChange]) -> Bool {
  every entry in next.entries {
    (any was in current.entries { was.message == entry.message and was.delay == entry.delay })
      != any kept in delays { kept.message == entry.message }
  }
    and every kept in delays {
      any entry in next.entries { entry.message == kept.message and entry.delay == kept.after }
    }
    and every kept in delays {
      if kept.before is some(before) {
        any was in current.entries {
          was.message.name == kept.message.name and was.delay == before
        }
      } else {
        every was in current.entries { was.message.name != kept.message.name }
      }
    }
}
