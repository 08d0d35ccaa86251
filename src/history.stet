// What a merge did to the delays. It's saved with the merge, since only the latest catalog is kept.
import ./catalog { Catalog }
import ./message { Message }

// One message as the merge left it. `before` goes by name, so it's none only if the name is new.
pub data DelayChange { message: Message, before: Size?, after: Size }

pub fn DelayChange.is_slower(self) -> Bool { @before is some(before) and @after > before }

// Returns each message that's new, changed, slower or faster in `next`, in order of priority.
pub fn delay_changes(current: Catalog, next: Catalog) -> List<DelayChange> {
  next.entries.filter_map(entry => {
    was = current.named(entry.message.name)
    if was?.message == entry.message and was?.delay == entry.delay { return none }
    DelayChange { message: entry.message, before: was?.delay, after: entry.delay }
  })
}
