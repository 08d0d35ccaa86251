import ./change { Change }
import ./change_request { ChangeRequest }
import ./samples {
  adding, agreed, all_teams, asking, catalog_of, merged, removing, replacing, sample,
}

const brake: Message = sample("brake", "chassis", 10)
const lock: Message = sample("lock", "body", 20)

// What these changes do to a catalog in which the brake and the lock each take 200.
fn figures_after(changes: List<Change>) -> List<(Text, Size?, Size)> {
  current = catalog_of([brake, lock])
  request = agreed(ChangeRequest { ..asking(changes[0]), changes }, current, all_teams)
  delay_changes(current, merged(current, [request]))
    .map(it => (copy it.message.name, it.before, it.after))
}

test "new, slower and faster messages are kept in order of priority, and no others" {
  expect figures_after([adding(sample("horn", "body", 15, 40))])
    == [("horn", none, 240), ("lock", 200, 240)]
  expect figures_after([removing(lock)]) == [("brake", 200, 100)]
}

test "a changed message is kept even if its delay is the same, and is compared by name" {
  raised = Message { ..lock, priority: 5 }
  expect figures_after([replacing(lock, raised)]) == [("lock", 200, 200)]
  expect figures_after([removing(lock), adding(raised)]) == [("lock", 200, 200)]
  expect figures_after([removing(lock), adding(lock)]) == []
}
