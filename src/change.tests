import ./name { Name }
import ./samples { adding, removing, replacing, sample }

const lock: Message = sample("lock", "body", 10)
const light: Message = sample("light", "body", 20)

test "messages are added in order of priority, replaced and removed" {
  horn = sample("horn", "body", 15)
  expect apply([], [adding(light), adding(lock), adding(horn)]) == [lock, horn, light]
  expect apply([lock, light], [removing(lock), replacing(light, sample("light", "body", 5))])
    == [sample("light", "body", 5)]
}

test "two messages can swap their priorities" {
  (new_lock, new_light) = (sample("lock", "body", 20), sample("light", "body", 10))
  expect apply([lock, light], [replacing(lock, new_lock), replacing(light, new_light)])
    == [new_light, new_lock]
}

test "a name or a priority can't be used twice" {
  expect apply([lock], [adding(sample("lock", "doors", 11))]) fails Problem {
    kind: :name_taken,
    name: "lock",
    team: "doors",
  }

  expect apply([], [adding(lock), adding(sample("horn", "body", 10))]) fails Problem {
    kind: :priority_taken,
    name: "horn",
    ..,
  }
}

test "a change never overwrites one that it didn't know of" {
  longer = sample("lock", "body", 10, transmission_us: 200)
  expect apply([longer], [removing(lock)]) fails Problem { kind: :outdated, .. }
  expect apply([], [replacing(lock, longer)]) fails Problem { kind: :outdated, .. }
  expect apply([lock], [replacing(lock, longer), removing(lock)]) fails Problem {
    kind: :changed_twice,
    ..,
  }
}

test "a full catalog takes a message only in place of another" {
  full = List.filled_by(max_messages, i => sample("m{i}", "body", 100 + i))
  expect apply(full, [adding(lock)]) fails Problem { kind: :catalog_full, .. }
  expect apply(full, [adding(lock), removing(full[7])]).size == max_messages
}

const brake: Message = sample("brake", "chassis", 1, deadline_us: 2_000, is_safety: true)

test "a safety message is weakened unless its name keeps the mark, as frequent and as urgent" {
  (name, is_safety) = (each<Name>("brake", "brake2"), each(true, false))
  (deadline_us, period_us) = (each(1_999, 2_000, 2_001), each(999_999, 1_000_000, 1_000_001))
  after = Message { ..sample(name, "chassis", 2, 500, deadline_us, is_safety), period_us }
  changes: List<Change> = match each(0..3) {
    0 => [replacing(brake, after)]
    1 => [removing(brake), adding(after)]
    else => [adding(after), removing(brake)]
  }

  is_kept = name == "brake" and is_safety and deadline_us != 2_001 and period_us != 1_000_001
  expect weakened(changes) == if is_kept { [] } else { ["brake"] }
}

test "only safety messages are weakened, and they're named in the order of the changes" {
  airbag = sample("airbag", "body", 0, is_safety: true)
  expect weakened([removing(brake), removing(lock), removing(airbag)]) == ["brake", "airbag"]
  expect weakened([adding(brake), replacing(lock, Message { ..lock, deadline_us: 200_000 })]) == []
}
