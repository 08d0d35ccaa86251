import ./samples { adding, removing, replacing, sample }

const lock: Message = sample("lock", "body", 10)
const light: Message = sample("light", "body", 20)

test "messages are added in order of priority, replaced and removed" {
  horn = sample("horn", "body", 15)
  expect apply([], [adding(light), adding(lock), adding(horn)]) == [lock, horn, light]
  expect apply([lock, light], [removing(lock), replacing(light, sample("light", "body", 5))])
    == [sample("light", "body", 5)]
}

test "two messages can swap their priorities" {
  (new_lock, new_light) = (sample("lock", "body", 20), sample("light", "body", 10))
  expect apply([lock, light], [replacing(lock, new_lock), replacing(light, new_light)])
    == [new_light, new_lock]
}

test "a name or a priority can't be used twice" {
  expect apply([lock], [adding(sample("lock", "doors", 11))]) fails Problem {
    kind: :name_taken,
    name: "lock",
    team: "doors",
  }

  expect apply([], [adding(lock), adding(sample("horn", "body", 10))]) fails Problem {
    kind: :priority_taken,
    name: "horn",
    ..,
  }
}

test "a change never overwrites one that it didn't know of" {
  longer = sample("lock", "body", 10, transmission_us: 200)
  expect apply([longer], [removing(lock)]) fails Problem { kind: :outdated, .. }
  expect apply([], [replacing(lock, longer)]) fails Problem { kind: :outdated, .. }
  expect apply([lock], [replacing(lock, longer), removing(lock)]) fails Problem {
    kind: :changed_twice,
    ..,
  }
}

test "a full catalog takes a message only in place of another" {
  full = List.filled_by(max_messages, i => sample("m{i}", "body", 100 + i))
  expect apply(full, [adding(lock)]) fails Problem { kind: :catalog_full, .. }
  expect apply(full, [adding(lock), removing(full[7])]).size == max_messages
}
