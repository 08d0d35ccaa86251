import ./samples { adding, sample }

test "a review gives every message's delay, in order of priority" {
  review = Review(Catalog.empty(), [
    adding(sample("light", "body", 20, transmission_us: 300)),
    adding(sample("brake", "chassis", 1)),
    adding(sample("lock", "body", 10, transmission_us: 200)),
  ])

  expect review.impacts.map(it => (it.message.name, it.delay))
    == [("brake", 400), ("lock", 600), ("light", 600)]
  expect review.problems.is_empty()
}

test "a deadline may be met exactly, and a microsecond more misses it" {
  (is_safety, deadline_us) = (each(true, false), each(200, 199))
  review = Review(Catalog.empty(), [
    adding(sample("brake", "chassis", 1, deadline_us: deadline_us, is_safety: is_safety)),
    adding(sample("lock", "body", 10)),
  ])

  missed = Problem { kind: if is_safety { :unsafe } else { :late }, name: "brake", team: "chassis" }
  expect review.problems == if deadline_us == 200 { [] } else { [missed] }
}

test "an overloaded wire is a problem for the first message that it starves" {
  review = Review(Catalog.empty(), [
    adding(sample("video", "media", 1, transmission_us: 600_000)),
    adding(sample("audio", "media", 2, transmission_us: 600_000)),
  ])

  expect review.problems == [Problem { kind: :overloaded, name: "audio", team: "media" }]
}
