import ./message { Message }
import ./samples { first_request, sample }

fn first_review(messages: [Message]) -> Review {
  request = first_request(messages)
  Review(Catalog.empty(), request.changes, Terms(request, is_frozen: false))
}

test "a review gives every message's delay, in order of priority" {
  review = first_review([
    sample("light", "body", 20, transmission_us: 300),
    sample("brake", "chassis", 1),
    sample("lock", "body", 10, transmission_us: 200),
  ])

  expect review.impacts.map(it => (it.message.name, it.delay))
    == [("brake", 400), ("lock", 600), ("light", 600)]
  expect review.problems.is_empty()
}

test "a deadline may be met exactly, and a microsecond more misses it" {
  (is_safety, deadline_us) = (each(true, false), each(200, 199))
  review = first_review([
    sample("brake", "chassis", 1, deadline_us: deadline_us, is_safety: is_safety),
    sample("lock", "body", 10),
  ])

  missed = Problem { kind: if is_safety { :unsafe } else { :late }, name: "brake", team: "chassis" }
  expect review.problems == if deadline_us == 200 { [] } else { [missed] }
}

test "an overloaded wire is a problem for the first message that it starves" {
  review = first_review([
    sample("video", "media", 1, transmission_us: 600_000),
    sample("audio", "media", 2, transmission_us: 600_000),
  ])

  expect review.problems == [Problem { kind: :overloaded, name: "audio", team: "media" }]
}
