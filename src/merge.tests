import ./samples { adding, asking, catalog_of, removing, sample }
import ./message { Message }

const brake: Message = sample("brake", "chassis", 10, deadline_us: 1_000, is_safety: true)

fn verdict(current: Catalog, changes: [Change]) -> Verdict {
  judge(Basis { current, requests: changes.map(asking) })
}

test "a merge makes the next catalog, with every delay worked out again" {
  lock = sample("lock", "body", 20, transmission_us: 50)
  :admitted(next) = verdict(catalog_of([brake]), [adding(lock)]) else panic("refused")
  expect next.version == 2
  expect next.entries.map(it => (it.message, it.delay)) == [(brake, 150), (lock, 150)]
}

test "requests that are each safe may not be safe together" {
  (radar, camera) = (sample("radar", "assist", 1, 500), sample("camera", "assist", 2, 500))
  current = catalog_of([brake])
  expect verdict(current, [adding(each(radar, camera))]) is :admitted(_)
  expect verdict(current, [adding(radar), adding(camera)])
    == :incompatible([Problem(:unsafe, brake)])
}

test "requests that each fit may clash together" {
  (lock, horn) = (sample("lock", "body", 20, 1), sample("horn", "cabin", 20, 1))
  current = catalog_of([brake])
  expect verdict(current, [adding(lock), adding(horn)])
    == :incompatible([Problem(:priority_taken, horn)])
  expect verdict(current, [removing(brake), removing(brake)])
    == :incompatible([Problem(:changed_twice, brake)])
}

test "a request that isn't approved can't ride along with another" {
  radar = sample("radar", "assist", 1, 901)
  expect verdict(catalog_of([brake]), [removing(brake), adding(radar)])
    == :not_approved(1, [Problem(:unsafe, brake)])
}
