import ./samples {
  adding, agreed, all_teams, asking, catalog_of, merged, removing, replacing, sample, verdict,
}
import ./change { Change }
import ./change_request { ChangeRequest }
import ./message { Message }
import ./name { Name }

const brake: Message = sample("brake", "chassis", 10, deadline_us: 1_000, is_safety: true)

// A request for each change, with every team's consent.
fn all_agreed(current: Catalog, changes: [Change]) -> List<ChangeRequest> {
  changes.map(it => agreed(asking(it), current, all_teams))
}

test "a merge makes the next catalog, with every delay worked out again" {
  horn = sample("horn", "body", 20, transmission_us: 50)
  current = catalog_of([brake])
  :admitted(next) = verdict(current, all_agreed(current, [adding(horn)])) else panic("refused")
  expect next.version == 2
  expect next.entries.map(it => (it.message, it.delay)) == [(brake, 150), (horn, 150)]
}

test "requests that are each safe may not be safe together" {
  (radar, camera) = (sample("radar", "assist", 1, 500), sample("camera", "assist", 2, 500))
  current = catalog_of([brake])
  expect verdict(current, all_agreed(current, [adding(each(radar, camera))])) is :admitted(_)
  expect verdict(current, all_agreed(current, [adding(radar), adding(camera)]))
    == :incompatible([Problem(:unsafe, brake), Problem(:needs_consent, brake)])
}

test "requests that each fit may clash together" {
  (light, horn) = (sample("light", "body", 20, 1), sample("horn", "cabin", 20, 1))
  current = catalog_of([brake])
  expect verdict(current, all_agreed(current, [adding(light), adding(horn)]))
    == :incompatible([Problem(:priority_taken, horn)])
  expect verdict(current, all_agreed(current, [removing(brake), removing(brake)]))
    == :incompatible([Problem(:changed_twice, brake)])
}

test "a request that isn't approved can't ride along with another" {
  (current, radar) = (catalog_of([brake]), sample("radar", "assist", 1, 901))
  expect verdict(current, all_agreed(current, [removing(brake), adding(radar)]))
    == :not_approved(1, [Problem(:unsafe, brake)])
  horn = sample("horn", "body", 20, 1)
  expect verdict(current, all_agreed(current, [removing(brake), adding(horn), adding(radar)]))
    == :not_approved(2, [Problem(:unsafe, brake)])
}

test "requests that call a team in have to fit without those that don't" {
  old_map = sample("map", "media", 1, 400_000, 1_000_000)
  current = catalog_of([old_map, sample("horn", "body", 9, 1, 1_000_000)])
  additions = [2, 3].map(at => adding(sample("m{at}", "media", at, 350_000, 1_000_000)))
  expect verdict(current, all_agreed(current, additions + [removing(old_map)]))
    == :incompatible([Problem { kind: :not_called_in, name: "horn", team: "body" }])
  roomier = merged(current, [asking(removing(old_map))])
  expect verdict(roomier, all_agreed(roomier, additions[..1])) is :admitted(_)
}

// By itself, it has a delay of 100 and a margin of 1,000.
const lock: Message = sample("lock", "body", 50, deadline_us: 1_100)

// Media asks for a message above the lock, and these other teams consent.
fn above_lock(
  current: Catalog,
  priority: Int,
  transmission_us: Int,
  teams: [Name] = [],
) -> ChangeRequest {
  message = sample("m{priority}", "media", priority, transmission_us)
  agreed(asking(adding(message)), current, teams + ["media"])
}

const lock_unasked: List<Problem> = [Problem(:needs_consent, lock)]

test "a team is asked once its message loses more than a tenth of its margin" {
  current = catalog_of([lock])
  expect verdict(current, [above_lock(current, 1, 100)]) is :admitted(_)
  expect verdict(current, [above_lock(current, 1, 101)]) == :not_approved(0, lock_unasked)
  expect verdict(current, [above_lock(current, 1, 101, ["chassis"])])
    == :not_approved(0, lock_unasked)
  expect verdict(current, [above_lock(current, 1, 1_000, ["body"])]) is :admitted(_)
}

test "small requests add up, whether they're merged together or in turn" {
  current = catalog_of([lock])
  (first, second) = (above_lock(current, 1, 60), above_lock(current, 2, 60))
  expect verdict(current, [first, second]) == :incompatible(lock_unasked)
  expect verdict(merged(current, [first]), [second]) == :not_approved(0, lock_unasked)
}

test "a consent covers the delay that was shown, and a tenth of the margin that it left" {
  current = catalog_of([lock])
  big = above_lock(current, 1, 500, ["body"])
  expect verdict(merged(current, [above_lock(current, 2, 50)]), [big]) is :admitted(_)
  expect verdict(merged(current, [above_lock(current, 2, 51)]), [big])
    == :not_approved(0, lock_unasked)
}

test "a consent lapses when its team changes the message" {
  current = catalog_of([lock])
  big = above_lock(current, 1, 500, ["body"])
  tighter = Message { ..lock, deadline_us: 700 }
  next = merged(current, [agreed(asking(replacing(lock, tighter)), current, ["body"])])
  expect verdict(next, [big]) == :not_approved(0, lock_unasked)
}

test "margin that a team gets back is its own again" {
  start = catalog_of([lock])
  slower = merged(start, [above_lock(start, 1, 500, ["body"])])
  faster = merged(slower, [asking(removing(slower.entries[0].message))])
  expect verdict(faster, [above_lock(faster, 2, 500)]) == :not_approved(0, lock_unasked)
}

test "a consent from before the team got margin back isn't spent on other requests" {
  start = catalog_of([lock])
  slower = merged(start, [above_lock(start, 1, 800, ["body"])])
  tiny = above_lock(slower, 2, 1, ["body"])  // Body accepts 901, for one more microsecond.
  faster = merged(slower, [asking(removing(slower.entries[0].message))])

  // Each takes a tenth of the margin, so body isn't asked about any one of them.
  others = List.filled_by(8, i => above_lock(faster, 10 + i, 100))
  expect verdict(faster, others) == :incompatible(lock_unasked)
  expect verdict(faster, others + [tiny]) == :incompatible(lock_unasked)
  expect verdict(faster, [tiny]) is :admitted(_)
}

type Length = Int where 1 <= it <= 600

// The lock waits for the longer of the map and the video. The map's length changes after body has
// consented to the video, which may be media's or its own, and may be merged with another request.
test "a consent never covers more added delay than its team was shown" (
  map_then: Length,
  map_now: Length,
  video_us: Length,
  radio_us: Length?,
  is_own: Bool,
  is_frozen: Bool,
) {
  map = sample("map", "media", 60, map_then)
  start = catalog_of([lock, map])
  video = adding(sample("video", if is_own { "body" } else { "media" }, 70, video_us))
  var requests: List<ChangeRequest> = [agreed(asking(video), start, all_teams)]
  resizing = asking(replacing(map, Message { ..map, transmission_us: map_now }))
  current = merged(start, [agreed(resizing, start, all_teams)])
  if radio_us is some(length) { requests.push(above_lock(current, 1, 1 + length / 10)) }

  // The override is for the other messages, so that only the lock can hold up the merge.
  outcome = verdict(current, requests, is_frozen, waived: ["map", "video"])
  shown = max(video_us - map_then, 0)
  if outcome is :admitted(next) {
    covered = current.entries[0].delay + shown
    delay = next.entries.first_where(it => it.message == lock)?.delay else panic("it's still there")
    expect delay <= covered + if is_frozen { 0 } else { max(lock.deadline_us - covered, 0) / 10 }
  } else {
    expect radio_us is not none or map_now < map_then
  }
}

test "a consent that was saved without its added delay counts in full" {
  map = sample("map", "media", 60, 500)
  start = catalog_of([lock, map])
  var video = agreed(asking(adding(sample("video", "media", 70, 510))), start, all_teams)
  current = merged(start, [asking(removing(map))])
  expect verdict(current, [video]) == :not_approved(0, lock_unasked)

  for edit answer in video.answers {
    if edit answer.decision is :consent(figures) {
      for edit accepted in figures { accepted.added = none }
    }
  }

  expect verdict(current, [video], is_frozen: each(true, false)) is :admitted(_)
}

test "only an override lets a message be late, and only one that it names" {
  current = catalog_of([lock])
  huge = above_lock(current, 1, 1_001, ["body"])
  expect verdict(current, [huge]) == :not_approved(0, [Problem(:late, lock)])
  expect verdict(current, [huge], waived: ["m1"]) == :not_approved(0, [Problem(:late, lock)])
  :admitted(late) = verdict(current, [huge], waived: ["lock"]) else panic("refused")

  // It may stay late, but each further microsecond needs another override.
  renumbering = replacing(late.entries[0].message, sample("m1", "media", 2, 1_001))
  expect verdict(late, all_agreed(late, [renumbering])) is :admitted(_)
  expect verdict(late, [above_lock(late, 2, 1, ["body"])])
    == :not_approved(0, [Problem(:late, lock)])
}

test "an overridden team hasn't agreed, so it's asked about any further delay" {
  current = catalog_of([lock])
  :admitted(next) =
    verdict(current, [above_lock(current, 1, 500)], waived: ["lock"]) else panic("refused")
  expect verdict(next, [above_lock(next, 2, 1)]) == :not_approved(0, lock_unasked)
}

test "no override admits a late safety message, or an overloaded wire" {
  current = catalog_of([brake])
  expect verdict(current, [above_lock(current, 1, 900)], waived: ["brake"]) is :admitted(_)
  expect verdict(current, [above_lock(current, 1, 901, ["chassis"])], waived: ["brake", "m1"])
    == :not_approved(0, [Problem(:unsafe, brake)])
  expect verdict(current, [above_lock(current, 1, 1_000_000)], waived: ["brake", "m1"])
    is :not_approved(0, [Problem { kind: :overloaded, .. }])
}

test "a safety message isn't made late by one request while another drops its mark" {
  current = catalog_of([brake])
  unmarked = Message { ..brake, transmission_us: 200, is_safety: false }
  requests = [asking(replacing(brake, unmarked)), above_lock(current, 1, 801)]
  expect verdict(current, requests, waived: ["brake"]) == :incompatible([Problem(:unsafe, brake)])
}

test "after the freeze, a team is asked about a single microsecond" {
  current = catalog_of([lock])
  expect verdict(current, [above_lock(current, 1, 1)], is_frozen: true)
    == :not_approved(0, lock_unasked)
  (first, second) = (above_lock(current, 1, 1, ["body"]), above_lock(current, 2, 1, ["body"]))
  expect verdict(current, [first], is_frozen: true) is :admitted(_)
  expect verdict(current, [first, second], is_frozen: true) is :incompatible(_)
}

test "after the freeze, a team isn't asked about a loss from before it" {
  start = catalog_of([lock])
  current = merged(start, [above_lock(start, 1, 50)])
  renumbering = asking(replacing(current.entries[0].message, sample("m1", "media", 2, 50)))
  expect verdict(current, [agreed(renumbering, current, ["media"])], is_frozen: true)
    is :admitted(_)
}

type Reply = silence | consent | objection

// Media's two requests, with its own reply and body's to each.
fn answered(current: Catalog, changes: [Change], replies: [Reply; 4]) -> List<ChangeRequest> {
  var requests = changes.map(asking)
  for at, reply in replies {
    team: Name = if at % 2 == 0 { "media" } else { "body" }
    edit request = requests[at / 2]
    match reply {
      :silence => {}
      :consent => request = agreed(request, current, [team])
      :objection =>
        request.set_answer(Answer { team, given: request.filed, decision: :objection("No.") })
    }
  }

  requests
}

test "an earlier judgment gives a later basis the verdict that a fresh one would" (
  replies: [Reply; 4],
  is_frozen: Bool,
  is_overridden: Bool,
) {
  map = sample("map", "media", 60, 300)
  current = catalog_of([lock, map])
  changes = match each(0..3) {
    0 => [removing(map), adding(sample("radio", "media", 1, 20))]
    1 => [adding(sample("clock", "media", 2, 10)), adding(sample("radio", "media", 1, 200))]

    // These two delay the lock only together, so body isn't called in.
    else => [
      replacing(map, Message { ..map, priority: 5 }),
      adding(sample("video", "media", 70, 300)),
    ]
  }

  waived: List<Name> = if is_overridden { ["lock", "map", "radio", "clock", "video"] } else { [] }

  first = Basis {
    current,
    requests: answered(current, changes, [:consent; 4]),
    is_frozen: false,
    waived,
  }

  later = Basis { ..first, requests: answered(current, changes, replies), is_frozen }
  expect Judgment(first).verdict_on(later) == Judgment(later).verdict
  expect Judgment(later).verdict_on(first) == Judgment(first).verdict
}

type Slot = Int where 0 <= it < 5
type Small = Int where 1 <= it <= 40

data Step {
  slot: Slot,
  transmission: Small,
  slack: Small,
  is_safety: Bool,
  is_asked: Bool,
  is_frozen: Bool,
}

// What a plain model of the board knows of a message. Each has a team of its own.
data Modeled { step: Step, agreed: Int }

// The periods are long, so a message waits for all above it and for the longest below it.
fn plain_delay(model: Map<Int, Modeled>, slot: Int) -> Int {
  var above = 0, below = 0
  for other, it in model {
    if other <= slot {
      above += it.step.transmission
    } else {
      below = max(below, it.step.transmission)
    }
  }

  above + below
}

// Returns none if the board should refuse the step. `is_asked` is whether the other teams consent.
fn plain_merge(model: Map<Int, Modeled>, step: Step) -> Map<Int, Modeled>? {
  var changed = copy model, next = Map<Int, Modeled>()
  changed[step.slot] = Modeled { step, agreed: 0 }
  for slot, it in changed {
    (delay, deadline) = (plain_delay(changed, slot), 60 + 5 * it.step.slack)
    if delay > deadline { return none }
    is_worse = slot == step.slot or delay > plain_delay(model, slot)
    baseline = if is_worse and (slot == step.slot or step.is_asked) { delay } else { it.agreed }
    allowance = if step.is_frozen { 0 } else { (deadline - baseline) / 10 }
    if is_worse and delay > baseline + allowance { return none }
    next[slot] = Modeled { ..it, agreed: min(baseline, delay) }
  }

  next
}

// The claims on `Judgment` would hold if it refused everything. This shows that it doesn't.
test "the board admits just what a plain model does" (steps: List<Step>) {
  var current = Catalog.empty(), model = Map<Int, Modeled>()
  for step in steps {
    team = all_teams[step.slot]
    after = sample(team, team, step.slot, step.transmission, 60 + 5 * step.slack, step.is_safety)
    before = current.messages().first_where(it => it.name == team)
    if before == after { continue }
    teams: List<Name> = if step.is_asked { all_teams } else { [team] }
    request = agreed(asking(Change { before, after }), current, teams)
    outcome = verdict(current, [request], step.is_frozen)
    expected = plain_merge(model, step)
    expect (outcome is :admitted(_)) == (expected is not none)
    if outcome is :admitted(next) and expected is some(next_model) {
      (current, model) = (next, next_model)
    }

    for entry in current.entries {
      expect entry.delay == plain_delay(model, entry.message.priority)
    }
  }
}
