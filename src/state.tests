// These tests break each rule in `State.rules` on purpose. The routes never do, so nothing else
// would notice if a rule were weakened or removed.
import ./change { Change }
import ./change_request { Stamp, Status }
import ./message { Message }
import ./name { Name }
import ./samples { adding, catalog_of, removing, sample }
import ./seat { Engineer }
import ./timing { Allowance }

// Returns the name of the rule that `user_id` would break by this edit, or none if it's allowed.
fn broken_rule(before: State, user_id: Str, make_edit: fn(edit State)) -> Text? {
  role = if user_id == "admin" { admin_role } else { 0 }
  var after = copy before, tx = saved_state.fake_tx(user_id, Moment.epoch(), role)
  make_edit(edit after)
  saved_state.run_rules(before, after, edit tx)
  tx.broken_rule.map(rule => "{rule}")
}

fn by_body(change: Change, status: Status = :open) -> ChangeRequest {
  filed = Stamp { by: "ann", at: Moment.epoch() }
  ChangeRequest { title: "Locks", team: "body", filed, changes: [change], status }
}

const add_lock: Change = adding(sample("lock", "body", 1))

// Ann's team has the request "r" open.
fn board() -> State {
  var state = State {}
  state.seats.put("ann", :engineer(Engineer { team: "body" }))
  state.seats.put("bo", :engineer(Engineer { team: "chassis" }))
  state.seats.put("arch", :architect)
  state.requests.put("r", by_body(add_lock))
  state
}

test "only the admin gives out seats" {
  expect broken_rule(State {}, "admin", state => state.seats.put("ann", :architect)) is none
  expect broken_rule(State {}, "ann", state => state.seats.put("ann", :architect))
    == "only the admin gives out seats"
}

test "a team asks to change only its own messages" {
  rule = "a team asks to change only its own messages"
  brake = sample("brake", "chassis", 2)
  expect broken_rule(board(), "ann", state => state.requests.put("s", by_body(add_lock))) is none
  expect broken_rule(board(), "bo", state => state.requests.put("s", by_body(add_lock))) == rule
  for change in [adding(brake), removing(brake)] {
    expect broken_rule(board(), "ann", state => state.requests.put("s", by_body(change))) == rule
  }
}

test "a request's changes are fixed, and a closed request stays as it is" {
  rule = "a request's changes are fixed, and a closed request stays as it is"
  other = by_body(adding(sample("horn", "body", 1)))
  expect broken_rule(board(), "ann", state => state.requests.put("r", other)) == rule
  expect broken_rule(board(), "ann", state => state.requests.remove("r")) == rule
  var closed = board()
  closed.requests.put("r", by_body(add_lock, :withdrawn))
  expect broken_rule(closed, "ann", state => state.requests.put("r", by_body(add_lock))) == rule
}

test "only its team withdraws a request" {
  withdrawn = by_body(add_lock, :withdrawn)
  expect broken_rule(board(), "ann", state => state.requests.put("r", withdrawn)) is none
  expect broken_rule(board(), "bo", state => state.requests.put("r", withdrawn))
    == "only its team withdraws a request"
}

const lock_catalog: Catalog = catalog_of([sample("lock", "body", 1)])

fn merge_of(id: Text) -> Merge {
  merged = Stamp { by: "arch", at: Moment.epoch() }
  Merge { merged, plan: Plan { catalog_version: 0, requests: [id] } }
}

test "only an architect merges, and a merge's record is kept" {
  rule = "only an architect merges, and a merge's record is kept"
  expect broken_rule(board(), "arch", state => state.record_merge(merge_of("r"), lock_catalog))
    is none
  for user_id in ["ann", "admin", ""] {
    expect broken_rule(board(), user_id, state => state.record_merge(merge_of("r"), lock_catalog))
      == rule
  }

  var merged = board()
  merged.record_merge(merge_of("r"), lock_catalog)
  expect broken_rule(merged, "arch", state => state.merges.remove(1)) == rule
  rewritten = Merge { ..merge_of("r"), delays: some([]) }
  expect broken_rule(merged, "arch", state => state.merges.put(1, rewritten)) == rule
}

test "the catalog changes by just what the merged requests asked for" {
  rule = "the catalog changes by just what the merged requests asked for"
  other = catalog_of([sample("horn", "body", 1)])
  expect broken_rule(board(), "arch", state => state.record_merge(merge_of("r"), other)) == rule
  expect broken_rule(board(), "arch", state => state.record_merge(merge_of("s"), lock_catalog))
    == rule
  expect broken_rule(board(), "arch", state => state.catalogs.put(current_key, other)) == rule
  expect broken_rule(board(), "arch", state => state.requests.put("r", by_body(add_lock, :merged)))
    == rule
}

test "the allowance changes only as a merged request asked" {
  rule = "the catalog changes by just what the merged requests asked for"
  allow = Change.of_allowance(none, Allowance { count: 1, interval_us: 9_000, recovery_us: 0 })
  request = ChangeRequest { ..by_body(add_lock), changes: [add_lock, allow] }
  noisy = samples.merged(Catalog.empty(), [samples.agreed(request, Catalog.empty(), ["body"])])
  expect broken_rule(board(), "arch", state => state.record_merge(merge_of("r"), noisy)) == rule
  var asked = board()
  asked.requests.put("r", request)
  expect broken_rule(asked, "arch", state => state.record_merge(merge_of("r"), noisy)) is none
  expect broken_rule(asked, "arch", state => state.record_merge(merge_of("r"), lock_catalog))
    == rule
}

test "a team answers only for itself" {
  rule = "a team answers only for itself"
  var answered = by_body(add_lock), after_answer = board()
  answered.set_answer(Answer { team: "chassis", given: answered.filed, decision: :consent([]) })
  expect broken_rule(board(), "bo", state => state.requests.put("r", answered)) is none
  expect broken_rule(board(), each("ann", "arch"), state => state.requests.put("r", answered))
    == rule
  expect broken_rule(board(), "ann", state => state.requests.put("s", answered)) == rule
  after_answer.requests.put("r", answered)
  expect broken_rule(after_answer, "ann", state => state.requests.put("r", by_body(add_lock)))
    == rule
}

test "no request is merged while its own team objects" {
  team: Name = each("body", "chassis")
  var asked = by_body(add_lock), start = board()
  asked.set_answer(Answer { team, given: asked.filed, decision: :objection("No.") })
  start.requests.put("r", asked)
  broken = broken_rule(start, "arch", state => state.record_merge(merge_of("r"), lock_catalog))
  if team == "body" {
    expect broken == "no request is merged while its own team objects"
  } else {
    expect broken is none
  }
}

const by_arch: Stamp = Stamp { by: "arch", at: Moment.epoch() }

test "only an architect freezes the design, and nobody undoes that" {
  rule = "only an architect freezes the design, and nobody undoes that"
  expect broken_rule(board(), "arch", state => state.frozen = by_arch) is none
  expect broken_rule(board(), "ann", state => state.frozen = by_arch) == rule
  expect broken_rule(State { ..board(), frozen: by_arch }, "arch", state => state.frozen = none)
    == rule
}

fn signing(id: Text) -> SignOff { SignOff { signed: by_arch, plan: merge_of(id).plan } }

test "an architect signs off only in their own name" {
  rule = "an architect signs off only in their own name"
  expect broken_rule(board(), "arch", state => state.sign_offs.put("arch", signing("r"))) is none
  expect broken_rule(board(), "arch", state => state.sign_offs.put("ada", signing("r"))) == rule
  expect broken_rule(board(), "ann", state => state.sign_offs.put("ann", signing("r"))) == rule
}

test "after the freeze, a merge takes two architects" {
  (signer, signed_request) = (each("ada", "arch", "ann"), each("r", "s"))
  var frozen = State { ..board(), frozen: by_arch }
  frozen.seats.put("ada", :architect)
  frozen.sign_offs.put(signer, signing(signed_request))
  broken = broken_rule(frozen, "arch", state => state.record_merge(merge_of("r"), lock_catalog))
  if signer == "ada" and signed_request == "r" {
    expect broken is none
  } else {
    expect broken == "after the freeze, a merge takes two architects"
  }
}

// The rule that Arch would break by merging this request, once `signer` has signed it off.
fn broken_by_merging(current: Catalog, request: ChangeRequest, signer: Text) -> Text? {
  record = Merge { ..merge_of("r"), plan: Plan { catalog_version: 1, requests: ["r"] } }
  var start = board()
  start.seats.put("ada", :architect)
  start.catalogs.put(current_key, current)
  start.requests.put("r", request)
  start.sign_offs.put(signer, SignOff { signed: by_arch, plan: record.plan })
  next = samples.merged(current, [request])
  broken_rule(start, "arch", state => state.record_merge(record, next))
}

test "weakening a safety message takes two architects" {
  lock = sample("lock", "body", 1, deadline_us: 500, is_safety: true)
  after: Message? = match each(0..4) {
    0 => none
    1 => Message { ..lock, is_safety: false }
    2 => Message { ..lock, period_us: lock.period_us + 1 }
    else => Message { ..lock, deadline_us: 501 }
  }

  current = catalog_of([lock])
  request = samples.agreed(by_body(Change { before: lock, after }), current, ["body"])
  signer = each("ada", "arch", "ann")
  broken = broken_by_merging(current, request, signer)
  if signer == "ada" {
    expect broken is none
  } else {
    expect broken == "weakening a safety message takes two architects"
  }
}

test "relaxing the allowance for errors takes two architects" {
  strict = Allowance { count: 2, interval_us: 9_000, recovery_us: 5 }
  after: Allowance? = match each(0..4) {
    0 => none
    1 => Allowance { ..strict, count: 1 }
    2 => Allowance { ..strict, interval_us: 9_001 }
    else => Allowance { ..strict, recovery_us: 4 }
  }

  current = samples.merged(Catalog.empty(), [by_body(Change.of_allowance(none, strict))])
  signer = each("ada", "arch", "ann")
  broken = broken_by_merging(current, by_body(Change.of_allowance(strict, after)), signer)
  if signer == "ada" {
    expect broken is none
  } else {
    expect broken == "relaxing the allowance for errors takes two architects"
  }
}
