// These tests break each rule in `State.rules` on purpose. The routes never do, so nothing else
// would notice if a rule were weakened or removed.
import ./change { Change }
import ./change_request { Stamp, Status }
import ./samples { adding, removing, sample }
import ./seat { Engineer }

// Returns the name of the rule that `user_id` would break by this edit, or none if it's allowed.
fn broken_rule(before: State, user_id: Str, make_edit: fn(edit State)) -> Text? {
  role = if user_id == "admin" { admin_role } else { 0 }
  var after = copy before, tx = saved_state.fake_tx(user_id, Moment.epoch(), role)
  make_edit(edit after)
  saved_state.run_rules(before, after, edit tx)
  tx.broken_rule.map(rule => "{rule}")
}

fn by_body(change: Change, status: Status = :open) -> ChangeRequest {
  filed = Stamp { by: "ann", at: Moment.epoch() }
  ChangeRequest { title: "Locks", team: "body", filed, changes: [change], status }
}

const add_lock: Change = adding(sample("lock", "body", 1))

// Ann's team has the request "r" open.
fn board() -> State {
  var state = State {}
  state.seats.put("ann", :engineer(Engineer { team: "body" }))
  state.seats.put("bo", :engineer(Engineer { team: "chassis" }))
  state.requests.put("r", by_body(add_lock))
  state
}

test "only the admin gives out seats" {
  expect broken_rule(State {}, "admin", state => state.seats.put("ann", :architect)) is none
  expect broken_rule(State {}, "ann", state => state.seats.put("ann", :architect))
    == "only the admin gives out seats"
}

test "a team asks to change only its own messages" {
  rule = "a team asks to change only its own messages"
  brake = sample("brake", "chassis", 2)
  expect broken_rule(board(), "ann", state => state.requests.put("s", by_body(add_lock))) is none
  expect broken_rule(board(), "bo", state => state.requests.put("s", by_body(add_lock))) == rule
  for change in [adding(brake), removing(brake)] {
    expect broken_rule(board(), "ann", state => state.requests.put("s", by_body(change))) == rule
  }
}

test "a request's changes are fixed, and a closed request stays as it is" {
  rule = "a request's changes are fixed, and a closed request stays as it is"
  other = by_body(adding(sample("horn", "body", 1)))
  expect broken_rule(board(), "ann", state => state.requests.put("r", other)) == rule
  expect broken_rule(board(), "ann", state => state.requests.remove("r")) == rule
  var closed = board()
  closed.requests.put("r", by_body(add_lock, :withdrawn))
  expect broken_rule(closed, "ann", state => state.requests.put("r", by_body(add_lock))) == rule
}

test "only its team withdraws a request" {
  withdrawn = by_body(add_lock, :withdrawn)
  expect broken_rule(board(), "ann", state => state.requests.put("r", withdrawn)) is none
  expect broken_rule(board(), "bo", state => state.requests.put("r", withdrawn))
    == "only its team withdraws a request"
}
