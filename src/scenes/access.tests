// Checks of every route: who may call it, what it gives away, and that it breaks no rule.
import server/access_test { Customer }
import server/request_search
import server/scenarios { anonymous }
import server/two_worlds
import ../clients {
  Board, Figures, add, architect, brake_and_lock_board, change, consent, engineer, file,
  file_and_merge, filed, log_in, message, object, overriding, plan, remove, set_errors, sign_up,
  undo, version,
}
import ../main { with_server }

// In one of two worlds the board is busy, and in the other nothing more happens.
fn use_board_secretly(edit worlds: two_worlds.Worlds) {
  Board { admin, arch, body, media, .. } = brake_and_lock_board()
  (stranger, former) = (sign_up("stranger"), architect(admin, "former"))
  _ = admin.delete("/people/former")
  id = filed(media, [add(message("radio", 30, transmission_us: 1))])
  _ = worlds.secretly(owner: arch, outsiders: [stranger, former, admin, anonymous()], () => {
    file_and_merge(body, arch, [add(message("horn", 25, transmission_us: 1))])
    expect arch.post("/freeze", "").status() == 201
    _ = consent(body, id)
    _ = media.post("/requests/{id}/withdraw", "")
    arch.put("/sign-offs/mine", plan(2, [filed(body, [remove("lock")])]))
  })
}

// Both of the tests' customers share the one board. Each is a team, with an architect beside it.
fn set_up_customer(name: Str) -> Customer {
  admin = log_in("admin")
  (arch, ada) = (architect(admin, "{name}-arch"), architect(admin, "{name}-ada"))
  (member, outsider) = (engineer(admin, name, name), sign_up("{name}-outsider"))
  former = engineer(admin, "{name}-former", name)
  _ = admin.delete("/people/{name}-former")

  priority = 10 * version(arch)
  merged = filed(member, [add(message(name, priority, deadline_us: 5_000, is_safety: true))])
  forced = overriding(version(arch), [merged], access_test.names.map(it => copy it))
  _ = ada.put("/sign-offs/mine", forced)
  expect arch.post("/merges", forced).status() == 201
  withdrawn = filed(member, [add(message("{name}-old", priority + 1))])
  _ = member.post("/requests/{withdrawn}/withdraw", "")
  open = filed(member, [add(message("{name}-new", priority + 2))])
  _ = object(member, open)
  _ = consent(member, open)
  other = filed(member, [add(message("{name}-next", priority + 3))])
  _ = ada.put("/sign-offs/mine", plan(version(arch), [open, other]))
  _ = filed(member, [set_errors(1, 100_000)])
  later = message(name, priority, deadline_us: 6_000)
  weaker = filed(member, [change(Figures { ..later, jitter_us: 5 })])
  expect arch.put("/sign-offs/mine", plan(version(arch), [weaker])).status() == 200
  expect undo(member, version(arch)).status() == 201

  board_routes = "/* except /join /login /logout /healthz"
  Customer {
    people: [arch, ada, member, outsider, former],
    staff: [admin],
    staff_only: ["/people/*"],
    refused: [
      (outsider, board_routes),
      (former, board_routes),
      (member, "POST PUT DELETE /merges /freeze /sign-offs/*"),
      (arch, "POST /requests/* /merges/:catalog_version/undo"),
    ],
  }
}

fn with_frozen_server(scene: fn()) {
  with_server(() => {
    expect architect(log_in("admin"), "chief").post("/freeze", "").status() == 201
    scene()
  })
}

test "nobody without a seat can tell what has happened on the board" with scenarios {
  // The admin may take a seat, and then sees the board like anyone who has one.
  two_worlds.run(with_server, use_board_secretly, except: ["PUT /people/:name"])
}

test "someone who has lost their seat isn't sent an earlier reply again" with scenarios {
  with_server(() => {
    Board { admin, media, .. } = brake_and_lock_board()
    retrying = media.with_header("idempotency-key", "k")
    id = filed(retrying, [add(message("radio", 1))])
    expect filed(retrying, [add(message("radio", 1))]) == id
    _ = admin.delete("/people/mo")
    repeat = file(retrying, [add(message("radio", 1))])
    expect repeat.text_at("error") == "already_done" and not repeat.contains("brake")
  })
}

// This finds every route by itself, including any that's added later.
test "each route refuses those whose seat doesn't allow it" with scenarios {
  set_time_limit(5m)
  access_test.run(with_frozen_server, set_up_customer, [:shared("/*")])
}

// This sends thousands of generated requests, and fails if one breaks a rule in state.stet, causes
// a panic or gets a 500.
test "no sequence of requests breaks a rule" (seed: request_search.Seed) with scenarios {
  set_time_limit(5m)
  request_search.run(with_server, seed, set_up_customer)
}

test "nor does one after the freeze" (seed: request_search.Seed) with scenarios {
  set_time_limit(5m)
  request_search.run(with_frozen_server, seed, set_up_customer)
}
