// Steps that the tests in scenes/ share.
import json { Json }
import server/scenarios { Reply, TestClient, anonymous, as_user }

pub fn sign_up(name: Str) -> TestClient {
  as_user(name).with_login(anonymous().post("/join", "name={name}&password={name}+password", :form))
}

pub fn log_in(name: Str) -> TestClient {
  as_user(name)
    .with_login(anonymous().post("/login", "name={name}&password={name}+password", :form))
}

pub fn engineer(admin: TestClient, name: Str, team: Str) -> TestClient {
  client = sign_up(name)
  seat = json.object().put("role", "engineer").put("team", team).finish()
  expect admin.put("/people/{name}", seat).status() == 200
  client
}

// A message as a team describes it. Its figures may have fractions, or be out of range.
pub data Figures {
  name: Text,
  priority: Int,
  transmission_us: F64,
  period_us: F64,
  deadline_us: F64,
  is_safety: Bool,
  jitter_us: F64? = none,
}

// Unless it's given, the period is long, as in samples.tests, so the delays are plain sums.
pub fn message(
  name: Str,
  priority: Int,
  transmission_us: F64 = 100,
  deadline_us: F64 = 100_000,
  is_safety: Bool = false,
  period_us: F64 = 1_000_000,
) -> Figures {
  Figures { name, priority, transmission_us, period_us, deadline_us, is_safety }
}

// These don't share the server's types, so that the tests would notice if it renamed a field.
data Named { name: Text }
data Errors is Json { count: F64, interval_us: F64, recovery_us: F64 }
type Wish = add(Figures) | change(Figures) | remove(Named) | set_errors(Errors) | clear_errors
Wish is Json { tag = :member("action") }

// Each of these five gives one of a request's changes, as JSON.
pub fn add(figures: Figures) -> Text { json.encode(Wish.add(figures)) }
pub fn change(figures: Figures) -> Text { json.encode(Wish.change(figures)) }
pub fn remove(name: Str) -> Text { json.encode(Wish.remove(Named { name })) }
pub const clear_errors: Text = json.encode(Wish.clear_errors)

pub fn set_errors(count: F64, interval_us: F64, recovery_us: F64 = 62) -> Text {
  json.encode(Wish.set_errors(Errors { count, interval_us, recovery_us }))
}

// An allowance for errors as the server shows it.
pub fn allowance(count: F64, interval_us: F64, recovery_us: F64 = 62) -> Text {
  json.encode(Errors { count, interval_us, recovery_us })
}

pub fn file(client: TestClient, changes: [Text]) -> Reply {
  client.post("/requests", "\{\"title\":\"From {client.name}\",\"changes\":[{changes.join(",")}]}")
}

// Returns the new request's id.
pub fn filed(client: TestClient, changes: [Text]) -> Text {
  reply = file(client, changes)
  expect reply.status() == 201
  reply.text_at("id")
}

pub fn architect(admin: TestClient, name: Str) -> TestClient {
  client = sign_up(name)
  expect admin.put("/people/{name}", `{"role":"architect"}`).status() == 200
  client
}

pub fn version(client: TestClient) -> Int { client.get("/catalog").int_at("version") }

pub fn plan(catalog_version: Int, ids: [Text]) -> Text {
  json.object().put("catalog_version", catalog_version).put("requests", copy ids).finish()
}

pub fn merge(client: TestClient, ids: [Text]) -> Reply {
  client.post("/merges", plan(version(client), ids))
}

// For a request that needs no consent or sign-off.
pub fn file_and_merge(team: TestClient, arch: TestClient, changes: [Text]) {
  expect merge(arch, [filed(team, changes)]).status() == 201
}

pub fn undo(client: TestClient, catalog_version: Int) -> Reply {
  client.post("/merges/{catalog_version}/undo", `{"title":"Undo"}`)
}

pub data Board {
  admin: TestClient,
  arch: TestClient,
  chassis: TestClient,
  body: TestClient,
  media: TestClient,
}

fn empty_board() -> Board {
  admin = log_in("admin")
  Board {
    admin,
    arch: architect(admin, "arch"),
    chassis: engineer(admin, "cy", "chassis"),
    body: engineer(admin, "bo", "body"),
    media: engineer(admin, "mo", "media"),
  }
}

// A board at version 1 with chassis's safety message "brake", whose deadline is 2,200, and below it
// body's "lock", whose deadline is 1,200. Each has a delay of 200. Each team agreed to a delay of
// 100, so it's asked if its message's goes past 310 or 210.
pub fn brake_and_lock_board() -> Board {
  board = empty_board()
  ids = [
    filed(board.chassis, [add(message("brake", 10, deadline_us: 2_200, is_safety: true))]),
    filed(board.body, [add(message("lock", 20, deadline_us: 1_200))]),
  ]

  expect merge(board.arch, ids).status() == 201
  board
}

// Chassis's safety message, and one that leaves room for others to delay it unasked.
pub const brake: Figures = message("brake", 10, 100, 1_500, is_safety: true, period_us: 1_000)
pub const roomy_brake: Figures = Figures { ..brake, period_us: 10_000, deadline_us: 2_000 }

// Media's message, which adds its length to the brake's delay.
pub const volume: Figures = message("volume", 900, 150, 50_000, period_us: 50_000)

// A board at version 1 with only `roomy_brake`. Adding `volume` needs no consent.
pub fn roomy_brake_board() -> Board {
  board = empty_board()
  file_and_merge(board.chassis, board.arch, [add(roomy_brake)])
  board
}

// A board at version 2, with `brake` from version 1 and then `volume`. Each has a delay of 250,
// which its team has agreed to.
pub fn brake_and_volume_board() -> Board {
  board = empty_board()
  file_and_merge(board.chassis, board.arch, [add(brake)])
  id = filed(board.media, [add(volume)])
  expect consent(board.chassis, id).status() == 200
  expect merge(board.arch, [id]).status() == 201
  board
}

// The name and the delay of each message in the list at this path.
pub fn delays_at(reply: Reply, path: Str) -> List<(Text, Int)> {
  List.filled_by(reply.int_at("{path}.size"), at => {
    (reply.text_at("{path}.{at}.name"), reply.int_at("{path}.{at}.delay_us"))
  })
}

// The kind and the name of each problem in the list at this path.
pub fn problems_at(reply: Reply, path: Str) -> List<Text> {
  List.filled_by(reply.int_at("{path}.size"), at => {
    "{reply.text_at("{path}.{at}.problem")} {reply.text_at("{path}.{at}.name")}"
  })
}

// The name, the delays before and after, and the margin of each message in this merge's `delays`.
pub fn merged_delays(client: TestClient, catalog_version: Int) -> List<(Text, Int?, Int, Int)> {
  shown = client.get("/merges/{catalog_version}")
  List.filled_by(
    shown.int_at("delays.size"),
    at => (
      shown.text_at("delays.{at}.name"),
      shown.json_at("delays.{at}.delay_before_us").to_int(),
      shown.int_at("delays.{at}.delay_us"),
      shown.int_at("delays.{at}.margin_us"),
    ),
  )
}

// The versions in this team's list of merges, from all of its pages.
pub fn merges_delaying(client: TestClient, team: Str) -> List<Int> {
  var versions = List<Int>(), from = ""
  loop {
    page = client.get("/merges?delayed={team}&limit=2&from={from}")
    for at in 0..page.int_at("merges.size") {
      versions.push(page.int_at("merges.{at}.catalog_version"))
    }

    if page.json_at("next") == "null" { return versions }
    expect page.int_at("merges.size") == 2
    from = page.text_at("next")
  }
}

pub fn consent(client: TestClient, id: Str) -> Reply {
  body = json.object().put("catalog_version", version(client)).finish()
  client.post("/requests/{id}/consent", body)
}

pub fn object(client: TestClient, id: Str) -> Reply {
  client.post("/requests/{id}/objection", `{"reason":"Too slow."}`)
}

pub fn overriding(catalog_version: Int, ids: [Text], messages: [Text]) -> Text {
  json.object()
    .put("catalog_version", catalog_version)
    .put("requests", copy ids)
    .object("override", json.object().put("reason", "Launch date.").put("messages", copy messages))
    .finish()
}
