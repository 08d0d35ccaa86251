// Steps that the scenes in main.tests share.
import json
import server/scenarios { Reply, TestClient, anonymous, as_user }

pub fn sign_up(name: Str) -> TestClient {
  as_user(name).with_login(anonymous().post("/join", "name={name}&password={name}+password", :form))
}

pub fn log_in(name: Str) -> TestClient {
  as_user(name)
    .with_login(anonymous().post("/login", "name={name}&password={name}+password", :form))
}

pub fn engineer(admin: TestClient, name: Str, team: Str) -> TestClient {
  client = sign_up(name)
  seat = json.object().put("role", "engineer").put("team", team).finish()
  expect admin.put("/people/{name}", seat).status() == 200
  client
}

// One change, as JSON. The period is long, as in samples.tests, so the delays are plain sums.
pub fn add(
  name: Str,
  priority: Int,
  transmission_us: Int = 100,
  deadline_us: Int = 100_000,
  is_safety: Bool = false,
  action: Str = "add",
  period_us: Int = 1_000_000,
) -> Text {
  json.object()
    .put("action", action)
    .put("name", name)
    .put("priority", priority)
    .put("transmission_us", transmission_us)
    .put("period_us", period_us)
    .put("deadline_us", deadline_us)
    .put("is_safety", is_safety)
    .finish()
}

pub fn file(client: TestClient, changes: [Text]) -> Reply {
  client.post("/requests", "\{\"title\":\"From {client.name}\",\"changes\":[{changes.join(",")}]}")
}

// Returns the new request's id.
pub fn filed(client: TestClient, changes: [Text]) -> Text {
  reply = file(client, changes)
  expect reply.status() == 201
  reply.text_at("id")
}

pub fn architect(admin: TestClient, name: Str) -> TestClient {
  client = sign_up(name)
  expect admin.put("/people/{name}", `{"role":"architect"}`).status() == 200
  client
}

pub fn version(client: TestClient) -> Int { client.get("/catalog").int_at("version") }

pub fn plan(catalog_version: Int, ids: [Text]) -> Text {
  json.object().put("catalog_version", catalog_version).put("requests", copy ids).finish()
}

pub fn merge(client: TestClient, ids: [Text]) -> Reply {
  client.post("/merges", plan(version(client), ids))
}

pub fn undo(client: TestClient, catalog_version: Int) -> Reply {
  client.post("/merges/{catalog_version}/undo", `{"title":"Undo"}`)
}

pub data Board {
  admin: TestClient,
  arch: TestClient,
  chassis: TestClient,
  body: TestClient,
  media: TestClient,
}

fn empty_board() -> Board {
  admin = log_in("admin")
  Board {
    admin,
    arch: architect(admin, "arch"),
    chassis: engineer(admin, "cy", "chassis"),
    body: engineer(admin, "bo", "body"),
    media: engineer(admin, "mo", "media"),
  }
}

// A board whose catalog has chassis's safety message "brake", with a delay of 200 and a deadline of
// 2,200, and below it body's "lock", with a delay of 200 and a deadline of 1,200. Each
// team agreed to a delay of 100, so it's asked if its message's goes past 310 or 210.
pub fn new_board() -> Board {
  board = empty_board()
  brake = filed(board.chassis, [add("brake", 10, deadline_us: 2_200, is_safety: true)])
  lock = filed(board.body, [add("lock", 20, deadline_us: 1_200)])
  expect merge(board.arch, [brake, lock]).status() == 201
  board
}

// A change to the brake of `brake_board`. The defaults are its figures there.
pub fn brake_with(
  priority: Int = 10,
  transmission_us: Int = 100,
  deadline_us: Int = 2_000,
  is_safety: Bool = true,
  action: Str = "change",
) -> Text {
  add("brake", priority, transmission_us, deadline_us, is_safety, action, period_us: 10_000)
}

// Media's message, which adds its length to the brake's delay.
pub fn volume(transmission_us: Int = 150, action: Str = "add") -> Text {
  add("volume", 900, transmission_us, 50_000, action: action, period_us: 50_000)
}

pub fn remove(name: Str) -> Text {
  json.object().put("action", "remove").put("name", name).finish()
}

// A board at version 1, whose catalog has only chassis's safety message "brake".
pub fn brake_board() -> Board {
  board = empty_board()
  expect merge(board.arch, [filed(board.chassis, [brake_with(action: "add")])]).status() == 201
  board
}

// A change to the brake of `tight_board`. The defaults are its figures there.
pub fn tight_brake(priority: Int = 10, action: Str = "change") -> Text {
  add("brake", priority, 100, 1_500, true, action, period_us: 1_000)
}

// A board at version 2 with that brake and media's volume. Each has a delay of 250, which its team
// has agreed to.
pub fn tight_board() -> Board {
  board = empty_board()
  expect merge(board.arch, [filed(board.chassis, [tight_brake(action: "add")])]).status() == 201
  id = filed(board.media, [volume()])
  expect consent(board.chassis, id).status() == 200
  expect merge(board.arch, [id]).status() == 201
  board
}

pub fn with_jitter(change: Str, jitter_us: Str) -> Text {
  "{change.trim_suffix("}")},\"jitter_us\":{jitter_us}}"
}

pub fn allowance(count: Str, interval_us: Str, recovery_us: Str = "62") -> Text {
  "\{\"count\":{count},\"interval_us\":{interval_us},\"recovery_us\":{recovery_us}}"
}

pub fn set_errors(count: Str, interval_us: Str, recovery_us: Str = "62") -> Text {
  "\{\"action\":\"set_errors\",{allowance(count, interval_us, recovery_us)[1..]}"
}

pub const clear_errors: Text = `{"action":"clear_errors"}`

// The name and the delay of each message in the list at this path.
pub fn delays_at(reply: Reply, path: Str) -> List<(Text, Int)> {
  List.filled_by(reply.int_at("{path}.size"), at => {
    (reply.text_at("{path}.{at}.name"), reply.int_at("{path}.{at}.delay_us"))
  })
}

// The kind and the name of each problem in the list at this path.
pub fn problems_at(reply: Reply, path: Str) -> List<Text> {
  List.filled_by(reply.int_at("{path}.size"), at => {
    "{reply.text_at("{path}.{at}.problem")} {reply.text_at("{path}.{at}.name")}"
  })
}

// The name, the delays before and after, and the margin of each message in this merge's `delays`.
pub fn merged_delays(client: TestClient, catalog_version: Int) -> List<(Text, Int?, Int, Int)> {
  shown = client.get("/merges/{catalog_version}")
  List.filled_by(
    shown.int_at("delays.size"),
    at => (
      shown.text_at("delays.{at}.name"),
      shown.json_at("delays.{at}.delay_before_us").to_int(),
      shown.int_at("delays.{at}.delay_us"),
      shown.int_at("delays.{at}.margin_us"),
    ),
  )
}

// The versions in this team's list of merges, from all of its pages.
pub fn merges_delaying(client: TestClient, team: Str) -> List<Int> {
  var versions = List<Int>(), from = ""
  loop {
    page = client.get("/merges?delayed={team}&limit=2&from={from}")
    for at in 0..page.int_at("merges.size") {
      versions.push(page.int_at("merges.{at}.catalog_version"))
    }

    if page.json_at("next") == "null" { return versions }
    expect page.int_at("merges.size") == 2
    from = page.text_at("next")
  }
}

pub fn consent(client: TestClient, id: Str) -> Reply {
  body = json.object().put("catalog_version", version(client)).finish()
  client.post("/requests/{id}/consent", body)
}

pub fn object(client: TestClient, id: Str) -> Reply {
  client.post("/requests/{id}/objection", `{"reason":"Too slow."}`)
}

pub fn overriding(catalog_version: Int, ids: [Text], messages: [Text]) -> Text {
  json.object()
    .put("catalog_version", catalog_version)
    .put("requests", copy ids)
    .object("override", json.object().put("reason", "Launch date.").put("messages", copy messages))
    .finish()
}
