// Steps that the scenes in main.tests share.
import json
import server/scenarios { Reply, TestClient, anonymous, as_user }

pub fn sign_up(name: Str) -> TestClient {
  as_user(name).with_login(anonymous().post("/join", "name={name}&password={name}+password", :form))
}

pub fn log_in(name: Str) -> TestClient {
  as_user(name)
    .with_login(anonymous().post("/login", "name={name}&password={name}+password", :form))
}

pub fn engineer(admin: TestClient, name: Str, team: Str) -> TestClient {
  client = sign_up(name)
  seat = json.object().put("role", "engineer").put("team", team).finish()
  expect admin.put("/people/{name}", seat).status() == 200
  client
}

// One change, as JSON. The period is long, as in samples.tests, so the delays are plain sums.
pub fn add(
  name: Str,
  priority: Int,
  transmission_us: Int = 100,
  deadline_us: Int = 100_000,
  is_safety: Bool = false,
  action: Str = "add",
) -> Text {
  json.object()
    .put("action", action)
    .put("name", name)
    .put("priority", priority)
    .put("transmission_us", transmission_us)
    .put("period_us", 1_000_000)
    .put("deadline_us", deadline_us)
    .put("is_safety", is_safety)
    .finish()
}

pub fn file(client: TestClient, changes: [Text]) -> Reply {
  client.post("/requests", "\{\"title\":\"From {client.name}\",\"changes\":[{changes.join(",")}]}")
}

// Returns the new request's id.
pub fn filed(client: TestClient, changes: [Text]) -> Text {
  reply = file(client, changes)
  expect reply.status() == 201
  reply.text_at("id")
}
