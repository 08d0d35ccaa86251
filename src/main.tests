// These tests run the real server on a simulated network, disk and clock.
import server/scenarios { TestClient, anonymous, as_user, kill, start }

fn with_server(scene: fn()) {
  scenarios.run(main, settings: ["ADMIN_NAME=admin", "ADMIN_PASSWORD=admin password"], scene)
}

fn sign_up(name: Str) -> TestClient {
  as_user(name).with_login(anonymous().post("/join", "name={name}&password={name}+password", :form))
}

fn log_in(name: Str) -> TestClient {
  as_user(name)
    .with_login(anonymous().post("/login", "name={name}&password={name}+password", :form))
}

test "the admin, and nobody else, gives a member a seat" with scenarios {
  with_server(() => {
    (admin, ann) = (log_in("admin"), sign_up("ann"))
    expect ann.put("/people/ann", `{"role":"architect"}`).status() == 403
    expect admin.put("/people/nobody", `{"role":"architect"}`).status() == 404
    expect admin.put("/people/ann", `{"role":"engineer"}`).status() == 400
    expect admin.put("/people/ann", `{"role":"engineer","team":"Brakes"}`).status() == 400
    seated = admin.put("/people/ann", `{"role":"engineer","team":"brakes"}`)
    expect seated.body == `{"name":"ann","seat":{"role":"engineer","team":"brakes"}}`
  })
}

test "the admin lists the seats, which survive a crash, and takes one away" with scenarios {
  with_server(() => {
    (admin, ann) = (log_in("admin"), sign_up("ann"))
    expect admin.put("/people/ann", `{"role":"architect"}`).status() == 200
    kill()
    start([])
    first = admin.get("/people?limit=1")
    expect first.json_at("people") == `[{"name":"admin","seat":null}]`
    expect admin.get("/people?from={first.text_at("next")}").json_at("people")
      == `[{"name":"ann","seat":{"role":"architect"}}]`
    expect ann.get("/people").status() == 403 and ann.delete("/people/ann").status() == 403
    expect admin.delete("/people/ann").status() == 204
    expect admin.get("/people").json_at("people.1.seat") == "null"
  })
}
