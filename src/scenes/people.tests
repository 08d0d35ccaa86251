// Accounts, seats, and replacing the admin.
import server/scenarios { kill, start }
import ../clients {
  Board, add, architect, brake_and_volume_board, engineer, filed, log_in, merge, message, sign_up,
  version,
}
import ../main { with_server }

type Account = admin | boss | chief | ann
type Restart = with_no_name | naming(Account) | with_short_password(Account) | joining(Account)

fn start_with_admin(name: Str) {
  start(["ADMIN_NAME={name}", "ADMIN_PASSWORD={name} password"])
}

test "the admin, and nobody else, gives a member a seat" with scenarios {
  with_server(() => {
    (admin, ann) = (log_in("admin"), sign_up("ann"))
    expect ann.put("/people/ann", `{"role":"architect"}`).status() == 403
    expect admin.put("/people/nobody", `{"role":"architect"}`).status() == 404
    expect admin.put("/people/ann", `{"role":"engineer"}`).status() == 400
    expect admin.put("/people/ann", `{"role":"engineer","team":"Brakes"}`).status() == 400
    seated = admin.put("/people/ann", `{"role":"engineer","team":"brakes"}`)
    expect seated.body == `{"name":"ann","seat":{"role":"engineer","team":"brakes"}}`
  })
}

test "a member whose name is an email address can have a seat" with scenarios {
  with_server(() => {
    admin = log_in("admin")
    ann = engineer(admin, "ann@example.com", "body")
    expect ann.get("/catalog").status() == 200
    expect admin.delete("/people/ann@example.com").status() == 204
  })
}

test "the admin lists the seats, which survive a crash, and takes one away" with scenarios {
  with_server(() => {
    (admin, ann) = (log_in("admin"), sign_up("ann"))
    expect admin.put("/people/ann", `{"role":"architect"}`).status() == 200
    kill()
    start([])
    first = admin.get("/people?limit=1")
    expect first.json_at("people") == `[{"name":"admin","seat":null}]`
    expect admin.get("/people?from={first.text_at("next")}").json_at("people")
      == `[{"name":"ann","seat":{"role":"architect"}}]`
    expect ann.get("/people").status() == 403 and ann.delete("/people/ann").status() == 403
    expect admin.delete("/people/ann").status() == 204
    expect admin.get("/people").json_at("people.1.seat") == "null"
  })
}

test "logging out ends just that session, even after a restart" with scenarios {
  with_server(() => {
    (first, second) = (brake_and_volume_board().media, log_in("mo"))
    expect first.post("/logout", "").status() == 204
    expect first.get("/catalog").status() == 401 and second.get("/catalog").status() == 200
    kill()
    start([])
    expect first.get("/catalog").status() == 401 and second.get("/catalog").status() == 200
  })
}

test "a start that adds an admin dismisses the earlier one for good" with scenarios {
  with_server(() => {
    Board { admin, arch, media, .. } = brake_and_volume_board()
    expect admin.put("/people/admin", `{"role":"engineer","team":"body"}`).status() == 200
    for at, name in ["boss", "admin", "mo", ""] {
      start_with_admin(name)
      boss = log_in("boss")
      _ = architect(boss, "new{at}")
      for other in [admin, log_in("admin"), media] {
        expect other.get("/people").status() == 403
        expect other.put("/people/admin", `{"role":"architect"}`).status() == 403
        expect other.delete("/people/arch").status() == 403
      }

      // The old admin is still an engineer.
      for team in [admin, media] {
        id = filed(team, [add(message("{team.name}{at}", 901 + version(arch), 1))])
        expect merge(arch, [id]).status() == 201
      }
    }
  })
}

test "whatever the starts, the one admin is the last that a start added" (steps: [Restart; 6])
    with scenarios {
  with_server(() => {
    var the_admin = Account.admin, sessions = Map.of_pairs([(Account.admin, log_in("admin"))])
    for step in steps {
      kill()
      match step {
        :with_no_name => start_with_admin("")
        :with_short_password(named) => start(["ADMIN_NAME={named}", "ADMIN_PASSWORD=short"])
        :naming(named) => {
          start_with_admin(named.name)
          if not sessions.has(named) { the_admin = named }
          _ = sessions.get_or_insert_by(named, () => log_in(named.name))
        }
        :joining(named) => {
          start([])
          _ = sessions.get_or_insert_by(named, () => sign_up(named.name))
        }
      }

      for account, earlier in sessions {
        for client in [earlier, log_in(account.name)] {
          expect client.get("/people").status() == if account == the_admin { 200 } else { 403 }
          expect client.delete("/people/admin").status()
            == if account == the_admin { 204 } else { 403 }
        }
      }
    }
  })
}
