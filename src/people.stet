// Who the admin is, and who has a seat on the board. Only the admin gives seats or takes them away.
import error
import json { Json }
import server/http { Request, Response, Staff }
import server/members
import server/saved_state { Draft }
import server/verbs { Verbs }
import ./paging { Paging }
import ./seat { Seat }
import ./state { admin_role, database }

pub fn add_routes(edit router: http.Router<Text>) {
  router.read("GET /people", list)

  // allow(mass-assignment): the admin chooses the whole seat.
  router.write("PUT /people/:name", give_seat)
  router.write("DELETE /people/:name", remove_seat)
}

// If ADMIN_NAME is a new name, this adds that admin, and dismisses the others in the same change.
pub fn replace_admin_from_env() {
  members.add_admin_from_env_with(
    "ADMIN_NAME",
    "ADMIN_PASSWORD",
    database,
    role: admin_role,
    (Draft { tx, .. }, admin) => {
      dismissed = tx.members.list().items.filter(it => it.role >= admin_role and it.id != admin.id)
      for member in dismissed {
        members.set_role(edit tx, member.id, 0, members.allowed_by_app(), database)
      }
    },
  )
}

data Person { name: Text, seat: Seat? }
data People { people: List<Person>, next: Text? }
Person is Json { writes_null = true }
People is Json { writes_null = true }

fn list(_: Staff<Text>, paging: Paging) -> People {
  page = database.members().list(paging.from, paging.limit)
  state = database.state()
  people = page.items.map(member => Person { name: member.name, seat: state.seats.get(member.id) })
  People { people, next: page.next }
}

fn give_seat(admin: Staff<Text>, request: Request, name: Str, seat: Seat) -> Response {
  database.write(request, admin, (state, tx) => {
    member = error.found(tx.members.any_by_name(name))
    state.seats.put(member.id, seat)
    if seat is not :architect { state.sign_offs.remove(member.id) }
    http.json_of(200, Person { name: member.name, seat })
  })
}

fn remove_seat(admin: Staff<Text>, request: Request, name: Str) -> Response {
  database.write(request, admin, (state, tx) => {
    member = error.found(tx.members.any_by_name(name))
    state.seats.remove(member.id)
    state.sign_offs.remove(member.id)
    tx.withhold_stored_responses(member.id)
    http.empty(204)
  })
}
