// The admin's routes, which say who has a seat on the board.
import error
import json { Json }
import server/http { Request, Response, Staff }
import server/verbs { Verbs }
import ./seat { Seat }
import ./state { database }

pub fn add_routes(edit router: http.Router<Text>) {
  // allow(mass-assignment): the admin chooses the whole seat.
  router.write("PUT /people/:name", give_seat)
}

data Person is Json { name: Text, seat: Seat }

fn give_seat(admin: Staff<Text>, request: Request, name: Str, seat: Seat) -> Response {
  database.write(request, admin, (state, tx) => {
    member = error.found(tx.members.by_name(name))
    state.seats.put(member.id, seat)
    http.json_of(200, Person { name: member.name, seat })
  })
}
