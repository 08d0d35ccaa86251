// Who may do what. Everyone with a seat sees the whole board, and nobody else sees any of it.
import error
import server/http { Request, Response, SignedIn }
import server/saved_state { Tx }
import ./change_request { Stamp }
import ./name { Name }
import ./state { database, State }

// The board's routes reach the data only through these three functions, as package.stet requires.
// Each claims that someone with no seat gets one fixed refusal, whatever the route would have done.
pub fn read_board<T: Copy + Owned>(
  caller: SignedIn<Text>,
  request: Request,
  look: pure fn(State) -> T fails error.Error,
) -> T {
  database.read(request, state => {
    claim if not state.seats.has(caller.id) { fails refusal and identical(refusal, no_seat()) }

    if not state.seats.has(caller.id) { fail no_seat() }
    look(state)
  })
}

// `change` is also given the caller's team.
pub fn write_as_engineer(
  caller: SignedIn<Text>,
  request: Request,
  change: saved_state.EditWith<State, Name, Response>,
) -> Response {
  database.write(request, caller, (state, tx) => {
    claim if not old state.seats.has(tx.user_id) {
      fails refusal and identical(refusal, not_an_engineer())
    }

    team = team_of(state, tx.user_id)
    change(edit state, edit tx, team)
  })
}

pub fn write_as_architect(
  caller: SignedIn<Text>,
  request: Request,
  change: saved_state.Edit<State, Response>,
) -> Response {
  database.write(request, caller, (state, tx) => {
    claim if not old state.seats.has(tx.user_id) {
      fails refusal and identical(refusal, not_an_architect())
    }

    if not state.is_architect(tx.user_id) { fail not_an_architect() }
    change(edit state, edit tx)
  })
}

// The team that this member speaks for.
pub fn team_of(state: State, member_id: Str) -> Name {
  state.team_of(member_id) else fail not_an_engineer()
}

// These take no arguments, so they can't give anything away.
fn no_seat() -> error.Error {
  error.forbidden("you have no seat on the board", code: "no_seat")
}

fn not_an_engineer() -> error.Error {
  error.forbidden("only a team's engineers may do this", code: "not_an_engineer")
}

fn not_an_architect() -> error.Error {
  error.forbidden("only an architect may do this", code: "not_an_architect")
}

pub fn require_team(team: Name, owner: Name) {
  if team != owner {
    fail error.forbidden("this belongs to another team", code: "other_team")
  }
}

// Who is making this change, and when.
pub fn stamp(tx: Tx) -> Stamp {
  member = tx.members.get(tx.user_id) else panic("accounts are never removed")
  Stamp { by: member.name, at: tx.now }
}
