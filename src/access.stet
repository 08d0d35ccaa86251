// Who may do what. Everyone with a seat sees the whole board, and nobody else sees any of it.
import error
import server/http { Request, SignedIn }
import server/saved_state { Tx }
import ./change_request { Stamp }
import ./seat { Name }
import ./state { database, State }

// Every read of the board goes through this.
pub fn read_board<T: Copy + Owned>(
  caller: SignedIn<Text>,
  request: Request,
  look: pure fn(State) -> T fails error.Error,
) -> T {
  database.read(request, state => {
    if not state.seats.has(caller.id) {
      fail error.forbidden("you have no seat on the board", code: "no_seat")
    }

    look(state)
  })
}

// The team that this member speaks for.
pub fn team_of(state: State, member_id: Str) -> Name {
  state.team_of(member_id)
    else fail error.forbidden("only a team's engineers may do this", code: "not_an_engineer")
}

pub fn require_architect(state: State, member_id: Str) {
  if not state.is_architect(member_id) {
    fail error.forbidden("only an architect may do this", code: "not_an_architect")
  }
}

pub fn require_team(team: Name, owner: Name) {
  if team != owner {
    fail error.forbidden("this belongs to another team", code: "other_team")
  }
}

// Who is making this change, and when.
pub fn stamp(tx: Tx) -> Stamp {
  member = tx.members.get(tx.user_id) else panic("accounts are never removed")
  Stamp { by: member.name, at: tx.now }
}
