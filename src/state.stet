// The stored data, and the rules that every change to it has to follow.
import server/saved_state { Tx }
import server/store
import ./catalog { Catalog }
import ./change_request { ChangeRequest }
import ./seat { Name, Seat }

// The admin's role in the server library. The admin gives out seats, and has no other say.
pub const admin_role = 1

pub data RequestIndexes { status: store.Index<Text>, open_for_team: store.Index<Text> }

pub RequestIndexes is store.Indexes<Text, ChangeRequest> {
  fn add_keys(edit self, _id: Text, request: ChangeRequest) {
    @status.add(request.status.name)
    if request.status is :open { @open_for_team.add(request.team) }
  }
}

pub type State {
  pub seats: store.Table<Text, Seat> = store.Table(),  // by member id
  pub requests: store.Table<Text, ChangeRequest, store.InMemory, RequestIndexes> = store.Table(),
}

pub State is store.Tables

pub const database = saved_state.Database<State>.new()

pub fn State.catalog(self) -> Catalog { Catalog.empty() }

pub fn State.team_of(self, member_id: Str) -> Name? {
  claim if @seats.get(member_id) is some(:engineer(engineer)) {
    result == engineer.team
  } else {
    result is none
  }

  if @seats.get(member_id) is some(:engineer(engineer)) { engineer.team } else { none }
}

pub State is saved_state.Stored {
  keeps_members = true

  fn rules(before: State, after: State, edit tx: Tx) {
    State { seats, requests } = after  // A new table won't compile until it's listed here.
    team = before.team_of(tx.user_id)

    by_admin = seats.all_changes(before.seats, (_, _, _) => tx.role >= admin_role)
    tx.guard_rule("only the admin gives out seats", by_admin)

    filed_by_owner = requests.all_changes(before.requests, (_, was, now) => match (was, now) {
      (none, some(new)) => new.team == team and new.changes.all(it => it.is_within(new.team))
      else => true
    })

    tx.guard_rule("a team asks to change only its own messages", filed_by_owner)

    is_fixed = requests.all_changes(before.requests, (_, was, now) => match (was, now) {
      (none, _) => true
      (some(_), none) => false
      (some(earlier), some(later)) => later == earlier
        or (earlier.status is :open and later == ChangeRequest { ..earlier, status: later.status })
    })

    tx.guard_rule("a request's changes are fixed, and a closed request stays as it is", is_fixed)

    withdrawn_by_owner = requests.all_changes(before.requests, (_, was, now) => {
      now?.status != :withdrawn or was?.status == :withdrawn or now?.team == team
    })

    tx.guard_rule("only its team withdraws a request", withdrawn_by_owner)
  }
}
