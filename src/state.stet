// The stored data, and the rules that every change to it has to follow.
import server/saved_state { Tx }
import server/store
import ./admissible
import ./basis { Basis }
import ./catalog { Catalog }
import ./change
import ./change_request { Answer, ChangeRequest, Stamp }
import ./consent
import ./history { Merge }
import ./impact
import ./name { Name }
import ./plan { Plan, SignOff }
import ./review { Review, Terms }
import ./seat { Seat }

// The admin's role in the server library. The admin gives out seats, and has no other say.
pub const admin_role = 1

pub data RequestIndexes { status: store.Index<Text>, open_for_team: store.Index<Text> }

pub RequestIndexes is store.Indexes<Text, ChangeRequest> {
  fn add_keys(edit self, _id: Text, request: ChangeRequest) {
    @status.add(request.status.name)
    if request.status is :open { @open_for_team.add(request.team) }
  }
}

pub data MergeIndexes { delayed: store.Index<Text> }  // the teams whose messages it slowed

pub MergeIndexes is store.Indexes<Int, Merge> {
  fn add_keys(edit self, _version: Int, record: Merge) {
    claim every team: Text {
      @delayed.has(team) == ((old @delayed).has(team) or record.has_slowed(team))
    }

    for delay in record.delays else [] {
      if delay.is_slower() { @delayed.add(delay.message.team) }
    }
  }
}

pub type State {
  pub seats: store.Table<Text, Seat> = store.Table(),  // by member id
  pub requests: store.Table<Text, ChangeRequest, store.InMemory, RequestIndexes> = store.Table(),

  // A merge's key is the catalog version that it made.
  pub merges: store.Table<Int, Merge, store.InMemory, MergeIndexes> = store.Table(),
  pub frozen: Stamp? = none,
  pub sign_offs: store.Table<Text, SignOff> = store.Table(),  // by the architect's member id

  // This has one row at most. As a plain field, the catalog would be copied by every change.
  catalogs: store.Table<Text, Catalog> = store.Table(),
}

const current_key = "current"

pub State is store.Tables

pub const database = saved_state.Database<State>.new()

pub fn State.catalog(self) -> Catalog { @catalogs.get(current_key) else Catalog.empty() }

pub fn State.is_frozen(self) -> Bool { @frozen is not none }

// Only an open request has a review.
pub fn State.review(self, request: ChangeRequest) -> Review? {
  if request.status is not :open { return none }
  Review(@catalog(), request.changes, Terms(request, @is_frozen()))
}

pub fn State.record_merge(edit self, record: Merge, next: Catalog) {
  claim @catalogs.row(current_key) == next and @merges.row(next.version) == record
  claim @merges.differs_only_at(old @merges, next.version)
  claim every id: Text { @sign_offs.row(id) is none }
  claim every id: Text {
    if record.plan.requests.has(id) and (old @requests).row(id) is some(request) {
      @requests.row(id) == ChangeRequest { ..request, status: :merged }
    } else {
      @requests.row(id) == (old @requests).row(id)
    }
  }

  for id in record.plan.requests {
    _ = @requests.update(id, request => { request.status = :merged })
  }

  @merges.insert(next.version, record)
  @catalogs.put(current_key, next)
  _ = @sign_offs.remove_range(:all)
}

// Finds a sign-off of this plan by someone other than the merger, who is an architect still.
pub fn State.second_sign_off(self, merger_id: Str, plan: Plan) -> Stamp? {
  claim if result is not none {
    any id: Text {
      id != merger_id and @seats.row(id) == :architect and @sign_offs.row(id)?.plan == plan
    }
  }

  for row in @sign_offs.all() {
    if row.key() != merger_id and @is_architect(row.key()) and row.value().plan == plan {
      return row.value().signed
    }
  }

  none
}

pub fn State.is_architect(self, member_id: Str) -> Bool {
  // The rules and the routes both call this, so only this claim would notice a mistake in it.
  claim result == (@seats.row(member_id) is some(:architect))

  @seats.get(member_id) == :architect
}

pub fn State.team_of(self, member_id: Str) -> Name? {
  claim if @seats.get(member_id) is some(:engineer(engineer)) {
    result == engineer.team
  } else {
    result is none
  }

  if @seats.get(member_id) is some(:engineer(engineer)) { engineer.team } else { none }
}

// A change that breaks one of these rules isn't saved. `keeps_rule` checks that as the server runs,
// and the `proved require` after it has `stet prove` show that no route can break the rule. They
// take two lines and a variable because a `proved require` never runs, so it can't hold the call.
// A helper for the pair would hide the rules from `stet review`, and make them all one claim.
pub State is saved_state.Stored {
  keeps_members = true

  fn rules(before: State, after: State, edit tx: Tx) {
    // A new table won't compile until it's listed here.
    State { seats: _, requests: _, merges: _, frozen: _, sign_offs: _, catalogs: _ } = after
    team = before.team_of(tx.user_id)

    var kept = tx.keeps_rule("only the admin gives out seats", keeps_seats(before, after, tx.role))
    proved require kept

    kept =
      tx.keeps_rule("a team asks to change only its own messages", is_filed_by(before, after, team))
    proved require kept

    kept = tx.keeps_rule(
      "a request's changes are fixed, and a closed request stays as it is",
      are_requests_fixed(before, after),
    )
    proved require kept

    kept = tx.keeps_rule("only its team withdraws a request", is_withdrawn_by(before, after, team))
    proved require kept

    kept = tx.keeps_rule("a team answers only for itself", is_answered_by(before, after, team))
    proved require kept

    kept = tx.keeps_rule(
      "no request is merged while its own team objects",
      merges_nothing_objected(before, after),
    )
    proved require kept

    kept = tx.keeps_rule(
      "only an architect merges, and a merge's record is kept",
      is_merged_by_architect(before, after, tx.user_id),
    )
    proved require kept

    // `is_judged` says this too, in the form that's proved.
    tx.guard_rule(
      "the catalog changes by just what the merged requests asked for",
      is_one_step(before, after),
    )

    kept = tx.keeps_rule(
      "only an architect freezes the design, and nobody undoes that",
      keeps_freeze(before, after, tx.user_id),
    )
    proved require kept

    kept = tx.keeps_rule(
      "an architect signs off only in their own name",
      is_signed_by(before, after, tx.user_id),
    )
    proved require kept

    by_two = has_second_architect(before, after, tx.user_id)
    kept = tx.keeps_rule(
      "after the freeze, a merge takes two architects",
      by_two or before.frozen is none,
    )
    proved require kept

    kept = tx.keeps_rule(
      "weakening a safety message takes two architects",
      by_two or after.catalog().keeps_safety_of(before.catalog()),
    )
    proved require kept

    kept = tx.keeps_rule(
      "relaxing the allowance for errors takes two architects",
      by_two or after.catalog().keeps_allowance_of(before.catalog()),
    )
    proved require kept

    // These are only proved, since checking them would take a second calculation while writers
    // wait.
    if not tx.skips_proof {
      proved require is_judged(before, after)
      proved require are_consents_informed(before, after)
    }
  }
}

fn keeps_seats(before: State, after: State, role: Int) -> Bool {
  after.seats.all_changes(before.seats, (_, _, _) => role >= admin_role)
}

fn is_filed_by(before: State, after: State, team: Name?) -> Bool {
  after.requests.all_changes(before.requests, (_, was, now) => match (was, now) {
    (none, some(new)) => new.team == team and new.changes.all(it => it.is_within(new.team))
    else => true
  })
}

fn are_requests_fixed(before: State, after: State) -> Bool {
  after.requests.all_changes(before.requests, (_, was, now) => match (was, now) {
    (none, _) => true
    (some(_), none) => false
    (some(earlier), some(later)) => later == earlier
      or (earlier.status is :open
        and later == ChangeRequest { ..earlier, status: later.status, answers: later.answers })
  })
}

fn is_withdrawn_by(before: State, after: State, team: Name?) -> Bool {
  after.requests.all_changes(before.requests, (_, was, now) => {
    now?.status != :withdrawn or was?.status == :withdrawn or now?.team == team
  })
}

fn is_answered_by(before: State, after: State, team: Name?) -> Bool {
  after.requests.all_changes(before.requests, (_, was, now) => {
    others_answers(was, team) == others_answers(now, team)
  })
}

fn others_answers(request: ChangeRequest?, team: Name?) -> List<Answer> {
  (request else return []).answers.filter(answer => answer.team != team)
}

// This doesn't call `objected_by`, so that it would notice a mistake there.
fn merges_nothing_objected(before: State, after: State) -> Bool {
  after.requests.all_changes(before.requests, (_, was, now) => match (was, now) {
    (some(asked), some(later)) if asked.status is :open and later.status is :merged =>
      asked.answers.all(answer => answer.team != asked.team or answer.decision is :consent(_))
    else => true
  })
}

fn is_merged_by_architect(before: State, after: State, user_id: Str) -> Bool {
  after.merges.all_changes(before.merges, (_, was, _) => {
    was is none and before.is_architect(user_id)
  })
}

// The catalog changes, and a request is merged, only with a new record of a merge.
fn is_one_step(before: State, after: State) -> Bool {
  State { requests, merges, catalogs, .. } = after
  merges.all_changes(before.merges, (version, _, _) => is_merge(before, after, version))
    and catalogs.all_changes(before.catalogs, (_, _, _) => merges.size() > before.merges.size())
    and requests.all_changes(before.requests, (id, was, now) => {
      now?.status != :merged
        or was?.status == :merged
        or (merges.get(before.catalog().version + 1) is some(record)
          and record.plan.requests.has(id))
    })
}

// Whether the merge that made this version leads from the one State to the other.
fn is_merge(before: State, after: State, version: Int) -> Bool {
  record = after.merges.get(version) else return false
  var changes = List<change.Change>()
  for id in record.plan.requests {
    request = before.requests.get(id) else return false
    if request.status is not :open or after.requests.get(id)?.status != :merged { return false }
    changes.extend(request.changes)
  }

  (current, next) = (before.catalog(), after.catalog())
  asked_for = change.apply(current.messages(), changes) catch _ { return false }
  errors = change.apply_to_allowance(current.errors, changes) catch _ { return false }
  version == current.version + 1
    and next.version == version
    and next.messages() == asked_for
    and next.errors == errors
}

fn keeps_freeze(before: State, after: State, user_id: Str) -> Bool {
  after.frozen == before.frozen or (before.frozen is none and before.is_architect(user_id))
}

fn is_signed_by(before: State, after: State, user_id: Str) -> Bool {
  after.sign_offs.all_changes(before.sign_offs, (id, _, now) => {
    now is none or (id == user_id and before.is_architect(id))
  })
}

// This is also true of a change that merges nothing.
fn has_second_architect(before: State, after: State, user_id: Str) -> Bool {
  after.merges.all_new_values(
    before.merges,
    record => record.plan,
    plan => before.second_sign_off(user_id, plan) is not none,
  )
}

// The basis is what's saved: the catalog that the plan was made for, each of the plan's requests
// with its answers, and the freeze. It waives just what the plan's override names.
pub spec fn State.is_basis(self, plan: Plan, basis: Basis) -> Bool {
  basis.current == @catalog()
    and basis.current.version == plan.catalog_version
    and basis.requests.size == plan.requests.size
    and every at, request in basis.requests {
      @requests.row(plan.requests[at]) == request and request.status is :open
    }
    and basis.is_frozen == (@frozen is not none)
    and basis.waived == if plan.override is some(named) { named.messages } else { [] }
}

// Either nothing was merged, or there's one new record of a merge. That closed just the requests in
// its plan, and its catalog is admissible by what was saved before. It has the delays that it
// changed, and the allowance that it left.
spec fn is_judged(before: State, after: State) -> Bool {
  next = after.catalog()
  if next == before.catalog() {
    return every version: Int { after.merges.row(version) == before.merges.row(version) }
      and every id: Text { not is_newly_merged(before, after, id) }
  }

  record = after.merges.row(next.version) else return false
  before.merges.row(next.version) is none
    and after.merges.differs_only_at(before.merges, next.version)
    and every id: Text {
      is_newly_merged(before, after, id) == record.plan.requests.has(id)
    }
    and record.errors == next.errors
    and record.delays is some(delays)
    and history.are_delay_changes(before.catalog(), next, delays)
    and any basis: Basis {
      before.is_basis(record.plan, basis) and admissible.is_admissible(basis, next)
    }
}

spec fn is_newly_merged(before: State, after: State, id: Str) -> Bool {
  after.requests.row(id)?.status == :merged and before.requests.row(id)?.status != :merged
}

// Each new consent holds the figures that its team is shown for the request, at today's catalog.
spec fn are_consents_informed(before: State, after: State) -> Bool {
  every id: Text {
    if after.requests.row(id) is some(request) {
      every answer in request.answers {
        if answer.decision is :consent(figures) {
          (before.requests.row(id) is some(earlier) and earlier.answers.has(answer))
            or (impact.forecast(before.catalog(), request.changes) returns impacts
              and consent.are_figures_for(answer.team, impacts, figures))
        }
      }
    }
  }
}
