// A plain model of the board, written from NOTES.md. It shares only the records that it imports
// with the server, and takes its delays from the model of the wire.
import ./allowance { AllowanceChange }
import ./change { Change }
import ./message { Message }
import ./plain_wire { charged_delay, has_bounds, staged_delay }
import ./timing { Allowance, Stream }

pub data Timed { message: Message, delay: Int }

// The figures that a team accepted, and the catalog as it was then.
pub data Consent { figures: List<Timed>, catalog: List<Timed> }

pub data Asked {
  team: Text,
  changes: List<Change>,
  consents: Map<Text, Consent> = Map(),  // those that stand now, by team
  objectors: Set<Text> = Set(),          // the teams whose latest answer is an objection
}

pub data PlainBoard {
  version: Int = 0,
  catalog: List<Timed> = [],
  earlier: List<List<Timed>> = [],  // the catalogs before it, by version
  agreed: List<Timed> = [],         // the delays that losses are counted from
  open: Map<Text, Asked> = Map(),   // by id, oldest first
  is_frozen: Bool = false,
  allowances: List<Allowance?> = [none],  // by version
  plans: List<List<Asked>> = [],          // the requests of each merge, oldest first
}

// The safety messages that it changes or removes, without leaving one as frequent and as urgent.
pub fn Asked.weakens(self) -> List<Text> {
  left = @changes.filter_map(it => it.after).filter(it => it.is_safety)
  @changes
    .filter_map(it => it.before)
    .filter(was => was.is_safety)
    .filter(was => left.all(it => {
      it.name != was.name or it.period_us > was.period_us or it.deadline_us > was.deadline_us
    }))
    .map(was => copy was.name)
}

// Whether it clears the allowance, lowers its count or its recovery, or lengthens its interval.
pub fn Asked.relaxes(self) -> Bool {
  @changes.filter_map(it => it.errors).any(it => match (it.before, it.after) {
    (none, _) => false
    (_, none) => true
    (some(was), some(now)) => [
      now.count - was.count,
      now.recovery_us - was.recovery_us,
      was.interval_us - now.interval_us,
    ].any(gain => gain < 0)
  })
}

pub fn PlainBoard.errors(self) -> Allowance? { @allowances[@version] }

fn PlainBoard.errors_after(self, changes: [Change]) -> Allowance? {
  if changes.filter_map(it => it.errors) is [asked] { asked.after } else { @errors() }
}

pub fn PlainBoard.needs_sign_off(self, ids: [Text]) -> Bool {
  @is_frozen or ids.any(id => not @open[id].weakens().is_empty() or @open[id].relaxes())
}

// The catalog after these changes, or none if they clash with it or overload the wire.
pub fn PlainBoard.outcome(self, changes: [Change]) -> List<Timed>? {
  allowance_changes = changes.filter_map(it => it.errors)
  if allowance_changes.size > 1 or allowance_changes.any(it => it.before != @errors()) {
    return none
  }

  var messages = @catalog.map(it => it.message)
  for before in changes.filter_map(it => it.before) {
    _ = messages.remove(try messages.find(before))
  }

  for after in changes.filter_map(it => it.after) {
    if messages.any(it => it.name == after.name or it.priority == after.priority) { return none }
    messages.push(after)
  }

  messages.sort_by(it => it.priority)
  streams = messages.map(it => Stream {
    transmission: it.transmission_us,
    period: it.period_us,
    jitter: it.jitter_us,
  })

  errors = @errors_after(changes)
  if not has_bounds(streams, errors) { return none }
  List.filled_by(messages.size, at => Timed {
    message: messages[at],
    delay: if errors is some(allowed) {
      charged_delay(streams, allowed, at)
    } else {
      staged_delay(streams, at)
    },
  })
}

// Those that are new, changed or slower.
fn PlainBoard.worse(self, outcome: [Timed]) -> List<Timed> {
  outcome.filter(it => not @catalog.any(was => was.message == it.message and was.delay >= it.delay))
}

// What this team is shown of a request, and would consent to.
pub fn PlainBoard.figures(self, asked: Asked, team: Str) -> List<Timed> {
  @worse(@outcome(asked.changes) else []).filter(it => it.message.team == team)
}

pub fn PlainBoard.consent(edit self, id: Text, team: Text) {
  given = Consent { figures: @figures(@open[id], team), catalog: @catalog }
  @open[id].consents[team] = given
  _ = @open[id].objectors.swap_remove(team)
}

pub fn PlainBoard.object(edit self, id: Text, team: Text) {
  _ = @open[id].consents.swap_remove(team)
  @open[id].objectors.add(team)
}

// How much shorter the message's delay is now than when the consent was given.
fn PlainBoard.gain_since(self, given: Consent, message: Message) -> Int {
  then = delay_in(given.catalog, message) else return 0
  max(then - (delay_in(@catalog, message) else return 0), 0)
}

fn PlainBoard.longest_agreed(self, requests: [Asked], message: Message) -> Int? {
  consented = requests.filter_map(asked => {
    given = try asked.consents.get(message.team)
    accepted = (try delay_in(given.figures, message)) - @gain_since(given, message)
    min(accepted, try delay_in(try @outcome(asked.changes), message))
  })

  (consented + @agreed.filter(it => it.message == message).map(it => it.delay)).max()
}

fn delay_in(listed: [Timed], message: Message) -> Int? {
  listed.first_where(it => it.message == message)?.delay
}

pub fn PlainBoard.lacks_consent(self, requests: [Asked], worse: Timed) -> Bool {
  agreed = @longest_agreed(requests, worse.message) else return true
  allowance = if @is_frozen { 0 } else { max(worse.message.deadline_us - agreed, 0) / 10 }
  worse.delay > agreed + allowance
}

// Each is a kind of problem and a message's or a team's name, or "unfit" if there's no outcome.
fn PlainBoard.problems(self, requests: [Asked], waived: [Text]) -> List<Text> {
  outcome = @outcome(requests.flat_map(asked => asked.changes)) else return ["unfit"]
  var found = requests.filter(it => it.objectors.has(it.team)).map(it => "objected {it.team}")
  for it in @worse(outcome) {
    (name, is_late) = (it.message.name, it.delay > it.message.deadline_us)
    is_safety = it.message.is_safety
      or @catalog.any(was => was.message.name == name and was.message.is_safety)
    if is_late and is_safety { found.push("unsafe {name}") }
    if waived.has(name) { continue }
    if is_late and not is_safety { found.push("late {name}") }
    if @lacks_consent(requests, it) { found.push("needs_consent {name}") }
  }

  found.sorted()
}

// Why these requests can't be merged, or nothing if they can.
pub fn PlainBoard.refusal(self, ids: [Text], waived: [Text]) -> List<Text> {
  requests = ids.map(id => @open[id])
  for group in requests.map(asked => List.filled(1, asked)) + [requests] {
    problems = @problems(group, waived)
    if not problems.is_empty() { return problems }
  }

  @worse(@joint_outcome(requests))
    .filter(it => @is_surprise(requests, it))
    .map(it => "not_called_in {it.message.name}")
    .sorted()
}

// It's slower than now, and than it would be by just the requests that call in its team.
fn PlainBoard.is_surprise(self, requests: [Asked], worse: Timed) -> Bool {
  name = worse.message.name
  shown = requests.filter(asked => not @figures(asked, worse.message.team).is_empty())
  expected = @outcome(shown.flat_map(asked => asked.changes)) else []
  @catalog.any(was => was.message.name == name and was.delay < worse.delay)
    and expected.all(it => it.message.name != name or it.delay < worse.delay)
}

fn PlainBoard.joint_outcome(self, requests: [Asked]) -> List<Timed> {
  @outcome(requests.flat_map(asked => asked.changes)) else panic("they were found to fit")
}

pub fn PlainBoard.merge(edit self, ids: [Text]) {
  requests = ids.map(id => @open[id])
  outcome = @joint_outcome(requests)
  @earlier.push(@catalog)
  @plans.push(requests)
  @agreed = outcome.filter_map(it => {
    Timed { ..it, delay: min(it.delay, try @longest_agreed(requests, it.message)) }
  })

  @catalog = outcome
  @allowances.push(@errors_after(requests.flat_map(asked => asked.changes)))
  @version += 1
  @open.retain((id, _) => not ids.has(id))
}

// The team's request to undo the merge that made this version, or none if it may not ask for that.
pub fn PlainBoard.undo(self, version: Int, team: Str) -> Asked? {
  requests = @plans[version - 1]
  if requests.all(asked => asked.team != team) { return none }
  var changes = List<Change>()
  for asked in requests {
    for made in asked.changes {
      if made.errors is none and asked.team != team { return none }
      errors = made.errors.map(it => AllowanceChange { before: it.after, after: it.before })
      changes.push(Change { before: made.after, after: made.before, errors })
    }
  }

  Asked { team, changes }
}

// Each message that differs after the merge that made this version, and its name's delay before.
pub fn PlainBoard.merged_delays(self, version: Int) -> List<(Timed, Int?)> {
  (before, after) = (@earlier[version - 1], @earlier.get(version) else @catalog)
  after
    .filter(it => not before.has(it))
    .map(it => (it, before.first_where(was => was.message.name == it.message.name)?.delay))
}

// The versions whose merges slowed one of the team's messages, newest first.
pub fn PlainBoard.merges_delaying(self, team: Str) -> List<Int> {
  List.filled_by(@version, age => @version - age).filter(version => {
    @merged_delays(version).any(((it, before)) => {
      it.message.team == team and it.delay > (before else it.delay)
    })
  })
}
