// Takes random steps on the real server and on the plain model, and compares them after each one.
import json
import random { Rng }
import server/scenarios { Reply, TestClient }
import ./change { Change }
import ./clients {
  Figures, architect, clear_errors, consent, delays_at, engineer, file, log_in, merged_delays,
  merges_delaying, object, overriding, plan, remove, set_errors, undo,
}
import ./message { Message }
import ./name { Name }
import ./plain_board { Asked, PlainBoard }
import ./timing { Allowance }

const teams: List<Name> = ["body", "chassis", "media"]

// These are short enough for a message to wait for another several times, or to overload the wire.
const periods = [20, 30, 48, 80, 240]

// `seen` has each way in which a merge or an undo has ended, so that a test can tell how far the
// steps got.
type Play {
  rng: Rng,
  arch: TestClient,
  ada: TestClient,
  engineers: Map<Text, TestClient>,
  model: PlainBoard = PlainBoard {},
  seen: Set<Text> = Set(),
  shown: Map<Int, (Text, Text)> = Map(),  // the JSON of each version's messages and allowance
}

pub fn play(seed: u64) -> Set<Text> {
  admin = log_in("admin")
  var game = Play {
    rng: random.new(seed),
    arch: architect(admin, "arch"),
    ada: architect(admin, "ada"),
    engineers: Map.of(teams, team => (copy team, engineer(admin, team, team))),
  }

  for step in 0..120 {
    if step == 90 { game.freeze() }
    team = game.pick(teams)
    ids = game.model.open.keys()
    match if ids.size < 2 { 0 } else { game.rng.below(10) } {
      0 | 1 if ids.size < 5 => game.file(team)
      0..=2 => game.withdraw(ids[0])
      3 => game.object(game.pick(ids), team)
      4 | 5 => game.consent(game.pick(ids), team)
      else => game.merge(ids)
    }

    game.compare(game.pick(teams))
    if game.model.version > 0 and game.one_in(8) {
      game.undo()
      game.compare(game.pick(teams))
    }
  }

  game.compare_merges()
  game.seen
}

fn Play.pick<T: Copy>(edit self, choices: [T]) -> T { choices[@rng.below(choices.size)] }
fn Play.one_in(edit self, n: Int) -> Bool { @rng.below(n) == 0 }

fn Play.some_allowance(edit self) -> Allowance? {
  if @one_in(3) { return none }
  Allowance { count: 1 + @rng.below(2), interval_us: @pick([120, 480]), recovery_us: @rng.below(3) }
}

// Changes the allowance, or adds, changes or removes one of the team's two messages.
fn Play.some_change(edit self, team: Name) -> Change {
  if @one_in(6) {
    return Change.of_allowance(@model.errors(), @some_allowance())
  }

  name: Name = "{team}{@rng.below(2)}"
  fresh = Message {
    name,
    team,
    priority: @rng.below(30),
    transmission_us: 1 + @rng.below(if @one_in(2) { 3 } else { 16 }),
    period_us: @pick(periods),
    jitter_us: if @one_in(3) { @rng.below(40) } else { 0 },
    deadline_us: 10 + @rng.below(120),
    is_safety: @one_in(3),
  }

  before = @model.catalog.first_where(it => it.message.name == name)?.message
  was = before else return Change { before, after: fresh }
  match @rng.below(5) {
    0 => Change { before, after: none }
    1 => Change { before, after: Message { ..was, priority: fresh.priority } }
    2 => Change { before, after: Message { ..was, transmission_us: fresh.transmission_us } }
    3 => Change { before, after: Message { ..was, jitter_us: fresh.jitter_us } }
    else => Change { before, after: fresh }
  }
}

// It leaves out a jitter that can go without saying.
fn wish_for(change: Change) -> Text {
  if change.errors is some(asked) {
    allowed = asked.after else return clear_errors
    return set_errors(F64(allowed.count), F64(allowed.interval_us), F64(allowed.recovery_us))
  }

  after = change.after else return remove(change.before?.name else panic("it has a message"))
  is_implied = after.jitter_us == (change.before?.jitter_us else 0)
  figures = Figures {
    name: after.name,
    priority: after.priority,
    transmission_us: F64(after.transmission_us),
    period_us: F64(after.period_us),
    deadline_us: F64(after.deadline_us),
    is_safety: after.is_safety,
    jitter_us: if is_implied { none } else { F64(after.jitter_us) },
  }

  if change.before is none { clients.add(figures) } else { clients.change(figures) }
}

fn Play.file(edit self, team: Name) {
  var asked = Asked { team, changes: [@some_change(team)] }
  if @one_in(3) { asked.changes.push(@some_change(team)) }
  reply = file(@engineers[team], asked.changes.map(wish_for))
  changes_all =
    asked.changes.all(it => it.before != it.after or it.errors?.before != it.errors?.after)
  fits = changes_all and @model.outcome(asked.changes) is not none
  expect reply.status() == if fits { 201 } else { 409 }
  if fits { @note_filed(asked, reply) }
}

fn Play.note_filed(edit self, asked: Asked, reply: Reply) {
  expect reply.json_at("review.weakens_safety") == json.encode(asked.weakens())
  expect reply.json_at("review.weakens_errors") == "{asked.relaxes()}"
  id = reply.text_at("id")
  @model.open[id] = asked
  @model.consent(id, asked.team)
  if @one_in(2) {
    for other in teams { @consent(id, other) }
  }
}

// Asks to undo a merge, which is often the latest, and tries to merge that at once.
fn Play.undo(edit self) {
  latest = @model.version
  version = if @one_in(2) { latest } else { 1 + @rng.below(latest) }
  took_part = @model.plans[version - 1].map(it => it.team)
  team = if @one_in(4) { "{@pick(teams)}" } else { @pick(took_part) }
  reply = undo(@engineers[team], version)
  asked = @model.undo(version, team) else {
    expect reply.status() == 403
    @seen.add(if took_part.has(team) { "undo of another's message" } else { "undo by an outsider" })
    return
  }

  if @model.outcome(asked.changes) is none {
    expect reply.status() == 409 and version < latest
    explanation = reply.text_at("problems.0.explanation")
    expect not explanation.contains("request")  // There is none to speak of.
    expect explanation.contains("merge") == (reply.text_at("problems.0.problem") == "outdated")
    @seen.add("undo that doesn't fit")
    return
  }

  expect reply.status() == 201 and reply.json_at("changes") == changes_json(asked.changes)
  @note_filed(asked, reply)
  @merge([reply.text_at("id")])
  if @model.version == latest { return }
  if version == latest { expect @shown_now() == @shown[version - 1] }
  @seen.add(if version == latest { "undid the latest merge" } else { "undid an earlier merge" })
}

fn changes_json(changes: [Change]) -> Text {
  shown = changes.map(change => if change.errors is some(it) {
    json.object().put("errors_before", it.before).put("errors_after", it.after).finish()
  } else {
    json.object().put("before", change.before).put("after", change.after).finish()
  })

  "[{shown.join(",")}]"
}

fn Play.shown_now(self) -> (Text, Text) {
  catalog = @arch.get("/catalog")
  (catalog.json_at("messages"), catalog.json_at("errors"))
}

fn Play.consent(edit self, id: Text, team: Name) {
  asked = @model.open[id]
  fits = @model.outcome(asked.changes) is not none
  expect consent(@engineers[team], id).status() == if fits { 200 } else { 409 }
  if fits { @model.consent(id, team) }
}

fn Play.object(edit self, id: Text, team: Name) {
  expect object(@engineers[team], id).status() == 200
  @model.object(id, team)
}

fn Play.withdraw(edit self, id: Text) {
  expect @engineers[@model.open[id].team].post("/requests/{id}/withdraw", "").status() == 200
  @model.open.retain((other, _) => other != id)
}

fn Play.freeze(edit self) {
  expect @arch.post("/freeze", "").status() == 201
  @model.is_frozen = true
}

// Tries up to three of the open requests together, sometimes with an override.
fn Play.merge(edit self, take ids: List<Text>) {
  // Most tries are of requests that pass alone, or few would get as far as being checked together.
  approved = ids.filter(id => @model.refusal([id], []).is_empty())
  if not approved.is_empty() and not @one_in(3) { ids = approved }
  @rng.shuffle(edit ids)
  ids.truncate(1 + @rng.below(3))

  var waived = List<Text>()
  if @one_in(3) {
    for name in teams.flat_map(team => ["{team}0", "{team}1"]) {
      if not @one_in(4) { waived.push(name) }
    }
  }

  version = @model.version
  @shown[version] = @shown_now()
  body = if waived.is_empty() { plan(version, ids) } else { overriding(version, ids, waived) }
  (expected, needs_sign_off) = (@model.refusal(ids, waived), @model.needs_sign_off(ids))
  if needs_sign_off and expected.is_empty() {
    expect @ada.delete("/sign-offs/mine").status() == 204
    expect @arch.post("/merges", body).text_at("error") == "needs_sign_off"
    @seen.add("needs_sign_off {if @model.is_frozen { "after" } else { "before" }} the freeze")
  }

  expect @ada.put("/sign-offs/mine", body).status() == if needs_sign_off { 200 } else { 409 }
  reply = @arch.post("/merges", body)
  if not expected.is_empty() {
    expect reply.status() == 409 and problems_in(reply) == expected
    how = if ids.all(id => @model.refusal([id], waived).is_empty()) { "together" } else { "alone" }
    for problem in expected { @seen.add("{problem.cut(' ').0} {how}") }
    asked_for = ids.flat_map(id => @model.open[id].changes).filter_map(it => it.after)
    if asked_for.any(it => not it.is_safety and expected.has("unsafe {it.name}")) {
      @seen.add("unsafe without its mark")
    }

    return
  }

  expect reply.status() == 201
  if ids.size > 1 { @seen.add("merged together") }
  if @model.is_frozen { @seen.add("merged after the freeze") }
  if not @model.refusal(ids, []).is_empty() { @seen.add("merged by an override") }
  if ids.any(id => @model.open[id].changes.any(it => it.after is none)) { @seen.add("removed") }
  if ids.any(id => @model.open[id].relaxes()) { @seen.add("relaxed the allowance") }
  @model.merge(ids)
  if @model.errors() is not none and @model.catalog.any(it => it.message.jitter_us > 0) {
    @seen.add("merged with jitter and errors")
  }
}

// The model doesn't tell apart the ways in which changes can fail to fit.
fn problems_in(reply: Reply) -> List<Text> {
  problems = List.filled_by(reply.int_at("problems.size"), at => {
    kind = reply.text_at("problems.{at}.problem")
    if kind == "objected" { return "objected {reply.text_at("problems.{at}.team")}" }
    if not ["unsafe", "late", "needs_consent", "not_called_in"].has(kind) { return "unfit" }
    "{kind} {reply.text_at("problems.{at}.name")}"
  })

  problems.sorted()
}

fn delays_of(listed: [plain_board.Timed]) -> List<(Text, Int)> {
  listed.map(it => (copy it.message.name, it.delay))
}

// Compares the catalog, and this team's inbox.
fn Play.compare(self, team: Name) {
  catalog = @arch.get("/catalog")
  expect catalog.int_at("version") == @model.version
  expect catalog.json_at("errors") == json.encode(@model.errors())
  expect delays_at(catalog, "messages") == delays_of(@model.catalog)

  inbox = @engineers[team].get("/inbox")
  var at = 0
  for id, asked in @model.open {
    figures = @model.figures(asked, team)
    needs_consent = figures.any(it => @model.lacks_consent([asked], it))
    if figures.is_empty() or (asked.team == team and not needs_consent) { continue }
    expect inbox.text_at("requests.{at}.id") == id
    expect inbox.json_at("requests.{at}.needs_consent") == "{needs_consent}"
    expect delays_at(inbox, "requests.{at}.delays") == delays_of(figures)
    at += 1
  }

  expect inbox.int_at("requests.size") == at
}

// Compares what each merge so far is said to have done.
fn Play.compare_merges(self) {
  for version in 1..=@model.version {
    expect @arch.get("/merges/{version}").json_at("errors")
      == json.encode(@model.allowances[version])
    expect merged_delays(@arch, version) == @model.merged_delays(version).map(((it, before)) => {
      ("{it.message.name}", before, it.delay, it.message.deadline_us - it.delay)
    })
  }

  for team in teams {
    expect merges_delaying(@arch, team) == @model.merges_delaying(team)
  }
}
