// The messages that are on the wire, and its allowance for errors. Only `followed_by` makes a
// catalog that has any.
import server/store
import ./change
import ./message { Message }
import ./name { Name }
import ./timing { Allowance }

// `agreed_delay` is what a loss of margin is counted from. It's the delay that the message's team
// last agreed to, or the shortest that the message has had since.
pub data Entry { message: Message, delay: Size, agreed_delay: Size? }

// The version counts the merges so far.
pub type Catalog {
  pub readonly version: Size = 0,
  pub readonly entries: List<Entry> = [],
  pub readonly errors: Allowance? = none,
}
  claim is_safe(@entries)
  claim change.is_well_formed(@entries.map(entry => entry.message))

pub Catalog is store.Row
pub Catalog is Equal

pub fn Catalog.empty() -> Catalog { Catalog {} }

pub fn Catalog.messages(self) -> List<Message> { @entries.map(entry => entry.message) }

pub fn Catalog.named(self, name: Name) -> read Entry? {
  claim if result is some(found) { @entries.has(found) and found.message.name == name }
  claim every entry in @entries {
    if entry.message.name == name { result == entry }
  }

  @entries.first_where(entry => entry.message.name == name)
}

// Each safety message of the earlier catalog is still here, with its mark, and is as frequent and
// as urgent. This looks at catalogs and not at requests, so that it shares no code with
// `change.weakened`.
pub fn Catalog.keeps_safety_of(self, earlier: Catalog) -> Bool {
  earlier.entries.all(was => {
    not was.message.is_safety or @entries.any(now => {
      now.message.name == was.message.name
        and now.message.is_safety
        and now.message.period_us <= was.message.period_us
        and now.message.deadline_us <= was.message.deadline_us
    })
  })
}

// If the earlier catalog allows for errors, this one allows for as many, as often and as long.
// Like `keeps_safety_of`, it shares nothing with the test of a request.
pub fn Catalog.keeps_allowance_of(self, earlier: Catalog) -> Bool {
  was = earlier.errors else return true
  @errors is some(now)
    and now.count >= was.count
    and now.interval_us <= was.interval_us
    and now.recovery_us >= was.recovery_us
}

pub fn Catalog.followed_by(self, take entries: List<Entry>, errors: Allowance?) -> Catalog {
  proved require is_safe(entries) and is_timed(entries, errors)
  proved require change.is_well_formed(entries.map(entry => entry.message))
  claim result.version == @version + 1 and result.entries == old entries and result.errors == errors

  Catalog { version: @version + 1, entries, errors }
}

// No safety message misses its deadline.
pub spec fn is_safe(entries: [Entry]) -> Bool {
  every entry in entries {
    if entry.message.is_safety { entry.delay <= entry.message.deadline_us }
  }
}

pub spec fn Catalog.has_safety(self, name: Name) -> Bool {
  any entry in @entries { entry.message.name == name and entry.message.is_safety }
}

// It's none unless the catalog has a message with just these figures.
pub spec fn Catalog.delay_of(self, message: Message) -> Size? {
  @entries.first_where(entry => entry.message == message)?.delay
}

// Each delay is a bound for its message, on a wire that has just these messages and errors.
pub spec fn is_timed(entries: [Entry], errors: Allowance?) -> Bool {
  every at in 0..entries.size {
    timing.is_upper_bound(
      entries.map(entry => entry.message.stream()),
      errors,
      at,
      entries[at].delay,
    )
  }
}

// The delays are just those that the calculation gives for these messages and errors.
pub spec fn Catalog.is_calculated(self) -> Bool {
  timing.worst_delays(@entries.map(entry => entry.message.stream()), @errors) returns delays
    and @entries.map(entry => entry.delay) == delays
}

// On the wire itself, no message takes longer than its delay, and no safety message is late.
pub proof fn holds_on_wire(saved: Catalog, run: [timing.Send], last: Int) {
  require is_timed(saved.entries, saved.errors), 0 <= last < run.size
  require timing.is_run(saved.entries.map(entry => entry.message.stream()), saved.errors, run)

  spec entry = saved.entries[run[last].at]
  spec took = run[last].end - run[last].due
  claim took <= entry.delay * timing.ticks_per_us
  claim if entry.message.is_safety { took <= entry.message.deadline_us * timing.ticks_per_us }

  timing.bound_holds_on_wire(
    saved.entries.map(it => it.message.stream()),
    saved.errors,
    entry.delay,
    run,
    last,
  )
}
