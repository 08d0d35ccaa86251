// What some changes would do to each message's delay.
import ./catalog { Catalog, Entry }
import ./change { Change }
import ./message { Message }
import ./name { Name }
import ./problem { Problem }
import ./timing

// One message as it would be. `before` is its entry now, or none if the message is new or changed.
// `was_safety` is whether the catalog now has a safety message of this name.
pub data Impact { message: Message, delay: Size, before: Entry?, was_safety: Bool }

// Whether the message's team is called in.
pub fn Impact.is_affected(self) -> Bool {
  claim result == not (@before is some(entry) and @delay <= entry.delay)

  @delay > (@before else return true).delay
}

// How much slower it would be than now. It's none if the message is new, changed or faster.
pub fn Impact.added(self) -> Size? { Size.of(@delay - (try @before).delay) }

pub fn Impact.is_late(self) -> Bool { @delay > @message.deadline_us }

// Returns an impact for every message that the catalog would have, in order of priority.
pub fn forecast(current: Catalog, changes: [Change]) -> List<Impact> fails Problem {
  claim if succeeds { is_forecast(current, changes, result) }

  messages = change.apply(current.messages(), changes)
  errors = change.apply_to_allowance(current.errors, changes)
  streams = messages.map(message => message.stream())
  delays = timing.worst_delays(streams, errors) catch e {
    match e.reason {
      :overloaded => fail Problem(:overloaded, messages[e.at])
      :too_complex => fail Problem(:too_complex, messages[e.at])
    }
  }

  impacts = List.filled_by(messages.size, at => impact_on(current, messages[at], delays[at]))
  prove impacts.map(impact => impact.message.stream()) == streams
  impacts
}

fn impact_on(current: Catalog, message: Message, delay: Size) -> Impact {
  namesake = current.named(message.name)
  Impact {
    message,
    delay,
    before: if namesake?.message == message { namesake } else { none },
    was_safety: namesake is some(entry) and entry.message.is_safety,
  }
}

// The teams that have a message which would be delayed, added or changed.
pub fn teams_called_in(impacts: [Impact]) -> List<Name> {
  claim every effect in impacts {
    if effect.is_affected() { result.has(effect.message.team) }
  }

  claim every team in result {
    any effect in impacts { effect.message.team == team and effect.is_affected() }
  }

  var teams = List<Name>()
  for effect in impacts {
    if effect.is_affected() { teams.push_unique(effect.message.team) }
  }

  teams
}

// The impacts are just those that `forecast` returns.
pub spec fn is_result(current: Catalog, changes: [Change], impacts: [Impact]) -> Bool {
  changes.size <= Size.max_items() and forecast(current, changes) returns found and found == impacts
}

// These changes would delay, add or change one of the team's messages.
pub spec fn calls_in(current: Catalog, changes: [Change], team: Name) -> Bool {
  forecast(current, changes) returns impacts
    and any effect in impacts { effect.message.team == team and effect.is_affected() }
}

// After these changes, the message would have this delay or a longer one.
pub spec fn would_take(current: Catalog, changes: [Change], message: Message, delay: Int) -> Bool {
  changes.size <= Size.max_items()
    and forecast(current, changes) returns impacts
    and any effect in impacts { effect.message == message and delay <= effect.delay }
}

pub spec fn is_forecast(current: Catalog, changes: [Change], impacts: [Impact]) -> Bool {
  messages = impacts.map(impact => impact.message)
  streams = impacts.map(impact => impact.message.stream())
  change.is_applied(current.entries.map(entry => entry.message), changes, messages)
    and change.is_well_formed(messages)
    and changes.size <= Size.max_items()
    and change.apply_to_allowance(current.errors, changes) returns errors
    and impacts.size <= Size.max_items()
    and timing.worst_delays(streams, errors) returns delays
    and impacts.map(impact => impact.delay) == delays
    and every at in 0..impacts.size {
      timing.is_upper_bound(streams, errors, at, impacts[at].delay)
    }
    and every impact in impacts {
      if impact.before is some(entry) {
        entry.message == impact.message and current.entries.has(entry)
      }
    }
    and every impact in impacts { impact.before?.delay == current.delay_of(impact.message) }
    and every impact in impacts { impact.was_safety == current.has_safety(impact.message.name) }
}
