// The calculations behind the verdict on a plan. They may take many seconds, and read no answers.
import ./catalog { Catalog }
import ./change { Change }
import ./impact { Impact }
import ./message { Message }
import ./name { Name }
import ./problem { Problem }

// A catalog, and what each of a plan's requests would change in it.
pub data Proposal { current: Catalog, requests: List<List<Change>> }

pub fn Proposal.changes(self) -> List<Change> {
  claim result == changes_in(@requests)

  @requests.flat_map(changes => copy changes)
}

pub spec fn changes_in(requests: [List<Change>]) -> [Change] { requests.flat_map(it => it) }

// What each request would do by itself, and what they'd do together.
pub type Forecasts {
  pub readonly proposal: Proposal,
  pub readonly alone: List<List<Impact>>,
  pub readonly together: List<Impact>,
}
  claim @alone.size == @proposal.requests.size and @proposal.begins_with(@alone)
  claim impact.is_result(@proposal.current, changes_in(@proposal.requests), @together)

pub fn Forecasts.new(take proposal: Proposal, take alone: List<List<Impact>>) -> Forecasts
    fails Problem {
  proved require alone.size == proposal.requests.size and proposal.begins_with(alone)
  claim if succeeds { result.proposal == old proposal }

  together = impact.forecast(proposal.current, proposal.changes())
  Forecasts { proposal, alone, together }
}

// These are the forecasts for the first so many requests.
pub spec fn Proposal.begins_with(self, alone: [List<Impact>]) -> Bool {
  alone.size <= @requests.size
    and every at, impacts in alone { impact.is_result(@current, @requests[at], impacts) }
}

// All that there is to calculate. `unseen` has the delays that a team wasn't called in about, which
// may take a forecast for each team to find.
pub type Workings { pub readonly forecasts: Forecasts, pub readonly unseen: List<Problem> }
  claim @unseen == @forecasts.unseen_delays()
  claim if @unseen.is_empty() { @forecasts.are_announced() }

pub fn Workings.new(take forecasts: Forecasts) -> Workings {
  claim result.forecasts == old forecasts

  unseen = forecasts.unseen_delays()
  Workings { forecasts, unseen }
}

fn Forecasts.unseen_delays(self) -> List<Problem> {
  claim if result.is_empty() { @are_announced() }

  @proposal.unseen_delays(@alone.map(impacts => impact.teams_called_in(impacts)), @together)
}

pub spec fn Forecasts.are_announced(self) -> Bool {
  every effect in @together {
    if is_slower(@proposal.current, effect) { @proposal.is_announced(effect.message, effect.delay) }
  }
}

pub spec fn Proposal.is_announced(self, message: Message, delay: Int) -> Bool {
  any shown: List<List<Change>> { @is_announced_by(shown, message, delay) }
}

// These requests each call in the message's team, and would make it this slow without the rest.
spec fn Proposal.is_announced_by(
  self,
  shown: [List<Change>],
  message: Message,
  delay: Int,
) -> Bool {
  not shown.is_empty()
    and every changes in shown {
      @requests.has(changes) and impact.calls_in(@current, changes, message.team)
    }
    and impact.would_take(@current, changes_in(shown), message, delay)
}

// Each list has teams that are called in by the request at its position.
spec fn Proposal.are_called_in(self, called_in: [List<Name>]) -> Bool {
  called_in.size == @requests.size and every at, teams in called_in {
    every team in teams { impact.calls_in(@current, @requests[at], team) }
  }
}

// An inbox shows each request by itself, and one that leaves a message alone may still delay it
// when it's merged with others.
fn Proposal.unseen_delays(self, called_in: [List<Name>], together: [Impact]) -> List<Problem> {
  proved require @are_called_in(called_in)
  proved require every effect in together {
    impact.would_take(@current, changes_in(@requests), effect.message, effect.delay)
  }

  claim if result.is_empty() {
    every effect in together {
      if is_slower(@current, effect) { @is_announced(effect.message, effect.delay) }
    }
  }

  // Many teams are called in by the same requests, and share a calculation.
  var problems = List<Problem>(), forecasts = Map<List<Int>, List<Impact>>()
  for done, effect in together {
    invariant every shown, impacts in forecasts { impacts == @impacts_at(shown) }
    invariant if problems.is_empty() {
      every earlier in together[..done] {
        if is_slower(@current, earlier) { @is_announced(earlier.message, earlier.delay) }
      }
    }

    if not is_slower(@current, effect) { continue }
    team = effect.message.team

    // If every request calls the team in, there's nothing to compare.
    if not called_in.is_empty() and called_in.all(teams => teams.has(team)) {
      prove @is_announced_by(@requests, effect.message, effect.delay)
      continue
    }

    shown = List.filled_by(called_in.size, at => at).filter(at => called_in[at].has(team))
    expected = forecasts.get_or_insert_by(shown, () => @impacts_at(shown))
    if expected.any(it => it.message == effect.message and effect.delay <= it.delay) {
      prove @is_announced_by(@requests_at(shown), effect.message, effect.delay)
    } else {
      problems.push(Problem(:not_called_in, effect.message))
    }
  }

  problems
}

// Whether the delay is longer than that of the catalog's message of the same name.
fn is_slower(current: Catalog, effect: Impact) -> Bool {
  current.entries.any(was => was.message.name == effect.message.name and effect.delay > was.delay)
}

fn Proposal.requests_at(self, positions: [Int]) -> List<List<Change>> {
  positions.map(at => @requests[at])
}

// What just the requests at these positions would do, or nothing if they don't fit by themselves.
fn Proposal.impacts_at(self, positions: [Int]) -> List<Impact> {
  if positions.is_empty() { return [] }
  changes = @requests_at(positions).flat_map(it => copy it)
  impact.forecast(@current, changes) catch _ { [] }
}
