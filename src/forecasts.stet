// The calculations behind the verdict on a plan. They may take many seconds, and read no answers.
import ./catalog { Catalog }
import ./change { Change }
import ./impact { Impact }
import ./message { Message }
import ./name { Name }
import ./problem { Problem }

// The part of a Basis that delays depend on: the catalog, and each request's list of changes.
pub data Proposal { current: Catalog, change_lists: List<List<Change>> }

pub fn Proposal.changes(self) -> List<Change> {
  claim result == changes_in(@change_lists)

  @change_lists.flat_map(changes => copy changes)
}

pub spec fn changes_in(lists: [List<Change>]) -> [Change] { lists.flat_map(it => it) }

// All that there is to calculate about a plan.
pub type Forecasts {
  pub readonly proposal: Proposal,
  pub readonly alone: List<List<Impact>>,     // what each request would do by itself
  pub readonly together: List<Impact>,        // what they'd do together
  pub readonly not_called_in: List<Problem>,  // the delays that a team wasn't called in about
}
  claim @proposal.has_results(@alone, @together)
  claim @not_called_in == @proposal.not_called_in(@alone, @together)
  claim if @not_called_in.is_empty() { @proposal.are_announced(@together) }

// This may take a further forecast for each team.
pub fn Forecasts.new(
  take proposal: Proposal,
  take alone: List<List<Impact>>,
  take together: List<Impact>,
) -> Forecasts {
  proved require proposal.has_results(alone, together)
  claim result.proposal == old proposal
  claim result.alone == old alone and result.together == old together

  not_called_in = proposal.not_called_in(alone, together)
  Forecasts { proposal, alone, together, not_called_in }
}

// These are the forecasts for each request, and for all of them.
pub spec fn Proposal.has_results(self, alone: [List<Impact>], together: [Impact]) -> Bool {
  alone.size == @change_lists.size
    and @begins_with(alone)
    and impact.is_result(@current, changes_in(@change_lists), together)
}

// These are the forecasts for the first so many requests.
pub spec fn Proposal.begins_with(self, alone: [List<Impact>]) -> Bool {
  alone.size <= @change_lists.size
    and every at, impacts in alone { impact.is_result(@current, @change_lists[at], impacts) }
}

pub spec fn Proposal.are_announced(self, together: [Impact]) -> Bool {
  every effect in together {
    if is_slower(@current, effect) { @is_announced(effect.message, effect.delay) }
  }
}

pub spec fn Proposal.is_announced(self, message: Message, delay: Int) -> Bool {
  any shown: List<List<Change>> { @is_announced_by(shown, message, delay) }
}

// These requests each call in the message's team, and would make it this slow without the rest.
spec fn Proposal.is_announced_by(
  self,
  shown: [List<Change>],
  message: Message,
  delay: Int,
) -> Bool {
  not shown.is_empty()
    and every changes in shown {
      @change_lists.has(changes) and impact.calls_in(@current, changes, message.team)
    }
    and impact.would_take(@current, changes_in(shown), message, delay)
}

// Each list has teams that are called in by the request at its position.
spec fn Proposal.are_called_in(self, called_in: [List<Name>]) -> Bool {
  called_in.size == @change_lists.size and every at, teams in called_in {
    every team in teams { impact.calls_in(@current, @change_lists[at], team) }
  }
}

// An inbox shows each request by itself, and one that leaves a message alone may still delay it
// when it's merged with others.
fn Proposal.not_called_in(self, alone: [List<Impact>], together: [Impact]) -> List<Problem> {
  proved require @has_results(alone, together)
  claim if result.is_empty() { @are_announced(together) }

  called_in = alone.map(impacts => impact.teams_called_in(impacts))
  prove @are_called_in(called_in)
  prove every effect in together {
    impact.would_take(@current, changes_in(@change_lists), effect.message, effect.delay)
  }

  // Many teams are called in by the same requests, and share a calculation.
  var problems = List<Problem>(), forecasts = Map<List<Int>, List<Impact>>()
  for done, effect in together {
    invariant every shown, impacts in forecasts { impacts == @impacts_at(shown) }
    invariant if problems.is_empty() {
      every earlier in together[..done] {
        if is_slower(@current, earlier) { @is_announced(earlier.message, earlier.delay) }
      }
    }

    if not is_slower(@current, effect) { continue }
    team = effect.message.team

    // If every request calls the team in, there's nothing to compare.
    if not called_in.is_empty() and called_in.all(teams => teams.has(team)) {
      prove @is_announced_by(@change_lists, effect.message, effect.delay)
      continue
    }

    shown = List.filled_by(called_in.size, at => at).filter(at => called_in[at].has(team))
    expected = forecasts.get_or_insert_by(shown, () => @impacts_at(shown))
    if expected.any(it => it.message == effect.message and effect.delay <= it.delay) {
      prove @is_announced_by(@lists_at(shown), effect.message, effect.delay)
    } else {
      problems.push(Problem(:not_called_in, effect.message))
    }
  }

  problems
}

// Whether the delay is longer than that of the catalog's message of the same name.
fn is_slower(current: Catalog, effect: Impact) -> Bool {
  current.entries.any(was => was.message.name == effect.message.name and effect.delay > was.delay)
}

fn Proposal.lists_at(self, positions: [Int]) -> List<List<Change>> {
  positions.map(at => @change_lists[at])
}

// What just the requests at these positions would do, or nothing if they don't fit by themselves.
fn Proposal.impacts_at(self, positions: [Int]) -> List<Impact> {
  if positions.is_empty() { return [] }
  changes = @lists_at(positions).flat_map(it => copy it)
  impact.forecast(@current, changes) catch _ { [] }
}
