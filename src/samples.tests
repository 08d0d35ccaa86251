// Messages, requests and catalogs for the other tests.
import ./basis { Basis }
import ./catalog { Catalog }
import ./change { Change }
import ./change_request { Answer, ChangeRequest, Stamp }
import ./consent
import ./impact
import ./merge { Judgment, Verdict }
import ./message { Message, Priority }
import ./name { Name }
import ./timing { Interval, Transmission }

// The period is so long that a delay is just the message's own transmission, those of all the
// higher messages, and that of the longest lower one.
pub fn sample(
  name: Name,
  team: Name,
  priority: Priority,
  transmission_us: Transmission = 100,
  deadline_us: Interval = 100_000,
  is_safety: Bool = false,
) -> Message {
  Message { name, team, priority, transmission_us, period_us: 1_000_000, deadline_us, is_safety }
}

pub fn adding(message: Message) -> Change { Change { before: none, after: message } }
pub fn removing(message: Message) -> Change { Change { before: message, after: none } }
pub fn replacing(before: Message, after: Message) -> Change { Change { before, after } }

// An open request for this change, with nobody's consent.
pub fn asking(change: Change) -> ChangeRequest {
  message = change.after else change.before else panic("a change has a message")
  filed = Stamp { by: "ann", at: Moment.epoch() }
  ChangeRequest { title: "A change", team: message.team, filed, changes: [change] }
}

// The request with these teams' consent to what it would do to this catalog.
pub fn agreed(take request: ChangeRequest, current: Catalog, teams: [Name]) -> ChangeRequest {
  impacts = impact.forecast(current, request.changes) catch _ { return request }
  for team in teams {
    figures = consent.figures_for(team, impacts)
    request.set_answer(Answer { team, given: request.filed, decision: :consent(figures) })
  }

  request
}

pub const all_teams: List<Name> = ["assist", "body", "cabin", "chassis", "media"]

// A request to add these messages to an empty catalog, with every team's consent.
pub fn first_request(messages: [Message]) -> ChangeRequest {
  request = ChangeRequest { ..asking(adding(messages[0])), changes: messages.map(adding) }
  agreed(request, Catalog.empty(), all_teams)
}

pub fn verdict(
  current: Catalog,
  requests: [ChangeRequest],
  is_frozen: Bool = false,
  waived: [Name] = [],
) -> Verdict {
  Judgment(Basis { current, requests, is_frozen, waived }).verdict
}

pub fn merged(current: Catalog, requests: [ChangeRequest]) -> Catalog {
  :admitted(next) = verdict(current, requests) else panic("the merge was refused")
  next
}

pub fn catalog_of(messages: [Message]) -> Catalog {
  merged(Catalog.empty(), [first_request(messages)])
}
