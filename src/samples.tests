// Messages, requests and catalogs for the other tests.
import ./catalog { Catalog }
import ./change { Change }
import ./change_request { ChangeRequest, Stamp }
import ./merge { Basis }
import ./message { Message, Priority }
import ./seat { Name }
import ./timing { Interval, Transmission }

// The period is so long that a delay is just the message's own transmission, those of all the
// higher messages, and that of the longest lower one.
pub fn sample(
  name: Name,
  team: Name,
  priority: Priority,
  transmission_us: Transmission = 100,
  deadline_us: Interval = 100_000,
  is_safety: Bool = false,
) -> Message {
  Message { name, team, priority, transmission_us, period_us: 1_000_000, deadline_us, is_safety }
}

pub fn adding(message: Message) -> Change { Change { before: none, after: message } }
pub fn removing(message: Message) -> Change { Change { before: message, after: none } }
pub fn replacing(before: Message, after: Message) -> Change { Change { before, after } }

// An open request for this change, by the team whose message it is.
pub fn asking(change: Change) -> ChangeRequest {
  message = change.after else change.before else panic("a change has a message")
  filed = Stamp { by: "ann", at: Moment.epoch() }
  ChangeRequest { title: "A change", team: message.team, filed, changes: [change] }
}

// The catalog after a first merge, of these messages.
pub fn catalog_of(messages: [Message]) -> Catalog {
  request = ChangeRequest { ..asking(adding(messages[0])), changes: messages.map(adding) }
  :admitted(first) = merge.judge(Basis { current: Catalog.empty(), requests: [request] })
    else panic("the messages don't fit")
  first
}
