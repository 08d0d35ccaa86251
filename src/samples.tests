// Messages and changes for the other tests.
import ./change { Change }
import ./message { Message, Priority }
import ./seat { Name }
import ./timing { Interval, Transmission }

// The period is so long that a delay is just the message's own transmission, those of all the
// higher messages, and that of the longest lower one.
pub fn sample(
  name: Name,
  team: Name,
  priority: Priority,
  transmission_us: Transmission = 100,
  deadline_us: Interval = 100_000,
  is_safety: Bool = false,
) -> Message {
  Message { name, team, priority, transmission_us, period_us: 1_000_000, deadline_us, is_safety }
}

pub fn adding(message: Message) -> Change { Change { before: none, after: message } }
pub fn removing(message: Message) -> Change { Change { before: message, after: none } }
pub fn replacing(before: Message, after: Message) -> Change { Change { before, after } }
