// A message on the wire, and how the figures that a team gives become whole microseconds.
import json { Json }
import ./name { Name }
import ./timing { Interval, Jitter, Stream, Transmission }

// As with a CAN identifier, the lower number goes first, and it has up to 29 bits.
pub type Priority = Int where 0 <= it < 1 << 29

pub data Message {
  name: Name,
  team: Name,
  priority: Priority,
  transmission_us: Transmission,
  period_us: Interval,
  jitter_us: Jitter = 0,
  deadline_us: Interval,
  is_safety: Bool,
}

pub Message is Json

pub fn Message.stream(self) -> Stream {
  claim result.transmission == @transmission_us and result.period == @period_us
  claim result.jitter == @jitter_us

  Stream { transmission: @transmission_us, period: @period_us, jitter: @jitter_us }
}

// Whether this is a safety message of the same name, whose period and deadline are no longer.
pub fn Message.is_as_strict_as(self, earlier: Message) -> Bool {
  @name == earlier.name
    and @is_safety
    and @period_us <= earlier.period_us
    and @deadline_us <= earlier.deadline_us
}

pub type Micros = Decimal(9)
pub type GivenTransmission = Micros where 0 < it <= 1_000_000
pub type GivenInterval = Micros where 1 <= it <= 3_600_000_000
pub type GivenJitter = Micros where 0 <= it <= 3_600_000_000

// A message as a team describes it. `is_safety` has no default, so that it can't be forgotten.
pub data Draft {
  name: Name,
  priority: Priority,
  transmission_us: GivenTransmission,
  period_us: GivenInterval,
  jitter_us: GivenJitter? = none,
  deadline_us: GivenInterval,
  is_safety: Bool,
}

pub Draft is Json { null_is_none = false }

pub const one_us = 1_000_000_000  // in the units of Micros

// Rounds toward the worse case: a message that's longer, more frequent, queued later and more
// urgent. If the draft leaves out its jitter, it has `jitter_so_far`.
pub fn Draft.rounded(self, team: Name, jitter_so_far: Jitter = 0) -> Message {
  claim 0 <= result.transmission_us * one_us - @transmission_us.units < one_us
  claim 0 <= @period_us.units - result.period_us * one_us < one_us
  claim 0 <= @deadline_us.units - result.deadline_us * one_us < one_us
  claim if @jitter_us is some(given) {
    0 <= result.jitter_us * one_us - given.units < one_us
  } else {
    result.jitter_us == jitter_so_far
  }

  claim result.name == @name and result.team == team
  claim result.priority == @priority and result.is_safety == @is_safety

  Message {
    name: @name,
    team,
    priority: @priority,
    transmission_us: @transmission_us.to_int(:ceiling),
    period_us: @period_us.to_int(:floor),
    jitter_us: if @jitter_us is some(given) { given.to_int(:ceiling) } else { jitter_so_far },
    deadline_us: @deadline_us.to_int(:floor),
    is_safety: @is_safety,
  }
}
