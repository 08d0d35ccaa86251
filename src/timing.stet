// Worst-case delays on a wire where the highest priority goes first, and a message that has started
// can't be interrupted. This is the revised analysis of CAN by Davis, Burns, Bril and Lukkien
// (2007), in whole microseconds, with its terms for jitter and for errors.
//
// A delay runs from the moment that a message falls due to the end of its transmission.

part wire, wire_proof

import json { Json }

const second = 1_000_000
const hour = 3_600 * second

pub type Transmission = Int where 1 <= it <= second
pub type Interval = Int where 1 <= it <= hour  // a period or a deadline
pub type Jitter = Int where 0 <= it <= hour

// A message, as far as the wire is concerned. It falls due at most once in each period, and is
// queued up to `jitter` later.
pub data Stream { transmission: Transmission, period: Interval, jitter: Jitter = 0 }

pub type ErrorCount = Int where 1 <= it <= 100
pub type Recovery = Int where 0 <= it <= second

// At most `count` transmissions are spoiled in any interval. After each, the wire is unusable for
// the recovery time, and then the spoiled message competes again.
pub data Allowance { count: ErrorCount, interval_us: Interval, recovery_us: Recovery }
pub Allowance is Json

// If the wire can stay busy for longer than this, it counts as overloaded.
const horizon = hour

// On a wire that's almost full the search converges slowly, so it's given this much work at most.
// A step is one stream's share of one estimate, or the errors', and all of them take about 0.15 s.
pub const max_steps = 50_000_000

// No bound was found for the stream at this position.
pub data NoBound { at: Size, reason: Reason }
pub type Reason = overloaded | too_complex

// Returns each stream's worst delay. The streams are in order of priority, with the highest first.
pub fn worst_delays(
  streams: [Stream],
  errors: Allowance? = none,
  steps: Size = max_steps,
) -> List<Size> {
  claim if succeeds { result.size == streams.size }
  claim if succeeds {
    every at in 0..streams.size { is_upper_bound(streams, errors, at, result[at]) }
  }

  var delays = List<Size>(), steps_left = steps
  for at in 0..streams.size {
    delay = worst_delay(streams, errors, at, edit steps_left) catch reason {
      fail NoBound { at, reason }
    }

    delays.push(delay)
  }

  delays
}

// The worst case begins when a lower stream's longest message has just started, and this stream and
// all the higher ones are queued at once, as late as they may be, and then as early. Any instance
// in the busy time that follows may be the slowest, and not just the first, because each one holds
// up higher streams that then delay the next.
fn worst_delay(streams: [Stream], errors: Allowance?, at: Size, edit steps_left: Size) -> Size
    fails Reason {
  require at < streams.size
  claim if succeeds { is_upper_bound(streams, errors, at, result) }

  own = streams[at]
  blocking = longest_transmission(streams[at + 1..])
  charge = Charge { errors, longest: longest_transmission(streams[..at + 1]) }
  busy_time = time_to_clear(blocking, streams[..at + 1], charge, 1, edit steps_left)

  // An instance that has won the wire can still be spoiled, until the end of its transmission.
  until_sent = Charge { ..charge, overrun: own.transmission - 1 }
  var worst: Size = 0, won_by = 1

  // The paper also tries the instances that jitter brings into the busy time, which may be
  // millions. None is slower than one of these, as `covers_every_instance` proves.
  for instance in 0..busy_time.ceil_div(own.period) {
    invariant every done in 0..instance {
      any time: Int { is_won_by(streams, errors, at, blocking, done, worst, time) }
    }

    // The extra microsecond lets a higher message win if it's queued just as the wire falls free.
    backlog = blocking + instance * own.transmission + 1
    won_by = time_to_clear(backlog, streams[..at], until_sent, won_by, edit steps_left)
    worst = max(worst, own.jitter + won_by - 1 + own.transmission - instance * own.period)
  }

  worst
}

fn longest_transmission(streams: [Stream]) -> Int {
  claim 0 <= result <= second
  claim every stream in streams { stream.transmission <= result }
  claim result == longest_of(streams)

  streams.max_by(stream => stream.transmission)?.transmission else 0
}

// What errors cost one stream. Each may spoil the `longest` transmission of its priority or higher,
// and they're counted until `overrun` after the time that's asked about.
data Charge { errors: Allowance?, longest: Int, overrun: Int = 0 }

fn Charge.by(self, time: Int) -> Int {
  claim result == error_time(@errors, @longest, time + @overrun)

  allowed = @errors else return 0
  allowed.count * (time + @overrun).ceil_div(allowed.interval_us) * (allowed.recovery_us + @longest)
}

// Returns the first time, from `earliest` on, by which the wire has sent `backlog` and everything
// that the streams have queued before then, and has made up for its errors.
fn time_to_clear(
  backlog: Int,
  streams: [Stream],
  charge: Charge,
  earliest: Int,
  edit steps_left: Size,
) -> Int fails Reason {
  require backlog >= 0 and 1 <= earliest <= horizon
  claim if succeeds {
    earliest <= result <= horizon
      and is_clear_by(
        backlog + error_time(charge.errors, charge.longest, result + charge.overrun),
        streams,
        result,
      )
  }

  steps = streams.size + if charge.errors is none { 1 } else { 2 }
  var time = earliest
  loop {
    invariant earliest <= time <= horizon

    steps_left = Size.of(steps_left - steps) else fail Reason.too_complex
    lost = charge.by(time)
    var work = backlog + lost
    for done, stream in streams {
      invariant work == backlog + lost + queued_work(streams[..done], time)

      if work > horizon { fail Reason.overloaded }

      // This is the hottest line, and `ceil_div` would also test for signs and overflow.
      work += (time + stream.jitter + stream.period - 1) / stream.period * stream.transmission
    }

    if work <= time { return time }
    if work > horizon { fail Reason.overloaded }
    time = work
  }
}

// The paper's conditions, for the claims above.

// The most transmission time that the streams can queue within `time`.
spec fn queued_work(streams: [Stream], time: Int) -> Int {
  streams.sum(stream => (time + stream.jitter).ceil_div(stream.period) * stream.transmission)
}

spec fn longest_of(streams: [Stream]) -> Int {
  claim result >= 0 and every stream in streams { stream.transmission <= result }

  streams.map(stream => Int(stream.transmission)).max() else 0
}

// The most time that errors can waste within `time`, if no transmission is over `longest`.
spec fn error_time(errors: Allowance?, longest: Int, time: Int) -> Int {
  allowed = errors else return 0
  allowed.count * time.ceil_div(allowed.interval_us) * (allowed.recovery_us + longest)
}

spec fn is_clear_by(backlog: Int, streams: [Stream], time: Int) -> Bool {
  time >= 1 and backlog + queued_work(streams, time) <= time
}

// This instance of the stream starts before `won_by`, and that's soon enough for `delay`.
spec fn is_won_by(
  streams: [Stream],
  errors: Allowance?,
  at: Int,
  blocking: Int,
  instance: Int,
  delay: Int,
  won_by: Int,
) -> Bool {
  if at < 0 or at >= streams.size { return false }
  own = streams[at]
  sent_by = won_by - 1 + own.transmission
  lost = error_time(errors, longest_of(streams[..at + 1]), sent_by)
  is_clear_by(blocking + instance * own.transmission + 1 + lost, streams[..at], won_by)
    and own.jitter + sent_by <= instance * own.period + delay
}

// After the longest lower message the wire is clear by `busy_time`, and as many instances as
// there are periods in that are each sent within `delay`.
spec fn is_bound_by(
  streams: [Stream],
  errors: Allowance?,
  at: Int,
  delay: Int,
  blocking: Int,
  busy_time: Int,
) -> Bool {
  if at < 0 or at >= streams.size { return false }
  lost = error_time(errors, longest_of(streams[..at + 1]), busy_time)
  blocking >= 0
    and every lower in streams[at + 1..] { lower.transmission <= blocking }
    and is_clear_by(blocking + lost, streams[..at + 1], busy_time)
    and every instance in 0..busy_time.ceil_div(streams[at].period) {
      any won_by: Int {
        is_won_by(streams, errors, at, blocking, instance, delay, won_by)
      }
    }
}

// wire.stet proves that no run of the wire exceeds such a delay.
pub spec fn is_upper_bound(streams: [Stream], errors: Allowance?, at: Int, delay: Int) -> Bool {
  any blocking: Int, busy_time: Int { is_bound_by(streams, errors, at, delay, blocking, busy_time) }
}
