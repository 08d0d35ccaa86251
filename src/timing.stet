// Worst-case delays on a wire where the highest priority goes first, and a message that has started
// can't be interrupted. This is the revised analysis of CAN by Davis, Burns, Bril and Lukkien
// (2007), in whole microseconds.
//
// A delay runs from the moment that a message falls due to the end of its transmission.

part wire, wire_proof

const second = 1_000_000
const hour = 3_600 * second

pub type Transmission = Int where 1 <= it <= second
pub type Interval = Int where 1 <= it <= hour  // a period or a deadline
pub type Jitter = Int where 0 <= it <= hour

// A message, as far as the wire is concerned. It falls due at most once in each period, and is
// queued up to `jitter` later.
pub data Stream { transmission: Transmission, period: Interval, jitter: Jitter = 0 }

// If the wire can stay busy for longer than this, it counts as overloaded.
const horizon = hour

// On a wire that's almost full the search converges slowly, so it's given this much work at most.
// A step is one stream's share of one estimate, and all of them take about 0.15 s.
pub const max_steps = 50_000_000

// No bound was found for the stream at this position.
pub data NoBound { at: Size, reason: Reason }
pub type Reason = overloaded | too_complex

// Returns each stream's worst delay. The streams are in order of priority, with the highest first.
pub fn worst_delays(streams: [Stream], steps: Size = max_steps) -> List<Size> {
  claim if succeeds { result.size == streams.size }
  claim if succeeds {
    every at in 0..streams.size { is_upper_bound(streams, at, result[at]) }
  }

  var delays = List<Size>(), steps_left = steps
  for at in 0..streams.size {
    delay = worst_delay(streams, at, edit steps_left) catch reason { fail NoBound { at, reason } }
    delays.push(delay)
  }

  delays
}

// The worst case begins when a lower stream's longest message has just started, and this stream and
// all the higher ones are queued at once, as late as they may be, and then as early. Any instance
// in the busy time that follows may be the slowest, and not just the first, because each one holds
// up higher streams that then delay the next.
fn worst_delay(streams: [Stream], at: Size, edit steps_left: Size) -> Size fails Reason {
  require at < streams.size
  claim if succeeds { is_upper_bound(streams, at, result) }

  own = streams[at]
  blocking = longest_transmission(streams[at + 1..])
  busy_time = time_to_clear(blocking, streams[..at + 1], 1, edit steps_left)
  var worst: Size = 0, won_by = 1
  for instance in 0..(busy_time + own.jitter).ceil_div(own.period) {
    invariant every done in 0..instance {
      is_sent_within(streams[..at], own, blocking, done, worst)
    }

    // The extra microsecond lets a higher message win if it's queued just as the wire falls free.
    backlog = blocking + instance * own.transmission + 1
    won_by = time_to_clear(backlog, streams[..at], won_by, edit steps_left)
    worst = max(worst, own.jitter + won_by - 1 + own.transmission - instance * own.period)
  }

  worst
}

fn longest_transmission(streams: [Stream]) -> Int {
  claim 0 <= result <= second
  claim every stream in streams { stream.transmission <= result }

  streams.max_by(stream => stream.transmission)?.transmission else 0
}

// Returns the first time, from `earliest` on, by which the wire has sent `backlog` and everything
// that the streams have queued before then.
fn time_to_clear(backlog: Int, streams: [Stream], earliest: Int, edit steps_left: Size) -> Int
    fails Reason {
  require backlog >= 0 and 1 <= earliest <= horizon
  claim if succeeds {
    earliest <= result <= horizon and is_clear_by(backlog, streams, result)
  }

  var time = earliest
  loop {
    invariant earliest <= time <= horizon

    steps_left = Size.of(steps_left - streams.size - 1) else fail Reason.too_complex
    var work = backlog
    for done, stream in streams {
      invariant work == backlog + queued_work(streams[..done], time)

      if work > horizon { fail Reason.overloaded }
      work += (time + stream.jitter).ceil_div(stream.period) * stream.transmission
    }

    if work <= time { return time }
    if work > horizon { fail Reason.overloaded }
    time = work
  }
}

// The paper's conditions, for the claims above.

// The most transmission time that the streams can queue within `time`.
spec fn queued_work(streams: [Stream], time: Int) -> Int {
  streams.sum(stream => (time + stream.jitter).ceil_div(stream.period) * stream.transmission)
}

spec fn is_clear_by(backlog: Int, streams: [Stream], time: Int) -> Bool {
  time >= 1 and backlog + queued_work(streams, time) <= time
}

spec fn is_sent_within(
  higher: [Stream],
  own: Stream,
  blocking: Int,
  instance: Int,
  delay: Int,
) -> Bool {
  any won_by: Int {
    is_clear_by(blocking + instance * own.transmission + 1, higher, won_by)
      and own.jitter + won_by - 1 + own.transmission <= instance * own.period + delay
  }
}

// After the longest lower message the wire is clear by `busy_time`, and every instance that's
// queued before then is sent within `delay`.
spec fn is_bound_by(streams: [Stream], at: Int, delay: Int, blocking: Int, busy_time: Int) -> Bool {
  0 <= at < streams.size
    and blocking >= 0
    and every lower in streams[at + 1..] { lower.transmission <= blocking }
    and is_clear_by(blocking, streams[..at + 1], busy_time)
    and every instance in 0..(busy_time + streams[at].jitter).ceil_div(streams[at].period) {
      is_sent_within(streams[..at], streams[at], blocking, instance, delay)
    }
}

// wire.stet proves that no run of the wire exceeds such a delay.
pub spec fn is_upper_bound(streams: [Stream], at: Int, delay: Int) -> Bool {
  any blocking: Int, busy_time: Int { is_bound_by(streams, at, delay, blocking, busy_time) }
}
