// A plain model of the wire, a microsecond at a time, which shares nothing with the calculation.
import ./timing { Allowance, Stream }

pub data Instance { due: Int, queued: Int }

// One transmission, by the stream at this position. `error` is the microsecond that spoiled it.
pub data Sent { at: Size, due: Int, queued: Int, start: Int, end: Int, error: Int?, free: Int }

// `queued` has each stream's instances, in order. In each microsecond that's in `noise`, the
// transmission is spoiled if the allowance has room for that. It still runs to its end.
pub fn run_wire(
  streams: [Stream],
  queued: [List<Instance>],
  free_from: Int,
  errors: Allowance? = none,
  noise: Set<Int> = Set(),
) -> List<Sent> {
  var spoiled_at = List<Int>()
  var counts = List.filled(streams.size, 0), run = List<Sent>(), now = free_from
  while any at in 0..streams.size { counts[at] < queued[at].size } {
    var winner: Int? = none
    for at in reverse 0..streams.size {
      if queued[at].get(counts[at]) is some(next) and next.queued <= now { winner = at }
    }

    if winner is some(at) {
      end = now + streams[at].transmission
      var error: Int? = none, free = end
      if errors is some(allowed) {
        for time in reverse now..end {
          if noise.has(time) and has_room(allowed, spoiled_at, time) {
            (error, free) = (time, end + allowed.recovery_us)
          }
        }
      }

      instance = queued[at][counts[at]]
      run.push(Sent {
        at,
        due: instance.due,
        queued: instance.queued,
        start: now,
        end,
        error,
        free,
      })

      if error is some(time) { spoiled_at.push(time) } else { counts[at] += 1 }
      now = free
    } else {
      now += 1
    }
  }

  run
}

fn has_room(allowed: Allowance, spoiled_at: [Int], now: Int) -> Bool {
  spoiled_at.last_items(allowed.count).count(time => now - time < allowed.interval_us)
    < allowed.count
}

// The time after which the streams' periods all line up again.
pub fn cycle_of(streams: [Stream]) -> Int {
  var cycle = 1
  for it in streams { cycle *= it.period / cycle.gcd(it.period) }
  cycle
}

// How much of each cycle the streams leave free, which is negative if they overload the wire.
pub fn spare_time(streams: [Stream]) -> Int {
  cycle = cycle_of(streams)
  cycle - streams.sum(it => cycle / it.period * it.transmission)
}

// The worst delay on the model if the longest lower message has just started, and this stream and
// the higher ones are then queued as often as they may be, until the wire has caught up. Whatever
// fell due within its jitter before then has been held back.
pub fn staged_delay(streams: [Stream], at: Size) -> Int {
  contending = streams[..at + 1]
  blocking = streams[at + 1..].map(lower => Int(lower.transmission)).max() else 0
  backlog = blocking + contending.sum(it => it.jitter.ceil_div(it.period) * it.transmission)
  cycles = if backlog == 0 { 1 } else { backlog.ceil_div(spare_time(contending)) }
  length = (cycles + 1) * cycle_of(contending)
  queued = contending.map(it => List.filled_by((length + it.jitter).ceil_div(it.period), i => {
    due = i * it.period - it.jitter
    Instance { due, queued: max(due, 0) }
  }))

  own = run_wire(contending, queued, blocking).filter(sent => sent.at == at)
  own.map(sent => sent.end - sent.due).max() else panic("the stream was queued")
}

// Errors as a stream that wastes all it may of a message's time, if these are it and the higher
// ones.
fn waste(contending: [Stream], allowed: Allowance) -> Stream {
  longest = contending.map(it => Int(it.transmission)).max() else 0
  Stream {
    transmission: allowed.count * (allowed.recovery_us + longest),
    period: allowed.interval_us,
  }
}

// Whether the wire always catches up with these streams and the errors that they're charged.
pub fn has_bounds(streams: [Stream], errors: Allowance?) -> Bool {
  if streams.is_empty() { return true }
  spare =
    spare_time(if errors is some(allowed) { streams + [waste(streams, allowed)] } else { streams })
  spare > 0 or (spare == 0 and streams.all(it => it.jitter == 0))
}

// No wire need reach a delay with errors, so this can't be staged. It follows the rule for what
// they're charged, and tries every microsecond in turn.
pub fn charged_delay(streams: [Stream], allowed: Allowance, at: Size) -> Int {
  (own, errors) = (streams[at], waste(streams[..at + 1], allowed))
  blocking = streams[at + 1..].map(lower => Int(lower.transmission)).max() else 0
  var busy = 1
  while blocking + work_before(streams[..at + 1] + [errors], busy) > busy { busy += 1 }

  var worst = 0, start = 0, due = -own.jitter, ahead = blocking
  while due < busy {
    while ahead
          + work_before(streams[..at], start + 1)
          + work_before([errors], start + own.transmission)
        > start {
      start += 1
    }

    worst = max(worst, start + own.transmission - due)
    due += own.period
    ahead += own.transmission
  }

  worst
}

fn work_before(streams: [Stream], time: Int) -> Int {
  streams.sum(it => (1 + (it.jitter + time - 1) / it.period) * it.transmission)
}
