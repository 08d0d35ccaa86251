// A plain model of the wire, a microsecond at a time, which shares nothing with the calculation.
import ./timing { Stream }

pub data Instance { due: Int, queued: Int }

// One transmission, by the stream at this position.
pub data Sent { at: Size, due: Int, queued: Int, start: Int, end: Int }

// `queued` has each stream's instances, in order.
pub fn run_wire(streams: [Stream], queued: [List<Instance>], free_from: Int) -> List<Sent> {
  var counts = List.filled(streams.size, 0), run = List<Sent>(), now = free_from
  while any at in 0..streams.size { counts[at] < queued[at].size } {
    var winner: Int? = none
    for at in reverse 0..streams.size {
      if queued[at].get(counts[at]) is some(next) and next.queued <= now { winner = at }
    }

    if winner is some(at) {
      end = now + streams[at].transmission
      instance = queued[at][counts[at]]
      run.push(Sent { at, due: instance.due, queued: instance.queued, start: now, end })
      counts[at] += 1
      now = end
    } else {
      now += 1
    }
  }

  run
}

// The time after which the streams' periods all line up again.
pub fn cycle_of(streams: [Stream]) -> Int {
  var cycle = 1
  for it in streams { cycle *= it.period / cycle.gcd(it.period) }
  cycle
}

// How much of each cycle the streams leave free, which is negative if they overload the wire.
pub fn spare_time(streams: [Stream]) -> Int {
  cycle = cycle_of(streams)
  cycle - streams.sum(it => cycle / it.period * it.transmission)
}

// The worst delay on the model if the longest lower message has just started, and this stream and
// the higher ones are then queued as often as they may be, until the wire has caught up. Whatever
// fell due within its jitter before then has been held back.
pub fn staged_delay(streams: [Stream], at: Size) -> Int {
  contending = streams[..at + 1]
  blocking = streams[at + 1..].map(lower => Int(lower.transmission)).max() else 0
  backlog = blocking + contending.sum(it => it.jitter.ceil_div(it.period) * it.transmission)
  cycles = if backlog == 0 { 1 } else { backlog.ceil_div(spare_time(contending)) }
  length = (cycles + 1) * cycle_of(contending)
  queued = contending.map(it => List.filled_by((length + it.jitter).ceil_div(it.period), i => {
    due = i * it.period - it.jitter
    Instance { due, queued: max(due, 0) }
  }))

  own = run_wire(contending, queued, blocking).filter(sent => sent.at == at)
  own.map(sent => sent.end - sent.due).max() else panic("the stream was queued")
}
