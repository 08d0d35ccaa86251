// A plain model of the wire, a microsecond at a time, which shares nothing with the calculation.
import ./timing { Stream }

// One transmission, by the stream at this position.
pub data Sent { at: Size, queued: Int, start: Int, end: Int }

// `queued` has the times at which each stream is queued, in order.
pub fn run_wire(streams: [Stream], queued: [List<Int>], free_from: Int) -> List<Sent> {
  var counts = List.filled(streams.size, 0), run = List<Sent>(), now = free_from
  while any at in 0..streams.size { counts[at] < queued[at].size } {
    var winner: Int? = none
    for at in reverse 0..streams.size {
      if queued[at].get(counts[at]) is some(time) and time <= now { winner = at }
    }

    if winner is some(at) {
      end = now + streams[at].transmission
      run.push(Sent { at, queued: queued[at][counts[at]], start: now, end })
      counts[at] += 1
      now = end
    } else {
      now += 1
    }
  }

  run
}

// The time after which the streams' periods all line up again.
pub fn cycle_of(streams: [Stream]) -> Int {
  var cycle = 1
  for it in streams { cycle *= it.period / cycle.gcd(it.period) }
  cycle
}

// How much of each cycle the streams leave free, which is negative if they overload the wire.
pub fn spare_time(streams: [Stream]) -> Int {
  cycle = cycle_of(streams)
  cycle - streams.sum(it => cycle / it.period * it.transmission)
}

// The worst delay on the model if the longest lower message has just started, and this stream and
// the higher ones are then queued as often as they may be, until the wire has caught up.
pub fn staged_delay(streams: [Stream], at: Size) -> Int {
  contending = streams[..at + 1]
  blocking = streams[at + 1..].map(lower => Int(lower.transmission)).max() else 0
  cycles = if blocking == 0 { 1 } else { blocking.ceil_div(spare_time(contending)) }
  length = (cycles + 1) * cycle_of(contending)
  queued = contending.map(it => List.filled_by(length / it.period, i => i * it.period))
  own = run_wire(contending, queued, blocking).filter(sent => sent.at == at)
  own.map(sent => sent.end - sent.queued).max() else panic("the stream was queued")
}
