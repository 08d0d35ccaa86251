import sim

fn stream(transmission: Transmission, period: Interval) -> Stream {
  Stream { transmission, period }
}

expect worst_delays([]) == []
expect worst_delays([stream(135, 1_000)]) == [135]

test "a message waits for one lower message, and for every higher one" {
  expect worst_delays([stream(100, 1_000), stream(200, 1_000), stream(300, 1_000)])
    == [400, 600, 600]
}

// This is the paper's example, for which the older analysis gave the last message 3,000.
test "a later instance can be slower than the first" {
  streams = [stream(1_000, 2_500), stream(1_000, 3_500), stream(1_000, 3_500)]
  expect worst_delays(streams) == [2_000, 3_000, 3_500]
}

test "a higher message that's queued just as the wire falls free goes first" {
  expect worst_delays([stream(10, 20), stream(5, 100), stream(10, 100)])[1] == 35
  expect worst_delays([stream(10, 21), stream(5, 100), stream(10, 100)])[1] == 25
}

test "a wire may be full, but no more" {
  expect worst_delays([stream(50, 100), stream(50, 100)]) == [100, 100]
  expect worst_delays([stream(50, 100), stream(51, 100)]) fails NoBound {
    at: 1,
    reason: :overloaded,
  }

  expect worst_delays([stream(second, 1)]) fails NoBound { at: 0, reason: :overloaded }
}

test "a search that runs out of steps gives no bound" {
  streams = [stream(999, 1_000), stream(1_000, hour)]
  expect worst_delays(streams) == [1_999, 1_999]
  expect worst_delays(streams, steps: 100) fails NoBound { at: 0, reason: :too_complex }
}

// A plain model of the wire, a microsecond at a time, which shares nothing with the calculation.
// `queued` has the times at which each stream is queued, in order. Returns the worst delays seen.
fn run_wire(streams: [Stream], queued: [List<Int>], free_from: Int) -> List<Int> {
  var sent = List.filled(streams.size, 0), worst = List.filled(streams.size, 0), now = free_from
  while any at in 0..streams.size { sent[at] < queued[at].size } {
    var winner: Int? = none
    for at in reverse 0..streams.size {
      if queued[at].get(sent[at]) is some(time) and time <= now { winner = at }
    }

    if winner is some(at) {
      now += streams[at].transmission
      worst[at] = max(worst[at], now - queued[at][sent[at]])
      sent[at] += 1
    } else {
      now += 1
    }
  }

  worst
}

// Every period divides 120, so a wire's load is a whole number of 120ths.
type SmallTransmission = Int where 1 <= it <= 6
type SmallPeriod = Int where 0 <= it < 8
const periods = [5, 8, 10, 12, 15, 24, 30, 40]

// Keeps as many of the drawn streams as leave the wire less than full.
fn small_wire(drawn: [(SmallTransmission, SmallPeriod)]) -> List<Stream> {
  var streams = List<Stream>(), load = 0
  for (transmission, choice) in drawn {
    share = transmission * 120 / periods[choice]
    if load + share < 120 {
      load += share
      streams.push(stream(transmission, periods[choice]))
    }
  }

  streams
}

test "no message is ever later than calculated" (drawn: List<(SmallTransmission, SmallPeriod)>) {
  streams = small_wire(drawn)
  queued = streams.map(each_stream => {
    var times = List<Int>(), time = Sim.below(8)
    while time < 240 {
      times.push(time)
      time += each_stream.period + if Sim.below(8) == 0 { Sim.below(4) } else { 0 }
    }

    times
  })

  (seen, calculated) = (run_wire(streams, queued, 0), worst_delays(streams))
  for at in 0..streams.size { expect seen[at] <= calculated[at] }
}

test "each calculated delay can really happen" (drawn: List<(SmallTransmission, SmallPeriod)>) {
  streams = small_wire(drawn)
  calculated = worst_delays(streams)

  // At least a 120th of the wire is spare, so it has caught up with any lower message by 720.
  queued = streams.map(each_stream => List.filled_by(840 / each_stream.period, i => {
    i * each_stream.period
  }))

  for at in 0..streams.size {
    var lower_ends = 0
    for lower in streams[at + 1..] { lower_ends = max(lower_ends, lower.transmission) }
    expect run_wire(streams[..at + 1], queued[..at + 1], lower_ends)[at] == calculated[at]
  }
}
