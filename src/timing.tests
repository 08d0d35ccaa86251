import sim
import ./plain_wire {
  Instance, Sent, charged_delay, cycle_of, has_bounds, run_wire, spare_time, staged_delay,
}

fn stream(transmission: Transmission, period: Interval, jitter: Jitter = 0) -> Stream {
  Stream { transmission, period, jitter }
}

expect worst_delays([]) == []
expect worst_delays([stream(135, 1_000)]) == [135]

test "a message waits for one lower message, and for every higher one" {
  expect worst_delays([stream(100, 1_000), stream(200, 1_000), stream(300, 1_000)])
    == [400, 600, 600]
}

// This is the paper's example, for which the older analysis gave the last message 3,000.
test "a later instance can be slower than the first" {
  streams = [stream(1_000, 2_500), stream(1_000, 3_500), stream(1_000, 3_500)]
  expect worst_delays(streams) == [2_000, 3_000, 3_500]
}

test "a higher message that's queued just as the wire falls free goes first" {
  expect worst_delays([stream(10, 20), stream(5, 100), stream(10, 100)])[1] == 35
  expect worst_delays([stream(10, 21), stream(5, 100), stream(10, 100)])[1] == 25
}

test "a wire may be full, but no more" {
  expect worst_delays([stream(50, 100), stream(50, 100)]) == [100, 100]
  expect worst_delays([stream(50, 100), stream(51, 100)]) fails NoBound {
    at: 1,
    reason: :overloaded,
  }

  expect worst_delays([stream(second, 1)]) fails NoBound { at: 0, reason: :overloaded }
}

test "a search that runs out of steps gives no bound" {
  streams = [stream(999, 1_000), stream(1_000, hour)]
  expect worst_delays(streams) == [1_999, 1_999]
  expect worst_delays(streams, steps: 100) fails NoBound { at: 0, reason: :too_complex }
}

test "a delay includes the message's own jitter, which may bunch it in front of a lower one" {
  expect worst_delays([stream(100, 1_000, 899), stream(150, 50_000)]) == [1_149, 250]
  expect worst_delays([stream(100, 1_000, 900), stream(150, 50_000)]) == [1_150, 350]
  expect worst_delays([stream(100, 1_000), stream(150, 50_000, 50_000)]) == [250, 50_250]
  expect worst_delays([stream(1, hour, hour), stream(1, hour, hour)]) == [hour + 2, hour + 3]
}

test "a jitter of millions of periods takes few steps on a wire that's nearly empty" {
  expect worst_delays([stream(1, 100, hour)], steps: 1_000_000) == [hour + 1]
}

test "a full wire never catches up with jitter" {
  expect worst_delays([stream(second, 2 * second, 1), stream(second, 2 * second)]) fails NoBound {
    at: 1,
    reason: :overloaded,
  }

  expect worst_delays([stream(second, 1, hour)]) fails NoBound { at: 0, reason: :overloaded }
}

fn allowance(count: ErrorCount, interval_us: Interval, recovery_us: Recovery) -> Allowance {
  Allowance { count, interval_us, recovery_us }
}

test "an error costs its recovery, and the longest transmission that's no lower" {
  streams = [stream(100, 1_000), stream(150, 50_000)]
  expect worst_delays(streams, allowance(1, 100_000, 62)) == [412, 462]
  expect worst_delays(streams, allowance(7, 100_000, 62)) == [1_384, 1_834]
  expect worst_delays(streams, allowance(1, 212, 62)) fails NoBound { at: 1, reason: :overloaded }
  expect worst_delays([stream(second, hour, hour)], allowance(100, 1, second)) fails NoBound {
    at: 0,
    reason: :overloaded,
  }
}

test "errors are counted until the end of a message's own transmission" {
  streams = [stream(100, 1_000), stream(150, 50_000)]
  expect worst_delays(streams, allowance(1, 412, 62)) == [412, 674]
  expect worst_delays(streams, allowance(1, 411, 62)) == [574, 674]
}

type SmallTransmission = Int where 1 <= it <= 12
type SmallPeriod = Int where 1 <= it <= 60
type Drawn = List<(SmallTransmission, SmallPeriod)>

// It keeps a run of the model short, and still allows periods such as 11, 13 and 17 together.
const max_cycle = 3_000

// Keeps as many of the drawn streams as fit. Given `filler_at`, it adds one more near that
// position, which leaves the wire exactly full.
fn small_wire(drawn: Drawn, filler_at: u8?) -> List<Stream> {
  var streams = List<Stream>()
  for (transmission, period) in drawn {
    more = streams + [stream(transmission, period)]
    if cycle_of(more) <= max_cycle and spare_time(more) >= 0 { streams = more }
  }

  (spare, cycle) = (spare_time(streams), cycle_of(streams))
  if filler_at is some(at) and spare > 0 {
    common = spare.gcd(cycle)
    streams.insert(Int(at) % (streams.size + 1), stream(spare / common, cycle / common))
    expect spare_time(streams) == 0
  }

  streams
}

type SmallJitter = Int where 0 <= it <= 130

// Gives the first streams these jitters, unless the wire is full and so has no bound with any.
fn with_jitters(take streams: List<Stream>, jitters: [SmallJitter]) -> List<Stream> {
  if spare_time(streams) > 0 {
    for at, jitter in jitters.first_items(streams.size) { streams[at].jitter = jitter }
  }

  streams
}

// The stream's instances until `length`. Most are queued as early or as late as they may be.
fn some_instances(own: Stream, length: Int) -> List<Instance> {
  var instances = List<Instance>(), due = Sim.below(own.period + 8)
  while due < length {
    lag = [0, own.jitter, Sim.below(own.jitter + 1)][Sim.below(3)]
    instances.push(Instance { due, queued: max(due + lag, instances.last()?.queued else 0) })
    due += own.period + if Sim.below(8) == 0 { Sim.below(4) } else { 0 }
  }

  instances
}

test "no message is ever later than calculated" (
  drawn: Drawn,
  filler_at: u8?,
  jitters: List<SmallJitter>,
) {
  streams = with_jitters(small_wire(drawn, filler_at), jitters)
  queued = streams.map(it => some_instances(it, cycle_of(streams) + 240))
  calculated = worst_delays(streams)
  for sent in run_wire(streams, queued, 0) { expect sent.end - sent.due <= calculated[sent.at] }
}

type SmallCount = Int where 1 <= it <= 3
type SmallRecovery = Int where 0 <= it <= 6
data SmallErrors { count: SmallCount, interval: SmallPeriod, recovery: SmallRecovery }

// An allowance, and as many of the drawn streams as fit with it.
fn noisy_wire(
  drawn: Drawn,
  jitters: [SmallJitter],
  small: SmallErrors,
) -> (List<Stream>, Allowance) {
  allowed = allowance(small.count, small.count * (small.interval + 8), small.recovery)
  var streams = List<Stream>()
  for it in with_jitters(small_wire(drawn, none), jitters) {
    if has_bounds(streams + [it], allowed) { streams.push(it) }
  }

  (streams, allowed)
}

// Microseconds before `length`. They may be all of them, or as few as one in 30.
fn some_noise(length: Int) -> Set<Int> {
  gap = 1 + Sim.below(60)
  var noise = Set<Int>(), time = Sim.below(gap)
  while time < length {
    noise.add(time)
    time += 1 + Sim.below(gap)
  }

  noise
}

test "nor is one later on a wire with errors" (
  drawn: Drawn,
  jitters: List<SmallJitter>,
  small: SmallErrors,
) {
  (streams, allowed) = noisy_wire(drawn, jitters, small)
  queued = streams.map(it => some_instances(it, 1_000))
  calculated = worst_delays(streams, allowed)
  for sent in run_wire(streams, queued, 0, allowed, some_noise(1_200)) {
    expect sent.end - sent.due <= calculated[sent.at]
  }
}

test "errors are charged no more than the rule says" (
  drawn: Drawn,
  jitters: List<SmallJitter>,
  small: SmallErrors,
) {
  (streams, allowed) = noisy_wire(drawn, jitters, small)
  expect worst_delays(streams, allowed)
    == List.filled_by(streams.size, at => charged_delay(streams, allowed, at))
}

spec fn in_ticks(sent: Sent) -> Send {
  Send {
    at: sent.at,
    due: sent.due * ticks_per_us,
    queued: sent.queued * ticks_per_us,
    start: sent.start * ticks_per_us,
    end: sent.end * ticks_per_us,
    error: if sent.error is some(time) { time * ticks_per_us } else { none },
    free: sent.free * ticks_per_us,
  }
}

// The first sends, when each stream falls due once a period from its offset on, and its first
// instance is queued as late as it may be.
fn first_sends(
  drawn: Drawn,
  filler_at: u8?,
  jitters: [SmallJitter],
  offsets: [u8],
  small: SmallErrors?,
  noise: [u8],
) -> (List<Stream>, Allowance?, List<Sent>) {
  tested claim is_run(result.0, result.1, result.2.map(in_ticks))

  streams = with_jitters(small_wire(drawn, filler_at), jitters)
  errors = small.map(it => allowance(it.count, it.interval, it.recovery))
  queued = List.filled_by(streams.size, at => {
    offset = Int(offsets.get(at) else 0) % 20
    List.filled_by(6, i => {
      due = offset + i * streams[at].period
      Instance { due, queued: max(due, offset + streams[at].jitter) }
    })
  })

  (streams, errors, run_wire(streams, queued, 0, errors, Set.of(noise.map(time => Int(time)))))
}

// The proof in wire.stet would be empty if `is_run` ruled out what really happens.
test "what the model does is a run to the proof" (
  drawn: Drawn,
  filler_at: u8?,
  jitters: List<SmallJitter>,
  offsets: [u8],
  small: SmallErrors?,
  noise: [u8],
) {
  (streams, _, run) = first_sends(drawn, filler_at, jitters, offsets, small, noise)
  expect run.count(sent => sent.error is none) == 6 * streams.size
}

test "each calculated delay can really happen" (
  drawn: Drawn,
  filler_at: u8?,
  jitters: List<SmallJitter>,
) {
  streams = with_jitters(small_wire(drawn, filler_at), jitters)
  expect worst_delays(streams) == List.filled_by(streams.size, at => staged_delay(streams, at))
}

test "every wire of three streams with periods up to 12 has just the model's delays" {
  var choices = List<Stream>(), exactly_full = 0
  for period in 1..=12 {
    for transmission in 1..=period { choices.push(stream(transmission, period)) }
  }

  for high in choices {
    for middle in choices.filter(it => spare_time([high, it]) > 0) {
      for low in choices.filter(it => spare_time([high, middle, it]) >= 0) {
        streams = [high, middle, low]
        expect worst_delays(streams) == List.filled_by(3, at => staged_delay(streams, at))
        if spare_time(streams) == 0 { exactly_full += 1 }
      }
    }
  }

  expect exactly_full > 500
}
