// What can happen on the wire, and the proof that the calculated delays cover all of it. None of
// this is built into the program.
part of timing

// Times here are in billionths of a microsecond, the finest figure that a team can give.
pub const ticks_per_us = 1_000_000_000

// One transmission, by the stream at this position. `error` is the tick in which it's spoiled, if
// it is, and the wire is `free` once it has recovered.
pub spec data Send { at: Int, due: Int, queued: Int, start: Int, end: Int, error: Int?, free: Int }

// Whether the wire could carry these sends, in this order. A send may be shorter than its stream's
// transmission time, and one that's queued just as the wire falls free may win or lose.
pub spec fn is_run(streams: [Stream], errors: Allowance?, run: [Send]) -> Bool {
  every send in run { is_send(streams, errors, send) }
    and every later in 0..run.size {
      every earlier in 0..later { may_precede(streams, run[earlier], run[later]) }
    }
    and every later in 0..run.size {
      every first in 0..=later {
        // The wire is never idle while a message is waiting.
        (first > 0 and run[first].start == run[first - 1].free)
          or run[first].start <= run[later].queued
      }
    }
    and are_errors_allowed(errors, run)
}

spec fn is_send(streams: [Stream], errors: Allowance?, send: Send) -> Bool {
  0 <= send.at < streams.size
    and send.due <= send.queued <= send.start <= send.end <= send.free
    and send.queued - send.due <= streams[send.at].jitter * ticks_per_us
    and send.end - send.start <= streams[send.at].transmission * ticks_per_us
    and if send.error is some(tick) {
      send.start <= tick < send.end
        and errors is some(allowed)
        and send.free - send.end <= allowed.recovery_us * ticks_per_us
    } else {
      send.free == send.end
    }
}

// Nothing is interrupted, and nothing starts while a higher message is waiting. Once one of a
// stream's messages has got through, the later sends are of ones that fell due a period after it or
// more. A spoiled one may be sent again.
spec fn may_precede(streams: [Stream], earlier: Send, later: Send) -> Bool {
  0 <= earlier.at < streams.size
    and earlier.free <= later.start
    and (earlier.at <= later.at or earlier.start <= later.queued)
    and (earlier.at != later.at
      or earlier.error is not none
      or earlier.due + streams[earlier.at].period * ticks_per_us <= later.due)
}

// The interval that ends with an error has no more of them than the allowance's count.
spec fn are_errors_allowed(errors: Allowance?, run: [Send]) -> Bool {
  every last in 0..run.size {
    if run[last].error is some(tick) {
      errors is some(allowed)
        and errors_from(run, last + 1, tick + 1 - allowed.interval_us * ticks_per_us)
          <= allowed.count
    }
  }
}

// How many of the sends before `end` were spoiled in the tick `since`, or later.
spec fn errors_from(run: [Send], end: Int, since: Int) -> Int {
  claim result >= 0
  decreases end

  if end <= 0 or end > run.size { return 0 }
  errors_from(run, end - 1, since)
    + if run[end - 1].error is some(tick) and tick >= since { 1 } else { 0 }
}

// No send, in any run, takes longer than a delay that meets the analysis's conditions.
pub proof fn bound_holds_on_wire(
  streams: [Stream],
  errors: Allowance?,
  delay: Int,
  run: [Send],
  last: Int,
) {
  require is_run(streams, errors, run), 0 <= last < run.size
  require is_upper_bound(streams, errors, run[last].at, delay)
  claim run[last].end - run[last].due <= delay * ticks_per_us

  at = run[last].at
  prove every blocking: Int, busy_time: Int {
    if is_bound_by(streams, errors, at, delay, blocking, busy_time) {
      run[last].end - run[last].due <= delay * ticks_per_us
    }
  } by {
    trace_back(streams, errors, delay, blocking, busy_time, run, last, last)
  }
}
