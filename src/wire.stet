// What can happen on the wire, and the proof that the calculated delays cover all of it. None of
// this is built into the program.
part of timing

// Times here are in billionths of a microsecond, the finest figure that a team can give.
pub const ticks_per_us = 1_000_000_000

// One transmission, by the stream at this position.
pub spec data Send { at: Int, due: Int, queued: Int, start: Int, end: Int }

// Whether the wire could carry these sends, in this order. A send may be shorter than its stream's
// transmission time, and one that's queued just as the wire falls free may win or lose.
pub spec fn is_run(streams: [Stream], run: [Send]) -> Bool {
  every send in run {
    0 <= send.at < streams.size
      and send.due <= send.queued <= send.start <= send.end
      and send.queued - send.due <= streams[send.at].jitter * ticks_per_us
      and send.end - send.start <= streams[send.at].transmission * ticks_per_us
  }
    and every later in 0..run.size {
      every earlier in 0..later { may_precede(streams, run[earlier], run[later]) }
    }
    and every later in 0..run.size {
      every first in 0..=later {
        // The wire is never idle while a message is waiting.
        (first > 0 and run[first].start == run[first - 1].end)
          or run[first].start <= run[later].queued
      }
    }
}

// Nothing is interrupted, nothing starts while a higher message is waiting, and a stream's messages
// go in the order that they fell due, a period apart or more.
spec fn may_precede(streams: [Stream], earlier: Send, later: Send) -> Bool {
  0 <= earlier.at < streams.size
    and earlier.end <= later.start
    and (earlier.at <= later.at or earlier.start <= later.queued)
    and (earlier.at != later.at
      or earlier.due + streams[earlier.at].period * ticks_per_us <= later.due)
}

// No send, in any run, takes longer than a delay that meets the analysis's conditions.
pub proof fn bound_holds_on_wire(streams: [Stream], delay: Int, run: [Send], last: Int) {
  require is_run(streams, run), 0 <= last < run.size
  require is_upper_bound(streams, run[last].at, delay)
  claim run[last].end - run[last].due <= delay * ticks_per_us

  at = run[last].at
  prove every blocking: Int, busy_time: Int {
    if is_bound_by(streams, at, delay, blocking, busy_time) {
      run[last].end - run[last].due <= delay * ticks_per_us
    }
  } by {
    trace_back(streams, delay, blocking, busy_time, run, last, last)
  }
}
