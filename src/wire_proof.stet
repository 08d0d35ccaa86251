// The lemmas for `bound_holds_on_wire`. A send is traced back to the start of its busy time, and
// what the wire sent since then is at most what the analysis's equations allow for.
part of timing

// The sends from `first` through `last` follow with no gap, and none is lower than the last.
spec fn is_unbroken(run: [Send], first: Int, last: Int) -> Bool {
  0 <= first <= last < run.size
    and every i in first..=last { run[i].at <= run[last].at }
    and every i in first..last { run[i + 1].start == run[i].end }
}

// Goes back to where the busy time began, which is after a gap or a lower message.
proof fn trace_back(
  streams: [Stream],
  delay: Int,
  blocking: Int,
  busy_time: Int,
  run: [Send],
  first: Int,
  last: Int,
) {
  require is_run(streams, run), is_unbroken(run, first, last)
  require is_bound_by(streams, run[last].at, delay, blocking, busy_time)
  claim run[last].end - run[last].queued <= delay * ticks_per_us
  decreases first

  at = run[last].at
  if first == 0 or run[first].start != run[first - 1].end {
    window_bound(streams, delay, blocking, busy_time, run, first, last, run[first].start)
  } else if run[first - 1].at > at {
    window_bound(streams, delay, blocking, busy_time, run, first, last, run[first - 1].start)
  } else {
    trace_back(streams, delay, blocking, busy_time, run, first - 1, last)
  }
}

// Those sends were all queued from `began` on, and the first waited for one lower message at most.
spec fn is_window(run: [Send], first: Int, last: Int, began: Int, blocking: Int) -> Bool {
  is_unbroken(run, first, last)
    and run[first].start <= began + blocking * ticks_per_us
    and every i in first..=last { began <= run[i].queued }
}

// How many of the sends from `first` up to `end` are by this stream.
spec fn sends_by(run: [Send], first: Int, end: Int, at: Int) -> Int {
  claim result >= 0
  decreases end

  if first < 0 or end <= first or end > run.size { return 0 }
  sends_by(run, first, end - 1, at) + if run[end - 1].at == at { 1 } else { 0 }
}

// The most time that those of the highest `count` streams take.
spec fn time_sent(streams: [Stream], count: Int, run: [Send], first: Int, end: Int) -> Int {
  decreases count

  if count <= 0 or count > streams.size { return 0 }
  time_sent(streams, count - 1, run, first, end)
    + sends_by(run, first, end, count - 1) * streams[count - 1].transmission
}

proof fn one_more_send(streams: [Stream], count: Int, run: [Send], first: Int, end: Int) {
  require 0 <= count <= streams.size, 0 <= first <= end < run.size, 0 <= run[end].at
  claim time_sent(streams, count, run, first, end + 1)
    == time_sent(streams, count, run, first, end)
      + if run[end].at < count { streams[run[end].at].transmission } else { 0 }
  claim time_sent(streams, count, run, first, first) == 0
  decreases count

  if count > 0 { one_more_send(streams, count - 1, run, first, end) }
}

// A stream's sends are a period apart, so only so many are queued from `began` through `latest`.
proof fn spaced_out(
  streams: [Stream],
  run: [Send],
  first: Int,
  end: Int,
  at: Int,
  began: Int,
  latest: Int,
) {
  require is_run(streams, run), 0 <= first <= end <= run.size, 0 <= at < streams.size
  require every i in first..end { run[i].at != at or began <= run[i].queued <= latest }
  claim sends_by(run, first, end, at) == 0
    or began + (sends_by(run, first, end, at) - 1) * streams[at].period * ticks_per_us <= latest
  decreases end

  if end > first {
    if run[end - 1].at == at {
      spaced_out(
        streams,
        run,
        first,
        end - 1,
        at,
        began,
        run[end - 1].queued - streams[at].period * ticks_per_us,
      )
    } else {
      spaced_out(streams, run, first, end - 1, at, began, latest)
    }
  }
}

proof fn sent_no_more_than_queued(
  streams: [Stream],
  count: Int,
  run: [Send],
  first: Int,
  end: Int,
  began: Int,
  time: Int,
) {
  require is_run(streams, run), 0 <= first <= end <= run.size, 0 <= count <= streams.size, time >= 1
  require every i in first..end { began <= run[i].queued <= began + (time - 1) * ticks_per_us }
  claim time_sent(streams, count, run, first, end) <= queued_work(streams[..count], time)
  decreases count

  if count > 0 {
    sent_no_more_than_queued(streams, count - 1, run, first, end, began, time)
    spaced_out(streams, run, first, end, count - 1, began, began + (time - 1) * ticks_per_us)
  }
}

// Each send in the window starts before `won_by`, if the wire can clear by then the last one's
// `instance` forerunners and all that's higher.
proof fn starts_in_time(
  streams: [Stream],
  blocking: Int,
  run: [Send],
  first: Int,
  last: Int,
  began: Int,
  won_by: Int,
  instance: Int,
  now: Int,
) {
  require is_run(streams, run), is_window(run, first, last, began, blocking), first <= now <= last
  require sends_by(run, first, now, run[last].at) <= instance
  require is_clear_by(
    blocking + instance * streams[run[last].at].transmission + 1,
    streams[..run[last].at],
    won_by,
  )
  claim run[now].start
    <= began + (blocking + time_sent(streams, run[last].at + 1, run, first, now)) * ticks_per_us
  claim every i in first..=now { run[i].start <= began + (won_by - 1) * ticks_per_us }
  decreases now

  at = run[last].at
  if now > first {
    starts_in_time(streams, blocking, run, first, last, began, won_by, instance, now - 1)
    one_more_send(streams, at + 1, run, first, now - 1)
  }

  sent_no_more_than_queued(streams, at, run, first, now, began, won_by)
}

proof fn work_adds_up(streams: [Stream], a: Int, b: Int) {
  claim queued_work(streams, a + b) <= queued_work(streams, a) + queued_work(streams, b)
  decreases streams.size

  if streams.last() is some(it) {
    work_adds_up(streams[..streams.size - 1], a, b)
    prove (a + b).ceil_div(it.period) <= a.ceil_div(it.period) + b.ceil_div(it.period)
  }
}

// An `any` over a plain Int would only cover 64 bits.
spec data Time { us: Int }

// The calculation stops at the end of the busy time, since no later instance is slower.
proof fn covers_every_instance(
  streams: [Stream],
  at: Int,
  delay: Int,
  blocking: Int,
  busy_time: Int,
  instance: Int,
) {
  require is_bound_by(streams, at, delay, blocking, busy_time), instance >= 0
  claim any won_by: Time { is_won_by(streams, at, delay, blocking, instance, won_by) }
  decreases instance

  checked = busy_time.ceil_div(streams[at].period)
  if instance >= checked {
    covers_every_instance(streams, at, delay, blocking, busy_time, instance - checked)
    prove every earlier: Time {
      if is_won_by(streams, at, delay, blocking, instance - checked, earlier) {
        any time: Time { is_won_by(streams, at, delay, blocking, instance, time) }
      }
    } by {
      work_adds_up(streams[..at], earlier.us, busy_time)

      // It wins at most one busy time after the instance that's `checked` places before it.
      prove is_won_by(streams, at, delay, blocking, instance, Time { us: earlier.us + busy_time })
    }
  }
}

spec fn is_won_by(
  streams: [Stream],
  at: Int,
  delay: Int,
  blocking: Int,
  instance: Int,
  won_by: Time,
) -> Bool {
  0 <= at < streams.size
    and is_clear_by(blocking + instance * streams[at].transmission + 1, streams[..at], won_by.us)
    and won_by.us - 1 + streams[at].transmission <= instance * streams[at].period + delay
}

// The last send in a window is one of the instances that the equations cover.
proof fn window_bound(
  streams: [Stream],
  delay: Int,
  blocking: Int,
  busy_time: Int,
  run: [Send],
  first: Int,
  last: Int,
  began: Int,
) {
  require is_run(streams, run), is_window(run, first, last, began, blocking)
  require is_bound_by(streams, run[last].at, delay, blocking, busy_time)
  claim run[last].end - run[last].queued <= delay * ticks_per_us

  at = run[last].at
  instance = sends_by(run, first, last, at)
  spaced_out(streams, run, first, last + 1, at, began, run[last].queued)

  // It was queued at least a period for each forerunner after the window began.
  prove began + instance * streams[at].period * ticks_per_us <= run[last].queued
  covers_every_instance(streams, at, delay, blocking, busy_time, instance)
  prove every won_by: Time {
    if is_won_by(streams, at, delay, blocking, instance, won_by) {
      run[last].end - run[last].queued <= delay * ticks_per_us
    }
  } by {
    starts_in_time(streams, blocking, run, first, last, began, won_by.us, instance, last)
  }
}
