// The lemmas for `bound_holds_on_wire`. A send is traced back to the start of its busy time, and
// what the wire sent or wasted since then is at most what the analysis's equations allow for.
part of timing

// The sends from `first` through `last` follow with no gap, and none is lower than the last.
spec fn is_unbroken(run: [Send], first: Int, last: Int) -> Bool {
  0 <= first <= last < run.size
    and every i in first..=last { run[i].at <= run[last].at }
    and every i in first..last { run[i + 1].start == run[i].free }
}

// Goes back to where the busy time began, which is after a gap or with a lower message.
proof fn trace_back(
  streams: [Stream],
  errors: Allowance?,
  delay: Int,
  blocking: Int,
  busy_time: Int,
  run: [Send],
  first: Int,
  last: Int,
) {
  require is_run(streams, errors, run), is_unbroken(run, first, last)
  require is_bound_by(streams, errors, run[last].at, delay, blocking, busy_time)
  claim run[last].end - run[last].due <= delay * ticks_per_us
  decreases first

  at = run[last].at
  if first == 0 or run[first].start != run[first - 1].free {
    window_bound(streams, errors, delay, blocking, busy_time, run, first, last, run[first].start)
  } else if run[first - 1].at > at {
    began = run[first - 1].start
    window_bound(streams, errors, delay, blocking, busy_time, run, first, last, began)
  } else {
    trace_back(streams, errors, delay, blocking, busy_time, run, first - 1, last)
  }
}

spec fn recovery_of(errors: Allowance?) -> Int { errors?.recovery_us else 0 }

// Those sends were all queued from `began` on. The first waited for one lower message at most, and
// for the wire to recover if that was spoiled.
spec fn is_window(
  errors: Allowance?,
  run: [Send],
  first: Int,
  last: Int,
  began: Int,
  blocking: Int,
) -> Bool {
  is_unbroken(run, first, last)
    and blocking >= 0
    and run[first].start
      <= began + (blocking + errors_from(run, first, began) * recovery_of(errors)) * ticks_per_us
    and are_errors_before(run, first, began + blocking * ticks_per_us)
    and every i in first..=last { began <= run[i].queued }
}

// No send before `end` was spoiled in the tick `limit`, or later.
spec fn are_errors_before(run: [Send], end: Int, limit: Int) -> Bool {
  0 <= end <= run.size and every i in 0..end {
    if run[i].error is some(tick) { tick < limit }
  }
}

// Any interval has at most `count` errors, and not just one that ends with an error.
proof fn errors_in_interval(allowed: Allowance, run: [Send], end: Int, since: Int) {
  require are_errors_allowed(allowed, run), 0 <= end <= run.size

  spec until = since + allowed.interval_us * ticks_per_us
  claim errors_from(run, end, since) <= errors_from(run, end, until) + allowed.count

  decreases end

  if end > 0 { errors_in_interval(allowed, run, end - 1, since) }
}

proof fn errors_in_intervals(
  allowed: Allowance,
  run: [Send],
  end: Int,
  since: Int,
  intervals: Int,
) {
  require are_errors_allowed(allowed, run), intervals >= 0
  require are_errors_before(run, end, since + intervals * allowed.interval_us * ticks_per_us)
  claim errors_from(run, end, since) <= allowed.count * intervals
  decreases intervals

  if intervals > 0 {
    errors_in_interval(allowed, run, end, since)
    errors_in_intervals(
      allowed,
      run,
      end,
      since + allowed.interval_us * ticks_per_us,
      intervals - 1,
    )
  }
}

// The errors within `time` of `began` waste no more than they're charged.
proof fn wasted_no_more_than_charged(
  errors: Allowance?,
  longest: Int,
  run: [Send],
  end: Int,
  began: Int,
  time: Int,
) {
  require are_errors_allowed(errors, run), longest >= 0, time >= 0
  require are_errors_before(run, end, began + time * ticks_per_us)
  claim errors_from(run, end, began) * (recovery_of(errors) + longest)
    <= error_time(errors, longest, time)

  if errors is some(allowed) {
    errors_in_intervals(allowed, run, end, began, time.ceil_div(allowed.interval_us))
  }
}

// How many of the sends from `first` up to `end` are by this stream, and got through.
spec fn sends_by(run: [Send], first: Int, end: Int, at: Int) -> Int {
  claim result >= 0
  decreases end

  if first < 0 or end <= first or end > run.size { return 0 }
  sends_by(run, first, end - 1, at)
    + if run[end - 1].at == at and run[end - 1].error is none { 1 } else { 0 }
}

// The most time that those of the highest `count` streams take.
spec fn time_sent(streams: [Stream], count: Int, run: [Send], first: Int, end: Int) -> Int {
  decreases count

  if count <= 0 or count > streams.size { return 0 }
  time_sent(streams, count - 1, run, first, end)
    + sends_by(run, first, end, count - 1) * streams[count - 1].transmission
}

// The send's transmission time, if it's by one of the highest `count` streams.
spec fn time_among(streams: [Stream], count: Int, send: Send) -> Int {
  if 0 <= send.at < count <= streams.size { streams[send.at].transmission } else { 0 }
}

proof fn one_more_send(streams: [Stream], count: Int, run: [Send], first: Int, end: Int) {
  require 0 <= count <= streams.size, 0 <= first <= end < run.size, 0 <= run[end].at
  claim time_sent(streams, count, run, first, end + 1)
    == time_sent(streams, count, run, first, end)
      + if run[end].error is none { time_among(streams, count, run[end]) } else { 0 }
  claim time_sent(streams, count, run, first, first) == 0
  decreases count

  if count > 0 { one_more_send(streams, count - 1, run, first, end) }
}

// The sends of a stream that get through fell due a period apart, so only so many did from
// `earliest` through `latest`.
proof fn spaced_out(
  streams: [Stream],
  errors: Allowance?,
  run: [Send],
  first: Int,
  end: Int,
  at: Int,
  earliest: Int,
  latest: Int,
) {
  require is_run(streams, errors, run), 0 <= first <= end <= run.size, 0 <= at < streams.size
  require every i in first..end {
    if run[i].at == at and run[i].error is none { earliest <= run[i].due <= latest }
  }

  claim sends_by(run, first, end, at) == 0
    or earliest + (sends_by(run, first, end, at) - 1) * streams[at].period * ticks_per_us <= latest
  decreases end

  if end > first {
    if run[end - 1].at == at and run[end - 1].error is none {
      before = run[end - 1].due - streams[at].period * ticks_per_us
      spaced_out(streams, errors, run, first, end - 1, at, earliest, before)
    } else {
      spaced_out(streams, errors, run, first, end - 1, at, earliest, latest)
    }
  }
}

// What got through before `now` and the send at `now` are all different instances, even if that
// send goes on to be spoiled.
proof fn sent_no_more_than_queued(
  streams: [Stream],
  errors: Allowance?,
  count: Int,
  run: [Send],
  first: Int,
  now: Int,
  began: Int,
  time: Int,
) {
  require is_run(streams, errors, run),
    0 <= first <= now < run.size,
    0 <= count <= streams.size,
    time >= 1
  require every i in first..=now { began <= run[i].queued <= began + (time - 1) * ticks_per_us }
  claim time_sent(streams, count, run, first, now) + time_among(streams, count, run[now])
    <= queued_work(streams[..count], time)
  decreases count

  if count > 0 {
    sent_no_more_than_queued(streams, errors, count - 1, run, first, now, began, time)
    stream = streams[count - 1]
    latest = if run[now].at == count - 1 {
      run[now].due - stream.period * ticks_per_us
    } else {
      began + (time - 1) * ticks_per_us
    }

    spaced_out(
      streams,
      errors,
      run,
      first,
      now,
      count - 1,
      began - stream.jitter * ticks_per_us,
      latest,
    )
    prove sends_by(run, first, now, count - 1) + (if run[now].at == count - 1 { 1 } else { 0 })
      <= (time + stream.jitter).ceil_div(stream.period)
  }
}

// Each send in the window starts before `won_by`, if the wire can clear by then the last one's
// `instance` forerunners, all that's higher, and the errors. None is spoiled after the time for
// which errors are charged, since a higher one's transmission is among what's cleared.
proof fn starts_in_time(
  streams: [Stream],
  errors: Allowance?,
  delay: Int,
  blocking: Int,
  run: [Send],
  first: Int,
  last: Int,
  began: Int,
  won_by: Int,
  instance: Int,
  now: Int,
) {
  require is_run(streams, errors, run),
    is_window(errors, run, first, last, began, blocking),
    first <= now <= last
  require sends_by(run, first, now, run[last].at) <= instance
  require is_won_by(streams, errors, run[last].at, blocking, instance, delay, won_by)

  spec at = run[last].at
  spec longest = longest_of(streams[..at + 1])
  spec sent_by = won_by - 1 + streams[at].transmission
  spec wasted = errors_from(run, now, began) * (recovery_of(errors) + longest)
  claim run[now].start
    <= began + (blocking + time_sent(streams, at + 1, run, first, now) + wasted) * ticks_per_us
  claim every i in first..=now { run[i].start <= began + (won_by - 1) * ticks_per_us }
  claim are_errors_before(run, now + 1, began + sent_by * ticks_per_us)

  decreases now

  if now > first {
    starts_in_time(
      streams,
      errors,
      delay,
      blocking,
      run,
      first,
      last,
      began,
      won_by,
      instance,
      now - 1,
    )
    one_more_send(streams, at + 1, run, first, now - 1)
    one_more_send(streams, at, run, first, now - 1)
    sent_no_more_than_queued(streams, errors, at, run, first, now - 1, began, won_by)
  } else {
    one_more_send(streams, at + 1, run, first, first)
  }

  wasted_no_more_than_charged(errors, longest, run, now, began, sent_by)
  prove run[now].start <= began + (won_by - 1) * ticks_per_us
  sent_no_more_than_queued(streams, errors, at, run, first, now, began, won_by)
}

proof fn work_adds_up(streams: [Stream], a: Int, b: Int) {
  claim queued_work(streams, a + b) <= queued_work(streams, a) + queued_work(streams, b)
  decreases streams.size

  if streams.last() is some(it) {
    work_adds_up(streams[..streams.size - 1], a, b)
    prove (a + b + it.jitter).ceil_div(it.period)
      <= (a + it.jitter).ceil_div(it.period) + (b + it.jitter).ceil_div(it.period)
  }
}

proof fn errors_add_up(errors: Allowance?, longest: Int, a: Int, b: Int) {
  require longest >= 0
  claim error_time(errors, longest, a + b)
    <= error_time(errors, longest, a) + error_time(errors, longest, b)

  if errors is some(it) {
    prove (a + b).ceil_div(it.interval_us)
      <= a.ceil_div(it.interval_us) + b.ceil_div(it.interval_us)
  }
}

// An `any` over a plain Int would only cover 64 bits.
spec data Time { us: Int }

// The calculation stops at the end of the busy time, since no later instance is slower.
proof fn covers_every_instance(
  streams: [Stream],
  errors: Allowance?,
  at: Int,
  delay: Int,
  blocking: Int,
  busy_time: Int,
  instance: Int,
) {
  require is_bound_by(streams, errors, at, delay, blocking, busy_time), instance >= 0
  claim any won_by: Time {
    is_won_at(streams, errors, at, blocking, instance, delay, won_by)
  }

  decreases instance

  checked = busy_time.ceil_div(streams[at].period)
  if instance >= checked {
    covers_every_instance(streams, errors, at, delay, blocking, busy_time, instance - checked)
    prove every earlier: Time {
      if is_won_at(streams, errors, at, blocking, instance - checked, delay, earlier) {
        any time: Time {
          is_won_at(streams, errors, at, blocking, instance, delay, time)
        }
      }
    } by {
      work_adds_up(streams[..at], earlier.us, busy_time)
      errors_add_up(
        errors,
        longest_of(streams[..at + 1]),
        earlier.us - 1 + streams[at].transmission,
        busy_time,
      )

      // It wins at most one busy time after the instance that's `checked` places before it.
      prove is_won_at(streams, errors, at, blocking, instance, delay, Time {
        us: earlier.us + busy_time,
      })
    }
  }
}

spec fn is_won_at(
  streams: [Stream],
  errors: Allowance?,
  at: Int,
  blocking: Int,
  instance: Int,
  delay: Int,
  won_by: Time,
) -> Bool {
  is_won_by(streams, errors, at, blocking, instance, delay, won_by.us)
}

// The last send in a window is one of the instances that the equations cover.
proof fn window_bound(
  streams: [Stream],
  errors: Allowance?,
  delay: Int,
  blocking: Int,
  busy_time: Int,
  run: [Send],
  first: Int,
  last: Int,
  began: Int,
) {
  require is_run(streams, errors, run), is_window(errors, run, first, last, began, blocking)
  require is_bound_by(streams, errors, run[last].at, delay, blocking, busy_time)
  claim run[last].end - run[last].due <= delay * ticks_per_us

  at = run[last].at
  instance = sends_by(run, first, last, at)
  (earliest, period) =
    (began - streams[at].jitter * ticks_per_us, streams[at].period * ticks_per_us)
  spaced_out(streams, errors, run, first, last, at, earliest, run[last].due - period)

  // It fell due at least a period for each forerunner after the first of them could have.
  prove earliest + instance * period <= run[last].due
  covers_every_instance(streams, errors, at, delay, blocking, busy_time, instance)
  prove every won_by: Time {
    if is_won_at(streams, errors, at, blocking, instance, delay, won_by) {
      run[last].end - run[last].due <= delay * ticks_per_us
    }
  } by {
    starts_in_time(
      streams, errors, delay, blocking, run, first, last, began, won_by.us, instance, last,
    )
  }
}
