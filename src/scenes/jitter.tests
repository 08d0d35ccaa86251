// Messages that may be queued late.
import server/scenarios
import ../clients {
  Board, Figures, add, brake, brake_and_volume_board, change, delays_at, engineer, file,
  file_and_merge, filed, log_in, merge, merges_delaying, message, problems_at, remove, volume,
}
import ../main { with_server }

test "a jitter adds to its message's delay, and calls in a team once it delays them"
    with scenarios {
  with_server(() => {
    Board { arch, chassis, media, .. } = brake_and_volume_board()
    slight = file(chassis, [change(Figures { ..brake, jitter_us: 899 })])
    expect delays_at(slight, "review.delays") == [("brake", 1_149)]
    expect media.get("/inbox").json_at("requests") == "[]"

    bunched = file(chassis, [change(Figures { ..brake, jitter_us: 899.1 })])
    expect bunched.int_at("changes.0.before.jitter_us") == 0
    expect bunched.int_at("changes.0.after.jitter_us") == 900
    expect delays_at(bunched, "review.delays") == [("brake", 1_150), ("volume", 350)]
    expect media.get("/inbox").text_at("requests.0.id") == bunched.text_at("id")
    expect media.get("/inbox").json_at("requests.0.needs_consent") == "false"
    expect merge(arch, [bunched.text_at("id")]).status() == 201
    expect merges_delaying(media, "media") == [3]
    expect problems_at(arch.get("/requests/{slight.text_at("id")}"), "review.problems")
      == ["outdated brake"]
  })
}

test "a jitter that's left out stays as it was in a change, and is 0 in an add" with scenarios {
  with_server(() => {
    Board { arch, chassis, .. } = brake_and_volume_board()
    file_and_merge(chassis, arch, [change(Figures { ..brake, jitter_us: 900 })])
    file_and_merge(chassis, arch, [change(Figures { ..brake, priority: 11 })])
    expect arch.get("/catalog").int_at("messages.0.jitter_us") == 900
    expect file(chassis, [change(Figures { ..brake, priority: 11 })]).text_at("error")
      == "unchanged"

    changes: List<Text> = if each(true, false) {
      [remove("brake"), add(Figures { ..brake, priority: 11 })]
    } else {
      [change(Figures { ..brake, priority: 11, jitter_us: 0 })]
    }

    expect merge(arch, [filed(chassis, changes)]).status() == 201
    catalog = arch.get("/catalog")
    expect catalog.int_at("messages.0.jitter_us") == 0
    expect delays_at(catalog, "messages") == [("brake", 250), ("volume", 250)]
  })
}

test "a jitter weakens nothing, but may make its message late" with scenarios {
  with_server(() => {
    Board { chassis, media, .. } = brake_and_volume_board()
    in_time = file(chassis, [change(Figures { ..brake, jitter_us: 1_250 })])
    expect in_time.int_at("review.delays.0.delay_us") == 1_500
    expect in_time.json_at("review.is_approved") == "true"
    expect in_time.json_at("review.weakens_safety") == "[]"
    unsafe = file(chassis, [change(Figures { ..brake, jitter_us: 1_251 })])
    expect problems_at(unsafe, "review.problems") == ["unsafe brake"]

    late = file(media, [change(Figures { ..volume, jitter_us: 50_000 })])
    expect problems_at(late, "review.problems") == ["late volume"]
    expect delays_at(late, "review.delays") == [("volume", 50_250)]
    expect chassis.get("/inbox").json_at("requests") == "[]"
    for wrong in [-1.0, 3_600_000_001] {
      expect file(chassis, [change(Figures { ..brake, jitter_us: wrong })]).status() == 400
    }
  })
}

test "a jitter of one bit's time shows that a message with no margin is unsafe" with scenarios {
  with_server(() => {
    chassis = engineer(log_in("admin"), "cy", "chassis")
    messages = [
      message("hi", 1, 100, 1_000, period_us: 251),
      Figures { ..brake, deadline_us: 350 },
      Figures { ..volume, name: "lo" },
    ]

    exact = file(chassis, messages.map(add))
    expect exact.json_at("review.is_approved") == "true"
    expect delays_at(exact, "review.delays")[1] == ("brake", 350)

    // At 500 kbit/s, a bit takes 2 µs.
    with_bit_time = file(chassis, messages.map(it => add(Figures { ..it, jitter_us: 2 })))
    expect delays_at(with_bit_time, "review.delays")[1] == ("brake", 452)
    expect problems_at(with_bit_time, "review.problems") == ["unsafe brake"]
  })
}
