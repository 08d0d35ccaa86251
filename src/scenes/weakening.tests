// Removing a safety message, dropping its mark, or lengthening its period or its deadline.
import server/scenarios
import ../clients {
  Board, Figures, add, architect, brake, brake_and_volume_board, change, file, file_and_merge,
  filed, merge, overriding, plan, remove, roomy_brake, roomy_brake_board, undo, volume,
}
import ../main { with_server }

test "removing a safety message or lengthening its deadline takes two architects" with scenarios {
  with_server(() => {
    Board { admin, arch, chassis, .. } = roomy_brake_board()
    changes: List<Text> = match each(0..3) {
      0 => [remove("brake")]
      1 => [change(Figures { ..roomy_brake, deadline_us: 2_001 })]
      else => [remove("brake"), add(Figures { ..roomy_brake, name: "brake2" })]
    }

    id = filed(chassis, changes)
    review = arch.get("/requests/{id}")
    expect review.json_at("review.weakens_safety") == `["brake"]`
    expect review.json_at("review.is_approved") == "true"
    expect merge(arch, [id]).text_at("error") == "needs_sign_off"
    expect architect(admin, "ada").put("/sign-offs/mine", plan(1, [id])).status() == 200
    expect merge(arch, [id]).status() == 201
  })
}

test "making a safety message less frequent takes two architects" with scenarios {
  with_server(() => {
    Board { admin, arch, chassis, .. } = brake_and_volume_board()
    (period_us, deadline_us) = each<(F64, F64)>((3_600_000_000, 1_500), (1_001, 1_400))
    id = filed(chassis, [change(Figures { ..brake, period_us, deadline_us })])
    expect arch.get("/requests/{id}").json_at("review.weakens_safety") == `["brake"]`
    expect merge(arch, [id]).text_at("error") == "needs_sign_off"
    expect architect(admin, "ada").put("/sign-offs/mine", plan(2, [id])).status() == 200
    expect merge(arch, [id]).status() == 201
  })
}

test "dropping the mark takes two architects, and leaves an ordinary message" with scenarios {
  with_server(() => {
    Board { admin, arch, chassis, media, .. } = roomy_brake_board()
    file_and_merge(media, arch, [add(volume)])
    unmarked = Figures { ..roomy_brake, is_safety: false }
    id = filed(chassis, [change(unmarked)])
    review = arch.get("/requests/{id}")
    expect review.json_at("review.is_approved") == "true"
    expect review.json_at("review.weakens_safety") == `["brake"]`
    expect merge(arch, [id]).text_at("error") == "needs_sign_off"
    expect arch.post("/merges", overriding(2, [id], ["brake"])).text_at("error") == "needs_sign_off"
    expect arch.put("/sign-offs/mine", plan(2, [id])).status() == 200
    expect merge(arch, [id]).text_at("error") == "needs_sign_off"
    expect architect(admin, "ada").put("/sign-offs/mine", plan(2, [id])).status() == 200
    merged = merge(arch, [id])
    expect merged.status() == 201 and merged.text_at("signed_off.by") == "ada"

    long = file(chassis, [change(Figures { ..unmarked, transmission_us: 1_900 })])
    expect long.int_at("review.problems.size") == 1
    expect long.text_at("review.problems.0.problem") == "late"
    expect arch.post("/merges", overriding(3, [long.text_at("id")], ["brake"])).status() == 201
  })
}

test "a safety message isn't made late by a request that drops its mark" with scenarios {
  with_server(() => {
    Board { admin, arch, chassis, media, .. } = roomy_brake_board()
    file_and_merge(media, arch, [add(volume)])
    long = Figures { ..roomy_brake, transmission_us: 1_900, is_safety: false }
    id = filed(chassis, each<List<Text>>([change(long)], [remove("brake"), add(long)]))
    forced = overriding(2, [id], ["brake", "volume"])
    expect architect(admin, "ada").put("/sign-offs/mine", forced).status() == 200
    refused = arch.post("/merges", forced)
    expect refused.status() == 409 and refused.text_at("problems.0.problem") == "unsafe"

    review = arch.get("/requests/{id}")
    expect review.int_at("review.problems.size") == 1
    expect review.text_at("review.problems.0.problem") == "unsafe"
    expect review.text_at("review.problems.0.name") == "brake"
    expect review.json_at("review.weakens_safety") == `["brake"]`
  })
}

test "a deadline that's no longer after rounding weakens nothing" with scenarios {
  with_server(() => {
    Board { arch, chassis, .. } = roomy_brake_board()
    (priority, deadline_us) = each<(Int, F64)>((10, 1_999), (11, 2_000.9))
    id = filed(chassis, [change(Figures { ..roomy_brake, priority, deadline_us })])
    expect arch.get("/requests/{id}").json_at("review.weakens_safety") == "[]"
    expect arch.put("/sign-offs/mine", plan(1, [id])).text_at("error") == "not_frozen"
    expect merge(arch, [id]).status() == 201
  })
}

test "a period that's no longer after rounding weakens nothing, but its undo may" with scenarios {
  with_server(() => {
    Board { arch, chassis, .. } = brake_and_volume_board()
    (figures, rounded_us) = each(
      (Figures { ..brake, period_us: 1_000.9, deadline_us: 1_400 }, 1_000),
      (Figures { ..brake, period_us: 999 }, 999),
    )

    asked = file(chassis, [change(figures)])
    expect asked.int_at("changes.0.after.period_us") == rounded_us
    expect asked.json_at("review.weakens_safety") == "[]"
    expect merge(arch, [asked.text_at("id")]).status() == 201

    undoing = undo(chassis, 3)
    expect undoing.json_at("review.weakens_safety") == `["brake"]`
    expect merge(arch, [undoing.text_at("id")]).text_at("error") == "needs_sign_off"
  })
}
