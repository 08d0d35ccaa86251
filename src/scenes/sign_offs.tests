// The freeze, and what a second architect's sign-off covers.
import server/scenarios
import ../clients {
  Board, Figures, add, architect, brake_and_lock_board, change, consent, file_and_merge, filed,
  merge, merged_delays, merges_delaying, message, object, overriding, plan, remove, roomy_brake,
  roomy_brake_board, volume,
}
import ../main { with_server }

test "the freeze calls for consent to a request that was approved without it" with scenarios {
  with_server(() => {
    Board { arch, body, media, .. } = brake_and_lock_board()
    id = filed(media, [add(message("radio", 15, transmission_us: 1))])
    expect arch.get("/requests/{id}").json_at("review.is_approved") == "true"
    expect body.post("/freeze", "").status() == 403
    expect arch.post("/freeze", "").status() == 201 and arch.post("/freeze", "").status() == 409
    expect body.get("/catalog").text_at("frozen.by") == "arch"
    expect body.get("/inbox").json_at("requests.0.needs_consent") == "true"
    expect merge(arch, [id]).text_at("problems.0.problem") == "needs_consent"
    expect consent(body, id).json_at("review.is_approved") == "true"
  })
}

test "after the freeze, a second architect has to sign off the exact merge" with scenarios {
  with_server(() => {
    Board { admin, arch, body, media, .. } = brake_and_lock_board()
    ada = architect(admin, "ada")
    id = filed(media, [add(message("radio", 15, transmission_us: 1))])
    expect ada.put("/sign-offs/mine", plan(1, [id])).text_at("error") == "not_frozen"
    _ = arch.post("/freeze", "")
    _ = consent(body, id)
    expect body.put("/sign-offs/mine", plan(1, [id])).status() == 403
    expect arch.put("/sign-offs/mine", plan(1, [id])).status() == 200
    expect merge(arch, [id]).text_at("error") == "needs_sign_off"

    // A sign-off for a plain merge doesn't cover an override.
    _ = ada.put("/sign-offs/mine", plan(1, [id]))
    _ = object(body, id)
    expect merge(arch, [id]).text_at("problems.0.problem") == "needs_consent"
    forced = overriding(1, [id], ["lock"])
    expect arch.post("/merges", forced).text_at("error") == "needs_sign_off"

    _ = ada.put("/sign-offs/mine", forced)
    expect body.get("/sign-offs").json_at("sign_offs.1.plan") == forced
    expect arch.post("/merges", forced).text_at("signed_off.by") == "ada"
    expect body.get("/sign-offs").json_at("sign_offs") == "[]"
  })
}

test "a sign-off of a weakening request doesn't cover a plan that has others" with scenarios {
  with_server(() => {
    Board { admin, arch, chassis, media, .. } = roomy_brake_board()
    ada = architect(admin, "ada")
    ids = [
      filed(media, [add(volume)]),
      filed(chassis, [change(Figures { ..roomy_brake, deadline_us: 3_000 })]),
    ]
    expect ada.put("/sign-offs/mine", plan(1, [ids[1]])).status() == 200
    expect merge(arch, ids).text_at("error") == "needs_sign_off"
    expect ada.put("/sign-offs/mine", plan(1, ids)).status() == 200
    expect merge(arch, ids).status() == 201
    expect merged_delays(chassis, 2) == [("brake", 100, 250, 2_750), ("volume", none, 250, 49_750)]
    expect merges_delaying(chassis, "chassis") == [2]
  })
}

test "a sign-off from before the freeze ends with the next merge, and not with the freeze"
    with scenarios {
  with_server(() => {
    Board { admin, arch, chassis, media, .. } = roomy_brake_board()
    id = filed(chassis, [remove("brake")])
    expect architect(admin, "ada").put("/sign-offs/mine", plan(1, [id])).status() == 200
    if each(true, false) {
      expect arch.post("/freeze", "").status() == 201
      expect merge(arch, [id]).text_at("signed_off.by") == "ada"
    } else {
      file_and_merge(media, arch, [add(volume)])
      expect arch.get("/sign-offs").json_at("sign_offs") == "[]"
      expect merge(arch, [id]).text_at("error") == "needs_sign_off"
    }
  })
}

test "a sign-off ends when it's taken back, or its architect loses the seat" with scenarios {
  with_server(() => {
    Board { admin, arch, body, .. } = brake_and_lock_board()
    ada = architect(admin, "ada")
    id = filed(body, [remove("lock")])
    _ = arch.post("/freeze", "")
    expect ada.put("/sign-offs/mine", plan(1, [id])).status() == 200
    _ = match each(0..3) {
      0 => ada.delete("/sign-offs/mine")
      1 => admin.delete("/people/ada")
      else => admin.put("/people/ada", `{"role":"engineer","team":"body"}`)
    }

    _ = admin.put("/people/ada", `{"role":"architect"}`)
    expect merge(arch, [id]).text_at("error") == "needs_sign_off"
  })
}
