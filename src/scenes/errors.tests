// The catalog's allowance for errors.
import tasks
import server/scenarios { kill, start }
import ../clients {
  Board, Figures, add, allowance, architect, brake, brake_and_volume_board, change, clear_errors,
  consent, delays_at, file, file_and_merge, filed, merge, merged_delays, merges_delaying,
  overriding, plan, problems_at, remove, set_errors,
}
import ../main { with_server }

test "an allowance for errors calls in the teams that it delays, and is merged" with scenarios {
  with_server(() => {
    Board { arch, chassis, media, .. } = brake_and_volume_board()
    expect arch.get("/catalog").json_at("errors") == "null"
    (asked, rounded) = (file(media, [set_errors(1, 100_000.9, 61.5)]), allowance(1, 100_000))
    id = asked.text_at("id")
    expect asked.json_at("changes") == "[\{\"errors_before\":null,\"errors_after\":{rounded}}]"
    expect asked.json_at("review.weakens_errors") == "false"
    expect delays_at(asked, "review.delays") == [("brake", 412), ("volume", 462)]
    expect chassis.get("/inbox").text_at("requests.0.id") == id
    expect problems_at(merge(arch, [id]), "problems") == ["needs_consent brake"]
    expect consent(chassis, id).status() == 200 and merge(arch, [id]).status() == 201

    kill()
    start([])
    expect arch.get("/catalog").json_at("errors") == rounded
    expect arch.get("/merges/3").json_at("errors") == rounded
    expect arch.get("/merges/2").json_at("errors") == "null"
    expect merges_delaying(arch, "chassis") == [3, 2] and merges_delaying(arch, "media") == [3]
    again = file(media, [set_errors(1, 100_000)])
    expect again.text_at("error") == "unchanged" and again.text_at("field") == "changes[0]"
  })
}

test "an allowance may be asked for among other changes, and outlasts later ones" with scenarios {
  with_server(() => {
    Board { arch, chassis, .. } = brake_and_volume_board()
    asked = file(chassis, [
      remove("brake"),
      set_errors(1, 100_000),
      add(Figures { ..brake, priority: 11 }),
    ])
    expect asked.json_at("changes.0")
      == "\{\"before\":{asked.json_at("changes.0.before")},\"after\":null}"
    expect asked.int_at("changes.1.errors_after.count") == 1
    expect merge(arch, [asked.text_at("id")]).status() == 201
    file_and_merge(chassis, arch, [change(Figures { ..brake, priority: 12 })])
    expect delays_at(arch.get("/catalog"), "messages") == [("brake", 412), ("volume", 462)]
    expect arch.get("/merges/4").json_at("errors") == allowance(1, 100_000)
  })
}

test "an allowance can make a message unsafe, or overload the wire" with scenarios {
  with_server(() => {
    Board { arch, chassis, .. } = brake_and_volume_board()
    for (wish, brake_us, volume_us) in [
      (set_errors(1, 412), 412, 674),
      (set_errors(1, 411.9), 574, 674),
      (set_errors(7, 100_000), 1_384, 1_834),
    ] {
      expect delays_at(file(chassis, [wish]), "review.delays")
        == [("brake", brake_us), ("volume", volume_us)]
    }

    unsafe = file(chassis, [set_errors(8, 100_000)])
    expect delays_at(unsafe, "review.delays") == [("brake", 1_546), ("volume", 2_046)]
    refused = arch.post("/merges", overriding(2, [unsafe.text_at("id")], ["brake", "volume"]))
    expect problems_at(refused, "problems") == ["unsafe brake"]
    full = file(chassis, [set_errors(1, 212)])
    expect full.status() == 409 and problems_at(full, "problems") == ["overloaded volume"]

    for wrong in [
      set_errors(0, 100_000),
      set_errors(101, 100_000),
      set_errors(1.5, 100_000),
      set_errors(1, 0.9),
      `{"action":"set_errors","count":1,"interval_us":100000}`,
      `{"action":"clear_errors","count":1}`,
    ] {
      expect file(chassis, [wrong]).status() == 400
    }
  })
}

test "a jitter and an allowance that are each safe may not be safe together" with scenarios {
  with_server(() => {
    Board { arch, chassis, media, .. } = brake_and_volume_board()
    jitter = file(chassis, [change(Figures { ..brake, jitter_us: 1_100 })])
    expect jitter.int_at("review.delays.0.delay_us") == 1_350
    expect jitter.json_at("review.is_approved") == "true"
    ids = [jitter.text_at("id"), filed(media, [set_errors(1, 100_000)])]
    expect consent(chassis, ids[1]).json_at("review.is_approved") == "true"
    refused = arch.post("/merges", overriding(2, ids, ["brake", "volume"]))
    expect problems_at(refused, "problems") == ["unsafe brake"]

    expect merge(arch, [ids[1]]).status() == 201
    later = arch.get("/requests/{ids[0]}")
    expect later.int_at("review.delays.0.delay_us") == 1_512
    expect later.text_at("review.problems.0.problem") == "unsafe"
  })
}

test "the allowance is changed once at a time, and only from what was found" with scenarios {
  with_server(() => {
    Board { arch, chassis, media, .. } = brake_and_volume_board()
    expect file(chassis, [clear_errors]).text_at("error") == "unchanged"
    (one, two) = (set_errors(1, 100_000), set_errors(2, 100_000))
    twice = `[{"problem":"changed_twice","name":null,"team":null,`
      + `"explanation":"the allowance for errors is changed more than once"}]`
    both = file(chassis, [one, two])
    expect both.status() == 409 and both.json_at("problems") == twice

    ids = [filed(chassis, [one]), filed(chassis, [two])]
    expect merge(arch, ids).json_at("problems") == twice
    expect merge(arch, [ids[0]]).status() == 201
    stale = arch.get("/requests/{ids[1]}")
    expect stale.text_at("status") == "open" and stale.json_at("review.delays") == "[]"
    expect stale.json_at("review.problems")
      == `[{"problem":"outdated","name":null,"team":null,`
        + `"explanation":"the allowance for errors has changed since the request was filed"}]`
    for team in [chassis, media] { expect team.get("/inbox").json_at("requests") == "[]" }
  })
}

test "relaxing the allowance in any way takes two architects" with scenarios {
  with_server(() => {
    Board { admin, arch, chassis, .. } = brake_and_volume_board()
    ada = architect(admin, "ada")
    file_and_merge(chassis, arch, [set_errors(2, 100_000)])
    expect delays_at(arch.get("/catalog"), "messages") == [("brake", 574), ("volume", 674)]
    for relaxing in [
      clear_errors,
      set_errors(1, 100_000),
      set_errors(2, 100_001),
      set_errors(2, 100_000, 61),
      set_errors(3, 100_001),
    ] {
      asked = file(chassis, [relaxing])
      expect asked.json_at("review.is_approved") == "true"
      expect asked.json_at("review.weakens_errors") == "true"
      forced = overriding(3, [asked.text_at("id")], ["brake", "volume"])
      expect arch.post("/merges", forced).text_at("error") == "needs_sign_off"
    }

    tighter = filed(chassis, [set_errors(2, 99_999)])
    expect arch.get("/requests/{tighter}").json_at("review.weakens_errors") == "false"
    expect ada.put("/sign-offs/mine", plan(3, [tighter])).text_at("error") == "not_frozen"
    expect merge(arch, [tighter]).status() == 201 and merged_delays(arch, 4) == []

    cleared = filed(chassis, [clear_errors])
    expect arch.put("/sign-offs/mine", plan(4, [cleared])).status() == 200
    expect merge(arch, [cleared]).text_at("error") == "needs_sign_off"
    expect ada.put("/sign-offs/mine", plan(4, [cleared])).status() == 200
    expect merge(arch, [cleared]).status() == 201
    expect arch.get("/catalog").json_at("errors") == "null"
    expect delays_at(arch.get("/catalog"), "messages") == [("brake", 250), ("volume", 250)]
    expect arch.get("/merges/4").json_at("errors") == allowance(2, 99_999)
  })
}

// Either of these tightens the allowance that it found, but the first would relax the second.
test "an architect can't relax the allowance by racing another merge of it" with scenarios {
  with_server(() => {
    Board { arch, chassis, .. } = brake_and_volume_board()
    ids = [1.0, 2].map(count => filed(chassis, [set_errors(count, 100_000)]))
    statuses = simulate(only: [], () => tasks.map_index(2, i => {
      if i == 0 { return arch.post("/merges", plan(3, [ids[0]])).status() }
      arch.post("/merges", plan(2, [ids[1]])).status()
    }))

    expect statuses == [409, 201] and arch.get("/catalog").int_at("errors.count") == 2
  })
}
