// Asking to undo a merge.
import json
import tasks
import server/scenarios { anonymous, kill, start }
import ../clients {
  Board, Figures, add, allowance, architect, brake, brake_and_volume_board, change, consent,
  delays_at, engineer, file, file_and_merge, filed, merge, message, overriding, plan, problems_at,
  remove, set_errors, undo, version, volume,
}
import ../main { with_server }
import ../views { CalledIn }

test "an undo asks for all of a message's earlier figures, and waits for a merge" with scenarios {
  with_server(() => {
    Board { arch, chassis, media, .. } = brake_and_volume_board()
    at_first = arch.get("/catalog").json_at("messages")
    id = filed(media, [change(Figures { ..volume, transmission_us: 400, jitter_us: 30 })])
    expect consent(chassis, id).status() == 200 and merge(arch, [id]).status() == 201
    (catalog, record) = (arch.get("/catalog"), arch.get("/merges/3"))
    expect delays_at(catalog, "messages") == [("brake", 500), ("volume", 530)]
    request = arch.get("/requests/{id}")

    asked = undo(media, 3)
    expect asked.status() == 201 and asked.text_at("title") == "Undo"
    expect asked.text_at("status") == "open" and asked.text_at("team") == "media"
    expect asked.int_at("changes.size") == 1
    expect asked.int_at("changes.0.after.transmission_us") == 150
    expect asked.int_at("changes.0.after.jitter_us") == 0
    expect asked.json_at("review.is_approved") == "true"
    expect arch.get("/catalog").body == catalog.body and version(arch) == 3

    expect merge(arch, [asked.text_at("id")]).status() == 201
    expect delays_at(arch.get("/catalog"), "messages") == [("brake", 250), ("volume", 250)]
    expect arch.get("/catalog").json_at("messages") == at_first
    expect arch.get("/merges/3").body == record.body
    expect arch.get("/requests/{id}").body == request.body
    expect problems_at(undo(media, 3), "problems") == ["outdated volume"]

    // Chassis's consent to version 3 doesn't carry over.
    redo = undo(media, 4)
    expect redo.status() == 201 and problems_at(redo, "review.problems") == ["needs_consent brake"]
    expect chassis.get("/inbox").text_at("requests.0.id") == redo.text_at("id")
    expect delays_at(chassis.get("/inbox"), "requests.0.delays") == [("brake", 500)]
    expect problems_at(merge(arch, [redo.text_at("id")]), "problems") == ["needs_consent brake"]
  })
}

test "an undo that removes a safety message takes two architects, and can be undone"
    with scenarios {
  with_server(() => {
    Board { admin, arch, chassis, .. } = brake_and_volume_board()
    asked = undo(chassis, 1)
    (id, removed) = (asked.text_at("id"), asked.json_at("changes.0.before"))
    expect asked.json_at("changes") == "[\{\"before\":{removed},\"after\":null}]"
    expect asked.json_at("review.weakens_safety") == `["brake"]`
    expect merge(arch, [id]).text_at("error") == "needs_sign_off"
    expect architect(admin, "ada").put("/sign-offs/mine", plan(2, [id])).status() == 200
    expect merge(arch, [id]).int_at("catalog_version") == 3
    expect delays_at(arch.get("/catalog"), "messages") == [("volume", 150)]

    redo = undo(chassis, 3)
    expect redo.json_at("changes") == "[\{\"before\":null,\"after\":{removed}}]"
    expect removed
      == `{"name":"brake","team":"chassis","priority":10,"transmission_us":100,`
        + `"period_us":1000,"jitter_us":0,"deadline_us":1500,"is_safety":true}`
    expect delays_at(redo, "review.delays") == [("brake", 250), ("volume", 250)]
    expect redo.json_at("review.called_in") == json.encode([
      CalledIn { team: "chassis", needs_consent: false },
      CalledIn { team: "media", needs_consent: false },
    ])
  })
}

test "an undo after a restart clears the allowance that its merge set" with scenarios {
  with_server(() => {
    Board { admin, arch, chassis, media, .. } = brake_and_volume_board()
    setting = filed(media, [set_errors(1, 100_000)])
    expect consent(chassis, setting).status() == 200 and merge(arch, [setting]).status() == 201
    kill()
    start([])
    asked = undo(media, 3)
    expect asked.json_at("changes")
      == "[\{\"errors_before\":{allowance(1, 100_000)},\"errors_after\":null}]"
    expect asked.json_at("review.weakens_errors") == "true"

    id = asked.text_at("id")
    expect merge(arch, [id]).text_at("error") == "needs_sign_off"
    expect architect(admin, "ada").put("/sign-offs/mine", plan(3, [id])).status() == 200
    expect merge(arch, [id]).status() == 201
    expect arch.get("/catalog").json_at("errors") == "null"
    expect delays_at(arch.get("/catalog"), "messages") == [("brake", 250), ("volume", 250)]
    expect problems_at(undo(media, 3), "problems") == ["outdated null"]
  })
}

test "an undo's changes come in the order of the plan's requests" with scenarios {
  with_server(() => {
    Board { arch, chassis, .. } = brake_and_volume_board()
    at_first = arch.get("/catalog").json_at("messages")
    moving = filed(chassis, [change(Figures { ..brake, priority: 11 })])
    adding = filed(chassis, [add(message("wiper", 20, 100, 5_000, period_us: 5_000))])
    expect merge(arch, [adding, moving]).status() == 201
    expect delays_at(arch.get("/catalog"), "messages")
      == [("brake", 250), ("wiper", 350), ("volume", 350)]

    asked = undo(chassis, 3)
    expect asked.int_at("changes.size") == 2
    expect asked.text_at("changes.0.before.name") == "wiper"
    expect asked.json_at("changes.0.after") == "null"
    expect asked.text_at("changes.1.after.name") == "brake"
    expect asked.int_at("changes.1.after.priority") == 10
    expect merge(arch, [asked.text_at("id")]).status() == 201
    expect arch.get("/catalog").json_at("messages") == at_first
  })
}

test "a merge that swapped priorities or added a name again can be undone" with scenarios {
  with_server(() => {
    Board { arch, chassis, .. } = brake_and_volume_board()
    file_and_merge(chassis, arch, [add(message("tyre", 20, 1))])
    at_first = arch.get("/catalog").json_at("messages")
    changes: List<Text> = match each(0..3) {
      0 => [change(Figures { ..brake, priority: 20 }), change(message("tyre", 10, 1))]
      1 => [remove("brake"), add(Figures { ..brake, priority: 11, jitter_us: 5 })]
      else => [add(brake), remove("brake")]
    }

    expect merge(arch, [filed(chassis, changes)]).status() == 201
    asked = undo(chassis, 4)
    expect asked.int_at("changes.size") == 2 and merge(arch, [asked.text_at("id")]).status() == 201
    expect arch.get("/catalog").json_at("messages") == at_first
  })
}

test "an undo doesn't bring back a late message in place of a safety message" with scenarios {
  with_server(() => {
    Board { admin, arch, chassis, .. } = brake_and_volume_board()
    late = filed(chassis, [add(message("tyre", 20, 1, deadline_us: 10))])
    expect arch.post("/merges", overriding(2, [late], ["tyre"])).status() == 201
    is_safety = each(true, false)
    file_and_merge(chassis, arch, [change(message("tyre", 20, 1, 900, is_safety))])

    asked = undo(chassis, 4)
    expect problems_at(asked, "review.problems")
      == [if is_safety { "unsafe tyre" } else { "late tyre" }]
    forced = overriding(4, [asked.text_at("id")], ["tyre"])
    _ = architect(admin, "ada").put("/sign-offs/mine", forced)
    expect arch.post("/merges", forced).status() == if is_safety { 409 } else { 201 }
  })
}

test "an undo revives a request that its merge had outdated, with its consents" with scenarios {
  with_server(() => {
    Board { arch, chassis, media, .. } = brake_and_volume_board()
    first = filed(media, [change(Figures { ..volume, transmission_us: 400 })])
    expect consent(chassis, first).status() == 200
    instead = filed(media, [change(Figures { ..volume, transmission_us: 390 })])
    expect consent(chassis, instead).status() == 200 and merge(arch, [instead]).status() == 201
    refused = consent(chassis, first)
    expect refused.status() == 409 and refused.text_at("error") == "refused"
    expect problems_at(refused, "problems") == ["outdated volume"]

    expect merge(arch, [undo(media, 3).text_at("id")]).status() == 201
    expect arch.get("/requests/{first}").json_at("review.is_approved") == "true"
    expect merge(arch, [first]).status() == 201
    expect delays_at(arch.get("/catalog"), "messages") == [("brake", 500), ("volume", 500)]
  })
}

test "an undo that clashes with a later merge isn't filed" with scenarios {
  with_server(() => {
    Board { arch, chassis, media, .. } = brake_and_volume_board()
    file_and_merge(media, arch, [remove("volume")])
    (name, priority, problem) =
      each(("wiper", 900, "priority_taken volume"), ("volume", 901, "name_taken volume"))
    taking = filed(chassis, [add(message(name, priority, 100, 50_000, period_us: 50_000))])
    expect merge(arch, [taking]).status() == 201

    (taken, outdated) = (undo(media, 3), undo(media, 2))
    expect taken.status() == 409 and problems_at(taken, "problems") == [problem]
    expect outdated.status() == 409 and problems_at(outdated, "problems") == ["outdated volume"]
    expect arch.get("/requests").json_at("requests") == "[]"
  })
}

test "an outdated undo is explained by its merge, and an outdated request by its filing"
    with scenarios {
  with_server(() => {
    Board { arch, media, .. } = brake_and_volume_board()
    (first, second, subject) = each(
      (
        change(Figures { ..volume, transmission_us: 140 }),
        change(Figures { ..volume, transmission_us: 130 }),
        "the message",
      ),
      (set_errors(1, 100_000, 1), set_errors(1, 90_000, 1), "the allowance for errors"),
    )

    file_and_merge(media, arch, [first])
    early = undo(media, 3).text_at("id")
    file_and_merge(media, arch, [second])
    expect undo(media, 3).text_at("problems.0.explanation")
      == "{subject} has changed since that merge"
    expect merge(arch, [early]).text_at("problems.0.explanation")
      == "{subject} has changed since the request was filed"
  })
}

test "only a team that had a request in a merge may ask to undo it" with scenarios {
  with_server(() => {
    Board { admin, arch, chassis, body, media } = brake_and_volume_board()
    for absent in [0, 3, -1] { expect undo(media, absent).status() == 404 }
    for other in [arch, body, chassis, admin] { expect undo(other, 2).status() == 403 }
    expect undo(anonymous(), 2).status() == 401
    expect media.post("/merges/2/undo", `{"title":" "}`).status() == 400
    expect undo(engineer(admin, "max", "media"), 2).text_at("filed.by") == "max"

    // Any team may type in a change to the allowance, but that doesn't let it undo one.
    file_and_merge(chassis, arch, [set_errors(1, 100_000)])
    expect undo(media, 3).text_at("error") == "other_team"
  })
}

test "a team can't undo another's messages by sharing a merge with it" with scenarios {
  with_server(() => {
    Board { arch, chassis, media, .. } = brake_and_volume_board()
    shorter = change(Figures { ..volume, transmission_us: 140 })
    theirs = filed(media, [each(remove("volume"), shorter, add(message("radio", 901, 1)))])
    ours = filed(chassis, [change(Figures { ..brake, priority: 11 })])
    expect merge(arch, [ours, theirs]).status() == 201
    for team in [chassis, media] {
      refused = undo(team, 3)
      expect refused.status() == 403 and refused.text_at("error") == "other_team"
    }

    expect arch.get("/requests").json_at("requests") == "[]"
  })
}

test "an undo includes another team's change to the allowance" with scenarios {
  with_server(() => {
    Board { arch, chassis, body, .. } = brake_and_volume_board()
    setting = filed(body, [set_errors(1, 100_000)])
    expect consent(chassis, setting).status() == 200
    expect merge(arch, [setting, filed(chassis, [add(message("tyre", 950, 1))])]).status() == 201
    expect undo(body, 3).text_at("error") == "other_team"
    asked = undo(chassis, 3)
    expect asked.json_at("changes.0.errors_after") == "null"
    expect asked.text_at("changes.1.before.name") == "tyre"
  })
}

test "an undo has at most 200 changes" with scenarios {
  with_server(() => {
    Board { arch, chassis, media, .. } = brake_and_volume_board()
    count = each(200, 201)
    added = List.filled_by(count, i => add(message("m{i}", 1_000 + i, 1, 1_000_000)))
    expect merge(arch, [filed(media, added[..100]), filed(media, added[100..])]).status() == 201
    expect undo(chassis, 3).status() == 403
    asked = undo(media, 3)
    if count == 200 {
      expect asked.status() == 201 and asked.int_at("changes.size") == 200
      for at in 0..200 { expect asked.text_at("changes.{at}.before.name") == "m{at}" }
    } else {
      expect asked.status() == 409 and asked.text_at("error") == "too_many_changes"
    }
  })
}

test "undos and other requests share a team's quota, even in a race" with scenarios {
  with_server(() => {
    Board { media, .. } = brake_and_volume_board()
    for _ in 0..199 { expect undo(media, 2).status() == 201 }
    statuses = simulate(only: [], () => tasks.map_index(3, i => {
      (if i == 0 { file(media, [remove("volume")]) } else { undo(media, 2) }).status()
    }))

    expect statuses.sorted() == [201, 409, 409] and undo(media, 2).text_at("error") == "over_quota"
    expect undo(media, 1).status() == 403
  })
}

test "an undo that races a later merge never overwrites it" with scenarios {
  with_server(() => {
    Board { arch, media, .. } = brake_and_volume_board()
    shorter = filed(media, [change(Figures { ..volume, transmission_us: 140 })])
    replies = simulate(only: [], () => tasks.map_index(2, i => {
      if i == 0 { undo(media, 2) } else { arch.post("/merges", plan(2, [shorter])) }
    }))

    expect replies[1].status() == 201
    refused = if replies[0].status() == 201 {
      merge(arch, [replies[0].text_at("id")])
    } else {
      replies[0]
    }

    expect problems_at(refused, "problems") == ["outdated volume"]
  })
}
