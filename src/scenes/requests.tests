// Filing, listing and withdrawing requests.
import server/scenarios
import ../clients {
  Board, add, brake_and_lock_board, brake_and_volume_board, change, engineer, file, file_and_merge,
  filed, log_in, merge, merged_delays, message, problems_at, remove, undo, volume,
}
import ../main { with_server }

test "a request is filed in whole microseconds, and shown with its review" with scenarios {
  with_server(() => {
    ann = engineer(log_in("admin"), "ann", "chassis")
    reply = ann.post(
      "/requests",
      """
        \{"title":"Brakes","changes":[\{"action":"add","name":"brake","priority":1,"is_safety":true,
        "transmission_us":134.2,"period_us":999.9,"deadline_us":134.9}]}
        """,
    )

    expect reply.status() == 201 and reply.text_at("filed.by") == "ann"
    expect reply.int_at("changes.0.after.period_us") == 999
    expect reply.int_at("review.delays.0.delay_us") == 135
    expect reply.int_at("review.delays.0.margin_us") == -1
    expect reply.text_at("review.problems.0.problem") == "unsafe"
    expect reply.json_at("review.is_approved") == "false"
    expect ann.get("/requests/{reply.text_at("id")}").body == reply.body
  })
}

test "a request that makes no sense isn't filed" with scenarios {
  with_server(() => {
    ann = engineer(log_in("admin"), "ann", "body")
    expect file(ann, []).status() == 400
    expect file(ann, [add(message("lock", 1, transmission_us: 0))]).status() == 400
    clash = file(ann, [add(message("lock", 1)), add(message("horn", 1))])
    expect clash.status() == 409 and clash.text_at("problems.0.problem") == "priority_taken"
    full = file(ann, [add(message("lock", 1, 600_000)), add(message("horn", 2, 600_000))])
    expect full.status() == 409 and full.text_at("problems.0.problem") == "overloaded"
    missing = file(ann, [add(message("lock", 1)), change(message("horn", 2))])
    expect missing.text_at("error") == "no_such_message"
    expect missing.text_at("field") == "changes[1].name"
  })
}

test "a team can't touch another's message, or overwrite a change to its own" with scenarios {
  with_server(() => {
    Board { arch, body, .. } = brake_and_lock_board()
    expect file(body, [remove("brake")]).status() == 403
    expect file(body, [change(message("brake", 30))]).status() == 403
    expect file(body, [add(message("brake", 30))]).text_at("problems.0.problem") == "name_taken"
    expect file(body, [change(message("lock", 20, 100, 1_200))]).text_at("error") == "unchanged"

    first = filed(body, [change(message("lock", 21))])
    second = filed(body, [change(message("lock", 22))])
    expect merge(arch, [first]).status() == 201
    expect body.get("/requests/{second}").text_at("review.problems.0.problem") == "outdated"
    expect merge(arch, [second]).text_at("problems.0.problem") == "outdated"
  })
}

test "a name passes to another team only once its removal is merged" with scenarios {
  with_server(() => {
    Board { arch, chassis, media, .. } = brake_and_volume_board()
    removal = filed(media, [remove("volume")])
    early = file(chassis, [add(volume)])
    expect early.status() == 409 and problems_at(early, "problems") == ["name_taken volume"]
    expect merge(arch, [removal]).int_at("catalog_version") == 3

    file_and_merge(chassis, arch, [add(volume)])
    expect merged_delays(arch, 4) == [("brake", 100, 250, 1_250), ("volume", none, 250, 49_750)]
    expect arch.get("/merges/4").text_at("delays.1.team") == "chassis"
    (again, undoing) = (file(media, [remove("volume")]), undo(media, 3))
    expect again.status() == 403 and again.text_at("error") == "other_team"
    expect undoing.status() == 409 and problems_at(undoing, "problems") == ["name_taken volume"]
  })
}

test "anyone on its team withdraws a request, once" with scenarios {
  with_server(() => {
    admin = log_in("admin")
    (ann, al) = (engineer(admin, "ann", "body"), engineer(admin, "al", "body"))
    path = "/requests/{filed(ann, [add(message("lock", 1))])}/withdraw"
    expect engineer(admin, "bo", "chassis").post(path, "").status() == 403
    expect al.post(path, "").text_at("status") == "withdrawn"
    expect ann.post(path, "").text_at("error") == "closed"
  })
}

test "a team has at most 200 requests open" with scenarios {
  with_server(() => {
    ann = engineer(log_in("admin"), "ann", "body")
    ids = List.filled_by(200, _ => filed(ann, [add(message("lock", 1))]))
    expect file(ann, [add(message("lock", 1))]).text_at("error") == "over_quota"
    expect ann.post("/requests/{ids[0]}/withdraw", "").status() == 200
    expect file(ann, [add(message("lock", 1))]).status() == 201
  })
}

test "requests are listed by status, a page at a time, to those who have a seat" with scenarios {
  with_server(() => {
    admin = log_in("admin")
    ann = engineer(admin, "ann", "body")
    ids = List.filled_by(3, _ => filed(ann, [add(message("lock", 1))]))
    _ = ann.post("/requests/{ids[1]}/withdraw", "")
    first = ann.get("/requests?limit=1")
    second = ann.get("/requests?limit=1&from={first.text_at("next")}")
    expect first.text_at("requests.0.id") == ids[0] and second.text_at("requests.0.id") == ids[2]
    expect second.json_at("next") == "null"
    expect ann.get("/requests?status=withdrawn").text_at("requests.0.id") == ids[1]
    expect ann.get("/requests?status=lost").status() == 400

    _ = admin.delete("/people/ann")
    expect ann.get("/requests").status() == 403 and admin.get("/requests").status() == 403
  })
}

test "a page of requests, merges or the inbox has a limit of 1 to 100" with scenarios {
  with_server(() => {
    Board { media, .. } = brake_and_volume_board()
    for path in ["/requests", "/merges", "/inbox"] {
      expect [0, 101, 100].map(limit => media.get("{path}?limit={limit}").status())
        == [400, 400, 200]
    }
  })
}
