// Merging requests, alone, together and by an override.
import tasks
import server/scenarios { kill, start }
import ../clients {
  Board, Figures, add, architect, brake_and_lock_board, brake_and_volume_board, change, consent,
  delays_at, engineer, file, file_and_merge, filed, log_in, merge, merged_delays, message, object,
  overriding, plan, problems_at, remove, version, volume,
}
import ../main { with_server }

test "an architect merges a request into the catalog, which survives a crash" with scenarios {
  with_server(() => {
    Board { arch, body, admin, .. } = brake_and_lock_board()
    id = filed(body, [remove("lock"), add(message("horn", 5, transmission_us: 40))])
    expect merge(body, [id]).status() == 403
    expect admin.post("/merges", plan(1, [id])).status() == 403
    expect merge(arch, [id, id]).status() == 400 and merge(arch, ["lost"]).status() == 404
    expect arch.post("/merges", plan(0, [id])).text_at("error") == "stale_catalog"
    expect merge(arch, [id]).int_at("catalog_version") == 2
    expect merge(arch, [id]).text_at("error") == "closed"

    kill()
    start([])
    catalog = body.get("/catalog")
    expect catalog.int_at("messages.size") == 2 and catalog.text_at("messages.0.name") == "horn"
    expect catalog.int_at("messages.1.delay_us") == 140
    expect catalog.int_at("messages.1.margin_us") == 2_060
    expect body.get("/requests/{id}").text_at("status") == "merged"
    expect body.get("/merges").text_at("merges.0.requests.0") == id
  })
}

test "a plan has at most 20 requests" with scenarios {
  with_server(() => {
    Board { arch, media, .. } = brake_and_volume_board()
    ids = List.filled_by(21, n => filed(media, [add(message("m{n}", 901 + n, 1, 1_000_000))]))
    expect merge(arch, ids).status() == 400
    expect merge(arch, ids[..20]).status() == 201
    delays = delays_at(arch.get("/catalog"), "messages")
    expect delays[..2] == [("brake", 250), ("volume", 251)] and delays[21] == ("m19", 270)
  })
}

test "of two merges at once from the same catalog, only one succeeds" with scenarios {
  with_server(() => {
    Board { arch, media, .. } = brake_and_lock_board()
    ids = [
      filed(media, [add(message("radio", 30, 1))]),
      filed(media, [add(message("clock", 31, 1))]),
    ]
    statuses = simulate(only: [], () => tasks.map_index(2, i => {
      arch.post("/merges", plan(1, [ids[i]])).status()
    }))

    expect statuses.sorted() == [201, 409]
    expect version(arch) == 2 and arch.get("/catalog").int_at("messages.size") == 3
    added = if statuses[0] == 201 { "radio" } else { "clock" }
    expect merged_delays(arch, 2) == [("lock", 200, 201, 999), (added, none, 201, 99_799)]
  })
}

test "whatever fails, an acknowledged merge is kept, and a retry doesn't repeat it" with scenarios {
  with_server(() => {
    Board { arch, media, .. } = brake_and_lock_board()
    id = filed(media, [add(message("radio", 30, 1))])
    retrying = arch.with_header("idempotency-key", "k")
    reply = simulate(() => retrying.post("/merges", plan(1, [id])))
    is_merged = arch.get("/requests/{id}").text_at("status") == "merged"
    expect is_merged == (version(arch) == 2)
    if reply.end is :status(201) { expect is_merged }

    expect retrying.post("/merges", plan(1, [id])).status() == 201
    expect version(arch) == 2 and arch.get("/merges").int_at("merges.size") == 2
  })
}

test "requests approved separately are checked together, and a team is asked again" with scenarios {
  with_server(() => {
    Board { arch, body, media, .. } = brake_and_lock_board()
    ids = [
      filed(media, [add(message("radio", 15, 100))]),
      filed(media, [add(message("clock", 16, 100))]),
    ]
    for id in ids {
      expect consent(body, id).json_at("review.is_approved") == "true"
    }

    refused = merge(arch, ids)
    expect refused.text_at("message") == "the requests can't be merged together"
    expect refused.text_at("problems.0.team") == "body" and version(arch) == 1

    expect merge(arch, [ids[0]]).status() == 201
    expect merge(arch, [ids[1]]).text_at("problems.0.problem") == "needs_consent"
    _ = consent(body, ids[1])
    expect merge(arch, [ids[1]]).status() == 201
  })
}

test "requests aren't merged together if that delays a team that none calls in" with scenarios {
  with_server(() => {
    admin = log_in("admin")
    (arch, chassis) = (architect(admin, "arch"), engineer(admin, "cy", "chassis"))
    media = engineer(admin, "mo", "media")
    _ = merge(arch, [
      filed(chassis, [add(message("brake", 10))]),
      filed(media, [add(message("map", 90, 300))]),
    ])

    // The brake waits once for the map, above it or below. With both changes it waits twice.
    raised = filed(media, [change(message("map", 5, 300))])
    added = filed(media, [add(message("video", 95, 300))])
    expect chassis.get("/inbox").json_at("requests") == "[]"
    waived = overriding(1, [raised, added], ["brake"])
    refused = arch.post("/merges", each(plan(1, [raised, added]), waived))
    expect refused.status() == 409 and refused.text_at("problems.0.problem") == "not_called_in"
    expect refused.text_at("problems.0.name") == "brake"

    expect merge(arch, [raised]).status() == 201
    expect chassis.get("/inbox").int_at("requests.0.delays.0.delay_us") == 700
    expect merge(arch, [added]).status() == 201
  })
}

test "a request that calls a team in is no cover for others that don't" with scenarios {
  with_server(() => {
    admin = log_in("admin")
    (arch, chassis) = (architect(admin, "arch"), engineer(admin, "cy", "chassis"))
    media = engineer(admin, "mo", "media")
    _ = merge(arch, [
      filed(chassis, [add(message("brake", 10))]),
      filed(media, [add(message("map", 90, 300))]),
    ])

    // As above, these two take the brake from 400 to 700, and neither is in chassis's inbox.
    raised = filed(media, [change(message("map", 5, 300))])
    added = filed(media, [add(message("video", 95, 300))])
    cover = match each(0..3) {
      0 => filed(chassis, [add(message("tyre", 99, 1))])
      1 => filed(chassis, [change(message("brake", 10, deadline_us: 90_000))])
      else => filed(media, [add(message("clock", 7, 1))])
    }

    refused = merge(arch, [raised, added, cover])
    expect refused.status() == 409 and refused.text_at("problems.0.problem") == "not_called_in"
    expect refused.text_at("problems.0.name") == "brake"

    for id in [cover, raised] { expect merge(arch, [id]).status() == 201 }
    expect chassis.get("/inbox").text_at("requests.0.id") == added
    expect merge(arch, [added]).status() == 201
  })
}

test "an override is recorded, and never makes a safety message late" with scenarios {
  with_server(() => {
    Board { arch, chassis, body, media, .. } = brake_and_lock_board()
    too_long = filed(media, [add(message("video", 1, transmission_us: 2_001))])
    for team in [chassis, body] { _ = consent(team, too_long) }
    refused = arch.post("/merges", overriding(1, [too_long], ["video", "brake", "lock"]))
    expect refused.int_at("problems.size") == 1
      and refused.text_at("problems.0.problem") == "unsafe"

    id = filed(media, [add(message("video", 1, transmission_us: 2_000))])
    _ = object(body, id)
    expect arch.post("/merges", overriding(1, [id], [])).status() == 400
    expect arch.post("/merges", overriding(1, [id], ["lock"])).text_at("problems.0.name") == "brake"
    expect arch.post("/merges", overriding(1, [id], ["lock", "brake"])).status() == 201
    expect body.get("/catalog").int_at("messages.1.margin_us") == 0
    expect body.get("/merges").json_at("merges.0.override")
      == `{"reason":"Launch date.","messages":["lock","brake"]}`
  })
}

test "a safety message with no margin shuts out another team's, despite an override"
    with scenarios {
  with_server(() => {
    Board { arch, chassis, media, .. } = brake_and_volume_board()
    file_and_merge(media, arch, [change(Figures { ..volume, deadline_us: 250, is_safety: true })])
    airbag = message("airbag", 5, 100, 1_000, is_safety: true, period_us: 10_000)
    asked = file(chassis, [add(airbag)])
    expect delays_at(asked, "review.delays")[2] == ("volume", 350)
    id = asked.text_at("id")
    expect consent(media, id).status() == 200
    for body in [plan(3, [id]), overriding(3, [id], ["volume"])] {
      refused = arch.post("/merges", body)
      expect refused.status() == 409 and problems_at(refused, "problems") == ["unsafe volume"]
    }
  })
}
