// Objections, by a team that would be delayed and by the request's own.
import tasks
import server/scenarios
import ../clients {
  Board, Figures, add, brake_and_lock_board, brake_and_volume_board, change, consent, delays_at,
  file_and_merge, filed, merge, message, object, overriding, plan, problems_at, remove, set_errors,
  version, volume,
}
import ../main { with_server }

const media_objected: Text = `[{"problem":"objected","name":null,"team":"media",`
  + `"explanation":"the request's own team objects to it"}]`

test "a team whose consent isn't needed can't hold up a merge by objecting" with scenarios {
  with_server(() => {
    Board { arch, chassis, media, .. } = brake_and_lock_board()
    id = filed(media, [add(message("radio", 30, 1))])
    statuses = simulate(only: [], () => tasks.map_index(2, i => {
      if i == 0 { return object(chassis, id).status() }
      arch.post("/merges", plan(1, [id])).status()
    }))

    expect statuses[1] == 201
  })
}

test "a merge that races an objection or a withdrawal never ignores it" with scenarios {
  with_server(() => {
    Board { arch, body, media, .. } = brake_and_lock_board()
    id = filed(media, [add(message("radio", 15, 100))])
    _ = consent(body, id)
    is_objection = each(true, false)
    statuses = simulate(only: [], () => tasks.map_index(2, i => {
      if i == 0 { return arch.post("/merges", plan(1, [id])).status() }
      if is_objection { return object(body, id).status() }
      media.post("/requests/{id}/withdraw", "").status()
    }))

    expect statuses == if version(arch) == 2 { [201, 409] } else { [409, 200] }
  })
}

test "a request isn't merged while its own team objects, whatever the override" with scenarios {
  with_server(() => {
    Board { arch, chassis, media, .. } = brake_and_volume_board()
    id = filed(media, [remove("volume")])
    for shown in [object(media, id), consent(chassis, id), arch.get("/requests/{id}")] {
      expect shown.json_at("review.is_approved") == "false"
      expect shown.json_at("review.problems") == media_objected
    }

    for body in [plan(2, [id]), overriding(2, [id], ["volume"])] {
      refused = arch.post("/merges", body)
      expect refused.status() == 409 and refused.json_at("problems") == media_objected
    }

    expect consent(media, id).status() == 200 and object(chassis, id).status() == 200
    expect merge(arch, [id]).status() == 201
    expect delays_at(arch.get("/catalog"), "messages") == [("brake", 100)]
  })
}

test "a team's objection to its own request leaves the inboxes as they were" with scenarios {
  with_server(() => {
    Board { arch, chassis, media, .. } = brake_and_volume_board()
    id = filed(media, [set_errors(1, 100_000, 1)])
    expect consent(chassis, id).status() == 200
    expect object(media, id).json_at("review.problems") == media_objected
    expect merge(arch, [id]).json_at("problems") == media_objected

    inbox = chassis.get("/inbox")
    expect delays_at(inbox, "requests.0.delays") == [("brake", 351)]
    expect inbox.json_at("requests.0.needs_consent") == "false"
    expect media.get("/inbox").json_at("requests") == "[]"
  })
}

test "its own team's objection is shown beside other problems, unless a request has no delays"
    with scenarios {
  with_server(() => {
    Board { arch, media, .. } = brake_and_volume_board()
    id = filed(media, [change(Figures { ..volume, transmission_us: 400 })])
    shown = object(media, id)
    expect problems_at(shown, "review.problems")
      == ["needs_consent brake", "needs_consent volume", "objected null"]

    file_and_merge(media, arch, [change(Figures { ..volume, transmission_us: 140 })])
    expect problems_at(arch.get("/requests/{id}"), "review.problems") == ["outdated volume"]
    expect problems_at(merge(arch, [id]), "problems") == ["outdated volume"]
  })
}

test "a merge that races its own team's objection never ignores it" with scenarios {
  with_server(() => {
    Board { arch, media, .. } = brake_and_volume_board()
    id = filed(media, [remove("volume")])
    statuses = simulate(only: [], () => tasks.map_index(2, i => {
      if i == 0 { object(media, id).status() } else { arch.post("/merges", plan(2, [id])).status() }
    }))

    expect statuses == if version(arch) == 3 { [409, 201] } else { [200, 409] }
  })
}
