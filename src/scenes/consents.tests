// When a team has to consent, and how much its consent covers later.
import json
import server/scenarios { kill, start }
import ../clients {
  Board, Figures, add, architect, brake_and_lock_board, brake_and_volume_board, change, consent,
  delays_at, filed, merge, message, object, plan, problems_at, undo, volume,
}
import ../main { with_server }
import ../views { CalledIn }

// On a `brake_and_volume_board`, version 3 makes this change of media's. Chassis then consents to
// media's request to add "map", and version 4 undoes version 3. Returns that request's id.
fn map_with_old_consent(board: Board, wish: Text, transmission_us: F64) -> Text {
  Board { arch, chassis, media, .. } = board
  slowing = filed(media, [wish])
  expect consent(chassis, slowing).status() == 200 and merge(arch, [slowing]).status() == 201
  id = filed(media, [add(message("map", 901, transmission_us, 50_000, period_us: 50_000))])
  expect consent(chassis, id).json_at("review.is_approved") == "true"
  expect merge(arch, [undo(media, 3).text_at("id")]).status() == 201
  id
}

test "every delayed team is called in, and one that loses too much has to consent" with scenarios {
  with_server(() => {
    Board { arch, chassis, body, media, .. } = brake_and_lock_board()
    id = filed(media, [add(message("radio", 1, transmission_us: 50))])
    expect arch.get("/requests/{id}").json_at("review.called_in") == json.encode([
      CalledIn { team: "media", needs_consent: false },
      CalledIn { team: "chassis", needs_consent: false },
      CalledIn { team: "body", needs_consent: true },
    ])

    expect consent(arch, id).status() == 403
    expect consent(chassis, id).json_at("review.is_approved") == "false"
    expect merge(arch, [id]).text_at("problems.0.name") == "lock"
    expect body.post("/requests/{id}/consent", `{"catalog_version":0}`).status() == 409
    agreed = consent(body, id)
    expect agreed.json_at("answers.2.consent") == `[{"name":"lock","delay_us":250}]`
    expect agreed.json_at("review.is_approved") == "true"

    expect object(body, id).text_at("answers.2.objection") == "Too slow."
    expect merge(arch, [id]).text_at("problems.0.problem") == "needs_consent"
    _ = consent(body, id)

    // Chassis loses too little to have a veto.
    expect object(chassis, id).json_at("review.is_approved") == "true"
    expect merge(arch, [id]).status() == 201
    expect object(body, id).text_at("error") == "closed"
  })
}

test "a consent stands after its engineer has lost the seat" with scenarios {
  with_server(() => {
    Board { admin, arch, chassis, media, .. } = brake_and_volume_board()
    id = filed(media, [change(Figures { ..volume, transmission_us: 400 })])
    expect consent(chassis, id).status() == 200 and admin.delete("/people/cy").status() == 204
    refused = chassis.get("/requests/{id}")
    expect refused.status() == 403 and refused.text_at("error") == "no_seat"

    shown = arch.get("/requests/{id}")
    expect shown.text_at("answers.1.team") == "chassis"
    expect shown.text_at("answers.1.given.by") == "cy"
    expect shown.json_at("answers.1.consent") == `[{"name":"brake","delay_us":500}]`
    expect merge(arch, [id]).status() == 201
    expect delays_at(arch.get("/catalog"), "messages") == [("brake", 500), ("volume", 500)]
  })
}

test "a consent to a small loss doesn't cover a large one, once the message is faster"
    with scenarios {
  with_server(() => {
    board = brake_and_volume_board()
    Board { admin, arch, chassis, media, .. } = board
    id = map_with_old_consent(board, change(Figures { ..volume, transmission_us: 1_300 }), 1_310)
    if each(true, false) {
      kill()
      start([])
    }

    if each(true, false) {
      expect arch.post("/freeze", "").status() == 201
      expect problems_at(arch.get("/requests/{id}"), "review.problems")
        == ["needs_consent brake", "needs_consent volume"]
      expect consent(media, id).status() == 200
      expect architect(admin, "ada").put("/sign-offs/mine", plan(4, [id])).status() == 200
    }

    expect problems_at(arch.get("/requests/{id}"), "review.problems") == ["needs_consent brake"]
    inbox = chassis.get("/inbox")
    expect inbox.json_at("requests.0.needs_consent") == "true"
    expect inbox.int_at("requests.0.delays.0.delay_before_us") == 250
    expect inbox.json_at("requests.0.answer.consent") == `[{"name":"brake","delay_us":1410}]`
    expect problems_at(merge(arch, [id]), "problems") == ["needs_consent brake"]
    expect consent(chassis, id).status() == 200 and merge(arch, [id]).status() == 201
  })
}

test "a consent still covers the same loss once the message is faster" with scenarios {
  with_server(() => {
    board = brake_and_volume_board()
    id = map_with_old_consent(board, add(message("tick", 5, 100, 50_000, period_us: 50_000)), 400)
    expect board.arch.post("/freeze", "").status() == 201
    shown = board.arch.get("/requests/{id}")
    expect shown.json_at("answers.1.consent") == `[{"name":"brake","delay_us":600}]`
    expect shown.int_at("review.delays.0.delay_us") == 500
    expect shown.json_at("review.is_approved") == "true"
  })
}

test "the 10% line is drawn from what an old consent now counts as" with scenarios {
  with_server(() => {
    (board, volume_us) = (brake_and_volume_board(), each<F64>(261, 262))
    id = map_with_old_consent(board, change(Figures { ..volume, transmission_us: volume_us }), 400)
    expect problems_at(board.arch.get("/requests/{id}"), "review.problems")
      == if volume_us == 261 { [] } else { ["needs_consent brake"] }
  })
}
