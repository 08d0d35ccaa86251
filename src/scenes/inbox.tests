// Which requests a team finds in its inbox.
import server/scenarios
import ../clients {
  Board, add, brake_and_lock_board, consent, file_and_merge, filed, merge, message,
}
import ../main { with_server }

test "a team's inbox has the open requests that would delay its messages" with scenarios {
  with_server(() => {
    Board { arch, chassis, body, media, .. } = brake_and_lock_board()

    // It goes between brake and lock.
    id = filed(media, [add(message("radio", 15, transmission_us: 100))])
    for client in [chassis, media] { expect client.get("/inbox").json_at("requests") == "[]" }
    expect arch.get("/inbox").status() == 403
    inbox = body.get("/inbox")
    expect inbox.text_at("requests.0.id") == id and inbox.int_at("requests.0.delays.size") == 1
    expect inbox.int_at("requests.0.delays.0.delay_before_us") == 200
    expect inbox.int_at("requests.0.delays.0.delay_us") == 300
    expect inbox.json_at("requests.0.needs_consent") == "true"

    _ = consent(body, id)
    expect body.get("/inbox").json_at("requests.0.needs_consent") == "false"
    expect body.get("/inbox").text_at("requests.0.answer.given.by") == "bo"

    // The lowest message of all still delays the highest, since it can't be interrupted.
    long = filed(media, [add(message("map", 99, transmission_us: 101))])
    first = chassis.get("/inbox?limit=1")
    expect first.json_at("requests") == "[]"
    second = chassis.get("/inbox?limit=1&from={first.text_at("next")}")
    expect second.text_at("requests.0.id") == long
    expect second.json_at("requests.0.needs_consent") == "false"

    expect merge(arch, [id]).status() == 201
    expect body.get("/inbox").int_at("requests.size") == 1
  })
}

test "the inbox's pages reach every request, even as earlier ones are closed" with scenarios {
  with_server(() => {
    Board { body, media, .. } = brake_and_lock_board()
    ids = List.filled_by(7, _ => filed(media, [add(message("radio", 15))]))
    var seen = List<Text>(), from = ""
    loop {
      page = body.get("/inbox?limit=2&from={from}")
      for at in 0..page.int_at("requests.size") {
        id = page.text_at("requests.{at}.id")
        expect media.post("/requests/{id}/withdraw", "").status() == 200
        seen.push(id)
      }

      if page.json_at("next") == "null" { break }
      from = page.text_at("next")
    }

    expect seen == ids
  })
}

test "a team is asked about its own request, once other merges have made it worse" with scenarios {
  with_server(() => {
    Board { arch, body, media, .. } = brake_and_lock_board()
    radio = filed(media, [add(message("radio", 30, transmission_us: 1, deadline_us: 301))])
    file_and_merge(body, arch, [add(message("horn", 25, transmission_us: 11))])
    expect media.get("/inbox").text_at("requests.0.id") == radio
    expect merge(arch, [radio]).text_at("problems.0.name") == "radio"
    expect consent(media, radio).json_at("review.is_approved") == "true"
  })
}
