// The delays that each merge keeps, and a team's list of the merges that slowed it.
import server/scenarios { anonymous, kill, start }
import ../clients {
  Board, Figures, add, change, file_and_merge, merged_delays, merges_delaying, message, remove,
  roomy_brake, roomy_brake_board, volume,
}
import ../main { with_server }

test "a merge keeps the delays that it changed, through later merges and a crash" with scenarios {
  with_server(() => {
    Board { arch, chassis, media, .. } = roomy_brake_board()
    file_and_merge(media, arch, [add(volume)])
    expect merged_delays(chassis, 2) == [("brake", 100, 250, 1_750), ("volume", none, 250, 49_750)]
    shown = chassis.get("/merges/2")
    listed = chassis.get("/merges").json_at("merges.0")
    delaying = chassis.get("/merges?delayed=chassis")
    expect delaying.body == "\{\"merges\":[{listed}],\"next\":null}"
    expect merges_delaying(chassis, "media") == []
    expect shown.body
      == "{listed.trim_suffix("}")},\"errors\":null,\"delays\":{shown.json_at("delays")}}"
    expect shown.json_at("delays.0")
      == `{"name":"brake","team":"chassis","is_safety":true,`
        + `"deadline_us":2000,"delay_before_us":100,"delay_us":250,"margin_us":1750}`

    file_and_merge(media, arch, [remove("volume")])
    expect merged_delays(media, 3) == [("brake", 250, 100, 1_900)]
    kill()
    start([])
    expect chassis.get("/merges/2").body == shown.body
    expect chassis.get("/merges?delayed=chassis").body == delaying.body
    expect chassis.get("/merges/4").status() == 404
  })
}

test "a team's list has each merge that slowed it once, even its own, newest first" with scenarios {
  with_server(() => {
    Board { arch, chassis, media, .. } = roomy_brake_board()
    for (team, wish) in [
      (chassis, add(message("tyre", 20, 10))),
      // It slows both of chassis's messages.
      (media, add(Figures { ..volume, transmission_us: 20 })),
      (media, change(Figures { ..volume, transmission_us: 15 })),
      (chassis, change(Figures { ..roomy_brake, transmission_us: 101 })),
    ] {
      file_and_merge(team, arch, [wish])
    }

    expect merges_delaying(arch, "chassis") == [5, 3, 2] and merges_delaying(arch, "media") == [5]
    for unknown in ["body", "chas", "Chassis", "", "x".repeat(9_000)] {
      expect merges_delaying(arch, unknown) == []
    }
  })
}

test "only a version that a merge made is shown, and only to those with a seat" with scenarios {
  with_server(() => {
    Board { admin, arch, .. } = roomy_brake_board()
    expect arch.get("/merges/1").status() == 200
    for absent in ["0", "2", "4", "-1", "one"] {
      expect arch.get("/merges/{absent}").status() == 404
    }

    for path in ["/merges/1", "/merges/2", "/merges?delayed=chassis"] {
      expect admin.get(path).text_at("error") == "no_seat" and anonymous().get(path).status() == 401
    }
  })
}
