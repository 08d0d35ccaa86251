// Random steps, compared with the plain model of the board.
import server/scenarios
import ../main { with_server }
import ../play { play }

// The proofs would hold if the board refused everything. This shows that it doesn't.
test "the server merges and calls in just as a plain model does" (seed: u64) with scenarios {
  set_time_limit(2m)
  with_server(() => { _ = play(seed) })
}

// The rarest endings come up in few plays, so if the steps change, look for seeds that have them.
test "those plays reach each way that a merge or an undo can end" with scenarios {
  set_time_limit(2m)
  var seen = Set<Text>()
  for seed in [0, 1, 2, 22, 101, 126] { with_server(() => seen.add_all(play(u64(seed)))) }
  expect seen.keys().sorted() == [
    "late alone",
    "late together",
    "merged after the freeze",
    "merged by an override",
    "merged together",
    "merged with jitter and errors",
    "needs_consent alone",
    "needs_consent together",
    "needs_sign_off after the freeze",
    "needs_sign_off before the freeze",
    "not_called_in together",
    "objected alone",
    "relaxed the allowance",
    "removed",
    "undid an earlier merge",
    "undid the latest merge",
    "undo by an outsider",
    "undo of another's message",
    "undo that doesn't fit",
    "unfit alone",
    "unfit together",
    "unsafe alone",
    "unsafe together",
    "unsafe without its mark",
  ]
}
