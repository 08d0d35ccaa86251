# Reviews

## 2027-01-07, at ff1479b

**No bug found.** All of this was tried on the built server:
- 60,000 random steps against a separate model, with the paper's full analysis, and 300 kills. They
  had about 2,800 merges and 3,300 undos. Delays, refusals, inboxes and merges' records all matched,
  and each of the 338 undos that were merged next restored the catalog.
- Odd numbers, names, titles, versions and cursors, and unknown or repeated fields.
- Strangers and wrong roles. One `idempotency-key` from 12 callers at once, after a kill, and after
  losing the seat. Races for the quota and for a merge.
- Each data file cut short, emptied and removed. The server either refused to start, or had the
  latest version.
- 1,000 messages on a nearly full wire. Judging 20 teams' requests together took 2 s, or 5 s while
  objections arrived, and 12 s on a board of 1,000 teams. An inbox page of 100 took 5 s, or up to
  19 s with 12 at once.

### For the owner to decide
Each of these follows NOTES.md, but could hurt a user. Figures are priority, transmission time,
period and deadline. All but the second start at version 2, with chassis's safety message `brake`
(10, 100, 1000, 1500) and media's `volume` (900, 150, 50000, 50000).

1. **An old consent can cover a much larger loss, even after the freeze.** Version 3 makes `volume`
   1300 µs long. Chassis consents to media's `map` (901, 1310, 50000, 50000), which takes `brake`
   from 1400 to 1410. Version 3 is undone, and the design is frozen. Once media renews its own
   consent, two architects merge `map`, and `brake` goes from 250 to 1410. Chassis's inbox showed
   that, but with `needs_consent` false. Should an undo or the freeze end such a consent?
2. **A safety verdict allows for no bit time.** On an empty board, `hi` (1, 100, 251, 1000), the
   safety message `brake` (10, 100, 1000, 350) and `lo` (900, 150, 50000, 50000) are merged, with
   `brake` at 350. At 500 kbit/s, where a bit takes 2 µs, the paper's formula gives 450, which is
   late. NOTES.md leaves that to the teams, but doesn't say how. Should the catalog have a bit time?
3. **Nobody can undo a merge of two teams' messages.** Version 3 moves `brake` to priority 11, and
   makes `volume` 160 µs long with a jitter of 30. Both teams' undos get 403 `other_team`, though
   the ticket offers the route to any team in the merge. So they're back to typing in old figures.
   This is the open question in NOTES.md.
4. **An undo revives outdated requests, already approved.** Chassis consents to a `volume` of
   400 µs. One of 390 µs is merged instead, which outdates it. When that turns out badly and is
   undone, the request for 400 µs is approved again, and nobody is asked.
5. **One architect can make a safety message all but stop.** Chassis changes `brake` to
   (10, 1, 3600000000, 1500), which is once an hour. `weakens_safety` is `[]`, and it's merged with
   no sign-off. Should a longer period count as weakening?
6. **Some undos are filed but can't be merged.** An override gives `volume` a deadline of 200, which
   it misses. The next merge makes it a safety message with a deadline of 300. The undo of that is
   `unsafe`, even with an override and a sign-off.
7. **The admin alone can be both architects.** They gave seats to themselves and to a new account,
   and with those signed off and merged chassis's request to remove `brake`.

NOTES.md also says that filing and withdrawing in a loop can fill the memory. That wasn't tried.
