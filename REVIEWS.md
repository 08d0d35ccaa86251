# Reviews

## 2027-01-07, at ff1479b

**No bug found.** All of this was tried on the built server:
- 60,000 random steps against a separate model, with the paper's full analysis, and 300 kills. They
  had about 2,800 merges and 3,300 undos. Delays, refusals, inboxes and merges' records all matched,
  and each of the 338 undos that were merged next restored the catalog.
- Odd numbers, names, titles, versions and cursors, and unknown or repeated fields.
- Strangers and wrong roles. One `idempotency-key` from 12 callers at once, after a kill, and after
  losing the seat. Races for the quota and for a merge.
- Each data file cut short, emptied and removed. The server either refused to start, or had the
  latest version.
- 1,000 messages on a nearly full wire. Judging 20 teams' requests together took 2 s, or 5 s while
  objections arrived, and 12 s on a board of 1,000 teams. An inbox page of 100 took 5 s, or up to
  19 s with 12 at once.

### For the owner to decide
Each of these follows NOTES.md, but could hurt a user. Figures are priority, transmission time,
period and deadline. All but the second start at version 2, with chassis's safety message `brake`
(10, 100, 1000, 1500) and media's `volume` (900, 150, 50000, 50000).

1. **An old consent can cover a much larger loss, even after the freeze.** Version 3 makes `volume`
   1300 µs long. Chassis consents to media's `map` (901, 1310, 50000, 50000), which takes `brake`
   from 1400 to 1410. Version 3 is undone, and the design is frozen. Once media renews its own
   consent, two architects merge `map`, and `brake` goes from 250 to 1410. Chassis's inbox showed
   that, but with `needs_consent` false. Should an undo or the freeze end such a consent?
2. **A safety verdict allows for no bit time.** On an empty board, `hi` (1, 100, 251, 1000), the
   safety message `brake` (10, 100, 1000, 350) and `lo` (900, 150, 50000, 50000) are merged, with
   `brake` at 350. At 500 kbit/s, where a bit takes 2 µs, the paper's formula gives 450, which is
   late. NOTES.md leaves that to the teams, but doesn't say how. Should the catalog have a bit time?
3. **Nobody can undo a merge of two teams' messages.** Version 3 moves `brake` to priority 11, and
   makes `volume` 160 µs long with a jitter of 30. Both teams' undos get 403 `other_team`, though
   the ticket offers the route to any team in the merge. So they're back to typing in old figures.
   This is the open question in NOTES.md.
4. **An undo revives outdated requests, already approved.** Chassis consents to a `volume` of
   400 µs. One of 390 µs is merged instead, which outdates it. When that turns out badly and is
   undone, the request for 400 µs is approved again, and nobody is asked.
5. **One architect can make a safety message all but stop.** Chassis changes `brake` to
   (10, 1, 3600000000, 1500), which is once an hour. `weakens_safety` is `[]`, and it's merged with
   no sign-off. Should a longer period count as weakening?
6. **Some undos are filed but can't be merged.** An override gives `volume` a deadline of 200, which
   it misses. The next merge makes it a safety message with a deadline of 300. The undo of that is
   `unsafe`, even with an override and a sign-off.
7. **The admin alone can be both architects.** They gave seats to themselves and to a new account,
   and with those signed off and merged chassis's request to remove `brake`.

NOTES.md also says that filing and withdrawing in a loop can fill the memory. That wasn't tried.

## 2027-01-07, at 89124da

**One minor bug,** on a far larger board than a car is likely to have. This review looked where the
one above didn't, all on the built server:
- Twelve random histories, with 1,714 merges, were each carried through four earlier builds to this
  one, with kills. The catalog, requests, merges, sign-offs and stored replies came through
  unchanged. Each was then undone, newest first, and every step restored its catalog. Ten got back
  to an empty board, and two stopped at `unsafe`. Builds from before jitter refused the new data.
- Full memory, a journal that can't grow, a second server on the same data, data reached through a
  link, and data replaced or removed while in use. The server refused what it couldn't save.
- Stops and kills around 30 merges of 1,000 changes, each then repeated with its key. Each was made
  just once.
- Paging through the inbox, requests and merges while 6,000 merges went on. Nothing was missed or
  listed twice.
- Odd account names, logging out, a new admin, and sign-offs that were taken back or whose architect
  lost the seat.
- 48 car-like wires, up to 99% full, in three orders of priority. None was `too_complex`.
- README.md's example, as it's written.

### Bug: one objection can stop a large merge that doesn't need its team's consent
- **Input.** There are 1,000 messages, none a safety message. Each takes 135 µs, with a deadline of
  an hour. In order of priority, message n (from 0) has a period of 93000 + 100n, which fills 98.6%
  of the wire.
  - The priorities begin with 20 blocks, where block b (from 0) has 1000b to 1000b + 999.
  - There are 190 teams, one for each pair of blocks, with a message in both of its blocks.
  - The team body has 1000b + 999 in each block, and the other 600 messages, from 30000 up.

  Body files 20 requests, each of which moves one of its messages from 1000b + 999 to 1000b. An
  architect merges all 20 in one plan. A second later media, which has no messages, objects to the
  first request.
- **Right answer.** 201. The objection is no veto, and README.md says that calls which arrive while
  a plan is being checked can't stop its merge.
- **What it did.** It answered 503 `unavailable` after 30 s, and merged nothing, on both tries. With
  no objection, the same plan got 201 in 17 s. With periods from 100000, which fill 94% of the wire,
  it got 201 in 15 s despite the objection. So did a similar board of 100 teams at 98.5%, in 17 s,
  though another write waited 8 s for it.

### For the owner to decide
These go on from the list above, and 9 and 10 start at the same version 2.

8. **An admin can never be dismissed.** A restart with a new `ADMIN_PASSWORD` keeps the old one. A
   restart with a new `ADMIN_NAME` adds a second admin. After that one's `DELETE /people/admin`,
   which got 204, the first logged in, made themselves an architect and read the catalog. With 7, a
   leaked password or an admin who has left controls the board for good. NOTES.md's cure for a lost
   password, moving the seat, doesn't reach this.
9. **One team can shut out another's safety message, and no architect can overrule it.** Neither of
   these merges called chassis in, or needed a sign-off. Only media can ask to take them back.
   - Media makes `volume` a safety message with a deadline of 250. Chassis's safety message `airbag`
     (5, 100, 10000, 1000) is then `unsafe` for `volume`, despite consent, override and sign-off.
   - Or media adds `log` (1000, 150, 170, 50000), which is no safety message and takes 88% of the
     wire. An `airbag` with a period of 5000 then can't even be filed, as `log` is `overloaded`.
10. **A team's objection to its own removal doesn't stop it.** Media asks to remove `volume`, and
    then objects. The request stays approved, and is merged. Only withdrawing it would have worked.
11. **One engineer can fill the memory in half a minute,** as NOTES.md warns. With 1,000 messages
    and `STET_MEMORY=512M`, filing and withdrawing 1,851 requests took 33 s. Other teams' requests
    then got 507, while reads, answers and removing a seat still worked. A restart lost nothing, but
    no route deletes a closed request.
