# Notes

## Open questions about the spec
None.

## Rules that must always hold
1. No safety message in the catalog can miss its deadline, whoever overrides what. No merge makes
   one late, even one that drops its mark, or removes its name and adds it again. Once a merge has
   dropped the mark, it's an ordinary message.
2. While jitter and errors stay within the catalog's figures, no message takes longer than the delay
   that the board shows, and no safety message is late. Every rounding goes toward the worse case.
3. My team's message never loses too much margin without our consent, unless an architect's
   recorded override names it. Too much is over 10% of its margin at the delay that we last agreed
   to, and after the freeze it's any. That holds for requests merged together, and for many small
   ones. Beyond that 10%, a consent never covers more added delay than we were shown, unless it was
   saved without that figure.
4. Only my team can ask to change our messages, or answer for them.
5. Only an architect changes the catalog, including its allowance for errors, and only by exactly
   what the merged requests asked for. A request is merged at most once, and never over a change
   that it didn't know of.
6. No architect alone, even by an override, can change the catalog after the freeze, relax the
   allowance for errors, or weaken a safety message. To weaken one is to remove it, drop its mark,
   make it less frequent or lengthen its deadline.
7. Someone without a seat on the board sees nothing of it.
8. My team is called in by every open request that would delay one of our messages, even by a jitter
   or an allowance for errors. No merge delays one by more than the requests in it that called us in
   would, counting our own.
9. Every merge that slows one of my team's messages is in our list, with the delays before and
   after, and those never change. Only merges that were saved without their delays are left out.
10. If nothing else has been merged in between, merging an undo leaves every message, every delay
    and the allowance exactly as they were before the merge that it undoes.
11. An undo changes nothing until an architect merges it, with every consent and sign-off that the
    same changes would need if they were typed in.
12. A start that adds a new admin dismisses every earlier one, for good. No other start dismisses or
    restores anyone.
13. No request is merged while its own team objects to it, whoever overrides what.

## Other rules
These are the ones that neither SPEC.md nor README.md gives.

### People
- The admin is trusted. They decide who counts as a second architect, so by seating two accounts of
  their own they can sign off and merge alone. They see the board only if they have a seat too.
- A team exists as soon as someone has a seat in it. Any of its engineers speaks for it, and its
  answers stand, under that person's name, after they have left.
- Accounts can't be deleted or renamed, and passwords can't be changed. Someone who loses theirs
  signs up under a new name, and the admin moves the seat.
- A seated engineer is trusted with the server, and there's no daily quota. Closed requests are kept
  for good, at up to about 150 KB each for a team with 1,000 messages. So filing and withdrawing in
  a loop can fill 512 MB of memory in half a minute, and other teams' requests then get 507.
  Requests that nearly fill the wire can slow every team's inbox to about 8 s a page, or 15 s with a
  jitter of millions of periods.

### Messages and the wire
- One team can shut out another's safety message, and no architect can overrule it. A team says
  whether its own message is a safety message. Marking one calls in no other team, and needs no
  sign-off before the freeze. If it leaves that message no margin, any request that would delay it
  is `unsafe`. A team can also fill the wire with a message of low priority, so that a later request
  is `overloaded`. Only that team can ask to take either back.
- A message can't move between teams. One team removes it, and once that's merged the other adds it.
- A delay equal to the deadline is in time. A deadline may be longer than the period.
- A message that an override made late may stay so, but needs another to be changed or made later.
- A wire that can stay busy for over an hour counts as overloaded. One so near to full that the
  calculation takes over 50 million steps is refused too, as `too_complex`. Jitter and errors count
  toward both. So a wire that's exactly full has no room for any jitter, and a jitter of millions of
  periods may be refused on a wire that's far from full.

### Requests
- A request that clashes with the catalog or overloads the wire isn't filed, but one that only
  misses deadlines is, so that its figures can be discussed. One that comes to clash or overload
  later stays open, with just that problem, even if its team objects.
- Messages are compared by their figures, including their jitter. Changing one outdates the other
  requests that would change it, and lapses its team's consents for it. If it's changed back, even
  by an undo, they apply again. So an outdated request can be approved again with nobody asked.
- A `jitter_us` of null gets 400, since it could mean either 0 or as it was.
- If a change to the allowance is refused as `unchanged`, its `field` is `changes[N]`, since it has
  no name.

### Consents
- A team is called in through its inbox, and no mail is sent.
- Filing a request counts as the team's consent to what it then does to its own messages. If other
  merges make that much worse, the team is asked like any other. Its own request is in its inbox
  only while it needs that consent, and not just because the team objects to it.
- Another team's objection blocks a request only where that team's consent is needed.
- A team whose consent was overridden hasn't agreed, so it's asked about any further delay.
- If a message's delay gets shorter, later losses are counted from the shorter one. While it's
  shorter than when its team consented, even by filing, the consented figure counts as shorter by
  that much, and the 10% and the freeze apply from there. Answers still show the figure that was
  given.
- If a request is merged within the figure that a team consented to, its delay counts as agreed, and
  the next 10% is counted from there.

### Merges and sign-offs
- In a joint merge that delays a team, the requests that call it in have to fit on the wire without
  the rest. If they need room that another makes, that one is merged first.
- A merge is judged by the answers as they are when it's saved. If they have changed, and the plan
  wasn't approved when its merge was sent, it's calculated afresh, and other writes wait for that.
- What a request weakens or relaxes goes by its rounded figures, and by the catalog as it found it,
  even once it's outdated. It doesn't weaken a safety message that it removes and adds again, with
  its mark and with no longer a period or deadline.
- Before the freeze, a plan that needs no sign-off can't be signed off. An architect has one
  sign-off at a time. It ends with the next merge, or with their seat, but not with the freeze.
- A merge's delays compare the catalogs before and after the whole plan, by name. So a new message
  puts the merge in nobody's list, and one that's removed and added again with the same figures
  hasn't changed. They're kept for good, at about 200 KB for a merge that changes 1,000 of them.
- `?delayed=` with an empty or misspelled name is an unknown team, and doesn't give the full list.

### Undos
- An undo may include another team's change to the allowance, which belongs to nobody.
- An undo brings back figures, and not the consents or overrides that they had. So one that brings
  back a late message needs a new override. If that's now a safety message, the undo is filed but
  can't be merged.
- An undo's refusal has just one problem, so an outdated message hides a name or a priority that's
  taken, and either hides an outdated allowance.
- An undo's 403 and `too_many_changes` come before `over_quota`, since waiting won't mend them. A
  name that the merge removed and added again counts as two changes.
