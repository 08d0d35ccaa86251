# Notes

## Open questions about the spec
None.

## Rules that must always hold
1. No safety message in the catalog can miss its deadline, whoever overrides what. No merge makes
   one late, even one that drops its mark, or removes its name and adds it again. Once a merge has
   dropped the mark, it's an ordinary message.
2. While jitter and errors stay within the catalog's figures, no message takes longer than the delay
   that the board shows, and no safety message is late. Every rounding goes toward the worse case.
3. My team's message never loses too much margin without our consent, unless an architect's
   recorded override names it. That holds for requests merged together, and for many small ones.
4. Only my team can ask to change our messages, or answer for them.
5. Only an architect changes the catalog, including its allowance for errors, and only by exactly
   what the merged requests asked for. A request is merged at most once, and never over a change
   that it didn't know of.
6. After the freeze, no architect changes the catalog alone.
7. Someone without a seat on the board sees nothing of it.
8. My team is called in by every open request that would delay one of our messages, even by a jitter
   or an allowance for errors. No merge delays one by more than the requests in it that called us in
   would, counting our own.
9. No architect alone can remove a safety message, drop its mark, make it less frequent or lengthen
   its deadline.
10. Every merge that slows one of my team's messages is in our list, with the delays before and
    after, and those never change. Only merges that were saved without their delays are left out.
11. No architect alone can relax the allowance for errors.
12. If nothing else has been merged in between, merging an undo leaves every message, every delay
    and the allowance exactly as they were before the merge that it undoes.
13. An undo changes nothing until an architect merges it, with every consent and sign-off that the
    same changes would need if they were typed in.
14. A consent that we give never covers more added delay than we were shown, beyond the usual 10%
    before the freeze. Only consents that were saved without that figure are left out.
15. A start that adds a new admin dismisses every earlier one, for good. No other start dismisses or
    restores anyone.
16. No request is merged while its own team objects to it, whoever overrides what.

## Other rules
- "Too much" is more than 10% of a message's margin, counted from the delay that its team last
  agreed to, so that small changes can't add up unnoticed. Every delayed team is called in, but only
  those past that line have to consent.
- After the freeze, any added delay needs its team's consent, and a second architect has to sign off
  the exact merge. The freeze can't be lifted.
- For the messages that it names, an override waives a missing consent, and a missed deadline unless
  that's a safety message's. It never waives an overloaded wire, `not_called_in` or a sign-off.
- The wire has no bit rate. Teams have to allow for that in their figures.
- Jitter is one of a message's figures, so changing it lapses consents and outdates requests as a
  new period would. It doesn't weaken a safety message. A `jitter_us` of null gets 400, since it
  could mean either 0 or as it was.
- The allowance for errors belongs to no team, and any may ask to change it. A request relaxes it if
  it clears it, lowers `count` or `recovery_us`, or lengthens `interval_us`, after rounding and
  whatever else it tightens. A plan with such a request needs another architect's sign-off.
- A change to the allowance is `outdated` only while the allowance differs from the one that it
  found. Its `unchanged` has the `field` `changes[N]`, since it has no name.
- A message's own team says whether it's a safety message. A request weakens one if it changes or
  removes it, and doesn't leave a safety message of that name whose period and deadline, after
  rounding, are each the same or shorter. That isn't one of a review's problems, but a plan with
  such a request needs another architect's sign-off, even if the request was filed under an earlier
  build.
- Before the freeze, only a plan that weakens a safety message or relaxes the allowance can be
  signed off.
- What a request weakens or relaxes goes by the catalog as it found it, even once it's outdated.
- A team is called in through its inbox, and no mail is sent. Requests can't be merged together if
  one that didn't call a team in would add to its delay. They can be merged in turn, and each is in
  that team's inbox once it would delay the team.
- A merge waits for a team only if its consent is needed. The team finds the others afterwards, in
  its list of merges. That has each merge that slowed one of its messages, whoever asked for it.
- A merge's delays compare the catalogs before and after the whole plan, by name. So a changed
  message has a delay before, and a new one has none and puts the merge in nobody's list. A message
  that's removed and added again with the same figures hasn't changed.
- A merge's delays are kept for good, at about 200 KB if it changes those of 1,000 messages.
- `?delayed=` with an empty or misspelled name is an unknown team, and doesn't give the full list.
- The admin is trusted: by giving out seats, they decide who counts as a second architect. The admin
  sees the board only if they have a seat too.
- Data in which an earlier build left several admins keeps them all, until a start adds a new one.
- A seated engineer is trusted with the server, apart from the limits in README.md, and there's no
  daily quota. Closed requests are kept for good, at up to about 150 KB each for a team with 1,000
  messages, so filing and withdrawing in a loop can fill the memory. Requests that nearly fill the
  wire can slow every team's inbox to about 8 s a page, or 15 s with a jitter of millions of
  periods.
- A team exists as soon as someone has a seat in it. Any of its engineers speaks for it, and its
  answers stand after that person has left.
- Accounts can't be deleted or renamed, and passwords can't be changed. Someone who loses theirs
  signs up under a new name, and the admin moves the seat.
- Any team with a request in a merge may ask to undo it, if the merge touched no other team's
  message. That includes another team's change to the allowance, which belongs to nobody. Otherwise
  it gets 403, by rule 4, and can't undo just its own part, by rule 12.
- An undo is `outdated` only by the messages that its merge added or changed, and by the allowance
  if the merge changed that. Its refusal has just one problem, so an outdated message hides a name
  or a priority that's taken, and either hides an outdated allowance.
- An undo's 403 and `too_many_changes` come before `over_quota`, since waiting won't mend them. A
  name that the merge removed and added again counts as two changes.
- An undo brings back figures, and not the consents or overrides that they had. So one that brings
  back a late message needs a new override, and can't be merged if that's now a safety message.
- A request can't be edited. Its team withdraws it and files another.
- Filing a request counts as the team's consent to what it then does to its own messages. If other
  merges make that much worse, the team is asked like any other.
- A team's own request is in its inbox only while it needs that team's consent.
- A request that clashes with the catalog or overloads the wire isn't filed. One that comes to do so
  later stays open, with no delays and just that problem, even if its team objects. It's in nobody's
  inbox.
- A request that only misses deadlines is filed, so that its figures can be discussed.
- In a joint merge that delays a team, the requests that call it in have to fit on the wire without
  the rest. If they need room that another makes, that one is merged first.
- A consent lapses for a message that its team has since changed. Messages are compared by their
  figures, so if one is changed back, earlier consents and requests apply to it again.
- An objection takes back a consent, and is shown. Another team's blocks a request only where its
  consent is needed. The request's own team's always does, but that alone puts it in no inbox.
- A team whose consent was overridden hasn't agreed, so it's asked about any further delay.
- If a message's delay gets shorter, later losses are counted from the shorter one. While it's
  shorter than when its team consented, even by filing, the consented figure counts as shorter by
  that much, and the 10% and the freeze apply from there. Answers still show the figure that was
  given. A figure counts in full if its request adds or changes the message, or if it was saved
  before the board kept the added delay.
- A consent counts only up to the delay that its own request would now give. If that request is
  merged within the figure, its delay counts as agreed, and the next 10% is counted from there.
- A delay equal to the deadline is in time. A deadline may be longer than the period.
- A message that an override made late may stay so, but needs another to be changed or made later.
- A message can't move between teams. One team removes it, and then the other adds it.
- A merge is judged by the answers as they are when it's saved. If one arrives while it's being
  checked, the answers are read again, against the delays that were already calculated. Only a plan
  that wasn't approved when its merge was sent is calculated afresh, and other writes wait for that.
- An architect has one sign-off at a time. It ends with the next merge, or with their seat, but not
  with the freeze.
- A wire that can stay busy for over an hour counts as overloaded. One so near to full that the
  calculation takes over 50 million steps is refused too, as `too_complex`. Jitter and errors count
  toward both. So a wire that's exactly full has no room for any jitter, and a jitter of millions of
  periods may be refused on a wire that's far from full.
