# Notes

## Open questions about the spec
SPEC.md is a brief, so these were decided without the owner.

- **How much margin is "too much"?** More than 10% of a message's margin, counted from the delay
  that its team last agreed to, so that small changes can't add up unnoticed. Every delayed team is
  called in, but only those past that line have to consent.
- **What is "stricter sign-off"?** After the freeze, any added delay needs its team's consent, and a
  second architect has to sign off the exact merge. The freeze can't be lifted, or one architect
  could get round it.
- **What may an override do?** For the messages that it names, it waives a missing consent, and a
  missed deadline unless that's a safety message's. It never admits an overloaded wire.
- **Is the wire ideal?** The spec gives no bit rate, queuing jitter or retransmissions, so the
  calculation has none. Teams have to allow for those in their figures.
- **Who says that a message is a safety message?** Its own team, which can also ask to drop the mark
  or relax the deadline. That is shown in the request, and merged like any other change.
- **How is a team "called in"?** The request appears in its inbox. No mail is sent. Requests can't
  be merged together, even by an override, if one that didn't call a team in would add to its
  delay. They can be merged in turn, and each is in that team's inbox once it would delay the team.
- **Must a merge wait for a team that's called in?** Only if its consent is needed. Otherwise a
  request can be merged before the team has looked, and it then leaves the inbox and shows no delays.
  The alternatives are an acknowledgment, a waiting time, or keeping merged requests in the inbox.
- **Should a consent lapse when its message gets faster?** It doesn't. If its request is merged
  within the figure, that delay counts as agreed, and the next 10% is counted from there. The
  alternative is to ask the team again after every such change.
- **How far is a seated engineer trusted with the server?** Fully, apart from the limits in
  README.md. Closed requests are kept for good, at up to about 150 KB each for a team with 1,000
  messages, so filing and withdrawing in a loop can fill the memory. Requests that nearly fill the
  wire can slow every team's inbox to about 7 s a page. The alternative is a daily quota.

## Rules that must always hold
1. No safety message in the catalog can miss its deadline, whoever overrides what. No merge makes
   one late, even one that drops its mark, or removes its name and adds it again. Once a merge has
   dropped the mark, it's an ordinary message.
2. The delay that the board shows is never less than the wire can really produce. Every rounding
   goes toward the worse case.
3. My team's message never loses too much margin without our consent, unless an architect's
   recorded override names it. That holds for requests merged together, and for many small ones.
4. Only my team can ask to change our messages, or answer for them.
5. Only an architect changes the catalog, and only by exactly what the merged requests asked for. A
   request is merged at most once, and never over a change that it didn't know of.
6. After the freeze, no architect changes the catalog alone.
7. Someone without a seat on the board sees nothing of it.
8. My team is called in by every open request that would delay one of our messages. No merge delays
   one by more than the requests in it that called us in would, counting our own.

## Other rules
- The admin is trusted: by giving out seats, they decide who counts as a second architect. The admin
  sees the board only if they have a seat too.
- A team exists as soon as someone has a seat in it. Any of its engineers speaks for it, and its
  answers stand after that person has left.
- Accounts can't be deleted or renamed, and passwords can't be changed. Someone who loses theirs
  signs up under a new name, and the admin moves the seat.
- A request can't be edited. Its team withdraws it and files another.
- Filing a request counts as the team's consent to what it then does to its own messages. If other
  merges make that much worse, the team is asked like any other.
- A team's own request is in its inbox only while it needs that team's consent.
- A request that clashes with the catalog or overloads the wire isn't filed. One that comes to do so
  later stays open, with that problem and no delays, and is in nobody's inbox.
- A request that only misses deadlines is filed, so that its figures can be discussed.
- In a joint merge that delays a team, the requests that call it in have to fit on the wire without
  the rest. If they need room that another makes, that one is merged first.
- A consent lapses for a message that its team has since changed. Messages are compared by their
  figures, so if one is changed back, earlier consents and requests apply to it again.
- An objection takes back a consent, and is shown. It blocks a request only where consent is needed.
- A team whose consent was overridden hasn't agreed, so it's asked about any further delay.
- If a message's delay gets shorter, later losses are counted from the shorter one. A consent from
  before then still stands, but only for the delay that its own request would now give.
- A delay equal to the deadline is in time. A deadline may be longer than the period.
- A message that an override made late may stay so, but needs another to be changed or made later.
- A message can't move between teams. One team removes it, and then the other adds it.
- A merge is judged by the answers as they are when it's saved. If one arrives while it's being
  checked, it's checked again, and other writes wait for that.
- An architect has one sign-off at a time. It ends with the next merge, or with their seat.
- A wire that can stay busy for over an hour counts as overloaded. One so near to full that the
  calculation takes over 50 million steps is refused too, as `too_complex`.
