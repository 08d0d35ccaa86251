# Notes

## Open questions about the spec
SPEC.md is a brief, so these were decided without the owner.

- **How much margin is "too much"?** More than 10% of a message's margin, counted from the delay
  that its team last agreed to, so that small changes can't add up unnoticed. Every delayed team is
  called in, but only those past that line have to consent.
- **What is "stricter sign-off"?** After the freeze, any added delay needs its team's consent, and a
  second architect has to sign off the exact merge. The freeze can't be lifted, or one architect
  could get round it.
- **What may an override do?** For the messages that it names, it waives a missing consent, and a
  missed deadline unless that's a safety message's. It never admits an overloaded wire.
- **Is the wire ideal?** The spec gives no bit rate, queuing jitter or retransmissions, so the
  calculation has none. Teams have to allow for those in their figures.
- **Who says that a message is a safety message?** Its own team, which can also ask to drop the mark
  or relax the deadline. That is shown in the request, and merged like any other change.
- **How is a team "called in"?** The request appears in its inbox. No mail is sent.

## Rules that must always hold
1. No safety message in the catalog can miss its deadline, whoever overrides what.
2. The delay that the board shows is never less than the wire can really produce. Every rounding
   goes toward the worse case.
3. My team's message never loses too much margin without our consent, unless an architect's
   recorded override names it. That holds for requests merged together, and for many small ones.
4. Only my team can ask to change our messages, or answer for them.
5. Only an architect changes the catalog, and only by exactly what the merged requests asked for. A
   request is merged at most once, and never over a change that it didn't know of.
6. After the freeze, no architect changes the catalog alone.
7. Someone without a seat on the board sees nothing of it.
