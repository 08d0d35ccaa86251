# Vehicle Message Change Board

A car's controllers share one wire. Messages of higher priority go first, and one that has started
can't be interrupted, so any team's new message can make another team's late. This HTTP service
keeps the catalog of those messages, and reviews every change to it.

1. A team files a request to add, change or remove its messages.
2. The board calculates every message's worst-case delay, and calls in each team that would be
   delayed. A message's margin is the time that's left between its delay and its deadline.
3. A team has to consent if one of its messages would lose over 10% of the margin that the team last
   agreed to. After the design is frozen, it has to consent to any added delay.
4. An architect merges approved requests into the catalog. They may override a missing consent, but
   nobody can merge a catalog in which a safety message would be late.

[How sure it is](#how-sure-it-is) says what's proved and what's only tested. NOTES.md has the rules
that must always hold, and the choices that the spec left open.

## Running it

Build the server, and start it with a name and a password for its admin:

```sh
stet build
ADMIN_NAME=admin ADMIN_PASSWORD='the admin password' tmp/main
```

It listens on `HOST` and `PORT` (127.0.0.1:8080), and keeps its data in `DATA` (data/). People sign
up by themselves, and the admin gives each a seat, as an architect or as a team's engineer.

This example takes two requests through a new board. Run it in bash, in a second terminal. It needs
curl and Python 3.

```sh
# `call TOKEN METHOD PATH [BODY]` calls the board, and `pick` prints some fields of its reply.
call() { curl -s -X "$2" "127.0.0.1:8080$3" -H "Authorization: Bearer $1" ${4:+--json "$4"}; }
pick() { python3 -c 'import functools, json, sys
reply, step = json.load(sys.stdin), lambda it, key: it[int(key) if key.isdigit() else key]
print(*(functools.reduce(step, path.split("."), reply) for path in sys.argv[1:]))' "$@"; }
token() { curl -s "127.0.0.1:8080/$1" -d "name=$2" -d "password=the $2 password" | pick token; }

# The admin seats an architect, and an engineer for each of two teams.
admin=$(token login admin) arch=$(token join arch) cy=$(token join cy) mo=$(token join mo)
call $admin PUT /people/arch '{"role": "architect"}' >/dev/null
call $admin PUT /people/cy '{"role": "engineer", "team": "chassis"}' >/dev/null
call $admin PUT /people/mo '{"role": "engineer", "team": "media"}' >/dev/null

# Chassis asks for a safety message, and the architect merges it.
id=$(call $cy POST /requests '{"title": "Brakes", "changes": [{"action": "add", "name": "brake",
  "priority": 10, "transmission_us": 134.4, "period_us": 5000, "deadline_us": 1000,
  "is_safety": true}]}' | pick id)
call $arch POST /merges '{"catalog_version": 0, "requests": ["'$id'"]}' >/dev/null
echo "1. Delay and margin:" $(call $cy GET /catalog | pick messages.0.{name,delay_us,margin_us})

# Media asks for a message of lower priority, which needs chassis's consent.
id=$(call $mo POST /requests '{"title": "Volume", "changes": [{"action": "add", "name": "volume",
  "priority": 900, "transmission_us": 270, "period_us": 50000, "deadline_us": 50000,
  "is_safety": false}]}' | pick id)
plan='{"catalog_version": 1, "requests": ["'$id'"]}'
echo "2. Chassis's inbox, before and after:" \
  $(call $cy GET /inbox | pick requests.0.delays.0.{name,delay_before_us,delay_us})
echo "3. Refused:" $(call $arch POST /merges "$plan" | pick problems.0.{problem,team})
call $cy POST /requests/$id/consent '{"catalog_version": 1}' >/dev/null
echo "4. Merged as version:" $(call $arch POST /merges "$plan" | pick catalog_version)
echo "5. Delay and margin:" $(call $cy GET /catalog | pick messages.0.{name,delay_us,margin_us})
```

It prints this:

```text
1. Delay and margin: brake 135 865
2. Chassis's inbox, before and after: brake 135 405
3. Refused: needs_consent chassis
4. Merged as version: 2
5. Delay and margin: brake 405 595
```

By itself the brake takes 135 µs, which is its 134.4 rounded up (1). The volume can't be interrupted
once it has started, so the brake may have to wait for all 270 µs of it (2). That's over 10% of the
brake's margin, so the merge is refused (3) until chassis consents (4). The brake then still has
595 µs to spare (5).

**To allow for a real wire's bit time,** add one bit's time to every message's `jitter_us`. The
board doesn't do that for you, and without it a delay can be too short by a whole message. At
500 kbit/s a bit takes 2 µs. Suppose that `brake` takes 100 µs, and waits for a lower message of
150 µs and then for a higher one of 100 µs whose period is 251 µs. With no jitter its delay is
350 µs. With a jitter of 2 on all three, the higher one can come twice, and the delay is 452 µs.

**To replace the admin,** restart with an `ADMIN_NAME` that no account has, and an `ADMIN_PASSWORD`
of at least 8 characters. That dismisses every earlier admin for good. They're then ordinary
accounts, even with a token that they already hold.
- **A new `ADMIN_PASSWORD` alone doesn't replace the admin,** and the old password still works.
- A start with no `ADMIN_NAME`, a name that's in use or a password that's refused dismisses and
  restores nobody, even if an earlier build left several admins. Anyone may have signed up under the
  name, so check that the new admin can log in and call `GET /people`.
- Seats stay as they are, so look in that list for any that the old admin shouldn't have given.

## Routes

| Route | Who | What it does |
|-|-|-|
| `POST /join`, `/login` | anyone | `name` and `password` give a bearer `token` |
| `POST /logout` | anyone with a token | Ends that token, and leaves the person's others |
| `GET /people`, `PUT` or `DELETE /people/:name` | admin | Lists, gives or removes seats |
| `GET /catalog` | any seat | Its `version`, its allowance for `errors`, and each message with its delay and margin |
| `POST /requests` | engineer | Files a `title` and `changes` |
| `GET /requests?status=` | any seat | Lists those that are `open` (the default), `merged` or `withdrawn` |
| `GET /requests/:id` | any seat | Its changes and answers, and its review against today's catalog |
| `POST /requests/:id/withdraw` | its team | Closes it. A request can't be edited, so file another |
| `GET /inbox` | engineer | The open requests that would delay the team's messages |
| `POST /requests/:id/consent` | engineer | Accepts the team's delays, as they are at `catalog_version` |
| `POST /requests/:id/objection` | engineer | Gives a `reason`, and takes back any consent |
| `POST /merges` | architect | Merges a plan, all of it or none |
| `GET /merges` | any seat | Who merged, signed off and overrode what, newest first |
| `GET /merges?delayed=` | any seat | Just the merges that slowed one of this team's messages |
| `GET /merges/:catalog_version` | any seat | The merge that made this version, with its `delays` and the `errors` that it left |
| `POST /merges/:catalog_version/undo` | a team in it | Files a request, with this `title`, for the opposite of that merge |
| `POST /freeze` | architect | Freezes the design, for good |
| `PUT` or `DELETE /sign-offs/mine` | architect | Signs off a plan that needs it, for another architect to merge |
| `GET /sign-offs` | any seat | The plans that are signed off |
| `GET /healthz` | anyone | Whether the server is up |

- **A change** has the `action` `add` or `change` and all of the fields in the example, or `remove`
  and a `name`, or `set_errors` or `clear_errors`. A lower `priority` goes first. Times may have up
  to nine decimal places: a transmission time, a jitter or a recovery is rounded up, and a period, a
  deadline or an interval down.
- **A delay** runs from when a message falls due until it has been sent, by the
  [revised analysis of CAN](src/timing.stet). Its margin is what's left of its deadline.
- **A plan** has `catalog_version` and `requests`, and may have `"override": {"reason": "…",
  "messages": ["volume"]}`. Each request has to pass by itself, and then all of them together. If
  they only lack a consent together, or one delays a team only with the others, merge them in turn,
  and the team is called in about the rest. After the freeze, or if a request weakens a safety
  message or relaxes the allowance for errors, another architect must have signed off the very same
  plan.
- **A review's `problems`** each name a message, unless they're about the allowance or an objection.
  An override can waive `needs_consent` and `late`. Nothing waives `unsafe`, `overloaded`,
  `too_complex`, `outdated`, `changed_twice`, `name_taken`, `priority_taken`, `catalog_full`,
  `not_called_in` or `objected`.
- **A request is `objected`** while its own team's latest answer is an objection, so that team's
  consent lifts it. The problem has that `team`, and `name` null.
- **A review's `weakens_safety`** names the safety messages that the request would remove, unmark or
  give a longer period or deadline. It isn't one of the `problems`, and doesn't affect
  `is_approved`.
- **A merge's `delays`** have each message that it added, changed, slowed or sped up, in order of
  priority, with the fields of a review's. `delay_before_us` is null only if the name is new. Merges
  that were saved before the board kept these have `delays` null, and are in no team's list.
- **An error** has `error` and `message`, and `problems` if a review refused it. A write that
  repeats an `idempotency-key` header isn't done twice.
- **People, requests, merges and the inbox come in pages.** Pass a page's `next` as `?from=` until
  it's null. `limit` is 50, or up to 100. The inbox's counts the open requests that it looks at, so
  an empty page may not be its last.
- **Limits:** 1,000 messages, 200 changes in a request, 200 open requests for a team, and 20
  requests in a merge. A transmission or a recovery takes up to a second. A period, a deadline, a
  jitter or an allowance's interval is up to an hour, and its `count` is 1 to 100.
- **Time limits:** `POST /merges` has 5 minutes, counting its wait behind other writes. Past that it
  gets 503 `unavailable`, and merges nothing, so merge fewer requests at a time. Other calls to the
  board have 30 s. A plan takes a calculation for each request, one for all of them, and up to one
  for each team that it delays, at up to about 0.15 s each.

## Jitter and errors

**Jitter** is how long after falling due a message may be queued. An `add` or a `change` may give it
as `jitter_us`. Left out, it's 0 for `add`, and stays as it was for `change`. A message falls due at
most once a period, and its instances are queued in that order. Its delay includes its own jitter,
which also bunches its instances, and so delays lower messages.

**The allowance for errors** is the catalog's `errors`, which is null until it's set. Any team may
ask to change it, alone or among other changes, by one of these:

```json
{"action": "set_errors", "count": 2, "interval_us": 100000, "recovery_us": 62}
{"action": "clear_errors"}
```

- It says that at most `count` transmissions are spoiled in any `interval_us`. After each, the wire
  is unusable for `recovery_us`, and then the spoiled message competes again.
- A stretch of t µs is charged `count` × ceil(t / `interval_us`) errors. Each costs a message
  `recovery_us` plus the longest transmission of its priority or higher. So **a delay with errors is
  a safe bound, which the wire may never reach.**
- A request shows the change as `{"errors_before": …, "errors_after": …}`, and is reviewed and
  merged like any other. Two such changes in a request or a plan are `changed_twice`, and one is
  `outdated` while the allowance isn't the one that it found. Those problems have `name` and `team`
  null.
- A review's `weakens_errors` is true if the request relaxes the allowance: it clears it, lowers
  `count` or `recovery_us`, or lengthens `interval_us`, whatever else it tightens. That doesn't
  affect `is_approved`, but the plan needs a sign-off.

Data from earlier builds opens with no jitter and no allowance. Once this build has saved a request
or a merge, an earlier one refuses the data.

## Undoing a merge

An engineer whose team had a request in a merge can ask to undo it, even if it isn't the latest.
That files a new request for their team, with the replies, refusals and quota of `POST /requests`.
It needs consents, sign-offs and an architect's merge like any other. The earlier merge's record and
requests stay as they are.

- Its changes are the merge's, in the order of the plan's requests and then in each one's own order,
  with before and after swapped. So what was added is removed, and what was removed or changed gets
  all of its earlier figures back, as does the allowance.
- A version that no merge made gets 404, and anyone who isn't an engineer of a team in it gets 403.
- **If the merge changed another team's messages, the undo gets 403** with `other_team`, since only
  that team may ask to change them. Each team then has to type in its own part.
- If a message or an allowance that the merge changed is no longer as it left it, nothing is filed,
  and the problem is `outdated`. A name or a priority that has since been taken gives `name_taken`
  or `priority_taken`.
- An undo that would have over 200 changes gets 409 with `too_many_changes`.

## How sure it is

**In short, these are proved:**
- No safety message in the catalog has a calculated delay past its deadline, whatever an architect
  overrides.
- No message takes longer than its calculated delay, on a model of the wire that has no bit time,
  while jitter and errors stay within the catalog's figures.
- A message that a merge slows keeps 90% of the margin that its team agreed to, and all of it after
  the freeze, unless a recorded override names that message.
- Only an architect changes the catalog, and only by what the merged requests asked for. It takes
  two after the freeze, to weaken a safety message, or to relax the allowance for errors. The admin
  is trusted to give those seats to different people.

**It's only tested that the board admits what it should,** that its delays are no longer than they
need be, and that it copes with races, crashes and the largest sizes. So is much of what its replies
show. The proofs take the server library's word for who is signed in, and for storing rows and
sending JSON. They don't cover how long a reply takes.

`stet prove` checks the proofs, and `stet test --scripts` runs the tests. The rest of this section
is the full list, with the limits of each point. Its numbers are those of the rules in NOTES.md.

**Proved of the timing** (1, 2):
- No catalog can be made in which a safety message's calculated delay exceeds its deadline, or two
  messages share a name or a priority.
- No message in a merged catalog takes longer on the wire than its calculated delay, however the
  messages are queued and spoiled, while jitter and errors stay within the catalog's figures. That's
  for the model of the wire in [src/wire.stet](src/wire.stet), which has no bit time: a message
  competes if it's queued at any moment before the wire falls free. Teams have to allow for a real
  wire's bit time, by adding one bit's time to every message's jitter.
- `GET /catalog` shows those delays, and that allowance. Its margins are only tested.
- A team's figures are rounded toward the worse case, by less than a microsecond.

**Proved of every change that any route can save** (1, 3 to 6, 8, 9, 11, 13), in
[src/state.stet](src/state.stet):
- Only the admin gives seats. A team files, withdraws and answers only for itself. A request's
  changes are fixed, and a closed request never changes.
- A team asks to change no other team's messages. The proof shows that every request passes the
  check for that, even an undo. That the check itself is right is only tested.
- A team consents to just the delays that the request would give that team's new, changed or slower
  messages. They're those of the catalog version that the team sent, which has to be the latest.
- Whatever the override, no request is merged while its own team's answer is an objection.
- Only an architect merges or freezes, and the freeze is final. After it, a merge needs another
  architect's sign-off of the same plan. So, at any time, does one that removes a safety message,
  drops its mark or lengthens its period or its deadline, and one that relaxes the allowance.
- Whatever the override, a message that has the name of a safety message before a merge meets its
  deadline after it, with or without the mark.
- The catalog changes only by a recorded merge of open requests, which closes them. It makes exactly
  their changes, and the messages that they replace or remove are still as the requests found them.
  So is the allowance if one of them changes it, and otherwise it stays as it was.
- A message that a merge adds, changes or slows meets its deadline and keeps 90% of the margin that
  its team agreed to, unless the merge's recorded override names it. After the freeze it keeps all
  of that margin. A consent counts only up to the delay that its own request would give.
- A consent covers no more added delay than its team was shown, and that 90% is counted from there.
  This leaves out consents that earlier builds saved, and messages that the request adds or changes.
- Whatever the override, a merge slows a team's message no more than if it had merged just that
  team's own requests and the ones that call the team in.
- A new merge's record has the allowance that it left, and just the messages that it added, changed,
  slowed or sped up, with their delays before and after. It's filed under just the teams that it
  slowed, and no record ever changes. The messages' order, and that the routes show these records
  and each team's list of them, are only tested.

**Proved of an undo** (10, 11):
- If the route answers 201, it has saved a new, open request for a team that had one in that merge,
  with just the opposite of that merge's changes, in order. Whatever it answers, it changes no
  earlier request, no merge's record and nothing in the catalog. A request doesn't record that it's
  an undo, so all of the rules above hold for it.
- If the very next merge makes just those changes, every message and the allowance are exactly as
  they were before the merge that it undoes. So is every delay, if this build calculated it. For
  delays that an earlier build saved, that's only tested. An undo can still be refused, like any
  other request.

**Proved of the replies** (1, 7, 8). The points on reviews and inboxes leave out a request that now
clashes with the catalog, or is `overloaded` or `too_complex`. It has no delays and calls nobody in.
- A request's review lists every message that would be new, changed or slower, with its delay, and
  has that message's team in `called_in`.
- A review finds a message `unsafe` if it would be late and has the name of a safety message in the
  catalog. That the reply shows the problems that were found is only tested.
- Of the open requests that an inbox page looks at, it has each one of another team's that would
  delay a message of this team's. It shows the same figures that a consent would save. That the
  pages reach every open request is only tested, as is the `needs_consent` that an inbox or a review
  shows. A merge waits for a team only if it needs their consent.
- Calls that arrive while a plan is being checked can't stop its merge, so long as it still passes
  the review and has any sign-off that it needs. If it passed when it was sent, no answer makes the
  board calculate any of its delays again. That the route lets an architect in, finds the plan's
  requests and its sign-off, and finishes within its time limit is only tested.
- Someone with no seat gets one fixed refusal, whatever is on the board, from each of the three
  functions in [src/access.stet](src/access.stet). The compiler keeps the board's routes from
  reaching the data in any other way. That the account and admin routes show nothing of the board is
  only tested, and so is the repeat of a write by someone who has since lost their seat.

**Also checked as each change is saved,** which is refused otherwise: the rules above on who may do
what, including the sign-offs and a team's objection to its own request, and that a merge makes just
its requests' changes. The ones on consents, margins, deadlines, calling in and a merge's delays are
only proved, since checking them would repeat the calculation.

**Only tested:**
- That the board admits what it should, and asks for no more consents or sign-offs than it needs.
  The proofs would hold if it refused every request. The real server plays against a
  [plain model](src/plain_board.tests), with jitter, allowances, removals, objections, overrides,
  joint merges, undos, sign-offs and the freeze. Its refusals, catalog, inboxes, `weakens_safety`,
  `weakens_errors`, merges' delays and teams' lists have to match.
- That an undo is filed whenever it should be, which refusal it gets otherwise, and its limit and
  quota.
- That no delay is longer than it need be, and that a wire which fits gets delays at all. Without
  errors, they equal those of a [simulated wire](src/plain_wire.tests) with periods and jitters of
  any short length, even when it's exactly full. With errors, they equal a plain search by the rule
  above. The simulated runs are also checked to be among those that the proof is about.
- That a route saves what it was sent, the names and times in the records, and the other replies.
- That a new admin dismisses the earlier ones, and that no other start does (12).
- Races, crashes and retries.
- That data from before merges kept their delays, or from before jitter and errors, still opens, and
  that its merges can be undone, by test/run.py.
- The largest sizes, by test/run.py. With 1,000 messages on a wire that's 94% full, the largest
  merge by one team takes 1 to 3 s, and filing the largest undo about 0.1 s.
- That answers don't make a merge run out of time. On a wire that's 98.6% full, a plan that delays
  190 teams takes about 18 s, with or without a few answers (test/many_teams.py). It takes about
  45 s while 250 people keep answering (slow/many_answers.py, which is run by hand).
