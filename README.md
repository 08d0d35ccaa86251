# Vehicle Message Change Board

An HTTP service that reviews changes to the messages on a car's shared control network. A team files
a request. The board calculates every message's worst-case delay, calls in each team that would be
delayed, and asks for the consent of those that lose too much margin. An architect then merges
approved requests into the catalog. NOTES.md has the rules, and the choices that the spec left open.

## Running it

    stet build
    ADMIN_NAME=admin ADMIN_PASSWORD='the admin password' tmp/main

It listens on `HOST` and `PORT` (127.0.0.1:8080), and keeps its data in `DATA` (data/). People sign
up by themselves, and the admin gives each a seat, as an architect or as a team's engineer.

```sh
call() { curl -s -X "$2" "127.0.0.1:8080$3" -H "Authorization: Bearer $1" ${4:+--json} ${4:+"$4"}; }
field() { python3 -c "import json, sys; print(json.load(sys.stdin)['$1'])"; }
token() { curl -s "127.0.0.1:8080/$1" -d "name=$2" -d "password=the $2 password" | field token; }

admin=$(token login admin) arch=$(token join arch) cy=$(token join cy) mo=$(token join mo)
call $admin PUT /people/arch '{"role": "architect"}'
call $admin PUT /people/cy '{"role": "engineer", "team": "chassis"}'
call $admin PUT /people/mo '{"role": "engineer", "team": "media"}'

id=$(call $cy POST /requests '{"title": "Brakes", "changes": [{"action": "add", "name": "brake",
  "priority": 10, "transmission_us": 134.4, "period_us": 5000, "deadline_us": 1000,
  "is_safety": true}]}' | field id)
call $arch POST /merges '{"catalog_version": 0, "requests": ["'$id'"]}'

# This has a lower priority, but can't be interrupted, so it takes the brake from 135 to 405 µs.
id=$(call $mo POST /requests '{"title": "Volume", "changes": [{"action": "add", "name": "volume",
  "priority": 900, "transmission_us": 270, "period_us": 50000, "deadline_us": 50000,
  "is_safety": false}]}' | field id)
call $cy GET /inbox
call $cy POST /requests/$id/consent '{"catalog_version": 1}'
call $arch POST /merges '{"catalog_version": 1, "requests": ["'$id'"]}'
call $mo GET /catalog
```

## Routes

| Route | Who | What it does |
|-|-|-|
| `POST /join`, `/login`, `/logout` | anyone | `name` and `password` give a bearer `token` |
| `GET /people`, `PUT` or `DELETE /people/:name` | admin | Lists, gives or removes seats |
| `GET /catalog` | any seat | Its `version`, and each message with its delay and margin |
| `POST /requests` | engineer | Files a `title` and `changes` |
| `GET /requests?status=` | any seat | Lists those that are `open` (the default), `merged` or `withdrawn` |
| `GET /requests/:id` | any seat | Its changes and answers, and its review against today's catalog |
| `POST /requests/:id/withdraw` | its team | Closes it |
| `GET /inbox` | engineer | The open requests that would delay the team's messages |
| `POST /requests/:id/consent` | engineer | Accepts the team's delays, as they are at `catalog_version` |
| `POST /requests/:id/objection` | engineer | Gives a `reason`, and takes back any consent |
| `POST /merges` | architect | Merges a plan, all of it or none |
| `GET /merges` | any seat | Who merged, signed off and overrode what, newest first |
| `POST /freeze` | architect | Freezes the design, for good |
| `PUT` or `DELETE /sign-offs/mine` | architect | After the freeze, signs off a plan for another architect to merge |
| `GET /sign-offs` | any seat | The plans that are signed off |
| `GET /healthz` | anyone | Whether the server is up |

- **A change** has the `action` `add` or `change` and all of the fields above, or `remove` and a
  `name`. A lower `priority` goes first. Times may have up to nine decimal places: a transmission
  time is rounded up, and a period or a deadline down.
- **A delay** runs from when a message is queued until it has been sent, by the
  [revised analysis of CAN](src/timing.stet). Its margin is what's left of its deadline.
- **A plan** has `catalog_version` and `requests`, and may have
  `"override": {"reason": "…", "messages": ["volume"]}`. Each request has to pass by itself, and then
  all of them together. If they only lack a consent together, or only delay a team together, merge
  one, and the team is called in about the rest. After the freeze, another architect must have
  signed off the very same plan.
- **A review's `problems`** each name a message. An override can waive `needs_consent` and `late`.
  Nothing waives `unsafe`, `overloaded`, `too_complex`, `outdated`, `changed_twice`, `name_taken`,
  `priority_taken`, `catalog_full` or `not_called_in`.
- **An error** has `error` and `message`, and `problems` if a review refused it. A write that repeats
  an `idempotency-key` header isn't done twice.
- **People, requests, merges and the inbox come in pages.** Pass a page's `next` as `?from=` until
  it's null. `limit` is 50, or up to 100. The inbox's counts the open requests that it looks at, so
  an empty page may not be its last.
- **Limits:** 1,000 messages, 200 changes in a request, 200 open requests for a team, and 20 requests
  in a merge. A transmission takes up to a second, and a period or a deadline is up to an hour.

## How sure it is

**Proved,** for all inputs:
- No catalog can be made in which a safety message's calculated delay exceeds its deadline, or two
  messages share a name or a priority.
- Each delay in a new catalog is an upper bound by the analysis's equations, for just that catalog's
  messages. A team's figures are rounded toward the worse case, by less than a microsecond.
- A merge that's admitted makes exactly the changes of its requests, and the messages that they
  replace or remove are still as the requests found them.
- In such a merge, a message that the override doesn't name is either unchanged and no slower than
  before, or meets its deadline and keeps 90% of the margin that its team agreed to. After the
  freeze it keeps all of that margin.

**Checked on every change to the data,** which is refused otherwise: only the admin gives seats; a
team files, withdraws and answers only for itself; a closed request never changes; only an architect
merges or freezes; the saved catalog has just the merged requests' changes; the freeze is final; and
after it a merge has a second architect's sign-off.

**Only tested:** that the equations describe the wire, neither under nor over (against a simulated
one); that acceptable requests are admitted (against a plain model); that the routes record the
right figures with a consent, and judge a merge by the current answers; who may read what; the inbox
and the other replies; and races, crashes and retries. test/run.py runs the largest sizes. With
1,000 messages on a wire that's 94% full, the largest merge takes under 2 s.
