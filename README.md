# Trial encodes for each title

An HTTP service that orders short trial encodes of a film to find which picture sizes and data rates it deserves, and then commissions only those versions. Outside workers do the encoding, and report byte counts and quality scores.

Trials go in rounds. The first has a setting for each connection speed. Later ones split the jumps in quality, try neighboring picture sizes, and look for a smaller version that still meets the target. When there's nothing left to try, or the budget is spent, the service picks the ladder, names the gaps that are left, and queues the full encodes.

## Running it

    stet build
    export OPERATOR_TOKENS=olga:[REDACTED] WORKER_TOKENS=ann:[REDACTED]
    tmp/main

Each of those settings is a list of `name:token` pairs with commas between, and the two can't share a name or a token. It listens on `HOST` and `PORT` (127.0.0.1:8080), and keeps its data in the folder `DATA` (data).

In another shell, submit a title, do its one trial, and read its ladder:

    olga() { curl -s -H 'authorization: Bearer [REDACTED]' "127.0.0.1:8080$@"; }
    ann() { curl -s -H 'authorization: Bearer [REDACTED]' "127.0.0.1:8080$@"; }

    title=$(olga /titles --json '{
      "name": "Cup final", "source": "films/final.mov",
      "scenes": [{"start_ms": 60000, "duration_ms": 8000}],
      "pictures": [{"width": 640, "height": 360}, {"width": 1920, "height": 1080}],
      "connections_kbps": [500, 5000], "trial_budget": 1}' | cut -d'"' -f4)
    lease=$(ann /leases -X POST | cut -d'"' -f4)
    ann /leases/$lease/result --json '{"bytes": 470000, "quality": 61.5}'
    olga /titles/$title

A title lists up to 50 `scenes`, 20 `pictures` and 20 `connections_kbps`, each in rising order. A trial is one scene at one setting, and `trial_budget` is at most 5,000. With a made-up encoder, five speeds and seven picture sizes, a search ends by itself after 20 to 55 settings. Scores run from 0 to 100. A title may also set `target_quality` (95), above which more bytes aren't worth it, and `max_quality_jump` (10), between neighboring versions.

| An operator sends | To |
|-|-|
| `POST /titles` | Submit a title |
| `GET /titles` | List the titles, newest first |
| `GET /titles/:id` | Get its `status` (`trialing`, `encoding`, `ready` or `failed`) and `trials`. Once those stop, it also has its `ladder`, with each full encode's progress, and its `gaps`: `unserved_connection`, `quality_jump` or `below_target` |
| `GET /titles/:id/evidence` | Get the `frontier` of best tradeoffs, and each setting's reports and verdict: `waiting`, `abandoned`, `beaten` (and by what), `unbeaten` or `chosen` |
| `GET /titles/:id/jobs` | List its jobs, with their workers and failures |
| `POST /titles/:id/jobs/:number/retry` | Give a failed full encode one more attempt |
| `DELETE /titles/:id` | Remove it, and withdraw its jobs |

The two lists come in pages. Pass a reply's `next` as `?from=`, and a size of up to 200 as `?limit=`.

| A worker sends | To |
|-|-|
| `POST /leases` | Claim a job for five minutes, or get 204 if there's none. `?kind=trial` or `?kind=full` asks for one kind. The reply has the `lease`, `source` and `setting`, and a trial's `scene` |
| `POST /leases/:id/progress` | Report `{"percent": 40}`, and get five minutes from now |
| `POST /leases/:id/result` | Report a trial's `bytes` and `quality`, or a full encode's `bytes` and `location`. It's safe to repeat |
| `POST /leases/:id/failure` | Give the job back, with a `reason` |

A worker that gets 409 `lease_lost` should drop the job. `GET /healthz` needs no token.

## What's proved

These hold of the search and the ladder, for every title and whatever is reported:
- No chosen version is both larger and worse than another tested setting.
- A setting is compared exactly when all the title's scenes have reported for it. Its size is their bytes together, and its quality is their mean score, weighted by length. Nothing is decided while a report is still awaited.
- A search never calls for more trials than its budget, and blames the budget only if that can't pay for one more setting.
- Every connection that no version fits, every jump that's too wide and a best version under the target are named as gaps.
- Each connection gets a version as good as any tested setting that fits it, or one that meets the target. No version is too large for every connection, or larger than another version that meets the target.
- A job takes a result only from the worker who holds it, before the lease ends, and a second result changes nothing.

## What's checked at run time, or only tested

The store checks every change, and saves none that would queue a trial past the budget, alter a decided ladder or its evidence, commission a version twice or from outside the ladder, take a result from anyone but the job's holder, or replace one.

The rest is only tested: how well the trials are chosen, passing a job's result to the right setting and scene, leases and retries, who may call each route, the JSON that's sent, and that accepted results survive crashes, disk faults and workers acting at once. test/run.py takes the largest title through the built server.
