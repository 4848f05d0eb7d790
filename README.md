# Trial encodes for each title

A cartoon looks fine at a data rate that would ruin a football match. This HTTP service finds out which picture sizes and data rates a film deserves, and then commissions only those versions.

An operator submits a film, which is called a *title*. The service orders *trials*, each of which encodes one sample scene at one *setting*: a picture size and a data rate. Outside workers do the encoding, and report byte counts and quality scores. The trials go in rounds, until there's nothing left to try or the budget is spent. The service then picks a *ladder* of versions for the viewers' connection speeds, names the *gaps* that are left, and queues a full encode of each version.

## Running it

Build the service, and start it with one operator and one worker:

    stet build
    export OPERATOR_TOKENS=olga:[REDACTED] WORKER_TOKENS=ann:[REDACTED]
    tmp/main

Each of those two variables is a list of `name:token` pairs with commas between, and they can't share a name or a token. The service listens on `HOST` and `PORT` (127.0.0.1:8080), and keeps its data in the folder `DATA` (data).

In another shell, submit a title as Olga, do its one trial as Ann, and read its ladder:

    olga() { curl -s -H 'authorization: Bearer [REDACTED]' "127.0.0.1:8080$@"; }
    ann() { curl -s -H 'authorization: Bearer [REDACTED]' "127.0.0.1:8080$@"; }

    title=$(olga /titles --json '{
      "name": "Cup final", "source": "films/final.mov",
      "scenes": [{"start_ms": 60000, "duration_ms": 8000}],
      "pictures": [{"width": 640, "height": 360}, {"width": 1920, "height": 1080}],
      "connections_kbps": [500, 5000], "trial_budget": 1}' | cut -d'"' -f4)
    lease=$(ann /leases -X POST | cut -d'"' -f4)
    ann /leases/$lease/result --json '{"bytes": 470000, "quality": 61.5}'
    olga /titles/$title

The title is now `encoding`, with one version of 640 by 360 at 475 kbps. One trial wasn't enough to reach the target, so it has a `below_target` gap. Report the full encode, and it's `ready`:

    lease=$(ann /leases -X POST | cut -d'"' -f4)
    ann /leases/$lease/result --json '{"bytes": 320000000, "location": "out/final-475.mp4"}'
    olga /titles/$title

## What operators do

A title lists up to 50 `scenes`, 20 `pictures` and 20 `connections_kbps`, each in rising order. Its `trial_budget` is at most 5,000. With a made-up encoder, five speeds and seven picture sizes, a search ends by itself after 20 to 55 settings. Scores run from 0 to 100, and a title may also have these fields:

| Field | Default | Meaning |
|-|-|-|
| `target_quality` | 95 | Quality above this isn't worth more bytes |
| `max_quality_jump` | 10 | Neighboring versions should be no further apart than this |
| `needs_approval` | false | The title stops at `proposed`, with no full encodes, until it's approved |
| `keep_within` | 0 | A revision may give up this much quality to reuse a finished encode |

| An operator sends | To |
|-|-|
| `POST /titles` | Submit a title |
| `GET /titles` | List the titles, newest first |
| `GET /titles/:id` | Get its `status` (`trialing`, `proposed`, `encoding`, `ready` or `failed`) and `trials`. Once those stop, it also has its `ladder`, with each full encode's progress, and its `gaps` |
| `GET /titles/:id/evidence` | Get the `frontier` of best tradeoffs, and each setting's reports and verdict: `waiting`, `abandoned`, `beaten` (and by what), `unbeaten` or `chosen` |
| `GET /titles/:id/jobs` | List its jobs, with their workers and failures |
| `POST /titles/:id/approve` | Order a `proposed` title's full encodes. It's safe to repeat. A title that's `trialing` or has an empty ladder gets 409 `cannot_approve` |
| `POST /titles/:id/revisions` | Add a title that carries on from this one's results. One with a job that's queued, running or about to be retried gets 409 `cannot_revise` |
| `POST /titles/:id/jobs/:number/retry` | Give a failed full encode one more attempt |
| `DELETE /titles/:id` | Remove it, and withdraw its jobs |

The two lists come in pages. Pass a reply's `next` as `?from=`, and a size of up to 200 as `?limit=`. `GET /healthz` needs no token.

There are four kinds of gap:
- `unserved_connection` means that no version fits a speed.
- `quality_jump` means that two neighboring versions are too far apart.
- `below_target` means that the best version is under the target.
- `may_not_fit` means that a version's samples fit `connection_kbps`, but that it was ordered at a higher `ordered_kbps`, which the rest of the film may use. It's only a warning, and changes no trial, ladder or status.

## What workers do

| A worker sends | To |
|-|-|
| `POST /leases` | Claim a job for five minutes, or get 204 if there's none. `?kind=trial` or `?kind=full` asks for one kind. The reply has the `lease`, `source` and `setting`, and a trial's `scene` |
| `POST /leases/:id/progress` | Report `{"percent": 40}`, and get five minutes from now |
| `POST /leases/:id/result` | Report a trial's `bytes` and `quality`, or a full encode's `bytes` and `location`. It's safe to repeat |
| `POST /leases/:id/failure` | Give the job back, with a `reason` |

A job gets three attempts. A worker has *failed* a job if it gave it back or let its lease run out. It doesn't get that job again while a worker that hasn't failed it is on hand for its kind, by a claim or a lease in the last ten minutes. So a lone worker still gets its retries.

A worker that gets 409 `lease_lost` should drop the job. One that can't reach the service, or gets a 5xx, should carry on. Every running job gets five more minutes when the service starts, comes back from a freeze of over a minute, or can save again after refusing a renewal or a result. A clock that jumps over a minute ahead counts as a freeze.

## Revising a title

A title can't be edited. To act on a gap, revise it, and pay only for the new trials. Then approve the ladder that you want. This carries on from the example above:

    trial() { ann /leases/$(ann /leases -X POST | cut -d'"' -f4)/result --json "$1"; }

    first=$(olga /titles --json '{
      "name": "Trailer", "source": "films/trailer.mov",
      "scenes": [{"start_ms": 0, "duration_ms": 8000}], "pictures": [{"width": 640, "height": 360}],
      "connections_kbps": [500, 5000], "trial_budget": 1, "needs_approval": true}' | cut -d'"' -f4)
    trial '{"bytes": 470000, "quality": 70}'
    olga /titles/$first                      # proposed, and below_target by 25

    second=$(olga /titles/$first/revisions --json '{"trial_budget": 1}' | cut -d'"' -f4)
    trial '{"bytes": 4700000, "quality": 96}'
    olga /titles/$second                     # proposed, with two versions
    olga /titles/$second/approve -X POST     # encoding

A revision is a new title, whose `revision_of` is the original's id. It must have a `trial_budget`, from 0 to 5,000, which like its `trials` covers only its own trials. The fields that it leaves out are copied. It gets 400 if it has `source` or `scenes`, if it drops a picture size, or if its budget and its inherited reports together pass 10,000.

It inherits each setting that has all its reports, judges it afresh, and marks it `"inherited": true` in the evidence. It also inherits each finished full encode, which a version shows as `reused` in place of a `job`. An abandoned setting or a failed full encode may be ordered again. The original can be removed afterward.

The trials alone decide the *first pick* of a ladder. With `"keep_within": 1`, a revision whose first pick has a new version of quality 91 keeps a finished one of 90 instead, and orders no encode. So a connection's version may be that much worse, even under the target. An old encode isn't kept if the new version is both smaller and better, or of equal quality. NOTES.md has the exact conditions.

## Limits

- The trials are guesses, so `nothing_left_to_try` doesn't mean that no setting would narrow a gap. The search looks only one picture size up from a connection's version. If 720p does no better than 360p, 1080p may never be tried, even where it would meet the target.
- Sizes and qualities are those of the sample scenes. A full encode's size is recorded, but isn't checked.
- A revision inherits only what its original had at that moment. So approving both, or two revisions of one title, may encode a setting twice. So may retrying a failed full encode after its title was revised.
- Workers that share a token are one worker, and three broken workers can still fail a job.
- A freeze of a minute or less may give no more time, so a lease that ends during one is lost. A worker that renews at least every three minutes is safe from that.
- A retry that's set while the clock is ahead waits out the error, even across a restart. If the clock was a day ahead, the job stays `retrying` for that day.

## What's proved

These hold of the search and the ladder, whatever is reported. An inherited setting counts as tested.
- No chosen version is both larger and worse than another tested setting. None is too large for every connection, or larger than another version that meets the target.
- A setting is compared exactly when all its scenes have reported, and nothing is decided while a report is awaited. Its size is their bytes together, and its quality is their mean score, weighted by length and rounded down to two places.
- A search stays within its budget, and blames the budget only if that can't pay for one more setting. It orders no setting twice, proposes no rate above 95% of the fastest speed (rounded up), and can't panic as it plans a round or picks the ladder.
- Every unserved connection, every jump that's too wide and a best version under the target are named as gaps.
- The first pick gives each connection a version as good as any tested setting that fits it, or one that meets the target. In the saved ladder, only an inherited encode may fall short of that, by at most `keep_within`, and never below another inherited encode that fits.
- `keep_within` never adds a full encode or changes the trials that are proposed from the same evidence, and at 0 it changes nothing. If it changes a ladder, each new version between the ends is a connection's best or bridges a jump.
- With budget to spare, a search leaves a connection unserved only after ordering the smallest picture at 1 kbps. It leaves a connection's first pick under the target only after ordering the next picture size up, if there is one, at about 95% of that speed. Each abandoned setting has then been ordered at a tenth less too, if that's above that pick's rate, and within both that speed and 95% of the fastest.

No route, timer or start of the service can break these 13 rules. The store also checks each change against them, in this order, in src/state_rules.stet.
1. Only an operator adds or removes a title.
2. Only an operator approves a ladder, once it's decided.
3. A title keeps its brief, what it inherited, its settings and their reports.
4. A decided ladder and its evidence never change, and an approval is never taken back.
5. A result comes from the job's holder before the lease ends, and is final.
6. Only its holder can renew a lease or give it back, though the service may extend it. Only a queued job gets a new lease, for the worker who asks, so a restart can't revive a lost one.
7. No lease runs out while the service's heartbeat is over a minute old, as it is after a freeze.
8. A job remembers who has failed it.
9. A job isn't handed to a worker that has failed it while one that hasn't is recorded as on hand.
10. A title's trial jobs stay within its budget.
11. Only the ladder's versions are encoded in full.
12. A title has just the jobs that its search calls for. Its own reports are exactly its trials' results, and each awaited report has an unfinished job. Once it awaits no approval, and not before, each version that isn't reused has exactly one full encode. A job is withdrawn only when its title is removed or its setting is abandoned.
13. A setting is abandoned only if one of its trials has failed for good.

These hold of revising, approving and removing:
- A revision inherits just its original's complete settings and finished full encodes, as they were reported, and orders none of them again.
- No title with an unfinished job is revised. Approval is refused exactly when a title has no versions, and changes nothing unless the title awaits it.
- None of the three changes another title or its jobs.

These hold of what operators are shown:
- A decided title is `failed` exactly when its ladder is empty or a full encode has failed. Otherwise it's `proposed` while it awaits approval, and then `ready` exactly when every version is encoded or reused.
- The `ladder` is the decided one, with the right `best_for_kbps` and `reused` encodes. Each other version has a `job` unless the title awaits approval. No gap is left out, including a `may_not_fit`.
- The evidence has each setting's reports, the right verdict and `beaten_by`, and marks just the inherited settings as `inherited`.

### Where the proofs stop
- They take the word of Stet's store and HTTP library.
- They cover data that this build saved. An earlier build's job is checked against its title only when one of them changes, and its ladders stay as they were.
- The ladder's rules are proved of the code that decides it, and the store doesn't check them again.
- They use the code's own test of whether a version fits a connection, so they wouldn't catch a mistake in it.

## What's only tested

- **The choice of trials.** Tests judge how well they're chosen, which ones a revision starts with, and that a whole search orders the same ones whatever `keep_within` is.
- **The finer points of a ladder.** Tests show that the first pick closes its jumps with the fewest versions, that an inherited setting wins a tie, which encodes are kept and which bridges are then dropped.
- **Who is calling.** Each operator's route is proved to require staff. That a token names the right caller, and that only an operator's counts as staff, is only tested.
- **The routes' own work.** A job is proved to accept its holder's messages until the lease ends. That a route passes on what was sent to the right title or job, and saves it, is only tested. So is how a revision's brief is put together, and that it's refused only for the reasons above.
- **The queue.** An undecided title is proved to have an unfinished job, though nothing shows that a worker will do it. Handing jobs out oldest first, recording who is on hand and firing the timer are only tested.
- **Outages.** It's proved that resuming a job gives it five more minutes and changes nothing else in it, and that the step that resumes jobs runs before anything is served. That this step finds every running job, that freezes and failed saves are noticed, that no lease runs out during a shutdown or after a failed save, and that a crash doesn't undo a `lease_lost` are only tested.
- **The rest of what's shown.** Tests cover the gaps' details and order, the `frontier`, the counts of trials, a job's progress and the JSON itself.
- **Faults.** Tests show that accepted results survive crashes, disk faults and workers acting at once.

`stet prove` checks the proofs, and `stet test --scripts` runs the tests. Those in src/scenarios/ run the whole server, with a file for each subject, and two of them compare it with plain models. test/run.py takes the largest title and its largest revision through the built server. Two scripts are run by hand: slow/broken_worker.py times a claim that has 20,000 jobs to pass over, and slow/outages.py keeps 2,000 jobs running through a real freeze and real failed writes.
