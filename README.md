# Trial encodes for each title

An HTTP service that orders short trial encodes of a film to find which picture sizes and data rates it deserves, and then commissions only those versions. Outside workers do the encoding, and report byte counts and quality scores.

Trials go in rounds. The first has a setting for each connection speed. Later ones split the jumps in quality, try neighboring picture sizes, and look for a smaller version that still meets the target. When there's nothing left to try, or the budget is spent, the service picks the ladder, names the gaps that are left, and queues the full encodes, at once or when an operator approves.

With budget to spare, a search doesn't stop with a connection under the target until the next picture size up from its version's has been ordered at about 95% of that connection's speed. **That's still a guess, and it looks only one size up.** If 720p does no better than 360p at that rate, 1080p may never be tried, even where it would meet the target. An abandoned setting is ordered again at a tenth less, if that's within the speed of a connection that's under the target, and above the rate that its version was ordered at.

## Running it

    stet build
    export OPERATOR_TOKENS=olga:[REDACTED] WORKER_TOKENS=ann:[REDACTED]
    tmp/main

Each of those settings is a list of `name:token` pairs with commas between, and the two can't share a name or a token. It listens on `HOST` and `PORT` (127.0.0.1:8080), and keeps its data in the folder `DATA` (data).

In another shell, submit a title, do its one trial, and read its ladder:

    olga() { curl -s -H 'authorization: Bearer [REDACTED]' "127.0.0.1:8080$@"; }
    ann() { curl -s -H 'authorization: Bearer [REDACTED]' "127.0.0.1:8080$@"; }

    title=$(olga /titles --json '{
      "name": "Cup final", "source": "films/final.mov",
      "scenes": [{"start_ms": 60000, "duration_ms": 8000}],
      "pictures": [{"width": 640, "height": 360}, {"width": 1920, "height": 1080}],
      "connections_kbps": [500, 5000], "trial_budget": 1}' | cut -d'"' -f4)
    lease=$(ann /leases -X POST | cut -d'"' -f4)
    ann /leases/$lease/result --json '{"bytes": 470000, "quality": 61.5}'
    olga /titles/$title

A title lists up to 50 `scenes`, 20 `pictures` and 20 `connections_kbps`, each in rising order. A trial is one scene at one setting, and `trial_budget` is at most 5,000. With a made-up encoder, five speeds and seven picture sizes, a search ends by itself after 20 to 55 settings. Scores run from 0 to 100. A title may also set `target_quality` (95), above which more bytes aren't worth it, and `max_quality_jump` (10), between neighboring versions.

| An operator sends | To |
|-|-|
| `POST /titles` | Submit a title |
| `GET /titles` | List the titles, newest first |
| `GET /titles/:id` | Get its `status` (`trialing`, `proposed`, `encoding`, `ready` or `failed`) and `trials`. Once those stop, it also has its `ladder`, with each full encode's progress, and its `gaps`: `unserved_connection`, `quality_jump`, `below_target` or `may_not_fit` |
| `GET /titles/:id/evidence` | Get the `frontier` of best tradeoffs, and each setting's reports and verdict: `waiting`, `abandoned`, `beaten` (and by what), `unbeaten` or `chosen` |
| `GET /titles/:id/jobs` | List its jobs, with their workers and failures |
| `POST /titles/:id/approve` | Order a `proposed` title's full encodes. It's safe to repeat. A title that's `trialing` or has an empty ladder gets 409 `cannot_approve` |
| `POST /titles/:id/revisions` | Add a title that carries on from this one's results. One with a job that's queued, running or about to be retried gets 409 `cannot_revise` |
| `POST /titles/:id/jobs/:number/retry` | Give a failed full encode one more attempt |
| `DELETE /titles/:id` | Remove it, and withdraw its jobs |

A `may_not_fit` gap says that a version's samples fit `connection_kbps`, but that it was ordered at a higher `ordered_kbps`, which the rest of the film may use. It's only a warning, and changes no trial, ladder or status. A full encode's size isn't checked.

The two lists come in pages. Pass a reply's `next` as `?from=`, and a size of up to 200 as `?limit=`.

| A worker sends | To |
|-|-|
| `POST /leases` | Claim a job for five minutes, or get 204 if there's none. `?kind=trial` or `?kind=full` asks for one kind. The reply has the `lease`, `source` and `setting`, and a trial's `scene` |
| `POST /leases/:id/progress` | Report `{"percent": 40}`, and get five minutes from now |
| `POST /leases/:id/result` | Report a trial's `bytes` and `quality`, or a full encode's `bytes` and `location`. It's safe to repeat |
| `POST /leases/:id/failure` | Give the job back, with a `reason` |

A job gets three attempts. A claim passes over a job that this worker gave back or let run out, as long as a worker that hasn't failed it is on hand for its kind, by a claim or a lease in the last ten minutes. So a lone worker still gets its retries. Workers that share a token are one worker, and three broken ones can still fail a job.

A worker that gets 409 `lease_lost` should drop the job. One that can't reach the service, or gets a 5xx, should carry on. Every running job gets five more minutes when the service starts, comes back from a freeze of over a minute, or can save again after refusing a renewal or a result. A clock that jumps over a minute ahead counts as a freeze. A lease that was already lost stays lost.

**A freeze of a minute or less may give no more time,** so a lease that ends during one is lost. A worker that renews at least every three minutes is safe from it.

`GET /healthz` needs no token.

## Look, revise, then approve

A title with `"needs_approval": true` stops at `proposed`, with its ladder and gaps but no full encodes. To act on a gap, revise it, and pay only for the new trials. Then approve the ladder that you want. With no other jobs in the queue:

    trial() { ann /leases/$(ann /leases -X POST | cut -d'"' -f4)/result --json "$1"; }

    first=$(olga /titles --json '{
      "name": "Trailer", "source": "films/trailer.mov",
      "scenes": [{"start_ms": 0, "duration_ms": 8000}], "pictures": [{"width": 640, "height": 360}],
      "connections_kbps": [500, 5000], "trial_budget": 1, "needs_approval": true}' | cut -d'"' -f4)
    trial '{"bytes": 470000, "quality": 70}'
    olga /titles/$first                      # proposed, and below_target by 25

    second=$(olga /titles/$first/revisions --json '{"trial_budget": 1}' | cut -d'"' -f4)
    trial '{"bytes": 4700000, "quality": 96}'
    olga /titles/$second                     # proposed, with two versions
    olga /titles/$second/approve -X POST     # encoding

A revision is a new title, whose `revision_of` is the original's id. It must have a `trial_budget`, from 0 to 5,000, which like its `trials` covers only its own trials. It may have `name`, `pictures`, `connections_kbps`, `target_quality`, `max_quality_jump`, `needs_approval` and `keep_within`, and the rest is copied. It gets 400 if it has `source` or `scenes`, drops a picture size, or if its budget and its inherited reports together pass 10,000.

It inherits each setting that has all its reports in the original. Those are in its evidence with `"inherited": true`, and are judged afresh by the new brief. It also inherits each finished full encode that the original made or inherited, and a version that has one shows `"reused": {"bytes": …, "location": …}` in place of a `job`. An abandoned setting or a failed full encode may be ordered again. The original can be removed afterward.

**A revision inherits only what its original had at that moment.** So approving both, or two revisions of one title, may encode a setting twice.

## Keep an encode that's nearly as good

A brief or a revision may set `keep_within` (0), a score from 0 to 100. With `"keep_within": 1`, a revision that finds a version of quality 91 keeps a finished one of 90, and orders no new encode. So a connection's version may be up to that much worse, even under the target.

The trials and the first pick of the ladder take no notice of it. Then each version that would need a new full encode gives way to a setting whose encode was inherited, if that setting:
- is lower in quality, by at most `keep_within`;
- fits every speed that the version was best for;
- is better than the next version down as first picked, or is that version, which then appears once;
- isn't both larger and worse than another tested setting; and
- is as good as every inherited encode that fits any speed that the version was best for.

**So an old encode isn't kept if the new version is both smaller and better.** Nor is one of equal quality. If such an encode fits a speed that the new version is best for, no worse encode is kept either, and the new one is encoded.

Of several, the best in quality is kept, then the smallest, then the one ordered first. It shows as `reused`.

Then, going up from the slow end, each version that's best for no speed and would need a new full encode is dropped, if its neighbors at that point are within `max_quality_jump` of each other. The status, `best_for_kbps`, gaps and verdicts describe the ladder that results.

## What's proved

These hold of the search and the ladder, for every title and whatever is reported. Sizes and qualities are those of the sample scenes, and not of the full encodes. An inherited setting counts as tested:
- No chosen version is both larger and worse than another tested setting.
- A setting is compared exactly when all the title's scenes have reported for it. Its size is their bytes together, and its quality is their mean score, weighted by length and rounded down to two places. Nothing is decided while a report is still awaited.
- A search never calls for more trials than its budget, and blames the budget only if that can't pay for one more setting.
- Every connection that no version fits, every jump that's too wide and a best version under the target are named as gaps.
- In the ladder as first picked, before any encode is kept, each connection gets a version as good as any tested setting that fits it, or one that meets the target.
- In the ladder that a title saves, that still holds of each connection, unless it gets an inherited encode that falls short by at most that title's own `keep_within`.
- Keeping an encode never leaves a connection without a version, or more than `keep_within` in quality below its first pick. Nor does it drop a connection below an inherited encode that fits it. It never adds a full encode, and at 0 it changes nothing.
- If keeping has changed a ladder, each version between its ends that needs a new full encode is some connection's best, or has neighbors that are further apart than `max_quality_jump`.
- From the same evidence, the planner proposes the same trials whatever `keep_within` is.
- No version is too large for every connection, or larger than another version that meets the target.
- With budget to spare, a search leaves a connection without a version only after ordering the smallest picture size at 1 kbps.
- With budget to spare, a search leaves a connection's first pick under the target only after the next picture size up, if there is one, has been ordered at 95% of its speed, give or take 4%. Each abandoned setting has then been ordered at a tenth less too, if that's above the rate of that pick, and within both that speed and 95% of the fastest.
- No title orders a setting twice, and planning a round or picking the ladder can't panic. The planner proposes no rate above 95% of the fastest speed, rounded up.

These hold for every route, for the timer that ends leases and for the service's start. The store also checks each change against them before it saves it:
- Only an operator adds or removes a title. A title's brief, its budget and what it inherited never change. Nor do its ladder and evidence, once the ladder is decided.
- Only an operator approves a ladder, once it's decided, and an approval is never taken back.
- A title never has more trial jobs than its budget, and no job is removed unless its title is.
- A result comes only from the job's holder, before the lease ends, and is never replaced or dropped while its title stays. A trial's result is in the evidence, under its setting and scene, and the evidence has no other reports but those inherited.
- Until a lease ends, no caller but its holder can renew it or give the job back. The service itself may extend it to five minutes from now, as it does when it starts.
- No lease runs out while the service's heartbeat is over a minute old, as it is after a freeze. Keeping that heartbeat is only tested.
- A job is withdrawn only when its title is removed, or when another trial of its setting has failed for good.
- Only a queued job gets a new lease, and only for the worker who asks, so a restart can't revive a lost one.
- A job remembers each worker that gave it back or let its lease run out. It isn't handed to one of them while a worker that hasn't failed it is recorded as on hand for its kind. Keeping that record is only tested.
- Each awaited report has a job that's queued, running or about to be retried.
- A title that awaits approval has no full encode. Otherwise each version of its decided ladder has exactly one, which is never canceled, or none if it inherited one. There are no others.

These hold of revising, approving and removing. That the routes pass on the right title is only tested:
- A revision inherits just the settings that have all their reports in its original, with the same reports, and just the full encodes that the original finished or inherited, as they were reported. It never has a trial of an inherited setting.
- No title with an unfinished job is revised.
- Approval is refused exactly when a title has no versions, and changes nothing unless the title awaits it.
- None of the three changes another title or its jobs.

These are proved in part:
- A job accepts its holder's progress, failure or result of the right kind, until the lease ends. That the route then saves it is only tested.
- Resuming a job gives it five more minutes and changes nothing else in it, and nothing is served until the step that resumes jobs has run. That this step finds and saves every running job is only tested.
- Each operator's route requires staff. That only an operator's token counts as staff is only tested.
- An undecided title always has an unfinished job. Nothing shows that a worker will do it.

These hold of what operators are shown:
- A title is `ready` exactly when its ladder has versions, it awaits no approval, and every version has been encoded or is reused. It's `proposed` exactly when it has versions and awaits approval, and `failed` exactly when its ladder is empty or a full encode has failed.
- The `ladder` is the decided one, and the `gaps` have an entry for each of its gaps. A speed is in a version's `best_for_kbps` exactly when that version fits it and no better version does.
- A version is `reused` exactly when the title inherited an encode of its setting, and shows that encode. Any other has a `job`, unless the title awaits approval. The evidence has each inherited setting's reports, and marks just those settings as `inherited`.
- Each speed in a version's `best_for_kbps` that's under its setting's `kbps` has a `may_not_fit` gap with both numbers.
- A setting is `chosen` exactly when it's in the ladder. Any other that has all its reports is `beaten` exactly when a tested setting is as small and as good, and ahead in one of the two. `beaten_by` names such a setting.

### Where the proofs stop
- They take the word of Stet's store and HTTP library.
- They cover data that this build saved. A job that an earlier build saved is checked against its title only when one of them changes, and a ladder that an earlier build decided stays as it was.
- The ladder's rules are proved of the code that decides it, and the store doesn't check them again. Rules 1 and 5 of NOTES.md are proved of the ladder that a title holds, by its own brief, evidence and inherited encodes. That its brief is the one that was sent is only tested.
- They use the code's own test of whether a version fits a connection, so they wouldn't catch a mistake in it.

## What's only tested

- How well the trials are chosen, including with encoders that miss their rates and with settings that fail. `nothing_left_to_try` means that the search has run out of guesses, and not that no setting would narrow a gap.
- Which settings a revision's first round has, that an inherited setting wins a tie, how a revision's brief is put together, and that a revision is refused only for the reasons above.
- That the ladder as first picked closes its jumps whenever the tested settings allow, with the fewest versions.
- That an encode is kept whenever one qualifies, which one it is, which bridges are then dropped, and that a whole search orders the same trials whatever `keep_within` is.
- That a queued job is handed out, oldest first and with the right scene, unless it has to be passed over, and that the timer fires when a lease ends or a retry is due.
- That no lease runs out while the server is shutting down, and that a worker who was told `lease_lost` doesn't get that lease back by a crash.
- That every running job gets five more minutes after a freeze, and that no lease runs out between a refused renewal or result and the time that it's given back.
- That a route passes on what was sent, to the job that the lease is for, and that a token names the right caller.
- The rest of what's shown, such as the other gaps' details, the order of the `may_not_fit` gaps and that none is needless, the `frontier`, the counts of trials and a job's progress, and the JSON itself.
- That accepted results survive crashes, disk faults and workers acting at once.

Tests compare the server with a plain model through three workers' generated claims, results, failures and silences, and through stops, kills, power cuts, freezes and failing disks, and then finish the title. Another model follows a family of titles through generated revisions, approvals, removals and failed jobs, and a third says which encodes are kept. test/run.py takes the largest title and its largest revision through the built server. Two scripts are run by hand: slow/broken_worker.py times a claim that has 20,000 jobs to pass over, and slow/outages.py keeps 2,000 jobs running through a real freeze and real failed writes.
