# Notes

A title's *first pick* is the ladder that its trials alone call for. Its *saved ladder* is what's left once inherited encodes have been kept in place of new ones.

## Rules that must always hold
1. No version in my ladder is both larger and worse than another setting that was tested.
2. A setting is never compared until every one of the title's sample scenes has reported for it.
3. A title never gets more trials than its budget.
4. When the trials stop, I'm told of every quality gap that is left, and of every connection whose version was ordered at more than its speed.
5. The first pick gives each connection the best tested version that fits it, or one that meets the target. Keeping an encode never leaves a connection without a version, costs it more than `keep_within` in quality, or drops it below an inherited encode that fits it.
6. No full encode is ordered for a title that awaits my approval. Otherwise each version of its ladder has one, made or reused. No other setting is encoded in full, and a decided ladder never changes.
7. Only the worker who holds a job can report its result or its progress, or give it back. An accepted result is never lost or replaced.
8. A title never waits for a report that no job can bring, and a setting is abandoned only if one of its trials has failed.
9. A stop of the service, a freeze of over a minute or a failure to save never costs a running job its lease or an attempt, and never revives a lost lease.
10. No worker is handed a job that it has failed, while one that hasn't is on hand for it.
11. A revision never orders a trial or a full encode that it inherited, and shows each exactly as it was reported.
12. Revising, approving or removing one title never changes another.
13. `keep_within` never adds a trial or a full encode, and at 0 the saved ladder is the first pick.
14. With budget to spare, a search doesn't leave a connection under the target until the next picture size up from its version's has been ordered at a rate meant for it. Nor does it until each abandoned setting has been ordered again at a tenth less, where that's within the connection's speed and above the rate that its version was ordered at. A connection is *under the target* if its version in the first pick is, so one with no version isn't.

## Other rules

### Measuring
- A worker that has a token is believed. Nothing checks its numbers but their ranges, and a score is rounded to two places.
- A version fits a connection if its sample scenes' measured rate is at most that speed. Nothing is set aside for audio or for peaks, so operators give the speeds that the video may use.

### Trials
- A budget counts trials ordered. A job that's handed out again isn't charged again, and a canceled one isn't refunded.
- A setting is ordered for all the scenes or for none, so a remainder of the budget can go unused, as can all of a revision's.
- A trial asks for at most 95% of the fastest connection's speed, rounded up. A revision goes by its own fastest speed. An encoder that overshoots is asked for less, but one that undershoots isn't asked for more.
- While a connection has no version and nothing else is left to try for it, the smallest picture size is ordered at half the rate each round, down to 1 kbps.
- Rule 14's larger picture size is ordered once nothing else is left to try, at 95% of the connection's speed, unless it has been ordered within 4% of that.
- When a trial uses up its attempts, its setting is abandoned and that setting's other trials are canceled. Where rule 14 calls for a tenth less, that goes at the end of the next round. It's also ordered if the best version is under the target, and the abandoned rate was over nine tenths of that version's.

### The ladder
- Any gain in quality, even 0.01, earns a version its place in the first pick, if it's a connection's best or narrows a jump.
- In the first pick, a version that only bridges a jump has to be at least a tenth smaller than the next. Within that, bridges are chosen to close the jumps with the fewest versions, and a jump that's left has no such setting inside it.
- Of two settings that tie, the one ordered first is chosen. Inherited settings come before a revision's own, in the original's order.
- The `may_not_fit` gaps follow the others, slowest connection first.

### Keeping an encode
- Each version of the first pick that would need a new full encode gives way to a setting whose encode was inherited, if that setting:
  - is lower in quality, by at most `keep_within`;
  - fits every speed that the version was best for;
  - is better than the next version down in the first pick, or is that version, which then appears once;
  - isn't both larger and worse than another tested setting; and
  - is as good as every inherited encode that fits any speed that the version was best for.
- Of several, the best in quality is kept, then the smallest, then the one ordered first.
- Then, going up from the slow end, each version that's best for no speed and would need a new full encode is dropped, if its neighbors at that point are within `max_quality_jump` of each other. The status, `best_for_kbps`, gaps and verdicts describe the ladder that results.
- A bridge gives way to an inherited encode as any version does. No bridge is added afterward, so keeping an encode may open a jump.
- A kept encode may tie with another tested setting in size or in rounded quality, and be behind it in the other. It's `chosen`, and its `beaten_by` names that setting.

### Jobs
- Workers get the oldest title's jobs first. An operator's token works on the workers' routes too.
- A worker that keeps renewing a lease holds up its title until the title or its token is removed.
- A job that's given back, or whose lease runs out, is queued again after a minute if it has an attempt left. If a full encode fails for good, its title's others go on.
- An operator's retry doesn't undo who has *failed* a job. Failures that an earlier build saved don't count against a worker.
- A worker is *on hand* for a kind of job if, in the last ten minutes, it sent a claim that allowed that kind, even one that got 204, or held a lease from such a claim. A claim that names no kind allows both, and so does one that an earlier build answered. Of what came before a restart, only the leases still held count.

### Outages
- At a start, each job that was running keeps its worker, lease, progress and failures. If its new deadline can't be saved, the service exits.
- Leases get their time back within about a second of the end of a freeze, or of being able to save again. A refused claim or failure gives no more time, so a worker that was silent throughout a failure to save may still lose its lease.
- A lease is lost for good once its job is no longer `running` or its worker has been told `lease_lost`.

### Revisions
- A revision's first round leaves out only the very settings that it inherited, so it may try a rate that's close to one of them.
- An inherited setting's `round` is 0, and a revision's own rounds count from 1.
- A revision copies `needs_approval`, and not the approval. It keeps its `revision_of` when the original is removed.
- A request to revise that deserves both 400 and 409 gets 400. A null in its body gets 400, as in a brief.
