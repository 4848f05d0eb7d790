# Notes

## Open questions
- Is a connection that has no version at all "under the target" in rule 18? That rule goes by its version, so for now it isn't: the search halves the rate until one fits, and rule 18 applies from then on.

## Rules that must always hold
1. No version in my ladder is both larger and worse than another setting that was tested.
2. A setting is never compared until every one of the title's sample scenes has reported for it.
3. A title never gets more trials than its budget.
4. When the trials stop, I'm told of every quality gap that is left.
5. Each connection speed gets the best tested version that fits it, or one that meets the target, unless an inherited encode is kept in that version's place.
6. Once a title awaits no approval, each of its ladder's versions has one full encode, made or reused. No other setting is encoded in full, and a decided ladder never changes.
7. A result counts only if it's from the worker who holds the job, and once accepted it's never lost or replaced.
8. Only the worker who holds a job can report its progress or give it back.
9. A title never waits for a report that no job can bring, and a setting is abandoned only if one of its trials has failed.
10. A stop of the service, a freeze of over a minute or a failure to save never costs a running job its lease or an attempt, and never revives a lost lease.
11. No worker is handed a job that it has failed, while one that hasn't is on hand for it.
12. I'm told of every connection whose version was ordered at more than its speed.
13. A revision never orders a trial or a full encode that it inherited, and shows each exactly as it was reported.
14. No full encode is ordered for a title that awaits my approval.
15. Revising, approving or removing one title never changes another.
16. Keeping an encode never leaves a connection without a version, or costs it more than `keep_within` in quality.
17. `keep_within` never adds a trial or a full encode, and at 0 the ladder is the one that was first picked.
18. With budget to spare, a search doesn't leave a connection under the target until the next picture size up from its version's has been ordered at a rate meant for it. Nor does it until each abandoned setting has been ordered again at a tenth less, where that's within the connection's speed and above the rate that its version was ordered at.
19. Keeping an encode never drops a connection below an inherited encode that fits it.

## Other rules
- A budget counts trials ordered. A job that is handed out again, after a failure or a lost lease, isn't charged again.
- A quality gap is a connection speed that no version fits, a jump in quality between neighboring versions that is wider than the title allows, a best version that is under the title's target, or a connection whose version was ordered at more than its speed. Those of the last kind follow the others, slowest connection first.
- Settings are compared by the bytes that their sample scenes took, and not the data rate that was asked for; and by the mean of their scenes' scores, weighted by length, and not the worst scene.
- Any gain in quality, even 0.01, earns a version its place in the ladder as first picked, if it's a connection's best or narrows a jump.
- A worker that has a token is believed. Nothing checks its numbers but their ranges. One that keeps renewing a lease holds up its title until the title or its token is removed.
- A reported score is rounded to two places, and a setting's mean is rounded down to two.
- A version fits a connection if its sample scenes' measured rate is at most that speed. Nothing is set aside for audio or for peaks, so operators give the speeds that the video may use.
- A trial asks for at most 95% of the fastest connection's speed, rounded up. A revision goes by its own fastest speed. An encoder that overshoots is asked for less, but one that undershoots isn't asked for more.
- While a connection has no version and nothing else is left to try for it, the smallest picture size is ordered at half the rate each round, down to 1 kbps.
- For the trials, a connection is *under the target* if its version in the ladder as first picked is. The larger picture size is ordered for it once nothing else is left to try, at 95% of its speed, unless it has been ordered within 4% of that.
- In the ladder as first picked, a version that only bridges a jump has to be at least a tenth smaller than the next. Within that, bridges are chosen to close the jumps with the fewest versions, and a jump that's left has no such setting inside it. Of two settings that tie, the one ordered first is chosen. Inherited settings come before a revision's own, in the original's order.
- A bridge gives way to an inherited encode as any version does. No bridge is added afterward, so keeping an encode may open a jump. A bridge that's no longer needed stays if it's reused.
- A kept encode may tie with another tested setting in size or in rounded quality, and be behind it in the other. It's `chosen`, and its `beaten_by` names that setting.
- A setting is ordered for all the scenes or for none, so a remainder of the budget can go unused.
- Workers get the oldest title's jobs first. An operator's token works on the workers' routes too.
- A job that fails, or whose lease runs out, is queued again after a minute, and gets three attempts.
- A worker has *failed* a job if it gave it back or let its lease run out, and an operator's retry doesn't undo that. Failures that an earlier build saved don't count.
- A worker is *on hand* for a kind of job if, in the last ten minutes, it sent a claim that allowed that kind, even one that got 204, or held a lease from such a claim. A claim that names no kind allows both, and so does one that an earlier build answered. Of what came before a restart, only the leases still held count.
- At a start, each job that was running keeps its worker, lease, progress and failures, and its lease ends five minutes later. If that can't be saved, the service exits. A lease is lost for good once its job is no longer `running` or its worker has been told `lease_lost`.
- The same happens within about a second of the end of a freeze, or of being able to save again after a renewal or a result got a 5xx. A refused claim or failure gives no more time, so a worker that was silent throughout a failure to save may still lose its lease.
- When a trial uses up its attempts, its setting is abandoned and that setting's other trials are canceled. The budget isn't refunded. Where rule 18 calls for a tenth less, that goes at the end of the next round. It's also ordered if the best version is under the target, and the abandoned rate was over nine tenths of that version's.
- A title is `failed` if its ladder is empty or one of its full encodes has failed. Its other full encodes go on.
- A full encode's size is recorded, but doesn't change the ladder.
- A title can't be edited. For a larger budget, revise it.
- A revision's first round leaves out only the very settings that it inherited, so it may try a rate that's close to one of them. Its budget is applied to what's left, and may be too small for one setting.
- An inherited setting's `round` is 0, and a revision's own rounds count from 1.
- A revision copies `needs_approval`, and not the approval. It keeps its `revision_of` when the original is removed.
- A request to revise that deserves both 400 and 409 gets 400. A null in its body gets 400, as in a brief.
