# Reviews

## 2027-01-08, of 407cf6b: no bug found

Tried on the built server:
- About 40,000 generated titles and revisions, with smooth, tied and wild reports, against a separate model of the ladder, bridges, kept encodes, gaps and verdicts. All agreed. In 600 more searches with a smooth encoder and budget to spare, no jump was left.
- Strangers and workers on the operators' routes, another worker's lease, repeats with and without an idempotency key, racing results, claims and approvals, odd numbers and text, and paging.
- 30 kills and stops under eight workers, with all 12,300 results kept once each. Real lease endings and retries across a restart. Data from two earlier builds, and behind a link. A second server and a journal cut short, which are both refused.
- The limits of each field, 10,000 reports by test/run.py, and a chain of 14 revisions that reached 1,769 settings. No request that I timed took over 20 ms.

Not tried: a full disk, a power cut, or a clock that's set back.

### For the owner to decide
These follow the ticket or NOTES.md, but can cost quality or money. The first four revise A, the last ticket's first case, which has finished encodes of 475 (470,000 bytes, quality 84) and 4,750 (4,700,000 bytes, quality 90).

1. **A connection can drop to a much worse encode while a better one is paid for.** Revise A with `{"trial_budget": 1, "connections_kbps": [500, 6000], "keep_within": 7}`, and report 4,600,000 and 90.5 at 5,700. The ladder is 475 alone, so 6,000 gets 84, and the finished 90 goes unused. The ticket alone would keep the 90, but SPEC.md forbids that, as it's larger and worse than 5,700. With `keep_within` 1, the half point costs a full encode. This is NOTES.md's first open question.
2. **So it can when the paid encode is as good as the new version, or better,** since only a lower one is kept. In 1, report 90 in place of 90.5: 6,000 gets 84 again, though keeping 4,750 would lose nothing and break no rule. That's the second open question. Or revise A with `{"trial_budget": 1, "connections_kbps": [500, 3000, 5000], "target_quality": 85, "keep_within": 2}`, and report 2,800,000 and 86 at 2,850. Now 5,000 gets 84, under the target, though the finished 90 fits it.
3. **A bridge is still encoded after keeping has closed its jump.** Revise A with `{"trial_budget": 2, "connections_kbps": [500, 6000], "max_quality_jump": 6, "keep_within": 1}`. Report 5,100,000 and 91 at 5,700, and 1,600,000 and 87 at 1,645. The ladder keeps 84 and 90, which are close enough, but 1,645 gets a full encode, and is best for no connection.
4. **Approving doesn't look at related titles.** Two revisions of A that each choose 5,700 each encode it, as README.md warns.

## 2027-01-08, of 5da7026: one bug

This looked where the last review didn't. Tried on the built server:
- 1,500 made-up films, whose encoders overshoot, undershoot, or have floors and ceilings, each against the best that its picture sizes could give. Each was also reached by a revision, and run again with its results in another order, which changed nothing. Six fresh searches left a connection over 5 points short.
- Abandoned settings at each speed. 10,001 last attempts that ran out at once, and a lease that fell due during SIGINT.
- Five minutes of refused writes, a frozen process, full memory, odd token lists, and a data folder that's removed or replaced in use. The store refuses writes once it notices that, though a result sent straight after a move went to the moved folder.

Tried in simulated scenes: a clock that's set back or forward, a full disk, and power cuts just after a repeat, a failed sync or a `lease_lost`. No accepted result was lost, and no lost lease came back. Not tried: a disk that's really full.

### Bug: a cartoon's search gives up without trying the larger picture at the faster speed
Submit a title with one scene of 8,000 ms, pictures of 640 by 360 and 1920 by 1080, speeds [500, 4000] and a budget of 100. The film is easy, so the small picture gains nothing from a higher rate:

| Trial | Bytes | Quality |
|-|-|-|
| 360 at 475 | 250,000 | 77 |
| 360 at 3,800 | 250,000, or 900,000 | 77 |
| 1080 at 475 | 470,000 | 63 |
| 1080 at 3,800, if it were ordered | 3,795,000 | 97 |

**The right answer** is to go on and try 1080 at a rate for the 4,000 connection, which meets the target. SPEC.md says that the service "orders more trials where gaps remain", to find the picture sizes that a film deserves, and here a gap and 97 trials remain.

**The program** stops after the first three with `nothing_left_to_try`. It commissions 360 at 475 alone, so 4,000 gets 77, and is `below_target` by 18. A revision with a budget of 5,000 orders no trial, even with the speeds [4000], so the operator can't act on the gap by paying more. Yet the same film reaches 95.58 in 8 trials if it's submitted with [4000] alone, and in 13 if 360 at 3,800 reports 250,000 and 77.01.

README.md does warn that `nothing_left_to_try` only means that the guesses ran out. I count this as a bug because adding a slow connection costs the fast one 18 points, on the kind of film that SPEC.md names.

### For the owner to decide
Each title has one scene of 8,000 ms and one picture size of 640 by 360.

1. **A running encode is still thrown away if the service can't take renewals, but isn't restarted.** Ann reports 99% of a full encode. Then every write fails for 330 seconds, and each of her renewals gets 507, while `/healthz` answers 200. Or the process is frozen for 310 seconds by SIGSTOP, as in a paused machine. Afterward her result gets 409 `lease_lost`, and the job is `retrying` with a failure against her. A clock that jumps six minutes ahead costs a lease too. Should rule 10 cover these? Today only a start gives the time back.
2. **A middle connection's abandoned setting may never be made up for.** With speeds [500, 2000, 5000], a budget of 50 and `max_quality_jump` 30, report 475,000 and 60 at 475, and 4,750,000 and 90 at 4,750, and fail 1,900 three times. The search stops with 47 trials left, and 2,000 gets 60, where 1,900 would give 78. The only gap is `below_target` by 5, which doesn't point to that connection. NOTES.md orders a setting again if it "might have helped", and the program counts only help to the best version. A revision does order 1,900 again.
3. **A retry waits out a clock's error.** If a job is given back while the clock is a day ahead, and the clock is then corrected, the job stays `retrying` for that day, even across a restart. Meanwhile its title gets `cannot_retry` and `cannot_revise`.
4. **Retrying doesn't look at related titles.** If a title with a failed full encode is revised, and that encode is then retried too, both titles encode the setting. It's the limit that README.md gives for approving both.
