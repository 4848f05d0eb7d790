# Reviews

## 2027-01-08, of 407cf6b: no bug found

Tried on the built server:
- About 40,000 generated titles and revisions, with smooth, tied and wild reports, against a separate model of the ladder, bridges, kept encodes, gaps and verdicts. All agreed. In 600 more searches with a smooth encoder and budget to spare, no jump was left.
- Strangers and workers on the operators' routes, another worker's lease, repeats with and without an idempotency key, racing results, claims and approvals, odd numbers and text, and paging.
- 30 kills and stops under eight workers, with all 12,300 results kept once each. Real lease endings and retries across a restart. Data from two earlier builds, and behind a link. A second server and a journal cut short, which are both refused.
- The limits of each field, 10,000 reports by test/run.py, and a chain of 14 revisions that reached 1,769 settings. No request that I timed took over 20 ms.

Not tried: a full disk, a power cut, or a clock that's set back.

### For the owner to decide
These follow the ticket or NOTES.md, but can cost quality or money. The first four revise A, the last ticket's first case, which has finished encodes of 475 (470,000 bytes, quality 84) and 4,750 (4,700,000 bytes, quality 90).

1. **A connection can drop to a much worse encode while a better one is paid for.** Revise A with `{"trial_budget": 1, "connections_kbps": [500, 6000], "keep_within": 7}`, and report 4,600,000 and 90.5 at 5,700. The ladder is 475 alone, so 6,000 gets 84, and the finished 90 goes unused. The ticket alone would keep the 90, but SPEC.md forbids that, as it's larger and worse than 5,700. With `keep_within` 1, the half point costs a full encode. This is NOTES.md's first open question.
2. **So it can when the paid encode is as good as the new version, or better,** since only a lower one is kept. In 1, report 90 in place of 90.5: 6,000 gets 84 again, though keeping 4,750 would lose nothing and break no rule. That's the second open question. Or revise A with `{"trial_budget": 1, "connections_kbps": [500, 3000, 5000], "target_quality": 85, "keep_within": 2}`, and report 2,800,000 and 86 at 2,850. Now 5,000 gets 84, under the target, though the finished 90 fits it.
3. **A bridge is still encoded after keeping has closed its jump.** Revise A with `{"trial_budget": 2, "connections_kbps": [500, 6000], "max_quality_jump": 6, "keep_within": 1}`. Report 5,100,000 and 91 at 5,700, and 1,600,000 and 87 at 1,645. The ladder keeps 84 and 90, which are close enough, but 1,645 gets a full encode, and is best for no connection.
4. **Approving doesn't look at related titles.** Two revisions of A that each choose 5,700 each encode it, as README.md warns.
