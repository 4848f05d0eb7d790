# Notes

## Open questions
- **What does a budget count?** Here, trial jobs ordered: one sample scene at one setting. A job that is handed out again, after a failure or a lost lease, isn't charged again.
- **What is a quality gap?** Here, a connection speed that no version fits, a jump in quality between neighboring versions that is wider than the title allows, or a best version that is under the title's target.
- **What makes a version larger, or worse?** Here, the bytes that its sample scenes took, and not the data rate that was asked for; and the mean of its scenes' scores, weighted by their lengths, and not its worst scene.
- **Are workers trusted?** Here, one that has a token is believed. Nothing checks its numbers but their ranges.

## Rules that must always hold
1. No version in my ladder is both larger and worse than another setting that was tested.
2. A setting is never compared until every one of the title's sample scenes has reported for it.
3. A title never gets more trials than its budget.
4. When the trials stop, I'm told of every quality gap that is left.
5. Each connection speed gets the best tested version that fits it, or one that meets the target.
6. Only the ladder's versions are encoded in full, once each, and the ladder never changes afterward.
7. A result counts only if it's from the worker who holds the job, and once accepted it's never lost or replaced.
