# Notes

## Open questions about the spec
- **Which result counts when duplicate runs disagree?** The spec only says that they're flagged. Here
  the first one counts, both are kept for a person to look at, and the study goes on. So for a
  flagged batch, and only for one, arrival order can matter. Holding the study for a ruling would be
  the alternative.
- **What is "precise enough"?** Here: the normal confidence interval of the mean loss per scenario
  is within a given percentage of that mean, after a minimum number of batches.
- **Can a loss be negative?** Here "whole-number" means 0 or more, for each scenario.

## Rules that must always hold
1. Each batch counts once, however many workers ran it and however often they report it.
2. The estimate uses only an unbroken run from the first batch. A slow batch is never skipped.
3. The same batch results give the same stopping point and estimate, in any arrival order.
4. A study stops at the first batch where its run is precise enough, and is never called precise
   when it isn't.
5. Duplicate runs that disagree are flagged, even after the study has ended.
6. A result that was acknowledged is never lost, and a published estimate never changes.
7. A worker that hangs or disappears never holds up a study while another is free to work.
