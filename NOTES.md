# Notes

## Open questions about the spec
- **Which result counts when duplicate runs disagree?** The spec only says that they're flagged. Here
  the first one counts, both are kept for a person to look at, and the study goes on. So for a
  flagged batch, and only for one, arrival order can matter. Holding the study for a ruling would be
  the alternative.
- **What is "precise enough"?** Here: the normal confidence interval of the mean loss per scenario
  is within a given percentage of that mean, after a minimum number of batches.
- **Can a loss be negative?** Here "whole-number" means 0 or more, for each scenario.
- **How closely should a report's sums be checked?** Here the sum of squares has to lie between the
  least and the greatest that its total allows. Some in that range are impossible too, such as an
  odd one with an even total, and they're accepted. Only a duplicate run would show them up.
  Refusing them would stall a worker that adds its squares in floating point, on half its batches.
- **Should a report that gets `ERR bad` raise a flag?** Here it doesn't, so a run whose sum overflowed
  to a negative number leaves no trace. Real sums that are over the limits get it too, and their study
  can't finish.
- **Should the estimate wait for a counted batch's other runs?** Here they're canceled with the rest.
  So a wrong copy that ends a study is never compared with the original, and `flagged` is 0.
- **When is a worker spare?** Here, only once every batch within `ahead` has been issued. So with
  `ahead=10000` and a hung first batch, a study that needs 30 batches runs 10,000. Copying an overdue
  batch before issuing a new one would be the alternative.
- **Should a report have to name its seed?** Here it doesn't, and it counts even if its batch was never
  issued. So one with the wrong study or number can go unnoticed, since nobody then runs that batch.

## Rules that must always hold
1. Each batch counts once, however many workers ran it and however often they report it.
2. The estimate uses only an unbroken run from the first batch. A slow batch is never skipped.
3. The same batch results give the same stopping point and estimate, in any arrival order.
4. A study stops at the first batch where its run is precise enough, and is never called precise
   when it isn't.
5. Duplicate runs that disagree are flagged, even after the study has ended.
6. A result that was acknowledged is never lost, and a published estimate never changes.
7. A worker that hangs or disappears can't block a study for good while another is free to work.
8. A worker never gets a batch that's finished, more than `ahead` past the unbroken run, or past `max`.
9. The printed mean is the run's to the nearest millionth, and the printed margin is never too small.

## Other rules that a user would notice
- A batch whose last worker has left is issued again at once, before any new one. If it crashes every
  worker that takes it, the study waits for it, and `counted` in STATUS shows where.
- Among stragglers, the lowest number is copied first. A copy can come up to a second late.
- If a copy's worker leaves while another still holds the batch, the next copy's wait stays doubled.
- A batch's other runs aren't canceled when one of them finishes, so that they can be compared.
- Any client may report any batch up to `ahead` past the unbroken run, even without holding it, so a
  worker's result is still good after it reconnects or the server restarts.
- When a client reports a batch that it doesn't hold, waiting workers can hear up to a second late.
- Results that arrive after a study has ended are saved and compared, but don't count.
- `flagged` covers all of a study's batches, even those past the stopping point, and can still go up
  after the estimate is published. Only the first report that disagrees is kept for each batch.
- A sum of squares that's too small or too large for whole losses with that total never counts. If
  its batch has a result, it's flagged like any other that disagrees. Otherwise it gets
  `ERR impossible`, and is flagged once the batch has a result, even one from the same worker.
- The number after FLAGS is a batch's, so 0 gets `ERR bad`. Leave it out for the first page.
- A plan that could stop after a single scenario is refused, since that has no variance. A `max`
  under 30 needs a `min` too.
- A line that isn't a command or is over 1,024 bytes, or a failed AUTH, closes the connection.
- A client that has signed in may stay silent for any length of time. One that closes its sending
  side while NEXT or WAIT is waiting is taken to have left.
- At a shutdown, a waiting NEXT gets `OK none`, and a waiting WAIT gets `ERR running`.
