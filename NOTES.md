# Notes

## Open questions about the spec
None.

## Rules that must always hold
1. Each batch counts once, however many workers ran it and however often they report it.
2. The estimate uses only an unbroken run from the first batch. A slow batch is never skipped.
3. The same batch results give the same stopping point and estimate, in any arrival order.
4. A study stops at the first batch where its run is precise enough, by the precision that PLAN shows,
   and is never called precise when it isn't.
5. Duplicate runs that disagree are flagged, even after the study has ended.
6. A result or a vote that was acknowledged is never lost or changed, and a published estimate never
   changes.
7. A worker that hangs, leaves or has voted can't block a batch for good while one that hasn't voted
   on it is free.
8. A worker never gets a batch that's finished, that it has voted on, or that's more than `ahead` past
   the unbroken run or past `max`.
9. The printed mean is the run's to the nearest millionth, and the printed margin is never too small.
10. A checked batch counts only with sums that two different workers voted for.
11. With `confirm=1`, one wrong worker can't change the stopping point, mean or margin, in any arrival
    order.
12. A plan never changes, but for its precision while the study runs. Such a change survives a crash
    once it has got `OK`, and changes nothing if it's refused.
13. A change of precision loses no result, vote or flag, and touches no other study.
14. A study stops where it would have if it had been opened with its latest precision, even if its run
    had already passed that batch.
15. SUMS counts each batch of the unbroken run from the first once, and no other batch.
16. One study's waiting workers, disputes or changes of precision don't stall the others.
17. A server whose data alone is over its memory limit exits, and never says that it's listening.

## Other rules that a user would notice
- "Precise enough" means that the normal confidence interval of the mean loss per scenario is within
  `precision` of that mean, after `min` batches. No loss is negative.
- When a looser precision ends a study at an earlier batch, `counted` in STATUS and `alone` in WORKERS
  go back to that batch, even if a costly one after it had made the run less precise again. Every batch
  that could be reported before still can be.
- When runs of an unchecked batch disagree, the first counts, and the study goes on.
- A report's sums are checked for range alone. Some in range are impossible too, such as an odd sum of
  squares with an even total, and they're accepted, since a worker may add its squares in floats.
- A report that gets `ERR bad` raises no flag. Real sums that are over the limits get it too, and their
  study can't finish.
- When a study ends, a counted batch's other runs are canceled with the rest. So a wrong copy of an
  unchecked batch that ends a study is never compared with the original.
- A worker is only spare once every batch within `ahead` that it could take has a holder. So with
  `ahead=10000` and a hung first batch, a study that needs 30 batches runs 10,000.
- A report names no seed, and counts even if its batch was never issued.
- A worker is a name in TOKENS, however many tokens and connections it has. Its vote on a checked batch
  is its first possible report of it, even after the batch or the study has finished.
- A checked batch is flagged, for good, once it has a vote and any report differs from its first vote,
  even an earlier one with impossible sums, or a later one from the same worker.
- An unfinished batch whose holders have all left or voted is issued again at once, before any new one.
  If it crashes every worker that takes it, or every worker has voted and no two agree, the study
  waits for it, and `counted` in STATUS shows where.
- Once a worker has voted on a batch, its other connections don't keep it from being issued. But one
  that's running it gets `ERR busy` from NEXT until it reports, and CANCEL if the study ends first.
- Among batches without a holder, the lowest number is issued first, whether or not it has a vote.
- Of the waiting connections that could take a batch, the one that has waited longest is served first.
  One that's passed over keeps its place.
- Among stragglers, the lowest number is copied first. A copy can come up to a second late.
- If a copy's worker leaves or votes while another still holds the batch, the next copy's wait stays doubled.
- A batch's other runs aren't canceled when one of them finishes, so that they can be compared.
- Any client may report any batch up to `ahead` past the unbroken run, even without holding it, so a
  worker's result is still good after it reconnects or the server restarts.
- When a client reports an unchecked batch that it doesn't hold, waiting workers can hear up to a
  second late.
- Results that arrive after a study has ended are saved and compared, but only count in SUMS.
- `flagged` covers all of a study's batches, even those past the stopping point, and can still go up
  after the estimate is published. Only the first report that disagrees is kept for each batch.
- A sum of squares that's too small or too large for whole losses with that total never counts, and is
  no vote. If its batch has a result, it's flagged like any other that disagrees. Otherwise it gets
  `ERR impossible`, and is flagged once the batch has a result or a vote, even the same worker's.
- WORKERS counts votes past the stopping point too, but `alone` ends there.
- The number after FLAGS is a batch's, so 0 gets `ERR bad`. Leave it out for the first page.
- A plan that could stop after a single scenario is refused, since that has no variance. A `max`
  under 30 needs a `min` too.
- A line that isn't a command or is over 1,024 bytes, or a failed AUTH, closes the connection.
- A client that has signed in may stay silent for any length of time. One that closes its sending
  side while NEXT or WAIT is waiting is taken to have left.
- At a shutdown, a waiting NEXT gets `OK none`, and a waiting WAIT gets `ERR running`. A request that's
  still waiting for its turn after a few seconds gets no reply, and changes nothing.
- A study's changes of precision are made one at a time, in the order they came, and studies take turns.
  The study runs on while one waits, so it can end first, and then the change gets `ERR ended`.
