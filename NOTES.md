# Notes

## Rules that must always hold
1. Each batch counts once, however many workers ran it and however often they report it.
2. The estimate and SUMS use only the unbroken run from the first batch, and SUMS uses all of it. A slow
   batch is never skipped.
3. The same batch results give the same stopping point and estimate, in any arrival order.
4. A study stops at the first batch where its run is precise enough by its latest precision, which PLAN
   shows, even if the run had already passed that batch. It's never called precise when it isn't.
5. Duplicate runs that disagree are flagged, even after the study has ended.
6. A result or a vote that was acknowledged is never lost or changed, and a published estimate never
   changes.
7. A worker that hangs, leaves or has voted can't block a batch for good while one that hasn't voted
   on it is free.
8. A worker never gets a batch that's finished, that it has voted on, or that's more than `ahead` past
   the unbroken run or past `max`.
9. The printed mean is the run's to the nearest millionth, and the printed margin is never too small.
10. A checked batch counts only with sums that two different workers voted for. So with `confirm=1`, one
    wrong worker can't change the stopping point, mean or margin, in any arrival order.
11. A plan never changes, but for its precision while the study runs. Such a change loses no result, vote
    or flag, and touches no other study. It survives a crash once it has got `OK`, and changes nothing if
    it's refused.
12. One study's waiting workers, disputes or changes of precision don't stall the others.
13. A server whose data alone is over its memory limit exits, and never says that it's listening.

## Other rules that a user would notice
These are in neither SPEC.md nor README.md.

### Plans
- A plan that could stop after a single scenario is refused, since that has no variance. A `max`
  under 30 needs a `min` too.
- A study's changes of precision are made in the order they came. The study runs on while one waits, so
  it can end first, and then the change gets `ERR ended`.

### Issuing batches
- An unfinished batch whose holders have all left or voted is issued again at once. If it crashes every
  worker that takes it, the study waits for it, and `counted` in STATUS shows where.
- Once a worker has voted on a batch, its other connections don't keep it from being issued. But one
  that's running it gets `ERR busy` from NEXT until it reports, and CANCEL if the study ends first.
- Connections wait in NEXT in the order they came, and one that's passed over keeps its place.
- A copy can come up to a second late. So can the reply to a waiting NEXT, when a client reports an
  unchecked batch that it doesn't hold.
- If a copy's worker leaves or votes while another still holds the batch, the next copy's wait stays doubled.
- A batch's other runs aren't canceled when one of them finishes, so that they can be compared. But they
  are when the study ends, so a wrong copy of an unchecked batch that ends a study is never compared with
  the original.

### Reports and votes
- A report names no seed, and counts even if its sender doesn't hold the batch, or the batch was never
  issued. So a worker's result is still good after it reconnects or the server restarts.
- A report's sums are checked for range alone. Some in range are impossible too, such as an odd sum of
  squares with an even total, and they're accepted, since a worker may add its squares in floats.
- A sum of squares that's too small or too large for whole losses with that total never counts. If its
  batch has a result, it's flagged like any other that disagrees. Otherwise it gets `ERR impossible`, and
  is flagged once the batch has a result or a vote, even the same worker's.
- A report that gets `ERR bad` raises no flag. Real sums that are over the limits get it too, and their
  study can't finish.
- A name with several tokens is one worker, and a worker can raise a flag by disagreeing with itself.
- Results that arrive after a study has ended are saved and compared, and a vote is saved even after its
  batch or its study has finished.
- `flagged` covers all of a study's batches, even those past the stopping point, and can still go up
  after the estimate is published. Only the first report that disagrees is kept for each batch.
- WORKERS counts votes past the stopping point too. But `alone` ends there, so it goes down when a looser
  precision ends a study at an earlier batch.
- The number after FLAGS is a batch's, so 0 gets `ERR bad`. Leave it out for the first page.

### Connections
- A line that isn't a command or is over 1,024 bytes, or a failed AUTH, closes the connection.
- A client that has signed in may stay silent for any length of time. One that closes its sending
  side while NEXT or WAIT is waiting is taken to have left.
- At a shutdown, a waiting NEXT gets `OK none`, and a waiting WAIT gets `ERR running`. A request that's
  still waiting for its turn after a few seconds gets no reply, and changes nothing.
