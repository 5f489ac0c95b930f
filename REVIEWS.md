# Reviews

## 2027-01-08, at 55e7dc7
**No bug found.**

### What was tried, on the built server
- 8,000 random studies against a separate model in exact fractions, with wrong and impossible reports,
  votes, PRECISION, dropped connections and 2,000 kills. Every reply, seed and CANCEL matched.
- 133 studies on 12 workers that hung, left or were wrong, with racing PRECISIONs and a restart while
  busy. Each gave a single worker's answer. README.md's example, opened at 0.1%, killed and then loosened
  to 0.5%, gave the line that's printed there.
- Odd percentages, names and numbers, cut-off and pipelined lines, and callers with no token.
- PRECISION on data from three earlier builds, and while writes to the disk failed. A second server on
  one folder, also through a link, a folder replaced while in use, and each data file cut or removed.
- 990,000 checked batches with the largest sums, ended by PRECISION with thousands of workers and WAITs.
  Also 100 WORKERS at once, 10,000 studies and three pages of FLAGS. Running out of memory wasn't tried.

### For the owner to decide
README.md or NOTES.md names each of these, but they could hurt a user. The worst is first. A stands for
`200 20200`, in a study with `scenarios=2`.

1. **A looser precision can drop a large loss that was already counted, for good.** This is NOTES.md's
   open question. With `precision=1%`, report A for batches 1 to 200, but `1000000 1000000000000` for
   batch 31. Those 200 give 2,599.5 ± 4,899.4. `PRECISION t 2.5516%` leaves the study running, and the
   smallest step from there, to `2.5517%`, publishes `precise mean=100.000000 margin=2.551656 batches=30`.
   A study opened with that precision would say the same, so SPEC.md is kept. But the reply is a plain
   `OK`, no command shows the sums of the longer run, and README.md's advice to loosen in small steps
   doesn't help. Should a user be able to see those sums, before or afterward?
2. **A wrong copy that ends a study is never flagged.** With `min=2 precision=10% ahead=1 patience=1`, ann
   reports A for batch 1 and takes batch 2. bo gets a copy, and reports `210 22050`. ann gets CANCEL, and
   the estimate is `precise mean=102.500000 … flagged=0`, where her A would have given a mean of 100.
3. **A report counts though its batch was never issued.** `DONE n 50 2 2` gets `OK recorded` in a study
   that has issued nothing. So a report that's meant for another study, or for one of the same name in an
   earlier folder, goes into the estimate. Sums that no whole losses have, such as `200 20001`, count too.
4. **A cut data file can undo a published estimate.** After a kill, with state.1's contents cut in half,
   the server started with 91 of 200 results, and a study that had ended was `running`. The log only
   spoke of 122 bytes. After a clean stop, the same cut was refused.
5. **A hung batch can hold up a study for much longer than `patience`.** With `ahead=10000 patience=1`
   and batch 1 hung, a second worker ran 9,999 batches before it got that one, and 30 were needed. And
   when each copy's worker left at once, the copies came after 1, 2, 4, 8 and 16 s.
6. **Some studies can't finish, and can't be stopped.** A real loss of 2 × 10^16 gets `ERR bad`, with no
   flag. Two names that disagree on a checked batch wait for a third, even once one sends the other's sums.
7. **Changes of precision hold up other studies.** On 990,000 batches, one took 0.23 s. But 50 at once
   kept a DONE for another study waiting for 13 s.
