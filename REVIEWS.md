# Reviews

## 2027-01-08, at 55e7dc7
**No bug found.**

### What was tried, on the built server
- 8,000 random studies against a separate model in exact fractions, with wrong and impossible reports,
  votes, PRECISION, dropped connections and 2,000 kills. Every reply, seed and CANCEL matched.
- 133 studies on 12 workers that hung, left or were wrong, with racing PRECISIONs and a restart while
  busy. Each gave a single worker's answer. README.md's example, opened at 0.1%, killed and then loosened
  to 0.5%, gave the line that's printed there.
- Odd percentages, names and numbers, cut-off and pipelined lines, and callers with no token.
- PRECISION on data from three earlier builds, and while writes to the disk failed. A second server on
  one folder, also through a link, a folder replaced while in use, and each data file cut or removed.
- 990,000 checked batches with the largest sums, ended by PRECISION with thousands of workers and WAITs.
  Also 100 WORKERS at once, 10,000 studies and three pages of FLAGS. Running out of memory wasn't tried.

### For the owner to decide
README.md or NOTES.md names each of these, but they could hurt a user. The worst is first. A stands for
`200 20200`, in a study with `scenarios=2`.

1. **A looser precision can drop a large loss that was already counted, for good.** This is NOTES.md's
   open question. With `precision=1%`, report A for batches 1 to 200, but `1000000 1000000000000` for
   batch 31. Those 200 give 2,599.5 ± 4,899.4. `PRECISION t 2.5516%` leaves the study running, and the
   smallest step from there, to `2.5517%`, publishes `precise mean=100.000000 margin=2.551656 batches=30`.
   A study opened with that precision would say the same, so SPEC.md is kept. But the reply is a plain
   `OK`, no command shows the sums of the longer run, and README.md's advice to loosen in small steps
   doesn't help. Should a user be able to see those sums, before or afterward?
2. **A wrong copy that ends a study is never flagged.** With `min=2 precision=10% ahead=1 patience=1`, ann
   reports A for batch 1 and takes batch 2. bo gets a copy, and reports `210 22050`. ann gets CANCEL, and
   the estimate is `precise mean=102.500000 … flagged=0`, where her A would have given a mean of 100.
3. **A report counts though its batch was never issued.** `DONE n 50 2 2` gets `OK recorded` in a study
   that has issued nothing. So a report that's meant for another study, or for one of the same name in an
   earlier folder, goes into the estimate. Sums that no whole losses have, such as `200 20001`, count too.
4. **A cut data file can undo a published estimate.** After a kill, with state.1's contents cut in half,
   the server started with 91 of 200 results, and a study that had ended was `running`. The log only
   spoke of 122 bytes. After a clean stop, the same cut was refused.
5. **A hung batch can hold up a study for much longer than `patience`.** With `ahead=10000 patience=1`
   and batch 1 hung, a second worker ran 9,999 batches before it got that one, and 30 were needed. And
   when each copy's worker left at once, the copies came after 1, 2, 4, 8 and 16 s.
6. **Some studies can't finish, and can't be stopped.** A real loss of 2 × 10^16 gets `ERR bad`, with no
   flag. Two names that disagree on a checked batch wait for a third, even once one sends the other's sums.
7. **Changes of precision hold up other studies.** On 990,000 batches, one took 0.23 s. But 50 at once
   kept a DONE for another study waiting for 13 s.

## 2027-01-08, a second review, at 981b3db
**One bug found.**

### Bug: workers that wait on a disputed study stall every other study, for minutes
**Input.** This is 50 machines of 16 cores, with a model whose runs never agree, as when it ignores its
seed. `ahead` is three times the workers, as README.md advises.
1. Put 51 names in TOKENS: w0 to w49, and ann.
2. Send `OPEN x seed=1 scenarios=2 precision=1% confirm=1 ahead=2400`, and
   `OPEN g seed=1 scenarios=2 precision=0.0001%`.
3. Open 16 connections for each of w0 to w49. Each loops on `NEXT x`, and asks again after `OK none`.
   Name number i answers a batch at once with `DONE x number 200 S`, where S is 20200 + 2 × i.
4. Meanwhile ann loops on `NEXT g` and `DONE g number 200 20200`. Let it run for 12 minutes.

**The right answer.** Once every name has voted, x waits for a new one, as README.md says. Its workers
have nothing to do but get `OK none` every 30 s, and g goes on as usual. When the same workers agree,
their 120,000 votes take 8 s, and ann never waits over 0.05 s. When 800 connections wait on an unchecked
study, the server uses 2% of a core.

**What it did.** The 120,000 votes took over six minutes, and ann's requests took up to 35 s each. The
server stayed at 100% of a core after the last vote. From about 430 s, **one `DONE g` waited for 333 s,**
and was only answered some 45 s after x's workers had all been disconnected. In two more runs, the log
said four times that "a sync still hasn't finished after another 30 s … Check the disk". The disk wasn't
slow: in the timed run, another process's syncs on it took under 0.01 s. No reply was seen to be wrong.

**To see it in a minute,** have each name report batches 1 to 2,400 by DONE alone, which takes 6 s, and
then start the 800 connections. From their first `OK none` on, a batch of g took up to 36 s, an AUTH took
9 s, and `OK none` came after as much as 61 s. Fewer names give shorter stalls, which keep coming back:

| Names, all of which have voted | Connections each | `ahead` | Slowest batch of g |
|-|-|-|-|
| 10 | 200 | 6,000 | 21 s |
| 20 | 32 | 2,000 | 10 s |
| 2 | 2,500 | 10,000 | 8 s |
| 1, with no dispute, waiting for a second name | 5,000 | 10,000 | 4 s |
| 10 | 16 | 500 | 0.1 s |

### What else was tried, on the built server
- Running out of memory, and restarting there. Reads, CANCEL, WAIT and a PRECISION that ended a study
  still worked, and the counts were the same after a kill.
- Six kills or stops while the data file was being rewritten, and 176 copies of a folder in use. No
  acknowledged result was lost.
- 3,000 silent strangers with 1,024 file descriptors, a full listener, signals with 8,000 waiting, and a
  log that's closed or never read.
- In real time: two minutes of silence or WAIT, a line that stalls, CANCEL in the middle of a line, a
  client that never reads, and one that floods the server from its place in line.
- Odd TOKENS and `--data` values, a folder that holds other files, and studies named `.`, `..`, `a` and `a.`.
- demo/worker.py, 18 at once on six studies, through kills, stops and pauses of the server. Each estimate
  had the sums of its seeds' batches.

### For the owner to decide
README.md's words on memory say less than what happens.
- It gives 150 MB for a million checked batches. With a study's name of 64 bytes and workers' of 40,
  900,000 took about 200 MB.
- It says that writes get `ERR down` when memory is full. New connections can also get no answer: with
  `STET_MEMORY=32M` full, 38 of 450 got none to AUTH within 5 s. And with `STET_MEMORY=16M`, on a folder
  that was filled at `64M`, the server printed `listening on`, but didn't answer AUTH in a minute.
