# batchq

batchq is a TCP server for estimating insurance losses by simulation. It shares the work among any number
of machines, and stops them once the estimate is precise enough. The costliest cases often take longest to
simulate, so an estimate from whatever came back first could be too low. batchq gives the answer that a
single machine would have got by doing the work in order.

## How it works
- A *scenario* is one random trial of your model, such as a year's claims, and gives one loss.
- A *study* estimates the mean loss per scenario. Its settings are its *plan*.
- A study's work comes in *batches*, which are numbered from 1. Each has the same number of scenarios, and
  its own seed for their random numbers.
- A *worker* is a client that asks for a batch, runs it, and reports the sum of its losses and the sum of
  their squares. The report that counts is the batch's *result*, and the batch is then *finished*.
- The *unbroken run* is the finished batches from batch 1 up to the first gap. If batches 1, 2 and 4 are
  finished, it has two batches, and batch 4 waits for batch 3.

The *stopping point* is the first batch at which the unbroken run is precise enough. The server then
cancels the other batches, and publishes the estimate. A batch that takes too long is a *straggler*, and a
spare worker gets a copy of it. If two reports of a batch disagree, the batch is *flagged*, and the study
goes on. You can also have batches [*checked*](#confirming-batches), so that two workers have to agree.

## Running a study
This starts a server, opens a study, and runs it on four sample workers until the mean is known to within
0.5%. It needs Python 3. Run it in bash, from the project's folder:

    stet build
    export TOKEN=$(python3 -c 'import secrets; print(secrets.token_hex(16))')
    TOKENS=ann:$TOKEN tmp/main --listen 127.0.0.1:7000 --data data &
    server=$!
    sleep 1
    exec 3<> /dev/tcp/127.0.0.1/7000
    ask() { echo "$1" >&3; read -r reply <&3; echo "$reply"; }

    ask "AUTH $TOKEN"
    ask "OPEN motor seed=2027 scenarios=1000 precision=0.5%"
    for _ in 1 2 3 4; do demo/worker.py 127.0.0.1 7000 motor & done
    ask "WAIT motor"

The last line prints the estimate, however many workers you start:

    OK precise mean=2391914.008979 margin=11947.176990 batches=188 scenarios=188000 total=449679833688 squares=2388846658379154380 flagged=0

So the mean loss is about 2,391,914 ± 11,947 cents, with 95% confidence, and it took 188 batches. Stop the
server with `kill $server`. The study stays in the folder data/.

To run your own model, copy demo/worker.py and replace its `scenario_loss`. TOKENS is a list of
`name:token` pairs, with commas between them. A token has to be one word, and anyone with one may use every
command. Traffic isn't encrypted, so use a private network.

## The protocol
A request is one line of words, and its reply is `OK …` or `ERR word`. A study's name is up to
64 characters from `a-z 0-9 - _ .`.

| Request | Reply |
|-|-|
| `AUTH token`, which has to come first | `OK name` |
| `OPEN study setting=value …` | `OK`, also if it already exists with those settings |
| `PLAN study` | `OK` and the settings, with `confirm` only if it's above 0 |
| `PRECISION study 2%` | `OK` once the [new precision](#changing-the-precision) is saved, also if the study already has it. Otherwise `ERR ended` if the study has ended |
| `NEXT study` | `OK batch number=… seed=… scenarios=…`, `OK ended`, or after 30 s without work `OK none`, and you ask again |
| `DONE study number total squares` | `OK recorded`, `OK repeated`, `OK flagged` if it disagrees, or `OK pending` if it has yet to be [confirmed](#confirming-batches) |
| `STATUS study` | `OK stage counted=… finished=… flagged=…`, in batches. `counted` is the unbroken run, up to the stopping point. If `confirm` is above 0, it ends with `pending=…`, the unfinished batches that have a vote |
| `ESTIMATE study` | `OK stage mean=… margin=… batches=… scenarios=… total=… squares=… flagged=…`, or `ERR running` |
| `WAIT study` | The same, once the study has ended |
| `SUMS study` | `OK mean=… margin=… batches=… scenarios=… total=… squares=…`, for the [whole run](#seeing-the-whole-run). This isn't the estimate |
| `FLAGS study [after-number]` | `OK n`, and n lines, 1,000 at most: `number`, then `worker total squares` for the recorded report and for the other |
| `WORKERS study` | `OK n`, and n lines, in the order of the names' bytes: `name agreed=… outvoted=… pending=… alone=…` |

- A connection holds one batch at a time, and gives it up by closing. If the study ends first, the
  server sends `CANCEL study number`, which can come before any reply.
- Each scenario's loss is a whole number, 0 or more. `total` is a batch's sum of losses, up to 10^18,
  and `squares` is the sum of their squares, up to 10^32. The same seed has to give the same sums.
- The stage is `running`, `precise`, or `exhausted` if `max` batches weren't enough. `mean` is the
  loss per scenario, and its confidence interval is `mean` ± `margin`. Both have six places.
- **Check `flagged` before you rely on an estimate.** An unchecked batch counts as it was first
  recorded, flagged or not. The next section says when a flagged estimate is still good.
- In FLAGS and WORKERS, a space, a `%` or anything else in a name that isn't visible ASCII is
  percent-encoded.
- src/rejection.stet explains the errors. There are also `ERR auth` and `ERR later` for a token that's
  wrong or couldn't be checked, and `ERR down` for a write that may not have been saved. After
  `ERR down` or a lost reply, it's safe to send OPEN, PRECISION or DONE again.

| Setting | Default | Meaning |
|-|-|-|
| `seed` | required | Below 2^64. Batch n's seed is the nth output of SplitMix64 from it |
| `scenarios` | required | How many are in each batch, up to 10^9 |
| `precision` | required | The widest margin that will do, from `0.0001%` to `100%` of the mean |
| `confidence` | `95%` | `90%`, `95%` or `99%` |
| `min`, `max` | 30, 1000000 | The fewest and the most batches in the estimate, up to 1,000,000 |
| `ahead` | 100 | How far past the unbroken run batches are issued, up to 10,000. Make it a few times your number of workers, since those beyond it are spare |
| `patience` | 10 | The seconds that a batch runs before a spare worker may copy it, up to 86,400. The wait doubles with each copy |
| `confirm` | 0 | Above 0, each batch whose number it divides is *checked* by a second worker. Up to 1,000,000 |

A study stops at the first batch, from `min` on, where z × standard error ≤ precision × mean, and
the mean is above 0. The interval is the normal one, and can't know of a rare loss that hasn't come up
yet. So for a heavy tail, set `min` high enough to have seen it.

NEXT gives the lowest batch that has no worker. A worker is only spare once every batch within `ahead` that
it could take has one, so a copy can come much later than `patience`. With `ahead=10000` and a hung first
batch, a study that needs 30 batches runs 10,000.

## Changing the precision
PRECISION gives a running study a looser or a tighter `precision`, as often as you like. No other
setting can change. PLAN shows the new one, and OPEN with the old one gets `ERR exists`.

The study stops where it would have if it had been opened with the new precision. If its run has already
reached that batch, it ends at once, and **the estimate leaves out the batches after that one,** so
`counted` can go down. Their results, votes and flags are kept. The end is final, so to use more of the
batches that have run, loosen in small steps. But a rare, large loss can make a run less precise than it
was, and then even the smallest step can end the study before that loss. So **look at SUMS before and
after you loosen.** If the study needs more batches, workers carry on with those that they hold.

## Seeing the whole run
SUMS adds up batch 1 onward, up to the first batch without a result. A batch with only unconfirmed votes
has none. It works while a study runs and after it ends, goes past the stopping point, and includes results
that arrived after the end. Its fields are as in ESTIMATE, but with fewer than two scenarios it leaves out
`mean` and `margin`.

**It isn't the estimate,** since it depends on how far the workers happened to get. But if its mean is far
from the estimate's, then the batches past the stopping point hold losses that the estimate doesn't reflect.

## Confirming batches
Otherwise only stragglers are run twice, so a fast, wrong worker can leave `flagged` at 0. With
`confirm=1` every batch is checked, for twice the work, and with `confirm=10` every tenth.

**Confirming takes two names in TOKENS, and settling a dispute takes three.** A worker is a name,
however many connections it has, so workers that share a token can't confirm each other. If every name
has voted on a batch and no two agree, the study waits until you restart the server with a new one.

- A worker's first possible report of a checked batch is its *vote*, and never changes. The batch is
  finished once two votes have the same sums, and NEXT only gives it to workers that haven't voted.
- Until then, DONE gives the first that applies: `ERR impossible`, `OK recorded` if this vote finishes
  the batch, `OK flagged` if the report differs from any vote, or `OK pending`. Any OK gives up the batch.
- The batch is flagged, for good, once any report differs from its first vote. FLAGS shows that vote
  and then the earliest such report. If the first vote is outvoted, it shows the result, under its
  earlier voter's name, and then the first vote.
- In WORKERS, `agreed`, `outvoted` and `pending` count a worker's votes that match their batch's result,
  differ from it, or have none yet. `alone` counts the unchecked batches in the unbroken run whose
  result is that worker's. A worker with four zeros is left out.

**When can a flagged estimate be relied on?** With `confirm=1`, whenever no two names are wrong in the
same way, as they would be if they ran the same faulty build. Every batch in it has two workers behind
it, and the flags only show who disagreed. With any other `confirm`, it also rests on unchecked batches.
Then rely on it only if no unchecked batch in the run is flagged, and WORKERS shows `alone=0` for each
worker that was outvoted, or that FLAGS shows against a result. Otherwise, run the study again without
those workers.

## What's proved
The proofs take the store's own code on trust, and are about calls that return. They don't rule out
every panic. Any write can also get `ERR down`, as when the disk or memory is full. The
[next section](#whats-only-tested) says where they stop.

**Saved data,** after every change, starting from an empty folder:
- The estimate's sums are those of batches 1 to n, each counted once, with no gap.
- n is the first batch at which the rule above holds for the study's latest precision, in exact
  arithmetic, or else `max`. The estimate is published as soon as those batches are in, and is called
  precise only if the rule holds.
- The same batch results and plan give the same stopping point and sums, in any arrival order, and
  whatever the precision was before. But if two runs of a batch disagree, their order can decide which
  is its result.
- A run with one loss, or none, is never called precise.
- A valid plan is saved as it was given, unless another has its name or the folder is full.
- A running study accepts any valid precision, and one that has ended accepts only its own. The change
  touches no other setting or study, and no result, vote or flag. Only a looser one can end a study.
- A report of real losses is accepted for any batch within `ahead` and `max`, if its sums are within
  the limits above. A batch that could be reported before a change of precision still can be.
- An unchecked batch's result is its first report that isn't refused, and is stored as it was reported.
  It's flagged exactly if a later report differs from it, or an earlier one got `ERR impossible`.
- A worker's first possible report of a checked batch is saved as its vote, and it never has a second.
  The batch has a result exactly if two workers voted for the same sums, and it's those sums.
- A checked batch with a vote is flagged if two votes differ, and only if a report differs from the first.
- With `confirm=1`, if all votes but one worker's are right, a published estimate has the stopping point
  and sums that right results alone would give, in any arrival order.
- No report touches another batch's result, votes or flag, or another study.
- A refused plan, precision or report changes nothing, except that impossible sums are kept for a flag.
- A result, a vote, a flag or a published estimate is never changed or removed. Nor is a plan, except
  for its precision while the study runs. This is also checked at each save.

**The line that ESTIMATE and WAIT give:**
- It has the published run's stage, counts and sums, each under its own name.
- `mean` is the exact mean to the nearest millionth, with a tie going to the even one. `margin` is
  z standard errors, rounded up to a millionth. Every published run has both.
- If it says `precise`, the margin is within `precision` of the mean, but for that rounding.

**The line that SUMS gives:**
- It counts each batch from the first up to the first without a result once, and no other batch.
- Its figures are worked out and written by the same code as ESTIMATE's. It has `mean` and `margin`
  exactly if there are two scenarios or more.

**Which batch a worker is offered.** A batch is *reserved* while it has a worker and its wait hasn't
run out. That wait is `patience`, and doubles with each copy. Nothing else makes it longer. These proofs
suppose that the store never shows an older state after a newer one.
- The batch is never finished, reserved, more than `ahead` past the unbroken run, or past `max`, and
  the worker has no saved vote on it.
- Of the batches that it hasn't voted on, one without a worker is never passed over for a higher one or
  for a copy, and the lowest straggler is copied first.
- A worker only goes without while every unfinished batch within `ahead` and `max` is reserved or has
  its vote. So once a hung worker's wait runs out, a spare worker can copy its batch.
- Whenever the line of waiting connections is looked at, the one that's picked is the first that has
  something to take.
- A worker is offered `ended` exactly if the study has ended.

**Connections:**
- No command runs until a token has been accepted.
- DONE and PRECISION only get `OK` once the store has accepted a write.

## What's only tested
Everything else is only tested, including these:
- A request reaches the proved code with the study and the values that were sent, goes under its token's
  name, and gets the reply that says what happened. Every proof above relies on this.
- Requests are parsed correctly, and only a valid token is accepted.
- A write that the store has accepted survives a crash.
- The batches' seeds and the three values of z are right.
- The count in `flagged`, the two reports that FLAGS shows, and the other replies, such as STATUS and
  WORKERS, are right.
- The line of waiting connections stays in order, and the one that's picked is woken. A batch is freed at
  once when its worker leaves or votes, and canceled when its study ends.
- One study doesn't stall the others. While thousands of its connections vote, wait, hang, or send PRECISION
  or SUMS, the tests require AUTH and another study's NEXT, DONE and STATUS to be answered within 2 s. In a
  dispute, they require `OK none` to be at most 2 s late.
- A server with too little memory for its data exits, and says why.

To run the proofs and the tests:

    stet prove --thorough
    stet test --thorough --scripts

The tests in src/scenes/ run the whole server in simulation, with races, faults and plain models. The
scripts in test/ run the built server. **They need about 20,000 open files,** which `ulimit -Hn` has to
allow. Two longer scripts are run by hand, as their first lines show:
- slow/largest.sh runs a million batches on 5,000 workers, then a study in which 10,000 batches wait for a
  second vote, and then changes the precision of a million batches. It takes about three minutes.
- slow/stalls.sh runs the tests of stalls and memory at full size, in about 14 minutes.

## Speed
All studies share one core, so a few things that one does can be felt by the others.
- Each PRECISION adds up the run again. For a million batches that takes about 0.3 s, while other
  connections wait. So changes are made one at a time, with the studies taking turns and a rest as long
  after each, and fifty take about 35 s. SUMS takes turns in the same way.
- **STATUS and FLAGS don't take turns.** When 2,000 STATUS requests came at once, for a study with 10,000
  disputed batches, they delayed another study by 1.6 s.
- With 10,000 batches waiting for a second vote, the server slows to about 3,500 votes a second.

## Memory
A data folder keeps all its results in memory, at about 50 MB for each million, or 150 MB if they're
checked. Long names take more: 900,000 checked batches took 200 MB, with a study's name of 64 bytes and
workers' of 40. The limit is `STET_MEMORY`, as in `STET_MEMORY=2G`, or else the container's or the machine's.

- Start a new folder before memory is full. DONE then gets `ERR down` in every study, and new connections
  can be dropped or go unanswered.
- A folder that's merely too full for writes still opens, so that its estimates can be read.
- If its data alone is over the limit, the server doesn't listen. It exits with code 102, and says to give
  it more memory. So it does if the data leaves less than a sixteenth of the limit and 1 MB, which is too
  little for a connection. With under 1 MB more than that, it starts, but its memory is already full.

## What it leaves out
A study can't be stopped by hand or deleted. A data folder holds up to 10,000. Keep backups: a data file
that's been cut short, as by a bad copy, can open without warning and without its latest results. A folder
from before `confirm` still opens, but a build from before it may then refuse that folder.
