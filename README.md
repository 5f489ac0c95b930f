# batchq

A TCP queue for estimating insurance losses by simulation. It hands numbered, seeded batches to
workers, gives spare workers copies of the batches that hold up progress, and stops once the
unbroken run of finished batches is precise enough. It then cancels the rest and publishes the
estimate. Costly scenarios often take longest, so a batch that returns early waits for all those
before it, and the answer is the one that a single worker would have got.

## Try it
Build it with `stet build`, and then, in bash:

    export TOKEN=$(python3 -c 'import secrets; print(secrets.token_hex(16))')
    TOKENS=ann:$TOKEN tmp/main --listen 127.0.0.1:7000 --data data &
    sleep 1
    exec 3<> /dev/tcp/127.0.0.1/7000
    ask() { echo "$1" >&3; read -r reply <&3; echo "$reply"; }

    ask "AUTH $TOKEN"
    ask "OPEN motor seed=2027 scenarios=1000 precision=0.5%"
    for _ in 1 2 3 4; do demo/worker.py 127.0.0.1 7000 motor & done
    ask "WAIT motor"

The last line prints the estimate, however many workers you start:

    OK precise mean=2391914.008979 margin=11947.176990 batches=188 scenarios=188000 total=449679833688 squares=2388846658379154380 flagged=0

demo/worker.py is a worker to copy. TOKENS is a list of `name:token` pairs, with commas between them.
A token has to be one word, and anyone with one may use every command. Traffic isn't encrypted, so use a
private network.

## The protocol
A request is one line of words, and its reply is `OK …` or `ERR word`. A *study* is one estimate,
named by up to 64 of `a-z 0-9 - _ .`.

| Request | Reply |
|-|-|
| `AUTH token`, which has to come first | `OK name` |
| `OPEN study setting=value …` | `OK`, also if it already exists with those settings |
| `PLAN study` | `OK` and the settings |
| `NEXT study` | `OK batch number=… seed=… scenarios=…`, `OK ended`, or after 30 s without work `OK none`, and you ask again |
| `DONE study number total squares` | `OK recorded`, `OK repeated`, or `OK flagged` if it disagrees with the recorded one |
| `STATUS study` | `OK stage counted=… finished=… flagged=…`, in batches. `counted` is the unbroken run |
| `ESTIMATE study` | `OK stage mean=… margin=… batches=… scenarios=… total=… squares=… flagged=…`, or `ERR running` |
| `WAIT study` | The same, once the study has ended |
| `FLAGS study [after-number]` | `OK n`, and n lines, 1,000 at most: `number`, then `worker total squares` for the recorded report and for the other |

- A connection holds one batch at a time, and gives it up by closing. If the study ends first, the
  server sends `CANCEL study number`, which can come before any reply.
- Each scenario's loss is a whole number, 0 or more. `total` is a batch's sum of losses, up to 10^18,
  and `squares` is the sum of their squares, up to 10^32. The same seed has to give the same sums.
- The stage is `running`, `precise`, or `exhausted` if `max` batches weren't enough. `mean` is the
  loss per scenario, and its confidence interval is `mean` ± `margin`. Both have six places.
- **Check that `flagged` is 0 before you rely on an estimate.** A flagged batch counts as it was first
  recorded.
- In FLAGS, a space, a `%` or anything else in a name that isn't visible ASCII is percent-encoded.
- src/rejection.stet explains the errors. There are also `ERR auth` and `ERR later` for a token that's
  wrong or couldn't be checked, and `ERR down` for a write that may not have been saved. After
  `ERR down` or a lost reply, it's safe to send OPEN or DONE again.

| Setting | Default | Meaning |
|-|-|-|
| `seed` | required | Below 2^64. Batch n's seed is the nth output of SplitMix64 from it |
| `scenarios` | required | How many are in each batch, up to 10^9 |
| `precision` | required | The widest margin that will do, from `0.0001%` to `100%` of the mean |
| `confidence` | `95%` | `90%`, `95%` or `99%` |
| `min`, `max` | 30, 1000000 | The fewest and the most batches in the estimate, up to 1,000,000 |
| `ahead` | 100 | How far past the unbroken run batches are issued, up to 10,000. Make it a few times your number of workers, since those beyond it are spare |
| `patience` | 10 | The seconds that a batch runs before a spare worker may copy it, up to 86,400. The wait doubles with each copy |

A study stops at the first batch, from `min` on, where z × standard error ≤ precision × mean, and
the mean is above 0. The interval is the normal one, and can't know of a rare loss that hasn't come up
yet. So for a heavy tail, set `min` high enough to have seen it.

## What's proved
The proofs take the store's own code on trust, and are about calls that return. They don't rule out
every panic. Any write can also get `ERR down`, as when the disk or memory is full.

**Saved data,** after every change, starting from an empty folder:
- The estimate's sums are those of batches 1 to n, each counted once, with no gap.
- n is the first batch at which the rule above holds, in exact arithmetic, or else `max`. The estimate
  is published as soon as those batches are in, and is called precise only if the rule holds.
- The same batch results give the same stopping point and sums, in any arrival order. But if two runs
  of a batch disagree, their order can decide which is its result.
- A run with one loss, or none, is never called precise.
- A valid plan is saved as it was given, unless another has its name or the folder is full.
- A report of real losses is accepted for any batch within `ahead` and `max`, if its sums are within
  the limits above.
- A batch's result is its first report that isn't refused, and is stored as it was reported. It's
  flagged exactly if a later report differs from it, or an earlier one got `ERR impossible`.
- No report touches another batch's result or flag, or another study.
- A refused plan or report changes nothing, except that impossible sums are kept for that flag.
- A plan, a result, a flag or a published estimate is never changed or removed. This is also checked
  at each save.

**The line that ESTIMATE and WAIT give:**
- It has the published run's stage, counts and sums, each under its own name.
- `mean` is the exact mean to the nearest millionth, with a tie going to the even one. `margin` is
  z standard errors, rounded up to a millionth. Every published run has both.
- If it says `precise`, the margin is within `precision` of the mean, but for that rounding.

The three values of z and the count in `flagged` are only tested.

**Which batch a worker is offered.** A batch is *reserved* while it has a worker and its wait hasn't
run out. That wait is `patience`, and doubles with each copy. Nothing else makes it longer.
- The batch is never finished, reserved, more than `ahead` past the unbroken run, or past `max`.
- A batch without a worker is never passed over for a higher one or for a copy, and the lowest
  straggler is copied first.
- A worker only goes without while every unfinished batch within `ahead` and `max` is reserved,
  including the one that the run needs next. So a hung worker can only hold that back until its wait
  runs out.
- A worker is offered `ended` exactly if the study has ended.

These suppose that the store never shows an older state after a newer one. They stop at the offer.
Waking the workers that wait, freeing a batch at once when its worker leaves, and canceling are only
tested.

**Connections:** no command runs until the library has accepted a token, and a report is only
acknowledged once the store has accepted its change. The check of the token itself, that the reply to
DONE says what became of the report, and that the change survives a crash, are only tested.

## What else is tested
Parsing, the other replies and seeds are only tested. src/main.tests runs the whole server in
simulation, with races, faults and a plain model. The scripts in test/ run the built server, and
slow/largest.sh runs a million batches on 5,000 workers, which takes one or two minutes and 130 MB.

## What it leaves out
A study can't be stopped by hand or deleted. A data folder holds up to 10,000, and keeps all their
results in memory, at about 50 MB for each million. Start a new folder before memory is full, since DONE
then gets `ERR down` in every study. Keep backups: a data file that's been cut short, as by a bad copy,
can open without warning and without its latest results.
