// Which of a study's batches are out with workers, and which to issue next. None of this is saved:
// a restart ends every connection, so each unfinished batch is then free to be issued again.
must only panic explicitly

import ./plans { BatchNumber }

// Identifies one issue of a batch to a worker.
pub type Ticket = distinct Int

// A batch that has been issued. If it has no tickets left and isn't finished, it was abandoned.
data Issued {
  number: BatchNumber,
  tickets: List<Ticket>,
  last_issued: MonotonicTime,
  patience: Duration,  // how long after that it may be copied
}

fn Issued.is_abandoned(self) -> Bool { @tickets.is_empty() }
fn Issued.is_overdue(self, now: MonotonicTime) -> Bool { now - @last_issued >= @patience }

pub type Crew {
  patience: Duration,
  issued: List<Issued> = [],  // in order of number
  next_fresh: Int = 1,        // Each batch below this is finished, or is in `issued`.
}

pub fn Crew.new(patience: Duration) -> Crew { Crew { patience } }

// What a crew needs to know of its study.
pub data Progress { counted: Size, horizon: Size } where horizon <= plans.batch_limit

pub type Choice = abandoned(BatchNumber) | fresh(BatchNumber) | straggler(BatchNumber)

// Returns the batch that a free worker should run. A worker is spare, and copies a straggler, only
// if no batch up to the horizon lacks a worker. Within each kind the lowest number comes first,
// since the unbroken run is waiting for it.
pub fn Crew.choose(
  edit self,
  progress: Progress,
  now: MonotonicTime,
  is_finished: fn(Int) -> Bool,
) -> Choice? {
  // A batch is only looked up if it's about to be chosen, since there may be thousands of others.
  @issued.retain(batch => not (batch.is_abandoned() and is_finished(batch.number)))

  // After a restart, there are finished batches that this crew never issued.
  @next_fresh = max(@next_fresh, progress.counted + 1)
  while @next_fresh <= progress.horizon and is_finished(@next_fresh) { @next_fresh += 1 }

  if @issued.first_where(batch => batch.is_abandoned()) is some(batch) {
    return :abandoned(batch.number)
  }

  if @next_fresh <= progress.horizon { return :fresh(@next_fresh) }
  straggler =
    try @issued.first_where(batch => batch.is_overdue(now) and not is_finished(batch.number))
  :straggler(straggler.number)
}

// Records that a worker has taken what `choose` offered, and returns the batch's number.
pub fn Crew.issue(edit self, choice: Choice, ticket: Ticket, now: MonotonicTime) -> BatchNumber {
  match choice {
    :fresh(number) => {
      @issued.push(Issued { number, tickets: [ticket], last_issued: now, patience: @patience })
      @next_fresh = number + 1
      number
    }
    :abandoned(number) => {
      @batch(number) = Issued { number, tickets: [ticket], last_issued: now, patience: @patience }
      number
    }

    // A limit on copies would let that many hung workers block the study. Doubling the wait sets
    // none, and still keeps a batch that's just costly from drawing in every worker.
    :straggler(number) => {
      edit batch = @batch(number)
      batch.tickets.push(ticket)
      batch.last_issued = now
      batch.patience *= 2
      number
    }
  }
}

// Records that a worker has finished its batch, or has left. It's safe to repeat, as a cleanup has
// to be.
pub fn Crew.release(edit self, ticket: Ticket) {
  if edit @issued.first_where(batch => batch.tickets.has(ticket)) is some(held) {
    held.tickets.retain(other => other != ticket)
  }
}

fn Crew.batch(edit self, number: BatchNumber) -> edit Issued {
  edit batch =
    @issued.first_where(batch => batch.number == number) else panic("`choose` found this batch")
  batch
}
