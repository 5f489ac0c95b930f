// Which of a study's batches are out with workers, and which to issue next. None of this is saved:
// a restart ends every connection, so each unfinished batch is then free to be issued again.
must only panic explicitly

import ./plans { BatchNumber }

// Identifies one issue of a batch to a worker.
pub type Ticket = distinct Int

// A batch that has been issued. If it has no tickets left and isn't finished, it was abandoned.
data Issued { number: BatchNumber, tickets: List<Ticket> = [] }

pub type Crew {
  issued: List<Issued> = [],  // in order of number
  next_fresh: Int = 1,        // Each batch below this is finished, or is in `issued`.
}

pub fn Crew.new() -> Crew { Crew {} }

// What a crew needs to know of its study.
pub data Progress { counted: Size, horizon: Size } where horizon <= plans.batch_limit

pub type Choice = abandoned(BatchNumber) | fresh(BatchNumber)

// Forgets finished batches, and steps over those that were finished without being issued here, as
// happens after a restart. Call this before `choose`.
pub fn Crew.catch_up(edit self, progress: Progress, is_finished: fn(Int) -> Bool) {
  @issued.retain(batch => not batch.tickets.is_empty() or not is_finished(batch.number))
  @next_fresh = max(@next_fresh, progress.counted + 1)
  while @next_fresh <= progress.horizon and is_finished(@next_fresh) { @next_fresh += 1 }
}

// Lower numbers come first, since the unbroken run is waiting for them.
pub fn Crew.choose(self, progress: Progress) -> Choice? {
  if @issued.first_where(batch => batch.tickets.is_empty()) is some(batch) {
    return :abandoned(batch.number)
  }

  if 1 <= @next_fresh <= progress.horizon { :fresh(@next_fresh) } else { none }
}

// Records that a worker has taken what `choose` offered, and returns the batch's number.
pub fn Crew.issue(edit self, choice: Choice, ticket: Ticket) -> BatchNumber {
  match choice {
    :fresh(number) => {
      @issued.push(Issued { number, tickets: [ticket] })
      @next_fresh = number + 1
      number
    }
    :abandoned(number) => {
      @batch(number).tickets = [ticket]
      number
    }
  }
}

// Records that a worker has finished its batch, or has left. It's safe to repeat, as a cleanup has
// to be.
pub fn Crew.release(edit self, ticket: Ticket) {
  if edit @issued.first_where(batch => batch.tickets.has(ticket)) is some(held) {
    held.tickets.retain(other => other != ticket)
  }
}

fn Crew.batch(edit self, number: BatchNumber) -> edit Issued {
  edit batch =
    @issued.first_where(batch => batch.number == number) else panic("`choose` found this batch")
  batch
}
