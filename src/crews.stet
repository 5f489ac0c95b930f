// Which of a study's batches are out with workers, and which to issue next. None of this is saved:
// a restart ends every connection, so each unfinished batch is then free to be issued again.
must only panic explicitly

import bitset { BitSet }
import ./plans { BatchNumber }

// Identifies one issue of a batch to a worker, or one wait for a batch.
pub type Ticket = distinct Int

pub data Hold { ticket: Ticket, worker: Text }

// What a crew needs to know of its study's saved data.
pub trait Progress {
  run_length(self) -> Size  // how many batches are in the unbroken run
  horizon(self) -> BatchNumber
  is_finished(self, number: Int) -> Bool
  voters_on(self, number: Int) -> List<Text>
}

// A batch that has been issued or voted on. If it has no holds and isn't finished, it was
// abandoned.
data Issued {
  number: BatchNumber,
  holds: List<Hold>,
  last_issued: MonotonicTime,
  patience: Duration,  // how long after that it may be copied

  // Thousands of batches may wait for a second vote, or have hung workers, and these save looking
  // each one up. They can lag behind the saved data, so they only ever rule a worker out.
  voters: BitSet? = none,  // their seats
  is_finished: Bool = false,
}

fn Issued.is_abandoned(self) -> Bool { @holds.is_empty() }
fn Issued.is_overdue(self, now: MonotonicTime) -> Bool { now - @last_issued >= @patience }

fn Issued.rules_out(self, seat: Int?) -> Bool {
  @is_finished or (seat is some(at) and @voters is some(voters) and voters.has(at))
}

// `issued` is in order of number, and no wait in it is shorter than the crew's patience.
pub type Crew {
  pub readonly patience: Duration,
  issued: List<Issued> = [],
  next_fresh: Int = 1,
  seats: Set<Text> = Set(),  // each worker that has voted. Its position here is its seat
}
  claim @next_fresh >= 1
  claim every batch in @issued { batch.number < @next_fresh }
  claim every batch in @issued { @patience <= 0s or batch.patience >= @patience }
  claim every j in 0..@issued.size {
    every i in 0..j { @issued[i].number < @issued[j].number }
  }

pub fn Crew.new(patience: Duration) -> Crew { Crew { patience } }

// ## Terms for the claims

spec fn Crew.has_issued(self, number: Int) -> Bool {
  any batch in @issued { batch.number == number }
}

pub spec fn Crew.has_worker(self, number: Int) -> Bool {
  any batch in @issued { batch.number == number and batch.holds.size > 0 }
}

// A batch is reserved while it has a worker, until the wait since it was last issued runs out.
pub spec fn Crew.is_reserved(self, number: Int, time: MonotonicTime) -> Bool {
  any batch in @issued {
    batch.number == number and batch.holds.size > 0 and time - batch.last_issued < batch.patience
  }
}

// The crew hasn't gone past its study's horizon, lost track of an unfinished batch, or remembered a
// vote or a result that isn't saved.
pub spec fn Crew.tracks(self, progress: any Progress) -> Bool {
  @next_fresh <= progress.horizon() + 1
    and (every number in 1..@next_fresh { progress.is_finished(number) or @has_issued(number) })
    and @remembers_rightly(progress)
}

spec fn Crew.remembers_rightly(self, progress: any Progress) -> Bool {
  every batch in @issued {
    (not batch.is_finished or progress.is_finished(batch.number))
      and are_seats_of(batch.voters, @seats, progress.voters_on(batch.number))
  }
}

spec fn are_seats_of(taken: BitSet?, seats: Set<Text>, workers: [Text]) -> Bool {
  bits = taken else return true
  every seat: Int {
    if bits.has(seat) { 0 <= seat < seats.size and workers.has(seats.key_at(seat)) }
  }
}

spec fn keeps_seats(was: Set<Text>, now: Set<Text>) -> Bool {
  was.size <= now.size and every seat in 0..was.size { now.key_at(seat) == was.key_at(seat) }
}

spec fn Crew.can_issue(self, choice: Choice, now: MonotonicTime) -> Bool {
  match choice {
    :fresh(number) => number == @next_fresh
    :abandoned(number) => @has_issued(number) and not @has_worker(number)
    :straggler(number) => @has_worker(number) and not @is_reserved(number, now)
  }
}

// ## Choosing and issuing

pub type Choice = abandoned(BatchNumber) | fresh(BatchNumber) | straggler(BatchNumber)

pub fn Choice.number(self) -> Int {
  match self {
    :abandoned(number) | :fresh(number) | :straggler(number) => number
  }
}

// Returns the batch that a free worker should run. A worker is spare, and copies a straggler, only
// if no batch up to the horizon lacks a worker. Within each kind the lowest number comes first,
// since the unbroken run is waiting for it. A batch that `worker` has voted on is as good as
// finished. With no `worker`, this is the batch for one that has never voted.
pub fn Crew.choose(
  edit self,
  worker: Text?,
  progress: any Progress,
  now: MonotonicTime,
) -> Choice? {
  claim if result is some(choice) {
    not progress.is_finished(choice.number())
      and not is_among(worker, progress.voters_on(choice.number()))
      and @can_issue(choice, now)
  }

  // Asking neither ends a wait nor prolongs it.
  claim every number: Int, time: MonotonicTime {
    @is_reserved(number, time) == (old self).is_reserved(number, time)
  }

  spec was_tracking = (old self).tracks(progress)
    and progress.run_length() <= progress.horizon()
    and every number in 1..=progress.run_length() { progress.is_finished(number) }

  claim if was_tracking { @tracks(progress) }
  claim if was_tracking and result is some(choice) { choice.number() <= progress.horizon() }

  // A worker only goes without if every batch up to the horizon that it could run is reserved.
  claim if was_tracking and result is none {
    every number in 1..=progress.horizon() {
      progress.is_finished(number)
        or is_among(worker, progress.voters_on(number))
        or @is_reserved(number, now)
    }
  }

  // A batch without a worker is never passed over for a higher one, or for a copy.
  claim if was_tracking and result is some(choice) {
    every number in 1..choice.number() {
      progress.is_finished(number)
        or is_among(worker, progress.voters_on(number))
        or @has_worker(number)
    }
  }

  claim if was_tracking and result is some(:straggler(copied)) {
    (every number in 1..=progress.horizon() {
      progress.is_finished(number)
        or is_among(worker, progress.voters_on(number))
        or @has_worker(number)
    })
      and every number in 1..copied {
        progress.is_finished(number)
          or is_among(worker, progress.voters_on(number))
          or @is_reserved(number, now)
      }
  }

  // A batch is only looked up if it's about to be chosen, since there may be thousands of others.
  @issued.retain(batch => {
    not (batch.is_abandoned() and batch.voters is none and progress.is_finished(batch.number))
  })

  // After a restart, there are results and votes for batches that this crew never issued.
  @next_fresh = max(@next_fresh, progress.run_length() + 1)
  while @next_fresh <= progress.horizon() {
    invariant if was_tracking { @remembers_rightly(progress) }

    number = @next_fresh
    if not progress.is_finished(number) {
      voters = seat_all(edit @seats, progress.voters_on(number)) else break
      @issued.push(Issued { number, holds: [], last_issued: now, patience: @patience, voters })
    }

    @next_fresh += 1
  }

  seat = @seat_of(worker)
  abandoned =
    @issued.find_where(batch => { batch.is_abandoned() and batch.needs(worker, seat, progress) })

  if abandoned is some(at) { return :abandoned(@issued[at].number) }

  if @next_fresh <= progress.horizon() { return :fresh(@next_fresh) }
  for at, edit batch in @issued {
    invariant if was_tracking { @remembers_rightly(progress) }
    invariant every seen in 0..at {
      if was_tracking and @issued[seen].is_overdue(now) {
        progress.is_finished(@issued[seen].number)
          or is_among(worker, progress.voters_on(@issued[seen].number))
      }
    }

    if batch.is_abandoned() or not batch.is_overdue(now) or batch.rules_out(seat) { continue }
    if batch.needs(worker, seat, progress) { return :straggler(batch.number) }
    batch.is_finished = progress.is_finished(batch.number)
  }

  none
}

// Returns when the first of the held batches that `worker` could copy becomes overdue.
pub fn Crew.first_due(self, worker: Str, progress: any Progress) -> MonotonicTime {
  claim every number: Int, time: MonotonicTime {
    if @remembers_rightly(progress) and @has_worker(number) and time < result {
      progress.is_finished(number)
        or progress.voters_on(number).has(worker)
        or @is_reserved(number, time)
    }
  }

  seat = @seat_of(worker)
  var first = MonotonicTime.distant_future()
  for at, batch in @issued {
    invariant every seen in @issued[..at] {
      seen.is_abandoned()
        or first <= seen.last_issued + seen.patience
        or not seen.needs(worker, seat, progress)
    }

    if batch.is_abandoned() { continue }
    due = batch.last_issued + batch.patience
    if due < first and batch.needs(worker, seat, progress) { first = due }
  }

  first
}

pub fn Crew.is_held(self, number: BatchNumber) -> Bool {
  claim result == @has_worker(number)

  @position_of(number) is some(at) and not @issued[at].is_abandoned()
}

fn Issued.needs(self, worker: Text?, seat: Int?, progress: any Progress) -> Bool {
  not (@rules_out(seat)
    or progress.is_finished(@number)
    or is_among(worker, progress.voters_on(@number)))
}

fn Crew.seat_of(self, worker: Text?) -> Int? { @seats.position(try worker) }

// Returns these workers' seats, or none if there are no workers.
fn seat_all(edit seats: Set<Text>, workers: [Text]) -> BitSet? {
  claim (result is none) == workers.is_empty() and are_seats_of(result, seats, workers)
  claim keeps_seats(old seats, seats)

  if workers.is_empty() { return none }
  var taken = BitSet.new()
  for worker in workers {
    seats.add(worker)
    taken.add(seats.position(worker) else panic("it was just added"))
  }

  taken
}

fn is_among(worker: Text?, voters: [Text]) -> Bool {
  claim result == any voter in voters { worker == voter }

  worker is some(name) and voters.has(name)
}

// Records that a worker has taken what `choose` offered, and returns the batch's number.
pub fn Crew.issue(edit self, choice: Choice, hold: Hold, now: MonotonicTime) -> BatchNumber {
  proved require @can_issue(choice, now)

  claim never panics
  claim result == choice.number()
  claim @next_fresh == max(old @next_fresh, result + 1)
  claim every number: Int {
    @has_issued(number) == (number == result or (old self).has_issued(number))
  }

  // The batch's wait starts again, and is the crew's patience, or for a copy twice the last one.
  claim every batch in @issued {
    if batch.number == result {
      batch.holds.has(hold)
        and batch.last_issued == now
        and if choice is :straggler(_) {
          any earlier in old @issued {
            earlier.number == result and batch.patience == earlier.patience * 2
          }
        } else {
          batch.patience == @patience
        }
    }
  }

  claim every other: Int, time: MonotonicTime {
    other == result or @is_reserved(other, time) == (old self).is_reserved(other, time)
  }

  match choice {
    :fresh(number) => {
      @issued.push(Issued { number, holds: [hold], last_issued: now, patience: @patience })
      @next_fresh = number + 1
      number
    }
    :abandoned(number) => {
      patience = @patience
      edit batch = @batch(number)
      batch.holds = [hold]
      batch.last_issued = now
      batch.patience = patience
      number
    }

    // A limit on copies would let that many hung workers block the study. Doubling the wait sets
    // none, and still keeps a batch that's just costly from drawing in every worker.
    :straggler(number) => {
      edit batch = @batch(number)
      batch.holds.push(hold)
      batch.last_issued = now
      batch.patience *= 2
      number
    }
  }
}

// Records that a worker has finished its batch, or has left. It's safe to repeat, as a cleanup has
// to be.
pub fn Crew.release(edit self, number: BatchNumber, ticket: Ticket) {
  // No batch is forgotten, no wait gets longer, and no other worker loses its batch.
  claim every other: Int { @has_issued(other) == (old self).has_issued(other) }
  claim every other: Int, time: MonotonicTime {
    @is_reserved(other, time)
      == ((old self).is_reserved(other, time) and (other != number or @has_worker(number)))
  }

  claim every batch in old @issued {
    if any other in batch.holds { other.ticket != ticket } { @has_worker(batch.number) }
  }

  if @position_of(number) is some(at) { @issued[at].holds.retain(hold => hold.ticket != ticket) }
}

// Records who has voted on a batch, whose connections then no longer hold it. Once it's finished,
// pass no voters, so that `choose` looks it up and forgets it.
pub fn Crew.note_voters(edit self, number: BatchNumber, voters: List<Text>) {
  // No batch is forgotten, no wait gets longer, and only the voters lose this batch.
  claim every other: Int { @has_issued(other) == (old self).has_issued(other) }
  claim every other: Int, time: MonotonicTime {
    @is_reserved(other, time)
      == ((old self).is_reserved(other, time) and (other != number or @has_worker(number)))
  }

  claim every batch in old @issued {
    @has_worker(batch.number)
      == any hold in batch.holds { batch.number != number or not voters.has(hold.worker) }
  }

  claim keeps_seats(old @seats, @seats)

  at = @position_of(number) else return
  @issued[at].holds.retain(hold => not voters.has(hold.worker))
  @issued[at].voters = seat_all(edit @seats, voters)
}

fn Crew.batch(edit self, number: BatchNumber) -> edit Issued {
  at = @position_of(number) else panic("`choose` found this batch")
  @issued[at]
}

fn Crew.position_of(self, number: BatchNumber) -> Int? {
  claim (result is not none) == @has_issued(number)
  claim if result is some(at) { 0 <= at < @issued.size and @issued[at].number == number }

  at = @issued.partition_point(batch => batch.number < number)
  if @issued.get(at)?.number == number { at } else { none }
}
