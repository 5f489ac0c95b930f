// Which of a study's batches are out with workers, and which to issue next. None of this is saved:
// a restart ends every connection, so each unfinished batch is then free to be issued again.
must only panic explicitly

import bitset { BitSet }
import ./plans { BatchNumber }

// Identifies one issue of a batch to a worker, or one wait for a batch.
pub type Ticket = distinct Int

pub data Hold { ticket: Ticket, worker: Text }

// What a crew needs to know of its study's saved data.
pub trait Progress {
  run_length(self) -> Size  // how many batches are in the unbroken run
  horizon(self) -> BatchNumber
  is_finished(self, number: Int) -> Bool
  voters_on(self, number: Int) -> List<Text>
}

// A batch that has been issued or voted on. It's *unheld* while it has no worker: all have left or
// reported, or it got its vote without being issued.
data Batch {
  number: BatchNumber,
  holds: List<Hold>,
  last_issued: MonotonicTime,
  patience: Duration,  // how long after that it may be copied
  heard: Heard = :votes(BitSet.new()),
}

// What a crew has heard of a batch's reports. Thousands of batches may wait for a second vote, or
// have hung workers, and this saves looking each one up. It can lag behind the saved data, so it
// only ever rules a worker out.
type Heard = votes(seats: BitSet) | finished

fn Batch.is_held(self) -> Bool { not @holds.is_empty() }
fn Batch.is_overdue(self, now: MonotonicTime) -> Bool { now - @last_issued >= @patience }

fn Batch.rules_out(self, seat: Int?) -> Bool {
  match @heard {
    :votes(seats) => seat is some(at) and seats.has(at)
    :finished => true
  }
}

// `batches` is in order of number, and no wait in it is shorter than the crew's patience.
pub type Crew {
  pub readonly patience: Duration,
  batches: List<Batch> = [],
  next_fresh: Int = 1,
  seats: Set<Text> = Set(),  // each worker that has voted. Its position here is its seat
}
  claim @next_fresh >= 1
  claim every batch in @batches { batch.number < @next_fresh }
  claim every batch in @batches { @patience <= 0s or batch.patience >= @patience }
  claim every j in 0..@batches.size {
    every i in 0..j { @batches[i].number < @batches[j].number }
  }

pub fn Crew.new(patience: Duration) -> Crew { Crew { patience } }

// ## Catching up with the saved data

// Call this before `choose`, whenever the saved data may have changed.
pub fn Crew.catch_up(edit self, progress: any Progress, now: MonotonicTime) {
  claim @has_caught_up(progress)

  // No wait ends or gets longer.
  claim every number: Int, time: MonotonicTime {
    @is_reserved(number, time) == (old self).is_reserved(number, time)
  }

  claim if (old self).tracks(progress)
      and progress.run_length() <= progress.horizon()
      and every number in 1..=progress.run_length() { progress.is_finished(number) } {
    @tracks(progress)
  }

  @forget_finished(progress.run_length())
  @skip_reported(progress, now)
}

fn Crew.forget_finished(edit self, run_length: Size) {
  // Usually there's nothing to forget, and `any` finds that out faster than `retain` does.
  if @batches.any(batch => batch.can_be_forgotten(run_length)) {
    @batches.retain(batch => not batch.can_be_forgotten(run_length))
  }
}

// A report whose reply is `ERR down` can be saved without being heard of, so this goes by the run
// too.
fn Batch.can_be_forgotten(self, run_length: Size) -> Bool {
  not @is_held() and (@heard is :finished or @number <= run_length)
}

// Moves `next_fresh` on to a batch with no result or vote. Batches that this crew never issued can
// have those, as they do after a restart.
fn Crew.skip_reported(edit self, progress: any Progress, now: MonotonicTime) {
  @next_fresh = max(@next_fresh, progress.run_length() + 1)
  while @next_fresh <= progress.horizon() {
    number = @next_fresh
    if not progress.is_finished(number) {
      voters = progress.voters_on(number)
      if voters.is_empty() { break }
      heard = Heard.votes(seat_all(edit @seats, voters))
      @batches.push(Batch { number, holds: [], last_issued: now, patience: @patience, heard })
    }

    @next_fresh += 1
  }
}

// ## Choosing

pub type Choice = unheld(BatchNumber) | fresh(BatchNumber) | straggler(BatchNumber)

pub fn Choice.number(self) -> Int {
  match self {
    :unheld(number) | :fresh(number) | :straggler(number) => number
  }
}

// Returns the batch that a free worker should run. A worker is spare, and copies a straggler, only
// if no batch up to the horizon lacks a worker. Within each kind the lowest number comes first,
// since the unbroken run is waiting for it. A batch that `worker` has voted on is as good as
// finished. With no `worker`, this is the batch for one that has never voted.
pub fn Crew.choose(self, worker: Text?, progress: any Progress, now: MonotonicTime) -> Choice? {
  proved require @has_caught_up(progress)

  claim if result is some(choice) {
    not progress.is_finished(choice.number())
      and not is_among(worker, progress.voters_on(choice.number()))
      and @can_issue(choice, now)
  }

  spec is_tracking = @tracks(progress)

  claim if is_tracking and result is some(choice) { choice.number() <= progress.horizon() }

  // A worker only goes without if every batch up to the horizon that it could run is reserved.
  claim if is_tracking and result is none {
    every number in 1..=progress.horizon() {
      progress.is_finished(number)
        or is_among(worker, progress.voters_on(number))
        or @is_reserved(number, now)
    }
  }

  // A batch without a worker is never passed over for a higher one, or for a copy.
  claim if is_tracking and result is some(choice) {
    every number in 1..choice.number() {
      progress.is_finished(number)
        or is_among(worker, progress.voters_on(number))
        or @has_worker(number)
    }
  }

  claim if is_tracking and result is some(:straggler(copied)) {
    (every number in 1..=progress.horizon() {
      progress.is_finished(number)
        or is_among(worker, progress.voters_on(number))
        or @has_worker(number)
    })
      and every number in 1..copied {
        progress.is_finished(number)
          or is_among(worker, progress.voters_on(number))
          or @is_reserved(number, now)
      }
  }

  seat = @seat_of(worker)
  unheld =
    @batches.first_where(batch => not batch.is_held() and batch.needs(worker, seat, progress))
  if unheld is some(batch) { return :unheld(batch.number) }
  if @next_fresh <= progress.horizon() { return :fresh(@next_fresh) }

  straggler = try @batches.first_where(batch => {
    batch.is_held() and batch.is_overdue(now) and batch.needs(worker, seat, progress)
  })

  :straggler(straggler.number)
}

// Returns when the first of the held batches that `worker` could copy becomes overdue.
pub fn Crew.first_due(self, worker: Str, progress: any Progress) -> MonotonicTime {
  claim every number: Int, time: MonotonicTime {
    if @remembers_rightly(progress) and @has_worker(number) and time < result {
      progress.is_finished(number)
        or progress.voters_on(number).has(worker)
        or @is_reserved(number, time)
    }
  }

  seat = @seat_of(worker)
  var first = MonotonicTime.distant_future()
  for at, batch in @batches {
    invariant every seen in @batches[..at] {
      not seen.is_held()
        or first <= seen.last_issued + seen.patience
        or not seen.needs(worker, seat, progress)
    }

    if not batch.is_held() { continue }
    due = batch.last_issued + batch.patience
    if due < first and batch.needs(worker, seat, progress) { first = due }
  }

  first
}

pub fn Crew.is_held(self, number: BatchNumber) -> Bool {
  claim result == @has_worker(number)

  @position_of(number) is some(at) and @batches[at].is_held()
}

fn Batch.needs(self, worker: Text?, seat: Int?, progress: any Progress) -> Bool {
  not (@rules_out(seat)
    or progress.is_finished(@number)
    or is_among(worker, progress.voters_on(@number)))
}

fn Crew.seat_of(self, worker: Text?) -> Int? { @seats.position(try worker) }

// Returns these workers' seats, and gives one to each that has none yet.
fn seat_all(edit seats: Set<Text>, workers: [Text]) -> BitSet {
  claim are_seats_of(result, seats, workers)
  claim keeps_seats(old seats, seats)

  var taken = BitSet.new()
  for worker in workers {
    seats.add(worker)
    taken.add(seats.position(worker) else panic("it was just added"))
  }

  taken
}

fn is_among(worker: Text?, voters: [Text]) -> Bool {
  claim result == any voter in voters { worker == voter }

  worker is some(name) and voters.has(name)
}

// ## Issuing and releasing

// Records that a worker has taken what `choose` offered, and returns the batch's number.
pub fn Crew.issue(edit self, choice: Choice, hold: Hold, now: MonotonicTime) -> BatchNumber {
  proved require @can_issue(choice, now)

  claim never panics
  claim result == choice.number()
  claim @next_fresh == max(old @next_fresh, result + 1)
  claim every number: Int {
    @has_batch(number) == (number == result or (old self).has_batch(number))
  }

  // The batch's wait starts again, and is the crew's patience, or for a copy twice the last one.
  claim every batch in @batches {
    if batch.number == result {
      batch.holds.has(hold)
        and batch.last_issued == now
        and if choice is :straggler(_) {
          any earlier in old @batches {
            earlier.number == result and batch.patience == earlier.patience * 2
          }
        } else {
          batch.patience == @patience
        }
    }
  }

  claim every other: Int, time: MonotonicTime {
    other == result or @is_reserved(other, time) == (old self).is_reserved(other, time)
  }

  match choice {
    :fresh(number) => {
      @batches.push(Batch { number, holds: [hold], last_issued: now, patience: @patience })
      @next_fresh = number + 1
      number
    }
    :unheld(number) => {
      patience = @patience
      edit batch = @batch(number)
      batch.holds = [hold]
      batch.last_issued = now
      batch.patience = patience
      number
    }

    // A limit on copies would let that many hung workers block the study. Doubling the wait sets
    // none, and still keeps a batch that's just costly from drawing in every worker.
    :straggler(number) => {
      edit batch = @batch(number)
      batch.holds.push(hold)
      batch.last_issued = now
      batch.patience *= 2
      number
    }
  }
}

// Records that a worker has finished its batch, or has left. It's safe to repeat, as a cleanup has
// to be.
pub fn Crew.release(edit self, number: BatchNumber, ticket: Ticket) {
  // No batch is forgotten, no wait gets longer, and no other worker loses its batch.
  claim every other: Int { @has_batch(other) == (old self).has_batch(other) }
  claim every other: Int, time: MonotonicTime {
    @is_reserved(other, time)
      == ((old self).is_reserved(other, time) and (other != number or @has_worker(number)))
  }

  claim every batch in old @batches {
    if any other in batch.holds { other.ticket != ticket } { @has_worker(batch.number) }
  }

  if @position_of(number) is some(at) { @batches[at].holds.retain(hold => hold.ticket != ticket) }
}

// Records what a saved report made of its batch. If that's still unfinished, its voters'
// connections no longer hold it.
pub fn Crew.note_report(edit self, number: BatchNumber, progress: any Progress) {
  // No batch is forgotten, no wait gets longer, and only the voters lose this batch.
  claim every other: Int { @has_batch(other) == (old self).has_batch(other) }
  claim every other: Int, time: MonotonicTime {
    @is_reserved(other, time)
      == ((old self).is_reserved(other, time) and (other != number or @has_worker(number)))
  }

  claim every batch in old @batches {
    @has_worker(batch.number) == any hold in batch.holds {
      batch.number != number
        or progress.is_finished(number)
        or not progress.voters_on(number).has(hold.worker)
    }
  }

  claim keeps_seats(old @seats, @seats)

  at = @position_of(number) else return
  if progress.is_finished(number) {
    @batches[at].heard = :finished
  } else {
    voters = progress.voters_on(number)
    @batches[at].holds.retain(hold => not voters.has(hold.worker))
    @batches[at].heard = :votes(seat_all(edit @seats, voters))
  }
}

fn Crew.batch(edit self, number: BatchNumber) -> edit Batch {
  at = @position_of(number) else panic("`choose` found this batch")
  @batches[at]
}

fn Crew.position_of(self, number: BatchNumber) -> Int? {
  claim (result is not none) == @has_batch(number)
  claim if result is some(at) { 0 <= at < @batches.size and @batches[at].number == number }

  at = @batches.partition_point(batch => batch.number < number)
  if @batches.get(at)?.number == number { at } else { none }
}

// ## Terms for the claims

spec fn Crew.has_batch(self, number: Int) -> Bool {
  any batch in @batches { batch.number == number }
}

pub spec fn Crew.has_worker(self, number: Int) -> Bool {
  any batch in @batches { batch.number == number and batch.holds.size > 0 }
}

// A batch is reserved while it has a worker, until the wait since it was last issued runs out.
pub spec fn Crew.is_reserved(self, number: Int, time: MonotonicTime) -> Bool {
  any batch in @batches {
    batch.number == number and batch.holds.size > 0 and time - batch.last_issued < batch.patience
  }
}

// The crew hasn't gone past its study's horizon, lost track of an unfinished batch, or remembered a
// vote or a result that isn't saved.
pub spec fn Crew.tracks(self, progress: any Progress) -> Bool {
  @next_fresh <= progress.horizon() + 1
    and (every number in 1..@next_fresh { progress.is_finished(number) or @has_batch(number) })
    and @remembers_rightly(progress)
}

spec fn Crew.remembers_rightly(self, progress: any Progress) -> Bool {
  every batch in @batches {
    match batch.heard {
      :votes(taken) => are_seats_of(taken, @seats, progress.voters_on(batch.number))
      :finished => progress.is_finished(batch.number)
    }
  }
}

spec fn are_seats_of(taken: BitSet, seats: Set<Text>, workers: [Text]) -> Bool {
  every seat: Int {
    if taken.has(seat) { 0 <= seat < seats.size and workers.has(seats.key_at(seat)) }
  }
}

spec fn keeps_seats(was: Set<Text>, now: Set<Text>) -> Bool {
  was.size <= now.size and every seat in 0..was.size { now.key_at(seat) == was.key_at(seat) }
}

// The next new batch has no result or vote, or is past the horizon.
spec fn Crew.has_caught_up(self, progress: any Progress) -> Bool {
  @next_fresh > progress.horizon()
    or (not progress.is_finished(@next_fresh) and progress.voters_on(@next_fresh).is_empty())
}

spec fn Crew.can_issue(self, choice: Choice, now: MonotonicTime) -> Bool {
  match choice {
    :fresh(number) => number == @next_fresh
    :unheld(number) => @has_batch(number) and not @has_worker(number)
    :straggler(number) => @has_worker(number) and not @is_reserved(number, now)
  }
}
