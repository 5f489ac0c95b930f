// Hands batches to workers, and keeps the workers that have to wait in line. Nothing has to wake
// them when a batch becomes overdue, because server/waiters has them look again every second.
// tracking.stet has the terms that the claims use.
part tracking

import server/listener
import server/waiters
import ./crews { Choice, Crew, Hold, Progress, Ticket }
import ./lines { Line, Waiter }
import ./plans { BatchNumber, Name }
import ./state { State, Study, database }

// How long NEXT waits before it tells the worker to ask again.
const max_wait = 30s

// ## What a connection calls

// A worker's hold on a batch. However its connection ends, this is dropped, and that frees the
// batch.
pub unique type Lease { pub readonly name: Text, pub readonly number: BatchNumber, ticket: Ticket }
  cleanup give_back(name, number, ticket)

fn give_back(name: Str, number: BatchNumber, ticket: Ticket) {
  Dispatch.release(database.state(), name, number, ticket)
}

// A connection's place in line, which it gives up however its wait ends.
pub unique type Place { name: Text, ticket: Ticket } cleanup leave_line(name, ticket)

fn leave_line(name: Str, ticket: Ticket) { Dispatch.leave(database.state(), name, ticket) }

pub type Offer = batch(Lease) | ended

// Returns none if there was nothing to do for `max_wait`, or the server is stopping. The study has
// to exist.
pub fn wait_for_offer(edit connection: listener.Connection, name: Name, worker: Str) -> Offer? {
  connection.flush()  // A client that isn't reading mustn't hold up the line once it's called.
  place = Dispatch.join(database.state(), name, worker)
  waiters.wait_in_queue(
    edit connection,
    [queue_of(place.ticket)],
    max_wait,
    waiters.WaitOptions {},
    query => Dispatch.answer_waiter(database.state(), name, place.ticket, query),
    _ => Dispatch.take_offer(database.state(), name, worker, Clock.monotonic()),
  )
}

// Call this once a report is saved, and before its lease is dropped.
pub fn note_report(name: Str, number: BatchNumber) {
  Dispatch.note_report(database.state(), name, number)
}

// Call this once a new precision is saved, since that may have ended the study.
pub fn note_precision(name: Str) { Dispatch.call_next(database.state(), name) }

// ## The dispatcher, which all connections share

pub shared port Dispatch = Dispatcher {
  join,
  leave,
  answer_waiter,
  take_offer,
  release,
  note_report,
  call_next,
}

pub type Dispatcher {
  crews: Map<Text, Crew> = Map(),  // only for running studies
  lines: Map<Text, Line> = Map(),  // only while someone waits
  waiting: waiters.Waiters = waiters.Waiters.new(),
  tickets_made: Int = 0,
}

// server/waiters only serves a queue from its front, so each waiter has a queue to itself there.
fn queue_of(ticket: Ticket) -> Text { "{Int(ticket)}" }

pub fn Dispatcher.new() -> Dispatcher { Dispatcher {} }

fn Dispatcher.join(edit self, saved: State, name: Str, worker: Str) -> Place {
  claim if saved.is_valid() and (old self).tracks(saved) { @tracks(saved) }
  claim @prolongs_no_wait(old self)

  @tickets_made += 1
  ticket = Ticket(@tickets_made)
  @lines.get_or_insert(name, Line.new()).join(Waiter { ticket, worker })
  @call_next(saved, name)
  Place { name, ticket }
}

fn Dispatcher.leave(edit self, saved: State, name: Str, ticket: Ticket) {
  claim if saved.is_valid() and (old self).tracks(saved) { @tracks(saved) }
  claim @prolongs_no_wait(old self)

  edit line = @lines.get(name) else return
  line.leave(ticket)
  if line.waiters.is_empty() { @lines.swap_remove(name) }
  @call_next(saved, name)
}

fn Dispatcher.answer_waiter(
  edit self,
  saved: State,
  name: Str,
  ticket: Ticket,
  query: waiters.Query,
) -> waiters.Reply {
  claim if saved.is_valid() and (old self).tracks(saved) { @tracks(saved) }
  claim @prolongs_no_wait(old self)

  // The first in line looks on behalf of all, since there may be thousands.
  if @lines.get(name) is some(line)
      and (line.called == ticket or line.waiters.first()?.ticket == ticket) {
    @call_next(saved, name)
  }

  offers: Size = if @lines.get(name)?.called == ticket { 1 } else { 0 }
  @waiting.answer(query, _ => offers)
}

fn Dispatcher.take_offer(
  edit self,
  saved: State,
  name: Str,
  worker: Str,
  now: MonotonicTime,
) -> Offer? {
  spec was_tracking = saved.is_valid() and (old self).tracks(saved)

  claim if was_tracking { @tracks(saved) }
  claim (result is some(:ended)) == saved.has_ended(name)

  // A worker never gets a batch that's finished, reserved or past the horizon, or that it has
  // voted on.
  claim if result is some(:batch(lease)) {
    lease.name == name
      and not saved.is_finished(name, lease.number)
      and not saved.has_voted(name, lease.number, worker)
      and not (old self).is_reserved(name, lease.number, now)
  }

  claim if was_tracking and result is some(:batch(lease)) {
    saved.study_named(name) is some(study)
      and lease.number <= study.run.batches + study.plan.ahead
      and lease.number <= study.plan.max_batches
  }

  // A worker is never left idle while there's a batch that it could run.
  claim if was_tracking and result is none {
    (old self).has_nothing_to_give(saved, name, worker, now)
  }

  // The batch that's given out is then reserved, and no other's wait changes.
  claim if was_tracking and result is some(:batch(lease)) { @is_reserved(name, lease.number, now) }
  claim every study: Text, number: Int, time: MonotonicTime {
    (result is some(:batch(lease)) and study == name and number == lease.number)
      or @is_reserved(study, number, time) == (old self).is_reserved(study, number, time)
  }

  if saved.has_ended(name) { return :ended }
  choice = try @choose(saved, name, worker, now)
  @tickets_made += 1
  ticket = Ticket(@tickets_made)
  spec before = self
  issued = @crews[name].issue(choice, Hold { ticket, worker }, now)
  prove if was_tracking { @crews_track(saved) }
  prove if was_tracking { before.prolongs_no_wait(self) }
  :batch(Lease { name, number: issued, ticket })
}

fn Dispatcher.release(edit self, saved: State, name: Str, number: BatchNumber, ticket: Ticket) {
  claim if saved.is_valid() and (old self).tracks(saved) { @tracks(saved) }
  claim @prolongs_no_wait(old self)

  if edit @crews.get(name) is some(crew) { crew.release(number, ticket) }
  @note_if_freed(saved, name, number)
  @call_next(saved, name)
}

fn Dispatcher.note_report(edit self, saved: State, name: Str, number: BatchNumber) {
  claim if saved.is_valid() and (old self).tracks(saved) { @tracks(saved) }
  claim @prolongs_no_wait(old self)

  progress = SavedStudy.of(saved, name)
  if edit @crews.get(name) is some(crew) { crew.note_report(number, progress) }
  prove if (old self).tracks(saved) { @crews_track(saved) }
  @note_if_freed(saved, name, number)

  // A vote can free a batch that another connection holds. After any other report, the line is
  // served when the lease is dropped, or at its next look.
  if progress.study.plan.checks(number) { @call_next(saved, name) }
}

// ## Serving a line

// Call this whenever a batch may have lost its last worker.
fn Dispatcher.note_if_freed(edit self, saved: State, name: Str, number: BatchNumber) {
  // If it has, then no idle worker misses it. Nor does one start to miss any other batch.
  claim if @crews.get(name) is some(crew) and not crew.has_worker(number) {
    not @idler_misses(saved, name, number)
  }

  claim every study: Text, batch: Int {
    if @idler_misses(saved, study, batch) { (old self).idler_misses(saved, study, batch) }
  }

  claim identical(@crews, old @crews)

  edit line = @lines.get(name) else return
  if line.idle.is_empty() or saved.is_finished(name, number) { return }
  if @crews.get(name) is some(crew) and not crew.is_held(number) {
    line.note_freed(Set.of(saved.voters_on(name, number)))
  }
}

// Wakes the first waiter that has something to take, since they're served one at a time. If the
// study has ended, its crew is dropped first.
fn Dispatcher.call_next(edit self, saved: State, name: Str) {
  claim if saved.is_valid() and (old self).tracks(saved) { @tracks(saved) }
  claim @prolongs_no_wait(old self)

  if saved.has_ended(name) { @crews.swap_remove(name) }
  called = @pass_over_idlers(saved, name, Clock.monotonic())
  if edit @lines.get(name) is some(line) { line.called = called }
  if called is some(ticket) { @waiting.wake(queue_of(ticket), 1) }
}

// Goes down the line, marking as idle the workers that have nothing to take, and returns the first
// waiter that has something.
fn Dispatcher.pass_over_idlers(edit self, saved: State, name: Str, now: MonotonicTime) -> Ticket? {
  spec was_tracking = saved.is_valid() and (old self).tracks(saved)

  claim if was_tracking { @tracks(saved) }
  claim @prolongs_no_wait(old self)

  // A waiter is only passed over, or left waiting, if there's nothing that it could take.
  claim if was_tracking and (old @lines).get(name) is some(line) {
    every at in 0..line.waiters.size {
      (any ahead in 0..=at { result == line.waiters[ahead].ticket })
        or (not saved.has_ended(name)
          and (old self).has_nothing_to_give(saved, name, line.waiters[at].worker, now))
    }
  }

  // Nor is one called that has nothing to take, which would hold up all the others.
  claim if was_tracking and not saved.has_ended(name) and result is some(called) {
    (old @lines).get(name) is some(line) and any waiter in line.waiters {
      waiter.ticket == called
        and not (old self).has_nothing_to_give(saved, name, waiter.worker, now)
    }
  }

  if not @lines.has(name) { return none }

  // Once a study has ended, that's on offer to every waiter.
  if saved.has_ended(name) { return @lines[name].waiters.first()?.ticket }
  if @skip_known_idlers(saved, name, now) is none { return none }

  // Only those that have voted on the most wanted batch may have nothing to take.
  wanted = try @choose(saved, name, none, now)
  voters = saved.voters_on(name, wanted.number())
  loop {
    invariant @only_looked(old self, name) and (if was_tracking { @tracks(saved) })

    at = try @skip_known_idlers(saved, name, now)
    Waiter { ticket, worker } = copy @lines[name].waiters[at]
    if not voters.has(worker) or @choose(saved, name, worker, now) is not none { return ticket }

    // Nothing that it could copy is overdue, so it stays idle for the rest of this loop.
    prove if was_tracking { @has_nothing_to_give(saved, name, worker, now) }
    @note_idle(saved, name, worker)
  }
}

// Returns the position of the first waiter that isn't known to have nothing to take.
fn Dispatcher.skip_known_idlers(edit self, saved: State, name: Str, now: MonotonicTime) -> Size? {
  proved require @lines.has(name)

  spec was_tracking = saved.is_valid() and (old self).tracks(saved)
  spec line = (old @lines)[name]

  claim @only_looked(old self, name) and (if was_tracking { @tracks(saved) })
  claim @lines[name].horizon == saved.study_named(name)?.horizon()
  claim if result is some(at) { at < line.waiters.size }
  claim if was_tracking and not saved.has_ended(name) {
    every at in 0..(result else line.waiters.size) {
      (old self).has_nothing_to_give(saved, name, line.waiters[at].worker, now)
    }
  }

  @lines[name].skip_known_idlers(SavedStudy.of(saved, name).horizon(), now)
}

fn Dispatcher.note_idle(edit self, saved: State, name: Str, worker: Str) {
  claim @only_looked(old self, name)
  claim if (old self).tracks(saved)
      and (any now: MonotonicTime { (old self).has_nothing_to_give(saved, name, worker, now) })
      and (old @lines).get(name)?.horizon == saved.study_named(name)?.horizon() {
    @tracks(saved)
  }

  until = @crews[name].first_due(worker, SavedStudy.of(saved, name))
  @lines[name].note_idle(worker, until)
}

// ## Asking a crew

// Brings the study's crew up to date, and returns its choice for this worker.
fn Dispatcher.choose(
  edit self,
  saved: State,
  name: Str,
  worker: Text?,
  now: MonotonicTime,
) -> Choice? {
  spec was_tracking = saved.is_valid() and (old self).tracks(saved)

  claim if was_tracking { @tracks(saved) }
  claim identical(@lines, old @lines) and @has_same_waits(old self)
  claim if was_tracking and not saved.has_ended(name) and result is none {
    (old self).has_nothing_to_give(saved, name, worker, now)
  }

  claim if was_tracking and result is some(choice) {
    every taker: Text {
      if worker == taker or not saved.has_voted(name, choice.number(), taker) {
        not (old self).has_nothing_to_give(saved, name, taker, now)
      }
    }
  }

  // The run's batches are all finished, so the crew may skip them.
  prove if saved.is_valid() { saved.needs_next_batch(name) }

  progress = SavedStudy.of(saved, name)
  edit crew = @crews.get_or_insert(name, Crew.new(1s * progress.study.plan.patience))
  crew.catch_up(progress, now)
  crew.choose(worker, progress, now)
}

// One study's part of the saved data, for its crew to read.
type SavedStudy { saved: read State, name: Str, study: Study }

fn SavedStudy.of(saved: State, name: Str) -> SavedStudy {
  study = saved.study(name) catch _ { panic("a study is never removed") }
  SavedStudy { saved, name, study }
}

SavedStudy is Progress {
  fn run_length(self) -> Size { @study.run.batches }
  fn horizon(self) -> BatchNumber { @study.horizon() }
  fn is_finished(self, number: Int) -> Bool { @saved.is_finished(@name, number) }
  fn voters_on(self, number: Int) -> List<Text> { @saved.voters_on(@name, number) }
}
