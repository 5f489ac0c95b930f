// Hands batches to workers, and keeps the workers that have to wait in line. Nothing has to wake
// them when a batch becomes overdue, because server/waiters has them look again every second.
import server/listener
import server/waiters
import ./crews { Choice, Crew, Progress, Ticket }
import ./plans { BatchNumber, Name }
import ./state { State, database }

// How long NEXT waits before it tells the worker to ask again.
const max_wait = 30s

pub shared port Dispatch = Dispatcher { answer_waiter, take_offer, release }

pub type Dispatcher {
  crews: Map<Text, Crew> = Map(),  // only for running studies
  waiting: waiters.Waiters = waiters.Waiters.new(),
  tickets_made: Int = 0,
}

pub fn Dispatcher.new() -> Dispatcher { Dispatcher {} }

// A worker's hold on a batch. However its connection ends, this is dropped, and that frees the
// batch.
pub unique type Lease { pub readonly name: Text, pub readonly number: BatchNumber, ticket: Ticket }
  cleanup give_back(name, ticket)

fn give_back(name: Str, ticket: Ticket) { Dispatch.release(database.state(), name, ticket) }

pub type Offer = batch(Lease) | ended

// Returns none if there was nothing to do for `max_wait`, or the server is stopping. The study has
// to exist.
pub fn wait_for_offer(edit connection: listener.Connection, name: Name) -> Offer? {
  waiters.wait_in_queue(
    edit connection,
    [name],
    max_wait,
    waiters.WaitOptions {},
    query => Dispatch.answer_waiter(database.state(), name, query),
    _ => Dispatch.take_offer(database.state(), name),
  )
}

fn Dispatcher.answer_waiter(
  edit self,
  saved: State,
  name: Str,
  query: waiters.Query,
) -> waiters.Reply {
  offers = @count_offers(saved, name)
  @waiting.answer(query, _ => offers)
}

fn Dispatcher.take_offer(edit self, saved: State, name: Str) -> Offer? {
  if saved.has_ended(name) { return :ended }
  now = Clock.monotonic()
  choice = try @choose(saved, name, now)
  @tickets_made += 1
  ticket = Ticket(@tickets_made)
  :batch(Lease { name, number: @crews[name].issue(choice, ticket, now), ticket })
}

fn Dispatcher.release(edit self, saved: State, name: Str, ticket: Ticket) {
  if edit @crews.get(name) is some(crew) { crew.release(ticket) }
  offers = @count_offers(saved, name)
  @waiting.wake(name, offers)
}

// Waiters are served one at a time, so 1 stands for any number.
fn Dispatcher.count_offers(edit self, saved: State, name: Str) -> Size {
  if saved.has_ended(name) {
    @crews.swap_remove(name)
    return 1
  }

  if @choose(saved, name, Clock.monotonic()) is none { 0 } else { 1 }
}

fn Dispatcher.choose(edit self, saved: State, name: Str, now: MonotonicTime) -> Choice? {
  study = saved.study(name) catch _ { panic("a study is never removed") }
  progress = Progress { counted: study.run.batches, horizon: study.horizon() }
  edit crew = @crews.get_or_insert(name, Crew.new(1s * study.plan.patience))
  crew.choose(progress, now, number => saved.is_finished(name, number))
}
