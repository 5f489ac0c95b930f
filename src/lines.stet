// The connections that wait for one study's batches, in the order they came. In a dispute,
// thousands may have voted on every batch. Finding that out again at each request would stall the
// server, so a line remembers which workers are idle, which means that there's nothing that they
// could take.
import ./crews { Ticket }

pub data Waiter { ticket: Ticket, worker: Text }

pub type Line {
  pub readonly waiters: List<Waiter> = [],
  pub called: Ticket? = none,  // the waiter that may go ahead

  // These are idle up to this horizon and until this time, unless a batch is freed.
  pub readonly idle: Set<Text> = Set(),
  pub readonly horizon: Int = 0,
  pub readonly until: MonotonicTime = MonotonicTime.distant_future(),
  passed: Size = 0,  // so many waiters at the front are known to be idle
}
  claim @passed <= @waiters.size
  claim every at in 0..@passed { @idle.has(@waiters[at].worker) }

pub fn Line.new() -> Line { Line {} }

pub fn Line.join(edit self, waiter: Waiter) { @waiters.push(waiter) }

pub fn Line.leave(edit self, ticket: Ticket) {
  at = @waiters.find_where(waiter => waiter.ticket == ticket) else return
  _ = @waiters.remove(at)
  if at < @passed { @passed -= 1 }
}

// Moves past the waiters that are known to be idle, and returns the position of the next.
pub fn Line.skip_known_idlers(edit self, horizon: Int, now: MonotonicTime) -> Size? {
  // There may now be a new batch or a straggler.
  if horizon != @horizon or now >= @until {
    @idle.clear()
    @horizon = horizon
    @until = MonotonicTime.distant_future()
    @passed = 0
  }

  while @waiters.get(@passed) is some(waiter) {
    if not @idle.has(waiter.worker) { return @passed }
    @passed += 1
  }

  none
}

pub fn Line.note_idle(edit self, worker: Str, until: MonotonicTime) {
  @idle.add(worker)
  @until = min(@until, until)
}

// Only the workers that have voted on a freed batch are still idle.
pub fn Line.note_freed(edit self, voters: Set<Text>) {
  if voters.has_all(@idle) { return }
  @idle.retain_all(voters)
  @passed = 0
}
