// Every study shares one core and one queue of writes. So that a flood of one study's requests
// can't fill either, they wait for their turns here, where they hold up nobody else.
import tasks
import server/listener { EndReason }
import server/slots

// This many can share a sync of the disk.
const reports_at_once = 256

// Work that took longer than this was waiting for the disk, and not using the core.
const longest_rest = 1s

// A vote takes longer to save the more its batch has, so thousands in a dispute would take seconds.
pub fn report<R: Owned, E>(name: Str, work: fn() -> R fails E) -> R fails E | EndReason {
  in_slot("report {name}", reports_at_once, work)
}

// The requests that add up a run. Each has its own queue, so that a read never waits for a write.
pub type Recount = precision | sums

// Runs one of a kind at a time, with the studies taking turns. After each, other requests get the
// core for as long as it took.
pub fn recount<R: Owned, E>(kind: Recount, name: Str, work: fn() -> R fails E) -> R
    fails E | EndReason {
  in_slot("{kind.name} {name}", 1, () => in_slot(kind.name, 1, () => {
    rest = Rests.end_of(kind) - Clock.monotonic()
    if rest > 0s and tasks.sleep(rest) is not :woke { fail EndReason.aborted }

    began = Clock.monotonic()
    outcome = work()
    now = Clock.monotonic()
    Rests.begin(kind, now + min(now - began, longest_rest))
    outcome
  }))
}

fn in_slot<R: Owned, E>(key: Str, at_once: Int, work: fn() -> R fails E) -> R fails E | EndReason {
  slots.run_when_free(key, () => at_once, forever, work) else fail EndReason.aborted
}

pub shared port Rests = RestTimes { begin, end_of }

pub type RestTimes { ends: Map<Recount, MonotonicTime> = Map() }

pub fn RestTimes.new() -> RestTimes { RestTimes {} }

fn RestTimes.begin(edit self, kind: Recount, end: MonotonicTime) { @ends[kind] = end }

fn RestTimes.end_of(self, kind: Recount) -> MonotonicTime {
  @ends.get(kind) else MonotonicTime.distant_past()
}
