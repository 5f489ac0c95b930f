// Every study shares one core and one queue of writes. So that a flood of one study's requests
// can't fill either, they wait for their turns here, where they hold up nobody else.
import server/listener
import server/slots

// This many can share a sync of the disk.
const reports_at_once = 256

// A vote takes longer to save the more its batch has, so thousands in a dispute would take seconds.
pub fn report<R: Owned, E>(name: Str, work: fn() -> R fails E) -> R fails E | listener.EndReason {
  in_slot("report {name}", reports_at_once, work)
}

fn in_slot<R, E>(key: Str, at_once: Int, work: fn() -> R fails E) -> R
    fails E | listener.EndReason {
  slots.run_when_free(key, () => at_once, forever, work) else fail listener.EndReason.aborted
}
