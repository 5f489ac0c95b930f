part of dispatch

// The terms for dispatch's claims, and why a dispatcher never loses track of the saved data.
// Nothing here runs.

// This is true at the start, each operation of the port keeps it so, and so does each change to the
// saved data.
spec fn Dispatcher.tracks(self, saved: State) -> Bool {
  @crews_track(saved) and every name: Text, number: Int { not @idler_misses(saved, name, number) }
}

// A worker could take this batch at a time when its line takes it to be idle.
spec fn Dispatcher.idler_misses(self, saved: State, name: Text, number: Int) -> Bool {
  line = @lines.get(name) else return false
  1 <= number <= line.horizon
    and not saved.has_ended(name)
    and not saved.is_finished(name, number)
    and any worker: Text, time: MonotonicTime {
      line.idle.has(worker)
        and time < line.until
        and not saved.has_voted(name, number, worker)
        and not @is_reserved(name, number, time)
    }
}

// Each crew has its study's patience, and tracks its batches.
spec fn Dispatcher.crews_track(self, saved: State) -> Bool {
  every name: Text {
    if @crews.get(name) is some(crew) {
      saved.study_named(name) is some(study)
        and crew.patience == 1s * study.plan.patience
        and crew.tracks(SavedStudy { saved, name, study })
    }
  }
}

pub proof fn new_dispatcher_tracks(saved: State) { claim Dispatcher.new().tracks(saved) }

pub proof fn tracks_later_states(dispatcher: Dispatcher, earlier: State, later: State) {
  require dispatcher.tracks(earlier), later.follows(earlier)

  claim dispatcher.tracks(later)
}

spec fn Dispatcher.is_reserved(self, name: Text, number: Int, time: MonotonicTime) -> Bool {
  @crews.get(name) is some(crew) and crew.is_reserved(number, time)
}

// Each batch that may be issued is finished, reserved, or has this worker's vote.
spec fn Dispatcher.has_nothing_to_give(
  self,
  saved: State,
  name: Text,
  worker: Text?,
  time: MonotonicTime,
) -> Bool {
  study = saved.study_named(name) else return false
  every number in 1..=min(study.run.batches + study.plan.ahead, study.plan.max_batches) {
    saved.is_finished(name, number)
      or (worker is some(voter) and saved.has_voted(name, number, voter))
      or @is_reserved(name, number, time)
  }
}

// So a worker only has to wait while the batch that the run needs next is reserved, or has its
// vote.
pub proof fn waiting_means_run_is_held_up(
  dispatcher: Dispatcher,
  saved: State,
  name: Text,
  worker: Text?,
  time: MonotonicTime,
) {
  require saved.is_valid(), not saved.has_ended(name)
  require dispatcher.has_nothing_to_give(saved, name, worker, time)

  claim saved.study_named(name) is some(study)
    and (dispatcher.is_reserved(name, study.run.batches + 1, time)
      or (worker is some(voter) and saved.has_voted(name, study.run.batches + 1, voter)))

  // That batch is unfinished and may be issued, so it's one of those that the worker can't take.
  state.running_study_needs_next_batch(saved, name)
}

spec fn Dispatcher.prolongs_no_wait(self, earlier: Dispatcher) -> Bool {
  every name: Text, number: Int, time: MonotonicTime {
    if @is_reserved(name, number, time) { earlier.is_reserved(name, number, time) }
  }
}

// No wait has changed, and the study's line has the same waiters.
spec fn Dispatcher.only_looked(self, earlier: Dispatcher, name: Text) -> Bool {
  @lines.get(name) is some(line)
    and earlier.lines.get(name) is some(was)
    and line.waiters == was.waiters
    and @has_same_waits(earlier)
}

spec fn Dispatcher.has_same_waits(self, earlier: Dispatcher) -> Bool {
  every name: Text, number: Int, time: MonotonicTime {
    @is_reserved(name, number, time) == earlier.is_reserved(name, number, time)
  }
}
