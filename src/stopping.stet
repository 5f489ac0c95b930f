part of state

// What a study's run and estimate have to be, given its results, and why the order in which those
// arrived can't matter. Nothing here runs.

spec fn losses_at(results: Results, name: Text, number: Int) -> Losses? {
  results.row((name, number))?.losses
}

// The sums over batches 1 to `last`, each taken once.
spec fn total_through(results: Results, name: Text, last: Int) -> Int {
  if last <= 0 { return 0 }
  total_through(results, name, last - 1) + (losses_at(results, name, last)?.total else 0)
}

spec fn squares_through(results: Results, name: Text, last: Int) -> Int {
  if last <= 0 { return 0 }
  squares_through(results, name, last - 1) + (losses_at(results, name, last)?.squares else 0)
}

spec fn stops_at(plan: Plan, results: Results, name: Text, last: Int) -> Bool {
  total = total_through(results, name, last)
  tallies.should_stop(plan, last, total, squares_through(results, name, last))
}

// `run` adds up finished batches from the first, with no gap.
spec fn is_unbroken(run: Tally, results: Results, name: Text) -> Bool {
  (every number in 1..=run.batches { losses_at(results, name, number) is not none })
    and run.total == total_through(results, name, run.batches)
    and run.squares == squares_through(results, name, run.batches)
}

// It also passes no stopping point, so all of it counts toward the estimate.
spec fn is_countable(run: Tally, plan: Plan, results: Results, name: Text) -> Bool {
  is_unbroken(run, results, name)
    and every last in 0..run.batches { not stops_at(plan, results, name, last) }
}

// A study has either published its run as far as the first stopping point, or is waiting for the
// run's next batch. Either way it goes by the plan that it has now.
spec fn State.is_valid_for(self, name: Text) -> Bool {
  Study { plan, run } = @studies.row(name)
    else return @estimates.row(name) is none and losses_at(@results, name, 1) is none

  Estimate { verdict, run: published } = @estimates.row(name)
    else return is_countable(run, plan, @results, name)
      and not stops_at(plan, @results, name, run.batches)
      and losses_at(@results, name, run.batches + 1) is none

  is_countable(published, plan, @results, name)
    and stops_at(plan, @results, name, published.batches)
    and (verdict is :precise)
      == tallies.is_precise(plan, published.batches, published.total, published.squares)
    and is_unbroken(run, @results, name)
    and published.batches <= run.batches <= plan.max_batches
}

pub spec fn State.is_valid(self) -> Bool {
  every name: Text { @is_valid_for(name) }
}

// `State.rules` has every change keep this true.
pub proof fn new_state_is_valid() { claim State.new().is_valid() }

// **Arrival order.** Take two servers that have the same plan for a study, and the same result for
// any batch that both have. If both have published, they published the same estimate, whatever
// order their results came in, whichever other batches had finished by then, and whatever
// precisions they had before.
pub proof fn same_results_give_same_estimate(a: State, b: State, name: Text) {
  require a.is_valid(), b.is_valid()
  require a.studies.row(name)?.plan == b.studies.row(name)?.plan
  require every number: Int {
    if losses_at(a.results, name, number) is some(one)
        and losses_at(b.results, name, number) is some(other) {
      one == other
    }
  }

  claim if a.estimates.row(name) is some(one) and b.estimates.row(name) is some(other) {
    one == other
  }

  if a.studies.row(name) is some(one) and b.studies.row(name) is some(other) {
    same_sums(a.results, b.results, name, min(one.run.batches, other.run.batches))
  }
}

// If they have just the same results, they have also counted just as far.
pub proof fn same_results_give_same_progress(a: State, b: State, name: Text) {
  require a.is_valid(), b.is_valid()
  require a.studies.row(name)?.plan == b.studies.row(name)?.plan
  require every number: Int {
    losses_at(a.results, name, number) == losses_at(b.results, name, number)
  }

  claim if a.estimates.row(name) is none { a.studies.row(name) == b.studies.row(name) }
  claim a.estimates.row(name) == b.estimates.row(name)
  claim if a.studies.row(name) is not none { a.counted(name) == b.counted(name) }

  if a.studies.row(name) is some(one) and b.studies.row(name) is some(other) {
    same_sums(a.results, b.results, name, min(one.run.batches, other.run.batches))
  }
}

// **One wrong worker.** Take a study with confirm=1, and one with the same rule for stopping that
// has only right results, such as a single worker's. If all votes but one worker's are right too,
// then whatever that one reported, and whenever, they publish the same estimate.
pub proof fn one_wrong_worker_changes_nothing(real: State, right: State, name: Text, wrong: Text) {
  require real.is_valid(), real.has_sound_reports(), right.is_valid()
  require real.studies.row(name) is some(study)
    and right.studies.row(name) is some(model)
    and study.plan == Plan { ..model.plan, confirm: 1 }
  require every number: Int {
    if losses_at(right.results, name, number) is some(truth) {
      every vote in real.votes_at((name, number)) { vote.worker == wrong or vote.losses == truth }
    }
  }

  claim if real.estimates.row(name) is some(one) and right.estimates.row(name) is some(other) {
    one == other
  }

  if real.studies.row(name) is some(one) and right.studies.row(name) is some(other) {
    same_sums(real.results, right.results, name, min(one.run.batches, other.run.batches))
  }
}

// ## What dispatch and the replies rely on

// Their code and their claims both read the state through these, so a slip here would fool both.
pub proof fn readers_give_the_saved_rows(state: State, name: Text, number: Int) {
  claim state.is_finished(name, number) == (losses_at(state.results, name, number) is not none)
  claim state.has_ended(name) == (state.estimates.row(name) is not none)
  claim state.estimate(name) == state.estimates.row(name)
  claim if state.studies.row(name) is some(study) { state.study(name) == study }
}

pub spec fn State.study_named(self, name: Text) -> Study? { @studies.row(name) }

pub spec fn State.has_voted(self, name: Text, number: Int, worker: Text) -> Bool {
  any vote in @votes_at((name, number)) { vote.worker == worker }
}

// Studies only move forward. `State.rules` has this hold across every change.
pub spec fn State.follows(self, earlier: State) -> Bool {
  (every name: Text {
    if earlier.studies.row(name) is some(was) {
      @studies.row(name) is some(now)
        and now.plan == Plan { ..was.plan, precision: now.plan.precision }
        and (earlier.estimates.row(name) is none or now.plan == was.plan)
        and now.run.batches >= was.run.batches
    }
  })
    and (every name: Text { not earlier.has_ended(name) or @has_ended(name) })
    and (every key: BatchKey {
      earlier.results.row(key) is none or @results.row(key) is not none
    })
    and every key: BatchKey {
      every vote in earlier.votes_at(key) { @votes_at(key).has(vote) }
    }
}

// The run's batches are finished. Unless the study has ended, the next isn't, and may be issued.
pub spec fn State.needs_next_batch(self, name: Text) -> Bool {
  study = @studies.row(name) else return true
  counted = study.run.batches
  counted <= study.horizon()
    and (every number in 1..=counted { @is_finished(name, number) })
    and (@has_ended(name) or (counted < study.horizon() and not @is_finished(name, counted + 1)))
}

pub proof fn running_study_needs_next_batch(state: State, name: Text) {
  require state.is_valid()

  claim state.needs_next_batch(name)
}

// ## Lemmas

proof fn same_sums(a: Results, b: Results, name: Text, last: Int) {
  require every number in 1..=last { losses_at(a, name, number) == losses_at(b, name, number) }

  claim every n in 0..=last {
    total_through(a, name, n) == total_through(b, name, n)
      and squares_through(a, name, n) == squares_through(b, name, n)
  }

  if last > 0 { same_sums(a, b, name, last - 1) }
}

proof fn stays_countable(run: Tally, plan: Plan, was: Results, now: Results, name: Text) {
  require is_countable(run, plan, was, name)
  require every number in 1..=run.batches {
    losses_at(was, name, number) == losses_at(now, name, number)
  }

  claim is_countable(run, plan, now, name)
}

proof fn untouched_study_stays_valid(was: State, now: State, name: Text) {
  require was.is_valid_for(name)
  require was.studies.row(name) == now.studies.row(name)
  require was.estimates.row(name) == now.estimates.row(name)
  require every number: Int {
    losses_at(was.results, name, number) == losses_at(now.results, name, number)
  }

  claim now.is_valid_for(name)
}
