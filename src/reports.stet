part of state

// What's true of every saved result, vote and flag, and why a published run then always has a mean
// and a margin. Nothing here runs.

spec fn State.has_sound_reports(self) -> Bool {
  every key: BatchKey {
    @is_sound_result(key)
      and @has_sound_votes(key)
      and @is_confirmed(key)
      and @is_sound_flag(key)
      and @is_sound_refusal(key)
  }
}

spec fn State.is_checked(self, key: BatchKey) -> Bool {
  @studies.row(key.0) is some(study) and study.plan.confirm > 0 and key.1 % study.plan.confirm == 0
}

spec fn State.is_possible_in(self, name: Text, losses: Losses) -> Bool {
  @studies.row(name) is some(study) and losses.is_possible(study.plan.scenarios)
}

spec fn State.votes_at(self, key: BatchKey) -> [Report] { @votes.row(key) else [] }

// A batch's first possible report.
spec fn State.first_at(self, key: BatchKey) -> Report? {
  @votes_at(key).first() else @results.row(key)
}

// Only a checked batch has votes. Their sums are possible, and no worker has two.
spec fn State.has_sound_votes(self, key: BatchKey) -> Bool {
  votes = @votes.row(key) else return true
  @is_checked(key)
    and (every vote in votes { @is_possible_in(key.0, vote.losses) })
    and every j in 0..votes.size {
      every i in 0..j { votes[i].worker != votes[j].worker }
    }
}

// A checked batch has a result exactly if two different workers voted for the same sums, and those
// are its result's.
spec fn State.is_confirmed(self, key: BatchKey) -> Bool {
  if not @is_checked(key) { return true }
  votes = @votes_at(key)
  if @results.row(key) is some(counted) {
    votes.has(counted) and any vote in votes {
      vote.worker != counted.worker and vote.losses == counted.losses
    }
  } else {
    every j in 0..votes.size {
      every i in 0..j { votes[i].losses != votes[j].losses }
    }
  }
}

// A result belongs to a study, and its variance isn't negative.
spec fn State.is_sound_result(self, key: BatchKey) -> Bool {
  Losses { total, squares } = @results.row(key)?.losses else return true
  @studies.row(key.0) is some(study) and total * total <= study.plan.scenarios * squares
}

// A flag marks a real disagreement, and votes that disagree always have one.
spec fn State.is_sound_flag(self, key: BatchKey) -> Bool {
  votes = @votes_at(key)
  other = @flags.row(key) else return every vote in votes { vote.losses == votes[0].losses }
  @first_at(key) is some(first) and first.losses != other.losses
}

// A refused report's sums are impossible, and it's flagged once its batch has a result or a vote.
spec fn State.is_sound_refusal(self, key: BatchKey) -> Bool {
  report = @refused.row(key) else return true
  @studies.row(key.0) is some(study)
    and not report.losses.is_possible(study.plan.scenarios)
    and (@first_at(key) is none or @flags.row(key) == report)
}

// `State.rules` has every change keep this true.
pub proof fn new_state_has_sound_reports() { claim State.new().has_sound_reports() }

// An estimate never changes, so one that couldn't be printed would be lost for good.
pub proof fn published_run_has_variance(state: State, name: Text) {
  require state.is_valid(), state.has_sound_reports()

  claim if state.estimates.row(name) is some(estimate) {
    state.studies.row(name) is some(study) and estimate.run.has_variance(study.plan)
  }

  if state.studies.row(name) is some(study) and state.estimates.row(name) is some(estimate) {
    run_has_variance(state, name, study.plan, estimate.run.batches)
  }
}

// So SUMS has a mean and a margin whenever it has two scenarios.
pub proof fn whole_run_has_variance(state: State, name: Text, plan: Plan, run: Tally) {
  require state.has_sound_reports(), state.studies.row(name)?.plan == plan
  require is_unbroken(run, state.results, name), run.batches * plan.scenarios >= 2

  claim run.has_variance(plan)

  run_has_variance(state, name, plan, run.batches)
}

proof fn run_has_variance(state: State, name: Text, plan: Plan, last: Int) {
  require state.has_sound_reports(), state.studies.row(name)?.plan == plan
  require 0 <= last <= plans.batch_limit

  claim sums_through(state.results, name, plan, last).has_variance()

  if last > 0 {
    run_has_variance(state, name, plan, last - 1)
    batch = losses_at(state.results, name, last) else Losses { total: 0, squares: 0 }
    earlier = sums_through(state.results, name, plan, last - 1)
    pooling_keeps_variance(earlier, Sums {
      count: plan.scenarios,
      total: batch.total,
      squares: batch.squares,
    })
  }
}

spec data Sums { count: Int, total: Int, squares: Int }

spec fn sums_through(results: Results, name: Text, plan: Plan, last: Int) -> Sums {
  total = total_through(results, name, last)
  Sums { count: last * plan.scenarios, total, squares: squares_through(results, name, last) }
}

spec fn Sums.has_variance(self) -> Bool {
  @count >= 0 and @squares >= 0 and @total * @total <= @count * @squares
}

// This is the Cauchy-Schwarz inequality for two groups of losses.
proof fn pooling_keeps_variance(a: Sums, b: Sums) {
  require a.has_variance(), b.has_variance(), b.count > 0

  claim (a.total + b.total) * (a.total + b.total) <= (a.count + b.count) * (a.squares + b.squares)

  if a.count > 0 {
    count = a.count + b.count
    spread_a = a.count * a.squares - a.total * a.total
    spread_b = b.count * b.squares - b.total * b.total
    spread = count * (a.squares + b.squares) - (a.total + b.total) * (a.total + b.total)
    gap = a.total * b.count - b.total * a.count

    // The pooled spread comes from each group's own, and from the gap between their means.
    prove a.count * b.count * spread
      == count * (b.count * spread_a + a.count * spread_b) + gap * gap

    // Neither part is negative.
    mul_nonnegative(count, b.count * spread_a + a.count * spread_b)
    prove gap * gap >= 0
  }
}
