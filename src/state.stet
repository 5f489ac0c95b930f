// The saved data, and the rules that every change to it has to follow.
part reports, stopping

import server/saved_state
import server/store
import ./plans { BatchNumber, Name, Plan }
import ./rejection { Rejection }
import ./tallies { Losses, Tally, Verdict }

const max_studies = 10_000

// `run` adds up the unbroken run of finished batches, from the first to the stopping point at most.
pub data Study { plan: Plan, run: Tally = Tally {} }

pub data Estimate { verdict: Verdict, run: Tally }

pub data Report { worker: Text, losses: Losses }

// A study's name and a batch's number.
type BatchKey = (Text, Int)
type Results = store.Table<BatchKey, Report>

pub type State {
  studies: store.Table<Text, Study> = store.Table(),
  results: Results = store.Table(),  // each batch's first possible report, which is what counts
  flags: Results = store.Table(),  // the first report that disagreed with that
  refused: Results = store.Table(),  // the first impossible report, if it came before the result
  estimates: store.Table<Text, Estimate> = store.Table(),  // only for the studies that have ended
}

pub State is store.Tables

pub const database = saved_state.Database<State>.new()

pub fn State.new() -> State { State {} }

pub State is saved_state.Stored {
  // This runs after every change, and nothing is saved if a rule is broken.
  fn rules(before: State, after: State, edit tx: saved_state.Tx) {
    plans_are_fixed = after.studies.all_changes(
      before.studies,
      (_, was, now) => was is none or was?.plan == now?.plan,
    )
    kept_plans_are_fixed = tx.keeps_rule("a study's plan never changes", plans_are_fixed)
    proved require kept_plans_are_fixed

    results_are_fixed = after.results.all_old_rows(before.results, _ => false)
    kept_results_are_fixed =
      tx.keeps_rule("a batch's result is never changed or removed", results_are_fixed)
    proved require kept_results_are_fixed

    flags_are_fixed = after.flags.all_old_rows(before.flags, _ => false)
    kept_flags_are_fixed = tx.keeps_rule("a flag is never changed or removed", flags_are_fixed)
    proved require kept_flags_are_fixed

    estimates_are_fixed = after.estimates.all_old_rows(before.estimates, _ => false)
    kept_estimates_are_fixed =
      tx.keeps_rule("a published estimate is never changed or removed", estimates_are_fixed)
    proved require kept_estimates_are_fixed

    if not tx.skips_proof {
      proved require if before.is_valid() { after.is_valid() }
      proved require if before.has_sound_reports() { after.has_sound_reports() }
      proved require after.follows(before)
    }
  }
}

// ## Studies

// The highest batch that may be issued. It never goes down, so it covers all that ever were.
pub fn Study.horizon(self) -> Int { min(@run.batches + @plan.ahead, @plan.max_batches) }

pub fn State.study(self, name: Str) -> Study { @studies.get(name) else fail Rejection.missing }

// Opening a study again with the same plan does nothing, so a client that got no reply can retry.
pub fn State.open(edit self, name: Name, plan: Plan) {
  claim if (old self).is_valid() { @is_valid() }
  claim if (old self).has_sound_reports() { @has_sound_reports() }
  claim @follows(old self)

  // A plan is only refused if another has its name, or there's no room for a new study.
  spec earlier = (old @studies).row(name)

  claim if earlier is some(known) {
    if known.plan == plan { succeeds } else { fails Rejection.exists }
  } else {
    if (old @studies).size() < 10_000 { succeeds } else { fails Rejection.full }
  }

  // A new study has the plan as it was given, and nothing counted. Nothing else changes.
  claim if succeeds and earlier is none {
    @studies.row(name) == Study { plan, run: Tally { batches: 0, total: 0, squares: 0 } }
  } else {
    identical(self, old self)
  }

  claim every other: Text {
    other == name or @studies.row(other) == (old @studies).row(other)
  }

  claim identical(self, State { ..old self, studies: @studies })

  if @studies.get(name) is some(study) {
    if study.plan != plan { fail Rejection.exists }
    return
  }

  if @studies.size() >= max_studies { fail Rejection.full }
  @studies.insert(name, Study { plan })
}

pub fn State.estimate(self, name: Str) -> Estimate? { @estimates.get(name) }

pub fn State.has_ended(self, name: Str) -> Bool { @estimates.has(name) }

// ## Results

// What became of a report.
pub type Receipt = recorded | repeated | flagged | impossible

pub fn State.is_finished(self, name: Str, number: Int) -> Bool { @results.has((name, number)) }

pub fn State.count_finished(self, name: Str) -> Int { @results.count_under(name) }

// Anyone may report a batch that could have been issued, since the worker may have had to connect
// again, or the server to restart, while it ran.
pub fn State.report(edit self, name: Str, number: BatchNumber, report: Report) -> Receipt {
  claim if (old self).is_valid() { @is_valid() }
  claim if (old self).has_sound_reports() { @has_sound_reports() }
  claim @follows(old self)

  // A report is considered for any batch that could have been issued.
  claim succeeds
    == ((old @studies).row(name) is some(known)
      and number <= min(known.run.batches + known.plan.ahead, known.plan.max_batches))

  // A batch's first possible report is its result, and is stored as it came.
  spec key = (name, number)
  spec earlier = (old @results).row(key)

  claim if succeeds and earlier is none and (old @studies).row(name) is some(known) {
    if report.losses.is_possible(known.plan.scenarios) {
      result is :recorded and @results.row(key) == report
    } else {
      result is :impossible and @refused.row(key) == ((old @refused).row(key) else report)
    }
  }

  // **Flags.** A later report is flagged exactly if it disagrees with the result.
  claim if succeeds and earlier is some(first) {
    if first.losses == report.losses {
      result is :repeated and @flags.row(key) == (old @flags).row(key)
    } else {
      result is :flagged and @flags.row(key) == ((old @flags).row(key) else report)
    }
  }

  // A new result raises a flag exactly if an impossible report came before it.
  claim if succeeds and result is :recorded {
    @flags.row(key) == ((old @flags).row(key) else (old @refused).row(key))
  }

  // Nothing else changes.
  claim if fails { identical(self, old self) }
  claim if earlier is not none { identical(self, State { ..old self, flags: @flags }) }
  claim if succeeds and result is :impossible {
    identical(self, State { ..old self, refused: @refused })
  }

  claim every other: BatchKey {
    if other != key {
      @results.row(other) == (old @results).row(other)
        and @flags.row(other) == (old @flags).row(other)
        and @refused.row(other) == (old @refused).row(other)
    }
  }

  claim every other: Text {
    if other != name {
      @studies.row(other) == (old @studies).row(other)
        and @estimates.row(other) == (old @estimates).row(other)
    }
  }

  study = @study(name)
  if number > study.horizon() { fail Rejection.unissued }

  if @results.get((name, number)) is some(first) {
    if first.losses == report.losses { return :repeated }
    @flag(name, number, report)
    return :flagged
  }

  // This run will disagree with whichever one counts. Failing here would undo the record of it.
  if not report.losses.is_possible(study.plan.scenarios) {
    if not @refused.has((name, number)) { @refused.insert((name, number), report) }
    return :impossible
  }

  @results.insert((name, number), report)
  if @refused.get((name, number)) is some(other) { @flag(name, number, other) }
  if not @estimates.has(name) { @advance(name, study) }

  // The new result leaves this study's earlier run intact, and doesn't touch any other study.
  prove if (old self).is_valid() { @is_valid_for(name) } by {
    stays_unbroken(study.run, study.plan, old @results, @results, name)
  }

  prove every other: Text {
    if other != name and (old self).is_valid_for(other) { @is_valid_for(other) }
  } by {
    if other != name and (old self).is_valid_for(other) {
      untouched_study_stays_valid(old self, self, other)
    }
  }

  :recorded
}

fn State.advance(edit self, name: Str, study: Study) {
  run = extend_run(study, @results, name)
  @studies.put(name, Study { ..study, run })
  if run.verdict(study.plan) is some(verdict) { @estimates.insert(name, Estimate { verdict, run }) }
}

// Adds results to a study's run, up to the first gap or the stopping point. The verdict is asked
// after every batch, and not once for all that were waiting behind a straggler, or the stopping
// point would depend on when that arrived.
fn extend_run(study: Study, results: Results, name: Str) -> Tally {
  spec began_unbroken = is_unbroken(study.run, study.plan, results, name)

  claim result.batches >= study.run.batches
  claim if began_unbroken { is_unbroken(result, study.plan, results, name) }
  claim tallies.should_stop(study.plan, result.batches, result.total, result.squares)
    or losses_at(results, name, result.batches + 1) is none

  var run = study.run
  while run.verdict(study.plan) is none {
    // The run is unbroken at every step, and hasn't passed a point where it should have stopped.
    invariant if began_unbroken { is_unbroken(run, study.plan, results, name) }

    next = results.get((name, run.batches + 1)) else break
    run = run.plus(next.losses)
  }

  run
}

// ## Flags

pub data Flag { number: Int, first: Report, other: Report }

fn State.flag(edit self, name: Str, number: BatchNumber, other: Report) {
  if not @flags.has((name, number)) { @flags.insert((name, number), other) }
}

pub fn State.count_flags(self, name: Str) -> Int { @flags.count_under(name) }

pub fn State.flags_after(self, name: Str, after: Int, limit: Size) -> List<Flag> {
  _ = @study(name)
  @flags.all().under(name).after((name, after)).limit(limit).to_list().map(((key, other)) => {
    Flag { number: key.1, first: @results.get(key) else panic("a flag has a result"), other }
  })
}
