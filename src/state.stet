// The saved data, and the rules that every change to it has to follow.
part reports, stopping

import server/saved_state
import server/store
import ./plans { BatchNumber, Name, Plan, Precision }
import ./rejection { Rejection }
import ./tallies { Losses, Tally, Verdict }

const max_studies = 10_000

// A run is a Tally of batches 1 to n, and is *unbroken* if each of those has a result. A study has
// three unbroken runs, which differ in where they end, shortest first:
//
//     Estimate.run      at the stopping point. ESTIMATE shows it, once the study has ended.
//     Study.run         where it had got to when the study ended. The horizon is measured from it.
//     State.whole_run   before the first batch without a result. SUMS shows it.
//
// While a study runs, the last two are the same. Once it has ended, the first two are, unless a
// looser precision put the stopping point at a batch that Study.run had passed.
pub data Study { plan: Plan, run: Tally = Tally {} }

pub data Estimate { verdict: Verdict, run: Tally }

pub data Report { worker: Text, losses: Losses }

// A study's name and a batch's number.
type BatchKey = (Text, Int)
type Results = store.Table<BatchKey, Report>

pub type State {
  studies: store.Table<Text, Study> = store.Table(),
  results: Results = store.Table(),  // what counts. Of two votes that agree, it's the earlier
  votes: store.Table<BatchKey, List<Report>> = store.Table(),  // on checked batches, as they came
  flags: Results = store.Table(),  // the earliest report that differs from the first possible one
  refused: Results = store.Table(),  // the first impossible report, if it came before that one
  estimates: store.Table<Text, Estimate> = store.Table(),  // only for the studies that have ended
}

pub State is store.Tables

pub const database = saved_state.Database<State>.new()

pub fn State.new() -> State { State {} }

pub State is saved_state.Stored {
  // This runs after every change, and nothing is saved if a rule is broken.
  fn rules(before: State, after: State, edit tx: saved_state.Tx) {
    plans_are_fixed = after.studies.all_changes(
      before.studies,
      (name, was, now) => keeps_plan(was?.plan, now?.plan, before.has_ended(name)),
    )
    kept_plans_are_fixed =
      tx.keeps_rule("only a running study's precision changes in a plan", plans_are_fixed)
    proved require kept_plans_are_fixed

    results_are_fixed = after.results.all_old_rows(before.results, _ => false)
    kept_results_are_fixed =
      tx.keeps_rule("a batch's result is never changed or removed", results_are_fixed)
    proved require kept_results_are_fixed

    votes_are_fixed = after.votes.all_changes(before.votes, (_, was, now) => keeps_votes(was, now))
    kept_votes_are_fixed = tx.keeps_rule("a vote is never changed or removed", votes_are_fixed)
    proved require kept_votes_are_fixed

    flags_are_fixed = after.flags.all_old_rows(before.flags, _ => false)
    kept_flags_are_fixed = tx.keeps_rule("a flag is never changed or removed", flags_are_fixed)
    proved require kept_flags_are_fixed

    estimates_are_fixed = after.estimates.all_old_rows(before.estimates, _ => false)
    kept_estimates_are_fixed =
      tx.keeps_rule("a published estimate is never changed or removed", estimates_are_fixed)
    proved require kept_estimates_are_fixed

    if not tx.skips_proof {
      proved require if before.is_valid() { after.is_valid() }
      proved require if before.has_sound_reports() { after.has_sound_reports() }
      proved require after.follows(before)
    }
  }
}

// ## Studies

// The highest batch that may be issued. It never goes down, so it covers all that ever were.
pub fn Study.horizon(self) -> Int { min(@run.batches + @plan.ahead, @plan.max_batches) }

pub fn State.study(self, name: Str) -> Study { @studies.get(name) else fail Rejection.missing }

// Opening a study again with the same plan does nothing, so a client that got no reply can retry.
pub fn State.open(edit self, name: Name, plan: Plan) {
  claim if (old self).is_valid() { @is_valid() }
  claim if (old self).has_sound_reports() { @has_sound_reports() }
  claim @follows(old self)

  // A plan is only refused if another has its name, or there's no room for a new study.
  spec earlier = (old @studies).row(name)

  claim if earlier is some(known) {
    if known.plan == plan { succeeds } else { fails Rejection.exists }
  } else {
    if (old @studies).size() < 10_000 { succeeds } else { fails Rejection.full }
  }

  // A new study has the plan as it was given, and nothing counted. Nothing else changes.
  claim if succeeds and earlier is none {
    @studies.row(name) == Study { plan, run: Tally { batches: 0, total: 0, squares: 0 } }
  } else {
    identical(self, old self)
  }

  claim every other: Text {
    other == name or @studies.row(other) == (old @studies).row(other)
  }

  claim identical(self, State { ..old self, studies: @studies })

  if @studies.get(name) is some(study) {
    if study.plan != plan { fail Rejection.exists }
    return
  }

  if @studies.size() >= max_studies { fail Rejection.full }
  @studies.insert(name, Study { plan })
}

fn keeps_plan(was: Plan?, now: Plan?, had_ended: Bool) -> Bool {
  earlier = was else return true
  later = now else return false
  later == if had_ended { earlier } else { Plan { ..earlier, precision: later.precision } }
}

// A study stops where it would have if it had been opened with this precision, which may be at a
// batch that its run has passed. The run is left as it is, so that the horizon doesn't go down.
pub fn State.set_precision(edit self, name: Str, precision: Precision) {
  claim if (old self).is_valid() { @is_valid() }
  claim if (old self).has_sound_reports() { @has_sound_reports() }
  claim @follows(old self)

  // A study that has ended only accepts the precision that it has, and a running one accepts any.
  spec earlier = (old @studies).row(name)

  claim if earlier is some(known) {
    if known.plan.precision == precision or (old @estimates).row(name) is none {
      succeeds
    } else {
      fails Rejection.ended
    }
  } else {
    fails Rejection.missing
  }

  // It keeps its other settings and its run, so any batch that could be reported still can be.
  claim if succeeds and earlier is some(known) {
    @studies.row(name) == Study { plan: Plan { ..known.plan, precision }, run: known.run }
  }

  // No result, vote or flag is lost, and no other study is touched.
  claim if fails or earlier?.plan.precision == precision { identical(self, old self) }
  claim identical(self, State { ..old self, studies: @studies, estimates: @estimates })
  claim every other: Text {
    if other != name {
      @studies.row(other) == (old @studies).row(other)
        and @estimates.row(other) == (old @estimates).row(other)
    }
  }

  // Only a looser precision can end a study, and never as exhausted.
  claim if (old self).is_valid()
      and earlier is some(known)
      and (old @estimates).row(name) is none
      and @estimates.row(name) is some(estimate) {
    precision > known.plan.precision and estimate.verdict is :precise
  }

  study = @study(name)
  if study.plan.precision == precision { return }
  if @has_ended(name) { fail Rejection.ended }

  plan = Plan { ..study.plan, precision }
  @studies.put(name, Study { ..study, plan })
  run = extend_run(Study { plan }, @results, name)
  prove if precision < study.plan.precision and run.verdict(plan) == :precise {
    tallies.is_precise(study.plan, run.batches, run.total, run.squares)
  } by {
    tallies.stays_precise_when_loosened(plan, study.plan, run)
  }

  @publish_if_stopped(name, plan, run)
}

// Ends a study, if this run has reached its stopping point.
fn State.publish_if_stopped(edit self, name: Str, plan: Plan, run: Tally) {
  if run.verdict(plan) is some(verdict) { @estimates.insert(name, Estimate { verdict, run }) }
}

// How many batches count: the unbroken run, as far as the stopping point.
pub fn State.counted(self, name: Str) -> Int {
  @estimates.get(name)?.run.batches else @study(name).run.batches
}

// The unbroken run up to its first gap, even if that's past the stopping point. This reads no
// result while the study runs, and at most `ahead` once it has ended.
pub fn State.whole_run(self, name: Str) -> Tally {
  claim if @studies.row(name) is none { fails Rejection.missing } else { succeeds }

  // It counts each batch before the first one without a result once, and no other.
  claim if succeeds and @is_valid() {
    is_unbroken(result, @results, name) and losses_at(@results, name, result.batches + 1) is none
  }

  var run = @study(name).run
  while @results.get((name, run.batches + 1)) is some(next) { run = run.plus(next.losses) }

  run
}

pub fn State.estimate(self, name: Str) -> Estimate? { @estimates.get(name) }

pub fn State.has_ended(self, name: Str) -> Bool { @estimates.has(name) }

// ## Results

// What became of a report. `impossible` isn't a failure, which would undo the record of it.
pub type Receipt = recorded | repeated | pending | flagged | impossible

pub fn State.is_finished(self, name: Str, number: Int) -> Bool { @results.has((name, number)) }

pub fn State.count_finished(self, name: Str) -> Int { @results.count_under(name) }

// Anyone may report a batch that could have been issued, since the worker may have had to connect
// again, or the server to restart, while it ran.
pub fn State.report(edit self, name: Str, number: BatchNumber, report: Report) -> Receipt {
  claim if (old self).is_valid() { @is_valid() }
  claim if (old self).has_sound_reports() { @has_sound_reports() }
  claim @follows(old self)

  // A report is considered for any batch that could have been issued.
  claim succeeds
    == ((old @studies).row(name) is some(known)
      and number <= min(known.run.batches + known.plan.ahead, known.plan.max_batches))

  spec key = (name, number)
  spec earlier = (old @results).row(key)
  spec is_checked = (old self).is_checked(key)
  spec earlier_votes = (old self).votes_at(key)
  spec had_vote = is_checked and earlier_votes.size > 0
  spec has_possible_sums = (old self).is_possible_in(name, report.losses)

  // An unchecked batch's first possible report is its result, and is stored as it came.
  claim if succeeds and earlier is none and has_possible_sums and not is_checked {
    result is :recorded and @results.row(key) == report
  }

  claim if succeeds and earlier is none and not has_possible_sums {
    result is :impossible
      and if not had_vote { @refused.row(key) == ((old @refused).row(key) else report) }
  }

  // **Votes.** A worker's first possible report of a checked batch is its vote, however late it is.
  spec is_new_vote = is_checked
    and has_possible_sums
    and every vote in earlier_votes { vote.worker != report.worker }

  claim if succeeds {
    @votes_at(key) == if is_new_vote { earlier_votes + [report] } else { earlier_votes }
  }

  // The batch is finished by a vote that agrees with an earlier one, which becomes its result.
  claim if succeeds and earlier is none and has_possible_sums and is_checked {
    if is_new_vote and any vote in earlier_votes { vote.losses == report.losses } {
      result is :recorded
        and @results.row(key) is some(counted)
        and counted.losses == report.losses
        and earlier_votes.has(counted)
    } else if any vote in earlier_votes { vote.losses != report.losses } {
      result is :flagged
    } else {
      result is :pending
    }
  }

  // **Flags.** A later report is flagged exactly if it disagrees with the result.
  claim if succeeds and earlier is some(counted) {
    if counted.losses == report.losses {
      result is :repeated and @flags.row(key) == (old @flags).row(key)
    } else {
      result is :flagged and @flags.row(key) == ((old @flags).row(key) else report)
    }
  }

  // Until there's a result, a report raises a flag exactly if it differs from the first vote, or
  // it's the first possible one and an impossible one came before it.
  claim if succeeds and earlier is none {
    if had_vote and earlier_votes[0].losses != report.losses {
      @flags.row(key) == ((old @flags).row(key) else report)
    } else if not had_vote and has_possible_sums {
      @flags.row(key) == ((old @flags).row(key) else (old @refused).row(key))
    } else {
      @flags.row(key) == (old @flags).row(key)
    }
  }

  // Nothing else changes.
  claim if fails { identical(self, old self) }
  claim if succeeds and result is not :recorded {
    identical(self, State { ..old self, votes: @votes, flags: @flags, refused: @refused })
  }

  claim if not is_new_vote { identical(@votes, old @votes) }
  claim if earlier is not none or had_vote or has_possible_sums {
    identical(@refused, old @refused)
  }

  claim if earlier is none and not had_vote and not has_possible_sums {
    identical(@flags, old @flags)
  }

  claim every other: BatchKey {
    if other != key {
      @results.row(other) == (old @results).row(other)
        and @votes.row(other) == (old @votes).row(other)
        and @flags.row(other) == (old @flags).row(other)
        and @refused.row(other) == (old @refused).row(other)
    }
  }

  claim every other: Text {
    if other != name {
      @studies.row(other) == (old @studies).row(other)
        and @estimates.row(other) == (old @estimates).row(other)
    }
  }

  study = @study(name)
  if number > study.horizon() { fail Rejection.unissued }

  receipt = if study.plan.checks(number) {
    @report_checked(name, study, number, report)
  } else {
    @report_unchecked(name, study, number, report)
  }

  // A new result leaves this study's earlier run intact, and doesn't touch any other study.
  prove if (old self).is_valid() { @is_valid_for(name) } by {
    counted = (old @estimates).row(name)?.run else study.run
    stays_countable(counted, study.plan, old @results, @results, name)
    same_sums(old @results, @results, name, study.run.batches)
  }

  prove every other: Text {
    if other != name and (old self).is_valid_for(other) { @is_valid_for(other) }
  } by {
    if other != name and (old self).is_valid_for(other) {
      untouched_study_stays_valid(old self, self, other)
    }
  }

  receipt
}

// An unchecked batch's first possible report is its result.
fn State.report_unchecked(
  edit self,
  name: Str,
  study: Study,
  number: BatchNumber,
  report: Report,
) -> Receipt {
  if @results.get((name, number)) is some(counted) {
    return @compare_with_result(name, number, report, counted)
  }

  if not report.losses.is_possible(study.plan.scenarios) {
    @keep_refused(name, number, report)
    return :impossible
  }

  @flag_refused(name, number)
  @record(name, study, number, report)
  :recorded
}

// A checked batch has a result once two workers have voted for the same sums.
fn State.report_checked(
  edit self,
  name: Str,
  study: Study,
  number: BatchNumber,
  report: Report,
) -> Receipt {
  earlier_votes = @votes_on(name, number)
  is_possible = report.losses.is_possible(study.plan.scenarios)
  is_vote = is_possible and earlier_votes.all(vote => vote.worker != report.worker)
  if is_vote { @votes.put((name, number), earlier_votes + [report]) }

  if @results.get((name, number)) is some(counted) {
    return @compare_with_result(name, number, report, counted)
  }

  // Until there's a result, it's the first vote that other reports are flagged against.
  match earlier_votes.first() {
    some(first_vote) => if first_vote.losses != report.losses { @flag(name, number, report) }
    none if is_possible => @flag_refused(name, number)
    none => @keep_refused(name, number, report)
  }

  if not is_possible { return :impossible }
  if is_vote and earlier_votes.first_where(vote => vote.losses == report.losses) is some(seconded) {
    @record(name, study, number, seconded)
    return :recorded
  }

  if earlier_votes.any(vote => vote.losses != report.losses) { :flagged } else { :pending }
}

fn State.compare_with_result(
  edit self,
  name: Str,
  number: BatchNumber,
  report: Report,
  counted: Report,
) -> Receipt {
  if report.losses == counted.losses { return :repeated }
  @flag(name, number, report)
  :flagged
}

fn State.record(edit self, name: Str, study: Study, number: BatchNumber, report: Report) {
  @results.insert((name, number), report)
  if @has_ended(name) { return }

  run = extend_run(study, @results, name)
  @studies.put(name, Study { ..study, run })
  @publish_if_stopped(name, study.plan, run)
}

// Adds results to a study's run, up to the first gap or the stopping point. The verdict is asked
// after every batch, and not once for all that were waiting behind a straggler, or the stopping
// point would depend on when that arrived.
fn extend_run(study: Study, results: Results, name: Str) -> Tally {
  spec began_countable = is_countable(study.run, study.plan, results, name)

  claim result.batches >= study.run.batches
  claim if began_countable { is_countable(result, study.plan, results, name) }
  claim tallies.should_stop(study.plan, result.batches, result.total, result.squares)
    or losses_at(results, name, result.batches + 1) is none

  var run = study.run
  while run.verdict(study.plan) is none {
    // The run is unbroken at every step, and hasn't passed a point where it should have stopped.
    invariant if began_countable { is_countable(run, study.plan, results, name) }

    next = results.get((name, run.batches + 1)) else break
    run = run.plus(next.losses)
  }

  run
}

// ## Votes

fn State.votes_on(self, name: Str, number: Int) -> List<Report> {
  @votes.get((name, number)) else []
}

pub fn State.voters_on(self, name: Str, number: Int) -> List<Text> {
  claim every worker: Text { result.has(worker) == @has_voted(name, number, worker) }

  @votes_on(name, number).map(vote => vote.worker)
}

fn keeps_votes(was: List<Report>?, now: List<Report>?) -> Bool {
  earlier = was else return true
  now is some(later) and later.first_items(earlier.size) == earlier
}

// How many unfinished batches have a vote. They all lie within `ahead` of the run.
pub fn State.count_pending(self, name: Str) -> Int {
  past_run = @votes.all().under(name).after((name, @study(name).run.batches)).keys()
  past_run.count(key => not @results.has(key))
}

// How a worker's votes turned out, and how many batches in the run rest on its word alone.
pub data Standing { agreed: Int = 0, outvoted: Int = 0, pending: Int = 0, alone: Int = 0 }

// Has only the workers with something to count.
pub fn State.standings(self, name: Str) -> Map<Text, Standing> {
  plan = @study(name).plan
  var standings = Map<Text, Standing>()
  for row in @votes.all().under(name) {
    counted = @results.get(row.key())?.losses
    for vote in row.value() {
      edit standing = standings.get_or_insert(vote.worker, Standing {})
      match counted {
        none => standing.pending += 1
        some(losses) if losses == vote.losses => standing.agreed += 1
        some(_) => standing.outvoted += 1
      }
    }
  }

  for row in @results.all().under(name).through((name, @counted(name))) {
    if not plan.checks(row.key().1) {
      standings.get_or_insert(row.value().worker, Standing {}).alone += 1
    }
  }

  standings
}

// ## Flags

pub data Flag { number: Int, first: Report, other: Report }

fn State.flag(edit self, name: Str, number: BatchNumber, other: Report) {
  if not @flags.has((name, number)) { @flags.insert((name, number), other) }
}

// An impossible report can come before there's anything to flag it against. A batch's first is
// kept, since it's sure to differ from the first possible one.
fn State.keep_refused(edit self, name: Str, number: BatchNumber, report: Report) {
  if not @refused.has((name, number)) { @refused.insert((name, number), report) }
}

// Call this at a batch's first possible report.
fn State.flag_refused(edit self, name: Str, number: BatchNumber) {
  if @refused.get((name, number)) is some(report) { @flag(name, number, report) }
}

pub fn State.count_flags(self, name: Str) -> Int { @flags.count_under(name) }

pub fn State.flags_after(self, name: Str, after: Int, limit: Size) -> List<Flag> {
  _ = @study(name)
  rows = @flags.all().under(name).after((name, after)).limit(limit).to_list()
  rows.map(((key, other)) => @shown_flag(name, key.1, other))
}

// `other` differs from the batch's first possible report. If that was outvoted, the result is shown
// against it instead.
fn State.shown_flag(self, name: Str, number: Int, other: Report) -> Flag {
  counted = @results.get((name, number))
  votes = @votes_on(name, number)
  first = votes.first() else counted else panic("a flag has a vote or a result")
  if counted is some(winner) and winner.losses != first.losses {
    return Flag { number, first: winner, other: first }
  }

  Flag { number, first, other }
}
