// Adds up batch results, and decides whether they're precise enough. All of it is exact integer
// arithmetic, so no rounding can move a stopping point.
import big { Integer }
import ./plans { Plan, Scenarios, batch_limit }

// These leave room for the sums of `batch_limit` batches in an i128.
const max_total: i128 = 1_000_000_000_000_000_000
const max_squares: i128 = 100_000_000_000_000_000_000_000_000_000_000

pub type Total = i128 where 0 <= it <= max_total
pub type Squares = i128 where 0 <= it <= max_squares

// One batch's result: the sum of its scenarios' losses, and the sum of their squares.
pub data Losses { total: Total, squares: Squares }

// The sums over some batches.
pub data Tally { batches: Int = 0, total: i128 = 0, squares: i128 = 0 }
  where 0 <= batches <= batch_limit
    and 0 <= total <= batches * max_total
    and 0 <= squares <= batches * max_squares

// Why a study ended. It's `exhausted` if its last batch didn't make it precise enough.
pub type Verdict = precise | exhausted

// Returns false if the sum of squares is too small or too large for so many whole losses with that
// total. One that's too small would understate the variance, and could end the study early.
pub fn Losses.is_possible(self, scenarios: Scenarios) -> Bool {
  claim result == (even_split_squares(@total, scenarios) <= @squares <= @total * @total)

  // The variance of an accepted result is never negative.
  claim if result { @total * @total <= scenarios * @squares }

  share = @total / scenarios
  share * @total + (share + 1) * (@total % scenarios) <= @squares <= @total * @total
}

// The sum of squares when a total is split as evenly as whole losses allow.
pub spec fn even_split_squares(total: Int, scenarios: Scenarios) -> Int {
  share = total / scenarios
  larger = total % scenarios
  (scenarios - larger) * share * share + larger * (share + 1) * (share + 1)
}

// A worker that adds up correctly is never refused, which would stall its study.
pub proof fn real_losses_are_possible(each_loss: [u64], sums: Losses, scenarios: Scenarios) {
  require each_loss.size == scenarios
  require sums.total == each_loss.sum()
  require sums.squares == each_loss.sum(loss => loss * loss)

  claim sums.is_possible(scenarios)

  bounds_on_squares(each_loss, sums.total / scenarios)
}

// No whole number lies strictly between `share` and `share + 1`, which gives the lower bound.
proof fn bounds_on_squares(each_loss: [u64], share: Int) {
  spec total = each_loss.sum()
  spec squares = each_loss.sum(loss => loss * loss)

  claim (2 * share + 1) * total - each_loss.size * share * (share + 1) <= squares
  claim squares <= total * total

  if each_loss.last() is some(loss) {
    bounds_on_squares(each_loss[..each_loss.size - 1], share)
    prove (loss - share) * (loss - share - 1) >= 0
  }
}

pub fn Tally.plus(self, losses: Losses) -> Tally {
  require @batches < batch_limit

  Tally { batches: @batches + 1, total: @total + losses.total, squares: @squares + losses.squares }
}

pub fn Tally.scenarios(self, plan: Plan) -> Int { @batches * plan.scenarios }

// Returns none if the study has to go on.
pub fn Tally.verdict(self, plan: Plan) -> Verdict? {
  claim (result is some(:precise)) == is_precise(plan, @batches, @total, @squares)
  claim (result is not none) == should_stop(plan, @batches, @total, @squares)

  // An estimate that rests on one loss, or on none, is never called precise. Those are the runs in
  // which the sum of squares is the square of the sum.
  claim if @squares == @total * @total { result is not some(:precise) }

  // While every loss is 0, so is the variance, but that only shows that losses are rare.
  if @batches >= plan.min_batches and @total > 0 and @is_margin_within_target(plan) {
    return :precise
  }

  if @batches >= plan.max_batches { :exhausted } else { none }
}

// With n scenarios, the mean is total / n, and the square of its standard error is
// (n * squares - total²) / (n² * (n - 1)). This says that z standard errors are at most `precision`
// of the mean, with both sides squared and the fractions cleared. Both factors are in millionths.
pub spec fn is_precise(plan: Plan, batches: Int, total: Int, squares: Int) -> Bool {
  n = batches * plan.scenarios
  z = plan.confidence.z
  precision = plan.precision.units

  batches >= plan.min_batches
    and total > 0
    and (n * squares - total * total) * (z * z) <= total * total * (n - 1) * (precision * precision)
}

pub spec fn should_stop(plan: Plan, batches: Int, total: Int, squares: Int) -> Bool {
  is_precise(plan, batches, total, squares) or batches >= plan.max_batches
}

fn Tally.is_margin_within_target(self, plan: Plan) -> Bool {
  total = Integer.from_i128(@total)
  precision = plan.precision.units
  allowed = total.mul(total).mul_int(@scenarios(plan) - 1).mul_int(precision * precision)
  @spread(plan).compare(allowed) <= 0
}

// The square of the margin in millionths, times n² * (n - 1).
fn Tally.spread(self, plan: Plan) -> Integer {
  total = Integer.from_i128(@total)
  z = plan.confidence.z
  Integer.from_i128(@squares).mul_int(@scenarios(plan)).sub(total.mul(total)).mul_int(z * z)
}

// ## Figures to publish

const million = 1_000_000

// It takes two scenarios to have a variance, and it can't be negative.
pub spec fn Tally.has_variance(self, plan: Plan) -> Bool {
  n = @batches * plan.scenarios
  n >= 2 and @total * @total <= n * @squares
}

fn no_variance() -> never { panic("a run of two scenarios has a variance") }

// The mean loss per scenario in millionths, rounded to the nearest.
pub fn Tally.mean(self, plan: Plan) -> Integer {
  claim @has_mean(plan, result.value())
  claim if @has_variance(plan) { no_variance never called }

  Integer.from_i128(@total)
      .mul_int(million)
      .div_rounded(Integer.from_int(@scenarios(plan)), :half_even)
    else no_variance()
}

// `mean` is within half a millionth of total / n, and a tie goes to the even one.
pub spec fn Tally.has_mean(self, plan: Plan, mean: Int) -> Bool {
  n = @batches * plan.scenarios
  twice_error = 2 * (mean * n - @total * 1_000_000)
  mean >= 0 and -n <= twice_error <= n and (-n < twice_error < n or mean % 2 == 0)
}

// Half the width of the mean's confidence interval, in millionths, rounded up.
pub fn Tally.margin(self, plan: Plan) -> Integer {
  claim @has_margin(plan, result.value())
  claim if @has_variance(plan) { no_variance never called }

  n = @scenarios(plan)
  spread = @spread(plan)
  if n < 2 or spread.sign() < 0 { no_variance() }

  divisor = Integer.from_int(n).mul_int(n).mul_int(n - 1)
  prove divisor.value() == n * n * (n - 1) > 0
  square = spread.div_rounded(divisor, :ceiling) else no_variance()
  root = root_rounded_up(square)
  proof rounding_up_twice(spread.value(), n * n * (n - 1), square.value(), root.value())
  root
}

// `margin` is the least number of millionths that covers z standard errors.
pub spec fn Tally.has_margin(self, plan: Plan, margin: Int) -> Bool {
  @is_covered_by(plan, margin) and not @is_covered_by(plan, margin - 1)
}

spec fn Tally.is_covered_by(self, plan: Plan, margin: Int) -> Bool {
  n = @batches * plan.scenarios
  z = plan.confidence.z
  margin >= 0 and (n * @squares - @total * @total) * (z * z) <= margin * margin * (n * n * (n - 1))
}

// The library's square root isn't proved, so it's only a first guess, which the loops correct.
fn root_rounded_up(square: Integer) -> Integer {
  claim result.value() >= 0 and square.value() <= result.value() * result.value()
  claim result.value() == 0 or (result.value() - 1) * (result.value() - 1) < square.value()

  var root = square.magnitude.sqrt().to_integer()
  while not root.is_zero() and root.mul(root).compare(square) >= 0 { root = root.sub_int(1) }
  while root.mul(root).compare(square) < 0 { root = root.add_int(1) }
  root
}

// An estimate that's called precise never shows a margin that misses its target, but for rounding:
// a millionth in the margin, and half of one in the mean.
pub proof fn precise_figures_meet_the_target(run: Tally, plan: Plan, mean: Int, margin: Int) {
  require is_precise(plan, run.batches, run.total, run.squares)
  require run.has_mean(plan, mean), run.has_margin(plan, margin)

  claim 2 * (margin - 1) * 1_000_000 < plan.precision.units * (2 * mean + 1)

  n = run.batches * plan.scenarios
  precision = plan.precision.units
  if margin > 0 {
    roots_keep_order(margin - 1, n, run.total, precision)
    mul_monotonic(2_000_000 * run.total, (2 * mean + 1) * n, precision)
  }
}

// ## Lemmas

pub proof fn stays_precise_when_loosened(tight: Plan, loose: Plan, run: Tally) {
  require loose == Plan { ..tight, precision: loose.precision }, tight.precision <= loose.precision
  require is_precise(tight, run.batches, run.total, run.squares)

  claim is_precise(loose, run.batches, run.total, run.squares)

  (least, most) = (tight.precision.units, loose.precision.units)
  mul_monotonic(
    least * least,
    most * most,
    run.total * run.total * (run.batches * tight.scenarios - 1),
  )
}

// Rounding a quotient up before its root is taken doesn't change the rounded root.
proof fn rounding_up_twice(dividend: Int, divisor: Int, square: Int, root: Int) {
  require divisor > 0, (square - 1) * divisor < dividend <= square * divisor
  require square <= root * root, root == 0 or (root - 1) * (root - 1) < square

  claim dividend <= root * root * divisor
  claim root == 0 or (root - 1) * (root - 1) * divisor < dividend
}

proof fn roots_keep_order(margin: Int, n: Int, total: Int, precision: Int) {
  require n >= 2, total >= 0, precision >= 0
  require margin * margin * (n * n * (n - 1)) < total * total * (n - 1) * (precision * precision)

  claim margin * n < total * precision

  left = margin * n
  right = total * precision
  if right <= left { mul_monotonic(right, left, left) }
}
