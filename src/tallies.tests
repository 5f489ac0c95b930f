import ./plans { Confidence, Precision }

fn plan_with(precision: Precision, confidence: Confidence = :ninety_five) -> Plan {
  Plan {
    seed: 0,
    scenarios: 2,
    precision,
    confidence,
    min_batches: 2,
    max_batches: batch_limit,
    ahead: 1,
    patience: 1,
  }
}

// The losses 90, 110, 90 and 110 have a mean of 100, and a standard error of 5.773503.
const sample = Tally { batches: 2, total: 400, squares: 40_400 }

test "a tally is precise from the point where its margin meets the target" {
  expect sample.verdict(plan_with(9.4966, :ninety)) == :precise
  expect sample.verdict(plan_with(9.4965, :ninety)) is none
  expect sample.verdict(plan_with(11.3159)) == :precise
  expect sample.verdict(plan_with(11.3158)) is none
  expect sample.verdict(plan_with(14.8716, :ninety_nine)) == :precise
  expect sample.verdict(plan_with(14.8715, :ninety_nine)) is none
}

test "nothing is precise before the minimum number of batches" {
  expect sample.verdict(Plan { ..plan_with(100), min_batches: 3 }) is none
}

test "a run with no losses, or just one, isn't precise" {
  loss = each(0, 1, 1_000_000)
  tally = Tally { batches: 500_000, total: loss, squares: loss * loss }
  expect tally.verdict(plan_with(100, :ninety)) is none
}

test "the last batch ends a study, which is only precise if it met its target" {
  expect sample.verdict(Plan { ..plan_with(1), max_batches: 2 }) == :exhausted
  expect sample.verdict(Plan { ..plan_with(50), max_batches: 2 }) == :precise
}

test "the largest sums don't overflow" {
  almost = batch_limit - 1
  tally = Tally { batches: almost, total: almost * max_total, squares: almost * max_squares }.plus(
    Losses { total: max_total, squares: max_squares }
  )
  expect tally.verdict(Plan { ..plan_with(0.0001), scenarios: 1_000_000_000 }) == :exhausted
  expect tally.verdict(Plan { ..plan_with(1), scenarios: 1_000_000_000 }) == :precise
}

test "the sums of real losses are never refused" (first: u32, rest: List<u32>) {
  var total: i128 = first, squares = i128(first) * first
  for loss in rest {
    total += loss
    squares += i128(loss) * loss
  }

  expect Losses { total, squares }.is_possible(rest.size + 1)
}

expect not Losses { total: 10, squares: 33 }.is_possible(3)
expect not Losses { total: 10, squares: 101 }.is_possible(3)

// Ten losses of 1 among 100 have squares of 10. These sums would need each loss to be 0.1.
expect not Losses { total: 10, squares: 1 }.is_possible(100)

test "the sums of squares that are accepted run from the least real one to the greatest" {
  total = each(0..=12)
  var real = List<Int>()
  for first in 0..=total {
    for second in 0..=total - first {
      real.push([first, second, total - first - second].sum(loss => loss * loss))
    }
  }

  for squares in 0..=150 {
    is_in_range = real.any(other => other <= squares) and real.any(other => other >= squares)
    expect Losses { total, squares }.is_possible(3) == is_in_range
  }
}

test "the mean and the margin are in millionths" {
  expect sample.mean(plan_with(1)).to_int() == 100_000_000
  expect sample.margin(plan_with(1)).to_int() == 11_315_858

  thirds = Tally { batches: 3, total: 4, squares: 4 }
  expect thirds.mean(plan_with(1)).to_int() == 666_667

  // The losses 0 and 2 have a standard error of exactly 1, and 5 and 5 have none.
  expect Tally { batches: 1, total: 2, squares: 4 }.margin(plan_with(1)).to_int() == 1_959_964
  expect Tally { batches: 1, total: 10, squares: 50 }.margin(plan_with(1)).is_zero()
}

test "a mean that's halfway between two millionths goes to the even one" {
  expect Tally { batches: batch_limit, total: 1, squares: 1 }.mean(plan_with(1)).to_int() == 0
  expect Tally { batches: batch_limit, total: 3, squares: 3 }.mean(plan_with(1)).to_int() == 2
}

test "the mean and the margin are the textbook's, from each scenario's loss" (
  first: (u16, u16),
  rest: List<(u16, u16)>,
) {
  (confidence, z) = each(
    (Confidence.ninety, 1.644854),
    (Confidence.ninety_five, 1.959964),
    (Confidence.ninety_nine, 2.575830),
  )
  var tally = Tally {}, losses = List<F64>()
  for (one, other) in [first] + rest {
    tally =
      tally.plus(Losses { total: Int(one) + other, squares: Int(one) * one + Int(other) * other })
    losses.extend([F64(one), F64(other)])
  }

  n = F64(losses.size)
  mean = losses.sum() / n
  margin = z * (losses.sum(loss => (loss - mean) * (loss - mean)) / (n - 1.0) / n).sqrt()

  // Floats are allowed a hundredth of a millionth for their own rounding.
  expect excess(tally.mean(plan_with(1, confidence)), mean).abs() <= 0.51
  expect -0.01 <= excess(tally.margin(plan_with(1, confidence)), margin) <= 1.01
}

// How many millionths a figure is above the exact value.
fn excess(millionths: Integer, exact: F64) -> F64 {
  (millionths.to_float() else panic("it's far below 10^308")) - exact * 1e6
}
