// What a study is asked to do. Each range is part of a type, so it's checked once, where it's read
// from a request or from the disk.

pub const batch_limit = 1_000_000
const max_scenarios = 1_000_000_000
const max_ahead = 10_000
const max_patience = 86_400

pub type Name = Text where is_name(it)
pub type BatchNumber = Int where 1 <= it <= batch_limit
pub type Scenarios = Int where 1 <= it <= max_scenarios
pub type Percent = Decimal(4)
pub type Precision = Percent where 0 < it <= 100
pub type Ahead = Int where 1 <= it <= max_ahead
pub type Patience = Int where 1 <= it <= max_patience
pub type Confirm = Int where 0 <= it <= batch_limit

// `z` is the two-sided quantile of the normal distribution, in millionths, rounded up.
pub table Confidence | percent: Int | z: Int {
  ninety             | 90           | 1_644_854
  ninety_five        | 95           | 1_959_964
  ninety_nine        | 99           | 2_575_830
}

pub data Plan {
  seed: u64,
  scenarios: Scenarios,  // in each batch
  precision: Precision,  // the widest margin that will do, as a percentage of the mean
  confidence: Confidence,
  min_batches: BatchNumber,
  max_batches: BatchNumber,
  ahead: Ahead,          // how far past the unbroken run batches are issued
  patience: Patience,    // the seconds that a batch runs before it's first copied
  confirm: Confirm = 0,  // every batch whose number this divides is checked, unless it's 0
} where is_workable(scenarios, min_batches, max_batches)

// A study can't stop after one scenario, since it takes two to estimate a variance.
pub fn is_workable(scenarios: Scenarios, least: BatchNumber, most: BatchNumber) -> Bool {
  least <= most and (least >= 2 or scenarios >= 2)
}

// A checked batch isn't finished until two workers agree on its sums.
pub fn Plan.checks(self, number: Int) -> Bool { @confirm > 0 and number % @confirm == 0 }

// Batch n gets the nth output of SplitMix64 from the study's seed. So every run of a batch has the
// same seed, and studies with neighboring seeds don't share their scenarios.
pub fn Plan.batch_seed(self, number: BatchNumber) -> u64 {
  var bits = @seed +% u64(number) *% 0x9E37_79B9_7F4A_7C15
  bits = (bits ^ (bits >> 30)) *% 0xBF58_476D_1CE4_E5B9
  bits = (bits ^ (bits >> 27)) *% 0x94D0_49BB_1331_11EB
  bits ^ (bits >> 31)
}

fn is_name(text: Str) -> Bool {
  1 <= text.size <= 64 and text.bytes.all(c => c is 'a'..='z' | '0'..='9' | '-' | '_' | '.')
}
