fn printed(millionths: i128) -> Text { from_millionths(big.Integer.from_i128(millionths)) }

test printed {
  0                                 => "0.000000"
  1                                 => "0.000001"
  999_999                           => "0.999999"
  1_000_000                         => "1.000000"
  20_000_300                        => "20.000300"
  1_000_000_000_000_000_000_000_001 => "1000000000000000000.000001"
}
