// The vector arithmetic that every integer method shares: each lane multiplies two 16-bit samples
// by a pair of 16-bit weights, and adds both products to a 32-bit sum.

import ./model { sample_at }

// The 32-bit sums in a row, which fills one AVX-512 vector or two AVX2 ones.
internal const lanes = 16

// One lane's weights for two neighboring samples, with the first in the low half.
internal type Pair = u32

internal inline fn low(weights: Pair) -> i16 { i16.wrap(weights) }

internal inline fn high(weights: Pair) -> i16 { i16.wrap(weights >> 16) }

internal fn pair(first: i16, second: i16) -> Pair {
  claim low(result) == first and high(result) == second

  u32(u16.wrap(first)) | u32(u16.wrap(second)) << 16
}

// One instruction does this in every lane. It never really wraps, since each method limits a lane's
// load.
internal inline fn add_products(sum: i32, weights: Pair, first: i16, second: i16) -> i32 {
  claim wraps_to(sum + Int(low(weights)) * first + Int(high(weights)) * second, result)

  sum +% (i32(first) * i32(low(weights)) +% i32(second) * i32(high(weights)))
}

// What the arithmetic gives, for claims.

internal spec fn pair_sum(weights: Pair, samples: [i16], at: Int) -> Int {
  Int(low(weights)) * sample_at(samples, at) + Int(high(weights)) * sample_at(samples, at + 1)
}

// True if a number's low 32 bits are those of `value`.
internal spec fn wraps_to(exact: Int, value: i32) -> Bool {
  (exact - value).floor_mod(1 << 32) == 0
}

// True if a number's low 64 bits are those of `total`.
internal spec fn wraps_to_int(exact: Int, total: Int) -> Bool {
  (exact - total).floor_mod(1 << 64) == 0
}
