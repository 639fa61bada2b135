// Splits weights that are too heavy for 16-bit multiplies and 32-bit sums into layers of digits.
//
// The load of some weights is the sum of their sizes, which bounds the sum of their products.

// A layer's digits count `1 << shift` times.
pub type Shift = Int where 0 <= it <= 30

internal const digit_bits = 8

// No sample is beyond 2^15 in size, so this load keeps a sum below 2^31.
internal const max_load = 65_535

// This many digits are never too heavy, even if each is as large as a digit can be.
internal const max_digits = max_load >> (digit_bits - 1)

// True if these weights can go into one sum as they are.
internal fn is_light(weights: [i32]) -> Bool {
  claim if result { load_of(weights) <= max_load }

  weights.sum(weight => Int(weight).abs()) <= max_load
    and weights.all(weight => i16.of(weight) is not none)
}

internal spec fn load_of(weights: [i32]) -> Int { weights.sum(weight => Int(weight).abs()) }

// What's left for the higher layers once a digit of this many bits is split off. It's rounded to
// the nearest, so that the digit is signed, and as small as it can be.
internal inline fn higher_digits(weight: Int, width: Shift = digit_bits) -> Int {
  (weight + (1 << width) / 2) >> width
}

// The digit that's split off, from -128 to 127.
internal inline fn lowest_digit(weight: i32) -> i16 {
  i16(weight - (higher_digits(weight) << digit_bits))
}
