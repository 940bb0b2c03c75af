// The whole numbers that a desk sends to a lamp.

// A desk's channel has at most 32 bits.
pub type Value = Int where 0 <= it <= 0xffff_ffff

// The highest value that a channel takes. The lowest is always 0.
pub type Top = Value where it > 0

// Returns the value from 0 to `new_top` that's nearest to the same share of the range.
pub fn rescale(value: Value, top: Top, new_top: Top) -> Value {
  require value <= top
  claim result <= new_top
  claim 2 * (result * top - value * new_top).abs() <= top

  Int((2 * i128(value) * new_top + top) / (2 * top))
}

expect rescale(50, 100, 255) == 128
expect rescale(0xffff_ffff, 0xffff_ffff, 0xffff_ffff) == 0xffff_ffff
