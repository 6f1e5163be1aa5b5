// Gaps as whole numbers of ticks, for adding up. In a sum of floats, a huge gap would swallow the
// small ones.
import ./geometry { Square }

// A float's root is right to half a tick for any square under `short`, which takes in the gaps on
// a map. And 128 bits have room for billions of the widest gaps.
const per_unit = 1 << 29
const short = 1 << 48

// How many ticks `of` may be out by.
pub const max_error = 2

// The root of `square`, in ticks.
pub inline fn of(square: Square) -> i128 {
  if square < short { from_float(F64(Int(square)).sqrt()) } else { of_long(square) }
}

// A float has lost this root's last digits, and what's left of the square gives them back.
fn of_long(square: Square) -> i128 {
  root = F64(square).sqrt()
  whole = i128(root.to_int() else panic("no gap is wider than the plane"))
  whole * per_unit + from_float(F64(square - whole * whole) / (root + root.floor()))
}

fn from_float(length: F64) -> Int {
  (length * F64(per_unit)).to_int() else panic("only short lengths are left as floats")
}
