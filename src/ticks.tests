import big { Integer }
import ./geometry { max_square }

fn is_near_its_root(square: Square) -> Bool {
  scaled = Integer.from_i128(square).shl(58)
  (low, high) = (max(of(square) - max_error, 0), of(square) + max_error)
  Integer.from_i128(low).pow(2).compare(scaled) <= 0
    and Integer.from_i128(high).pow(2).compare(scaled) >= 0
}

test "a gap of any size is within the error of its exact root" (digits: (u64, u64)) {
  var square = (i128(digits.0 >> 1) * (digits.1 | (1 << 63))) % max_square
  while square > 0 {
    expect is_near_its_root(square)
    square /= 2
  }
}

test "so are the gaps on each side of a whole number, and the widest" {
  whole = i128(each(1, 1 << 24, 1 << 26, (1 << 53) + 1, 1_000_000_000_000_000_000))
  expect is_near_its_root(whole * whole + each(-1, 0, 1))
  expect is_near_its_root(max_square)
}
