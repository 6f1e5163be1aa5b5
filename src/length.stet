// Lengths as people write and read them, with up to three decimal places.
import ./geometry { Square, max_coordinate, max_square }

type Whole = Int where it >= 0
type Thousandths = Int where 0 <= it < 1000

pub type Length { whole: Whole, thousandths: Thousandths }

pub Length is Shown, FromText {
  misfit = "must be a distance such as 25 or 2.5, with at most three decimal places"

  fn text(self) -> Text {
    places = @thousandths.zero_pad(3)
    if @thousandths == 0 { "{@whole}" } else { "{@whole}.{places}".without_trailing_zeros() }
  }

  fn read(text: Str) -> Length? {
    (digits, decimals) = text.cut('.')
    places = decimals else "0"
    if not (1 <= places.size <= 3) { return none }
    Length {
      whole: try digits.parse_digits(10),
      thousandths: try places.pad_end(3, '0').parse_digits(10),
    }
  }
}

// Whether the root of `square` is at most this length.
pub spec fn Length.covers(self, square: Int) -> Bool {
  scaled = @whole * 1000 + @thousandths
  square * 1_000_000 <= scaled * scaled
}

// The largest squared gap that's within this length.
pub fn Length.limit(self) -> Square {
  claim every square: Square { (square <= result) == @covers(square) }

  whole = i128(@whole)
  from_places = (2000 * whole + @thousandths) * @thousandths / 1_000_000
  min(whole * whole + from_places, max_square)
}

// The root of `square`, rounded up, so that a printed distance is always enough for --within.
pub fn Length.root_of(square: Square) -> Length {
  claim result.covers(square)

  // It's rounded up by less than a thousandth.
  claim every other: Length {
    if other.covers(square) {
      (other.whole, other.thousandths) >= (result.whole, result.thousandths)
    }
  }

  whole = least(3 * max_coordinate, n => Length { whole: n, thousandths: 999 }.limit() >= square)
  Length { whole, thousandths: least(999, n => Length { whole, thousandths: n }.limit() >= square) }
}

// How far apart points may be before more are added between them.
pub type Step = Length where it.whole >= 1, "must be at least 1"

// Whether the root of `square` is at most this length, laid end to end `count` times.
pub spec fn Length.covers_in(self, count: Int, square: Int) -> Bool {
  scaled = count * (@whole * 1000 + @thousandths)
  square * 1_000_000 <= scaled * scaled
}

// The fewest steps that cover the root of `square`.
pub fn steps_in(square: Square, step: Step) -> Int {
  claim result >= 0
  claim step.covers_in(result, square)
  claim every fewer in 0..result { not step.covers_in(fewer, square) } by {
    rounding_loses_nothing(square, step, fewer)
  }

  (root, stride) = (Length.root_of(square).in_thousandths(), step.in_thousandths())
  Int((root + stride - 1) / stride)
}

// Any number of steps is a whole number of thousandths, so it covers a root just when it covers
// that root rounded up.
proof fn rounding_loses_nothing(square: Square, step: Step, count: Int) {
  spec root = Length.root_of(square).in_thousandths()
  spec reach = count * step.in_thousandths()

  require count >= 0

  claim step.covers_in(count, square) == (reach >= root)

  if reach < root {
    prove not Length { whole: reach / 1000, thousandths: reach % 1000 }.covers(square)
  } else {
    prove reach * reach >= root * root
  }
}

fn Length.in_thousandths(self) -> i128 { i128(@whole) * 1000 + @thousandths }

// Finds where `is_enough` turns true in `0..=most`, by bisection.
fn least(most: Whole, is_enough: fn(Int) -> Bool) -> Int {
  var low = 0, high: Int = most
  while low < high {
    middle = low + (high - low) / 2
    if is_enough(middle) { high = middle } else { low = middle + 1 }
  }

  high
}
