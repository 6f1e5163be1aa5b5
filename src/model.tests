// A slow and obvious version of the spec, which calls none of the program's functions.
import ./geometry { Point }

// On a grid this small, generated routes often tie, touch and repeat points.
pub type Near = Int where -3 <= it <= 3

pub type Sketch = List<(Near, Near)> where 1 <= it.size <= 6

pub fn points(coordinates: [(Int, Int)]) -> List<Point> {
  coordinates.map(((x, y)) => Point { x, y })
}

pub fn drawn(sketch: Sketch) -> List<Point> { sketch.map(((x, y)) => Point { x, y }) }

pub fn gap(a: Point, b: Point) -> Int { (a.x - b.x).pow(2) + (a.y - b.y).pow(2) }

// Tries every way for two walkers to get to the end.
pub fn leash(a: [Point], b: [Point]) -> Int {
  var rests = List<Int>()
  if a.size > 1 { rests.push(leash(a[1..], b)) }
  if b.size > 1 { rests.push(leash(a, b[1..])) }
  if a.size > 1 and b.size > 1 { rests.push(leash(a[1..], b[1..])) }
  max(gap(a[0], b[0]), rests.min() else 0)
}
