// The bounding box of some points, and the points that touch its sides.
import ./geometry { Point, Square, squared_gap }

pub data Outline { left: Point, right: Point, bottom: Point, top: Point }

pub spec fn Outline.encloses(self, point: Point) -> Bool {
  @left.x <= point.x <= @right.x and @bottom.y <= point.y <= @top.y
}

pub spec fn Outline.is_around(self, points: [Point]) -> Bool {
  points.has(@left)
    and points.has(@right)
    and points.has(@bottom)
    and points.has(@top)
    and every point in points { @encloses(point) }
}

pub fn Outline.around(points: [Point]) -> Outline {
  require points.size > 0
  claim result.is_around(points)

  var outline = Outline { left: points[0], right: points[0], bottom: points[0], top: points[0] }
  for point in points {
    if point.x < outline.left.x { outline.left = point }
    if point.x > outline.right.x { outline.right = point }
    if point.y < outline.bottom.y { outline.bottom = point }
    if point.y > outline.top.y { outline.top = point }
  }

  outline
}

// The squared gap between a point and the nearest place in the box.
pub fn Outline.gap_to(self, point: Point) -> Square {
  claim every inside: Point {
    if @encloses(inside) { result <= squared_gap(point, inside) }
  }

  x = min(max(point.x, @left.x), @right.x)
  y = min(max(point.y, @bottom.y), @top.y)
  squared_gap(point, Point { x, y })
}

// How far the other's outermost points stick out of this box, squared.
pub fn Outline.overhang(self, other: Outline) -> Square {
  across = max(@gap_to(other.left), @gap_to(other.right))
  max(across, max(@gap_to(other.bottom), @gap_to(other.top)))
}
