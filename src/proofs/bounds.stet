// Why a route's outermost points bound the distance.
part of bounds

proof fn overhang_is_a_bound(first: Route, second: Route, alignment: Alignment) {
  require alignment.is_in_range(first, second)
  claim second.outline.overhang(first.outline) <= alignment.distance(first, second)
  claim first.outline.overhang(second.outline) <= alignment.distance(first, second)

  (a, b) = (first.walked(alignment.first), second.walked(alignment.second))
  frechet.is_symmetric(a, b, a.size, b.size)
  no_point_is_farther(first, alignment.first, second, alignment.second)
  no_point_is_farther(second, alignment.second, first, alignment.first)
}

// No point of one route is farther from the other's box than the distance.
proof fn no_point_is_farther(one: Route, way: Way, other: Route, other_way: Way) {
  require way.start < one.start_count() and other_way.start < other.start_count()
  claim every point in one.points {
    other.outline.gap_to(point) <= frechet.distance(one.walked(way), other.walked(other_way))
  }

  (a, b) = (one.walked(way), other.walked(other_way))
  prove every at in 0..a.size { other.outline.gap_to(a[at]) <= frechet.distance(a, b) } by {
    frechet.has_a_partner(a, b, a.size, b.size, at)
  }
}
