// A recorded route.
import ./geometry { Point }

pub type Points = List<Point> where it.size > 0

pub type Route { pub readonly name: Text, pub readonly points: Points }

pub fn Route.new(name: Str, take points: Points) -> Route { Route { name, points } }
