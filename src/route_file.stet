// Reads routes, one to a line, as in "monday: 0,0 10,0 10,-5".
import ./geometry { Coordinate, Point }
import ./route { Route }

pub type Problem =
  | not_utf8
  | no_name
  | joined_routes
  | unprintable_name
  | repeated_name(first_line: Int)
  | no_points
  | bad_point(number: Int)

pub data InvalidLine { number: Int, problem: Problem }

pub fn InvalidLine.message(self) -> Text {
  reason: Text = match @problem {
    :not_utf8 => "the line isn't UTF-8"
    :no_name => "expected a name, a colon and points, as in \"monday: 0,0 10,5\""
    :joined_routes => "the name has a point after a colon, so two routes may have been joined"
    :unprintable_name => "the name has a control character in it"
    :repeated_name(first_line) => "line {first_line} already has a route with this name"
    :no_points => "the route has no points"
    :bad_point(number) => "point {number} isn't X,Y with whole numbers from -10^18 to 10^18"
  }

  "line {@number}: {reason}"
}

// The routes in the lines that have been added so far.
pub type RouteFile {
  pub readonly routes: List<Route>,
  lines_by_name: Map<Text, Int>,
  line_count: Int,
}

pub fn RouteFile.new() -> RouteFile {
  RouteFile { routes: [], lines_by_name: Map(), line_count: 0 }
}

// Takes a line as std splits them, without its LF or CR LF. A CR that's left in it ends a line too.
pub fn RouteFile.add_lines(edit self, text: [u8]) {
  for line in text.split('\r') { @add_line(line) }
}

fn RouteFile.add_line(edit self, line: [u8]) {
  @line_count += 1
  content = trimmed(line)
  if content.is_empty() or content.starts_with("#") { return }

  route = parse_route(content) catch problem { fail InvalidLine { number: @line_count, problem } }
  if @lines_by_name.get(route.name) is some(first_line) {
    fail InvalidLine { number: @line_count, problem: :repeated_name(first_line) }
  }

  @lines_by_name[route.name] = @line_count
  @routes.push(route)
}

const byte_order_mark = "\u{feff}"

// Each export that was joined into the file may have brought a mark, even if it had no lines.
fn trimmed(line: [u8]) -> [u8] {
  var content = line.trim()
  while content.strip_prefix(byte_order_mark) is some(rest) { content = rest.trim_start() }
  content
}

fn parse_route(line: [u8]) -> Route {
  text = line.utf8() else fail Problem.not_utf8

  // A name may have colons in it, as a time of day does.
  (label, some(rest)) = text.cut_last(':') else fail Problem.no_name
  name = label.trim()
  if name.is_empty() { fail Problem.no_name }
  if has_point_after_colon(name) { fail Problem.joined_routes }
  if name.char_list().any(c => c.is_unsafe_to_print()) { fail Problem.unprintable_name }

  var points = List<Point>()
  for word in rest.words() {
    points.push(parse_point(word) else fail Problem.bad_point(points.size + 1))
  }

  if points.is_empty() { fail Problem.no_points }
  Route(name, points)
}

// If the newline between two routes is lost, the first one is in the second one's name.
fn has_point_after_colon(name: [u8]) -> Bool {
  (_, some(rest)) = name.cut(':') else return false
  rest.split(':').any(piece => after_point(piece.trim_start()) is not none)
}

// What follows a leading X,Y. Its numbers needn't be in range, since a name may run on from Y.
fn after_point(text: [u8]) -> [u8]? { after_number(try (try after_number(text)).strip_prefix(",")) }

const digits = ascii_set("0123456789")

fn after_number(text: [u8]) -> [u8]? {
  unsigned = text.strip_prefix("-") else text.strip_prefix("+") else text
  end = unsigned.skip(0, digits)
  if end > 0 { unsigned[end..] } else { none }
}

fn parse_point(word: Str) -> Point? {
  (x, some(y)) = word.cut(',') else return none
  Point { x: try Coordinate.of(try x.to_int()), y: try Coordinate.of(try y.to_int()) }
}
