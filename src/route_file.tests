import ./model
import ./route { Points }

fn parse(text: [u8]) -> List<Route> {
  var file = RouteFile()
  for line in text.lines() { file.add_lines(line) }
  file.routes
}

test "comments, blank lines and extra spaces are skipped" {
  routes = parse("# week 1\n\n  van 7 at 08:30 :  0,0\t-3,+4 \nb:1,2")
  expect routes.map(route => route.name) == ["van 7 at 08:30", "b"]
  expect routes[0].points == model.points([(0, 0), (-3, 4)])
  expect routes[1].points == model.points([(1, 2)])
}

test "any points read back as they were written" (points: Points) {
  words = points.map(point => "{point.x},{point.y}")
  expect parse("a: {words.join(" ")}")[0].points == points
}

test "each mistake is reported with its line" {
  expect parse("\n0,0 1,1") fails InvalidLine { number: 2, problem: :no_name }
  expect parse(" : 0,0") fails InvalidLine { number: 1, problem: :no_name }
  expect parse("a:") fails InvalidLine { number: 1, problem: :no_points }
  expect parse("a\tb: 0,0") fails InvalidLine { number: 1, problem: :unprintable_name }
  expect parse([0xff, ':']) fails InvalidLine { number: 1, problem: :not_utf8 }
  expect parse("#\na: 0,0\na: 1,1") fails InvalidLine { number: 3, problem: :repeated_name(2) }
}

test "a point is two whole numbers in range" {
  word = each("1", "1,", ",1", "1,2,3", "1.5,2", "1000000000000000001,0", "0,-99999999999999999999")
  expect parse("a: 0,0 {word}") fails InvalidLine { number: 1, problem: :bad_point(2) }
}

test "damaged input is read or refused, and never panics" (position: u16, new_byte: u8?) {
  var input = copy "# note\na: 0,0 -1,2\nb: 1000000000000000000,4\n".bytes
  index = Int(position) % input.size
  if new_byte is some(byte) { input[index] = byte } else { input.truncate(index) }
  _ = parse(input) catch InvalidLine(line) { expect 1 <= line.number <= 4 }
}

table Blank | text: Str {
  nothing   | ""
  space     | " "
  spaces    | "   "
  tab       | "\t"
}

table Name | text: Str {
  word     | "mon"
  number   | "7"
  time     | "mon 08:30, van 2"
  place    | "bay 3,4 at 09:15"
}

// A route, and one of the ways to write it.
data Written { name: Name, points: Points, blank: Blank, has_plus_signs: Bool }

fn Written.line(self, name: Str) -> Text {
  words = @points.map(point => {
    [point.x, point.y].map(n => if @has_plus_signs and n >= 0 { "+{n}" } else { "{n}" }).join(",")
  })

  "{name}{@blank.text}:{@blank.text}{words.join(" {@blank.text}")}"
}

test "routes that share a line stop the run, however they're written" (
  first: Written,
  second: Written,
  between: Blank,
) {
  (one, other) = (first.line(first.name.text), second.line("{second.name.text}2"))
  expect parse("\n{one}\n{other}").map(route => route.points) == [first.points, second.points]
  expect parse("\n{one}{between.text}{other}") fails InvalidLine {
    number: 2,
    problem: :joined_routes,
  }
}

test "a name is refused just if a colon in it is followed by what begins like a point" {
  for name in [
    "a:1,2",
    "08:30:  -1,+2b",
    "a: 1,2.5",
    "a: 99999999999999999999,99999999999999999999",
  ] {
    expect parse("{name}: 0,0") fails InvalidLine { number: 1, problem: :joined_routes }
  }

  for name in [
    "1,2", "1,2: a", "a:", "a: 1,", "a: ,2", "a: 1, 2", "a: 1 ,2", "a: 1.5,2", "a: b 1,2", "a: -,2",
    "a: 1,-", "a: +-1,2", "a: 1:,2",
  ] {
    expect parse("{name}: 0,0").map(route => route.name) == [name]
  }
}
