// --close, --spike and --step give the answers that making their edits in the file does.
import server/scenarios { CommandResult, run_command }
import /src/geometry { Point }
import /src/matching { Rules }
import /src/model { Reach, Sketch, Trip }
import ./tool { with_tool }

// The routes are named r0, r1 and so on.
fn file_of(routes: [List<Point>]) -> Text {
  var file = ""
  for at, points in routes {
    file += "r{at}: {points.map(point => "{point.x},{point.y}").join(" ")}\n"
  }

  file
}

// Writes the first point again at the end of each route that ends within this distance of it.
fn closed(routes: [List<Point>], tenths: Int) -> List<List<Point>> {
  routes.map(points => {
    gap = model.gap(points[0], points[points.size - 1])
    if 0 < 100 * gap <= tenths * tenths { points + [points[0]] } else { points }
  })
}

fn option_if(is_given: Bool, option: Str) -> Text {
  if is_given { " {option}" } else { "" }
}

fn command_line(measure: Str, rules: Rules) -> Text {
  "{measure} --within 2"
    + option_if(not rules.may_reverse, "--same-direction")
    + option_if(not rules.may_move_start, "--same-start")
}

type Tenths = Int where 0 <= it <= 90

test "--close gives the answers that closing the routes in the file does" (
  sketches: [Sketch; 3],
  tenths: Tenths,
  rules: Rules,
) with scenarios {
  recorded = sketches.map(sketch => model.drawn(sketch))
  command = command_line(each("group - --pairs", "compare - r0 r1"), rules)
  options = "--close {tenths / 10}.{tenths % 10}"
  with_tool(() => {
    expected = run_command(command, input: file_of(closed(recorded, tenths)))
    expect expected.exit_code == 0
    expect run_command("{command} {options}", input: file_of(recorded)) == expected
  })
}

test "--spike gives the answers that moving the points in the file does, and then lists them" (
  trips: [Trip; 3],
  halves: Reach,
  closes: Bool,
  fills: Bool,
  rules: Rules,
) with scenarios {
  (measure, measured) = each(("group - --pairs", "r0 r1 r2"), ("compare - r2 r0", "r0 r2"))
  recorded = trips.map(trip => copy trip.route().points[..])
  routes = if closes { closed(recorded, tenths: 50) } else { recorded }
  by_hand = routes.map(points => model.corrected(points, halves))
  var list = ""
  for at, points in routes {
    if not measured.contains("r{at}") { continue }
    for (number, to) in model.spikes(points, halves) {
      from = points[number - 1]
      list += "  r{at}: point {number} moved from ({from.x},{from.y}) to ({to.x},{to.y})\n"
    }
  }

  command = command_line(measure, rules) + option_if(fills, "--step 3")
  options = "--spike {model.written(500 * halves)}" + option_if(closes, "--close 5")
  with_tool(() => {
    report = run_command(command, input: file_of(by_hand)).stdout
    expect run_command("{command} {options}", input: file_of(recorded))
      == CommandResult { stdout: if list == "" { report } else { "{report}\nSpikes\n{list}" } }
  })
}

type Halves = Int where 2 <= it <= 10

test "--step gives the answers that writing the added points into the file does" (
  sketches: [Sketch; 3],
  halves: Halves,
  closes: Bool,
  rules: Rules,
) with scenarios {
  recorded = sketches.map(sketch => model.drawn(sketch))
  routes = if closes { closed(recorded, tenths: 50) } else { recorded }
  filled = routes.map(points => model.filled(points, 500 * halves))
  by_hand = filled.map(named => named.map(((_, point)) => point))

  command = command_line(each("group - --pairs", "compare - r2 r0"), rules)
  options = "--step {model.written(500 * halves)}" + option_if(closes, "--close 5")
  with_tool(() => {
    expected = run_command(command, input: file_of(by_hand))
    result = run_command("{command} {options}", input: file_of(recorded))
    expect (expected.exit_code, result.exit_code) == (0, 0)
    expect result.stdout.lines().map(line => line.words().list().join(" "))
      == renamed(expected.stdout, (route, number) => filled[route][number - 1].0)
  })
}

// The words of a report on routes named r0, r1 and so on, with `name` given each point's route and
// number. It leaves out the padding, which depends on how long the names are.
fn renamed(text: Str, name: fn(Int, Int) -> Text) -> List<Text> {
  var lines = List<Text>(), first = 0, second = 0
  for line in text.lines() {
    words = line.words().list()
    routes = words.filter_map(word => word.strip_prefix("r")?.trim_chars(ascii_set(":,")).to_int())
    if line.contains("squared") { (second, first) = (routes[0], routes[1]) }

    var new_words = List<Text>()
    for at, word in words {
      (before, after) = (words.get(at - 1) else "", words.get(at + 1) else "")
      is_point = after.starts_with("(") and not after.contains("squared")
        or before is "point" | "points" | "to"
      is_first = match words[0] {
        "departs" => words[..at].has("beside")
        "widest" => before == "to"
        else => at == 0 or after == "of"
      }

      (digits, comma) = word.cut(',')
      new_words.push(
        if is_point and digits.to_int() is some(number) {
          name(if is_first { first } else { second }, number) + if comma is none { "" } else { "," }
        } else {
          word
        }
      )
    }

    lines.push(new_words.join(" "))
  }

  lines
}
