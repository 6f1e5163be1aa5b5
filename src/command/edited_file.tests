// --close, --spike and --step give the answers that making their edits in the file does.
import server/scenarios { CommandResult, run_command }
import /src/geometry { Point }
import /src/matching { Rules }
import /src/model { Reach, Sketch, Trip }
import ./tool { with_tool }

fn file_line(at: Int, points: [Point]) -> Text {
  "r{at}: {points.map(point => "{point.x},{point.y}").join(" ")}\n"
}

type Tenths = Int where 0 <= it <= 90

test "--close gives the answers that closing the routes in the file does" (
  sketches: [Sketch; 3],
  tenths: Tenths,
  rules: Rules,
) with scenarios {
  var recorded = "", by_hand = ""
  for at, sketch in sketches {
    (points, words) = (model.drawn(sketch), sketch.map(((x, y)) => "{x},{y}"))
    (first, last) = (points[0], points[points.size - 1])
    nearly_closes = first != last and 100 * model.gap(first, last) <= tenths * tenths
    recorded += "r{at}: {words.join(" ")}\n"
    by_hand += "r{at}: {words.join(" ")} {if nearly_closes { words[0] } else { "" }}\n"
  }

  var command = "{each("group - --pairs", "compare - r0 r1")} --within 2"
  if not rules.may_reverse { command += " --same-direction" }
  if not rules.may_move_start { command += " --same-start" }
  with_tool(() => {
    expected = run_command(command, input: by_hand)
    expect expected.exit_code == 0
    expect run_command("{command} --close {tenths / 10}.{tenths % 10}", input: recorded) == expected
  })
}

test "--spike gives the answers that moving the points in the file does, and then lists them" (
  trips: [Trip; 3],
  halves: Reach,
  closes: Bool,
  fills: Bool,
  rules: Rules,
) with scenarios {
  (measure, measured) = each(("group - --pairs", "r0 r1 r2"), ("compare - r2 r0", "r0 r2"))
  var recorded = "", by_hand = "", list = ""
  for at, trip in trips {
    var points: List<Point> = trip.route().points
    recorded += file_line(at, points)
    if closes and 0 < model.gap(points[0], points[points.size - 1]) <= 25 { points.push(points[0]) }
    by_hand += file_line(at, model.corrected(points, halves))
    if not measured.contains("r{at}") { continue }
    for (number, to) in model.spikes(points, halves) {
      from = points[number - 1]
      list += "  r{at}: point {number} moved from ({from.x},{from.y}) to ({to.x},{to.y})\n"
    }
  }

  var command = "{measure} --within 2{if fills { " --step 3" } else { "" }}"
  if not rules.may_reverse { command += " --same-direction" }
  if not rules.may_move_start { command += " --same-start" }
  options = "--spike {model.written(500 * halves)}{if closes { " --close 5" } else { "" }}"
  with_tool(() => {
    report = run_command(command, input: by_hand).stdout
    expect run_command("{command} {options}", input: recorded)
      == CommandResult { stdout: if list == "" { report } else { "{report}\nSpikes\n{list}" } }
  })
}

type Halves = Int where 2 <= it <= 10

test "--step gives the answers that writing the added points into the file does" (
  sketches: [Sketch; 3],
  halves: Halves,
  closes: Bool,
  rules: Rules,
) with scenarios {
  var recorded = "", by_hand = "", names = List<List<Text>>()
  for at, sketch in sketches {
    var points = model.drawn(sketch)
    recorded += "r{at}: {points.map(point => "{point.x},{point.y}").join(" ")}\n"
    if closes and 0 < model.gap(points[0], points[points.size - 1]) <= 25 { points.push(points[0]) }
    filled = model.filled(points, 500 * halves)
    by_hand += "r{at}: {filled.map(((_, point)) => "{point.x},{point.y}").join(" ")}\n"
    names.push(filled.map(((name, _)) => name))
  }

  var command = "{each("group - --pairs", "compare - r2 r0")} --within 2"
  if not rules.may_reverse { command += " --same-direction" }
  if not rules.may_move_start { command += " --same-start" }
  options = "--step {model.written(500 * halves)}{if closes { " --close 5" } else { "" }}"
  with_tool(() => {
    expected = run_command(command, input: by_hand)
    result = run_command("{command} {options}", input: recorded)
    expect (expected.exit_code, result.exit_code) == (0, 0)
    expect result.stdout.lines().map(line => line.words().list().join(" "))
      == renamed(expected.stdout, (route, number) => names[route][number - 1])
  })
}

// The words of a report on routes named r0, r1 and so on, with `name` given each point's route and
// number. It leaves out the padding, which depends on how long the names are.
fn renamed(text: Str, name: fn(Int, Int) -> Text) -> List<Text> {
  var lines = List<Text>(), first = 0, second = 0
  for line in text.lines() {
    words = line.words().list()
    routes = words.filter_map(word => word.strip_prefix("r")?.trim_chars(ascii_set(":,")).to_int())
    if line.contains("squared") { (second, first) = (routes[0], routes[1]) }

    var new_words = List<Text>()
    for at, word in words {
      (before, after) = (words.get(at - 1) else "", words.get(at + 1) else "")
      is_point = after.starts_with("(") and not after.contains("squared")
        or before is "point" | "points" | "to"
      is_first = match words[0] {
        "departs" => words[..at].has("beside")
        "widest" => before == "to"
        else => at == 0 or after == "of"
      }

      (digits, comma) = word.cut(',')
      new_words.push(
        if is_point and digits.to_int() is some(number) {
          name(if is_first { first } else { second }, number) + if comma is none { "" } else { "," }
        } else {
          word
        }
      )
    }

    lines.push(new_words.join(" "))
  }

  lines
}
