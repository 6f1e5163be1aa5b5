// Reading the file: names, lines and mistakes.
import server/scenarios { run_command }
import ./tool { printed, refused, with_tool }

test "a mistake anywhere in the file is named, and nothing else is printed" with scenarios {
  (line, message) = each(
    ("0,0 1,1", `expected a name, a colon and points, as in "monday: 0,0 10,5"`),
    ("b\tc: 0,0", "the name has a control character in it"),
    ("a: 1,1", "line 1 already has a route with this name"),
    ("b:", "the route has no points"),
  )

  with_tool(() => {
    expect run_command(each("group - -w 1", "compare - a a"), input: "a: 0,0\n\n{line}\n")
      == refused(1, "line 3: {message}")
  })
}

test "names that differ only in case are different routes" with scenarios {
  with_tool(() => {
    expect run_command("compare - a A", input: "A: 3,4\na: 0,0").stdout.lines()[0]
      == "A: 5 (squared 25) from a"
  })
}

test "other names may have colons and commas, and #12 is still a comment" with scenarios {
  routes = "#12: 0,0 1,1\nmon 08:30, van 2: 0,0 1,1\nbay 3,4 at 09:15: 0,1 1,1\n"
  with_tool(() => {
    expect run_command("group - --within 2", input: routes) == printed("""
      2 routes within 2: 1 group, 0 outliers

      Group 1: 2 routes around mon 08:30, van 2
        bay 3,4 at 09:15: 1 (squared 1) from mon 08:30, van 2
      """)
  })
}

test "two routes on one line are refused" with scenarios {
  with_tool(() => {
    expect run_command("group - --within 2", input: "c: 0,0 1,1\na: 0,0 1,1b: 2,2\n") == refused(
      1,
      "line 2: the name has a point after a colon, so two routes may have been joined",
    )
  })
}

test "a carriage return ends a line, alone or with a line feed" with scenarios {
  with_tool(() => {
    expect run_command("group - --within 2", input: "# day 1\ra: 0,0 1,1\rb: 0,0 1,2\r").stdout
        .lines()[0]
      == "2 routes within 2: 1 group, 0 outliers"
    expect run_command("group - --within 2", input: "# day 1\ra: 0,0 1,1\r\nb: 0,0\rc: 0,x\r")
      == refused(1, "line 4: point 1 isn't X,Y with whole numbers from -10^18 to 10^18")
  })
}

test "exports that each begin with a byte-order mark can be joined" with scenarios {
  expected = printed("""
    2 routes within 2: 1 group, 0 outliers

    Group 1: 2 routes around a
      b: 1 (squared 1) from a
    """)
  with_tool(() => {
    bare = "\u{feff}a: 0,0 1,1\n\u{feff}b: 0,0 1,2\n"
    expect run_command("compare - a b", input: bare).stdout.starts_with("b: 1 (squared 1) from a\n")

    commented = "\u{feff}# day 1\ra: 0,0 1,1\r\u{feff}# day 2\r\n\u{feff}b: 0,0 1,2\r"
    expect run_command("group - --within 2", input: commented) == expected
  })
}

table Ending      | text: Str {
  line_feed       | "\n"
  carriage_return | "\r"
  both            | "\r\n"
}

type Content = blank | comment | route | mistake

// An export may begin with a byte-order mark, and the one before it may have had nothing else, or
// ended in spaces.
table Lead    | text: Str {
  nothing     | ""
  mark        | "\u{feff}"
  two_marks   | "\u{feff}\u{feff}"
  spaced_mark | " \u{feff} "
}

data Line { lead: Lead, content: Content, ending: Ending }

type Lines = List<Line> where it.size <= 10

test "each line is skipped or read as one route, or else the run stops and names it" (
  lines: Lines,
  has_last_ending: Bool,
) with scenarios {
  var input = "", number = 0, names = List<Text>(), first_mistake: Int? = none
  for at, line in lines {
    var text: Text = line.lead.text
    text += match line.content {
      :blank => ""
      :comment => "#{at}: 0,0"
      :route => "r{at}: 0,0"
      :mistake => "r{at}:"
    }

    if has_last_ending or at < lines.size - 1 { text += line.ending.text }

    // A line feed straight after a carriage return is part of that line's ending.
    if not (text == "\n" and input.ends_with("\r")) { number += 1 }
    if line.content is :route { names.push("r{at}") }
    if line.content is :mistake { first_mistake = first_mistake else number }
    input += text
  }

  with_tool(() => {
    result = run_command("group - -w 0", input: input)
    if first_mistake is some(wrong) {
      expect result == refused(1, "line {wrong}: the route has no points")
    } else {
      plain = names.map(name => "{name}: 0,0\n").join("")
      expect result == run_command("group - -w 0", input: plain)
      expect result.stdout.words().first()?.to_int() == names.size
    }
  })
}

test "a file with no routes isn't a mistake" with scenarios {
  routes = "# No van went out.\n\n"
  with_tool(() => {
    result = run_command("group - --within 2.50", input: routes)
    expect result == printed("""
      0 routes within 2.5: 0 groups, 0 outliers
      """)
  })
}
