// These tests run the real main on a simulated machine.
import server/scenarios { CommandResult, run_command, start_command }
import ./geometry { Point }
import ./model { Reach, Sketch, Trip }

const week = """
  mon: 0,0 10,0 20,0 30,0
  tue: 0,1 9,1 11,1 20,-1 30,0
  """

fn with_tool(scene: fn()) {
  scenarios.run(main, autostart: false, files: [("week", week)], scene)
}

fn printed(lines: Str) -> CommandResult { CommandResult { stdout: "{lines}\n" } }

fn refused(exit_code: u8, message: Str) -> CommandResult {
  CommandResult { exit_code, stderr: "routes: {message}\n" }
}

test "compare prints the distance and the pairing" with scenarios {
  expected = printed("""
    tue: 1.415 (squared 2) from mon

    mon       tue        gap
    1 (0,0)   1 (0,1)    1
    2 (10,0)  2 (9,1)    1.415
    2 (10,0)  3 (11,1)   1.415
    3 (20,0)  4 (20,-1)  1
    4 (30,0)  5 (30,0)   0
    """)
  with_tool(() => {
    expect run_command("compare week mon tue") == expected
    expect run_command("compare - mon tue", input: week) == expected
  })
}

test "compare says whether the distance is within the chosen one" with scenarios {
  with_tool(() => {
    expect run_command("compare week mon tue --within 1.415").stdout.lines()[1]
      == "The same trip within 1.415."
    expect run_command("compare week mon tue -w 1.414").stdout.lines()[1]
      == "Not the same trip within 1.414."
  })
}

const loops = """
  block: 0,0 10,0 10,10 0,10 0,0
  back: 10,10 10,0 0,0 0,10 10,10
  open: 10,0 10,10 0,10 0,0 9,0
  """

test "a reversed loop's points keep the numbers that they have in the file" with scenarios {
  with_tool(() => {
    expect run_command("compare - block back", input: loops) == printed("""
      back: 0 (squared 0) from block, reversed, starting at its point 3

      block      back       gap
      1 (0,0)    3 (0,0)    0
      2 (10,0)   2 (10,0)   0
      3 (10,10)  1 (10,10)  0
      4 (0,10)   4 (0,10)   0
      1 (0,0)    3 (0,0)    0
      """)
    expect run_command("compare - block open", input: loops).stdout.lines()[0]
      == "open: 1 (squared 1) from block, starting at point 2 of block"
  })
}

test "the direction and the start can each be held fixed" with scenarios {
  with_tool(() => {
    expect run_command("compare - block back --same-direction", input: loops).stdout.lines()[0]
      == "back: 10 (squared 100) from block, starting at its point 3"
    expect run_command("compare - block back --same-start", input: loops).stdout.lines()[0]
      == "back: 14.143 (squared 200) from block"
  })
}

test "group and its departures keep to a fixed direction or start" with scenarios {
  with_tool(() => {
    trips = "a: 0,0 5,0 9,0\nb: 9,0 5,0 0,0"
    expect run_command("group - -w 1 --same-direction", input: trips).stdout.lines()[..6] == [
      "2 routes within 1: 0 groups, 2 outliers",
      "",
      "Outliers",
      "  a: 9 (squared 81) from b",
      "    departs at point 1, beside point 1 of b",
      "      widest gap 9, from 1 (0,0) to 1 (9,0)",
    ]

    rounds = "a: 0,0 9,0 9,9 0,0\nb: 9,0 9,9 0,0 9,0"
    expect run_command("group - -w 1 --same-start", input: rounds).stdout.lines()[..5] == [
      "2 routes within 1: 0 groups, 2 outliers",
      "",
      "Outliers",
      "  a: 9 (squared 81) from b",
      "    departs at point 1, beside point 1 of b",
    ]
  })
}

test "group lists each representative's routes" with scenarios {
  with_tool(() => {
    expect run_command("group - --within 2", input: "{week}\n{loops}") == printed("""
      5 routes within 2: 2 groups, 0 outliers

      Group 1: 2 routes around mon
        tue: 1.415 (squared 2) from mon

      Group 2: 3 routes around block
        back: 0 (squared 0) from block, reversed, starting at its point 3
        open: 1 (squared 1) from block, starting at point 2 of block
      """)
    expect run_command("group - -w 2", input: "")
      == printed("0 routes within 2: 0 groups, 0 outliers")
  })
}

test "group prints the pairings if it's asked to" with scenarios {
  with_tool(() => {
    expect run_command("group - -w 1 --pairs", input: "a: 0,0 9,0\nb: 9,1 0,0") == printed("""
      2 routes within 1: 1 group, 0 outliers

      Group 1: 2 routes around a
        b: 1 (squared 1) from a, reversed
          a        b        gap
          1 (0,0)  2 (0,0)  0
          2 (9,0)  1 (9,1)  1
      """)
  })
}

test "an outlier's detours are shown against the closest repeated trip" with scenarios {
  outliers = """
    wed: 30,9 30,0 20,0 20,15 20,40 10,20 10,0 0,0
    far: 0,500 30,500
    """
  with_tool(() => {
    expect run_command("group - -w 2", input: "{outliers}\n{week}") == printed("""
      4 routes within 2: 1 group, 2 outliers

      Group 1: 2 routes around mon
        tue: 1.415 (squared 2) from mon

      Outliers
        wed: 40 (squared 1600) from mon, reversed
          departs at points 4 to 6, beside points 2 to 3 of mon
            widest gap 40, from 5 (20,40) to 3 (20,0)
          departs at point 1, beside point 4 of mon
            widest gap 9, from 1 (30,9) to 4 (30,0)
        far: 500.1 (squared 250100) from mon
          departs at every point, beside every point of mon
            widest gap 500.1, from 1 (0,500) to 2 (10,0)
      """)
  })
}

test "if no trip is repeated, each route is shown against the closest other one" with scenarios {
  with_tool(() => {
    expect run_command("group - -w 0", input: "a: 0,0 9,0\nb: 0,0 9,3") == printed("""
      2 routes within 0: 0 groups, 2 outliers

      Outliers
        a: 3 (squared 9) from b
          departs at point 2, beside point 2 of b
            widest gap 3, from 2 (9,0) to 2 (9,3)
        b: 3 (squared 9) from a
          departs at point 2, beside point 2 of a
            widest gap 3, from 2 (9,3) to 2 (9,0)
      """)
    expect run_command("group - -w 0", input: "a: 0,0")
      == printed("1 route within 0: 0 groups, 1 outlier\n\nOutliers\n  a: there's no other route")
  })
}

test "compare shows a skipped stop as a departure" with scenarios {
  with_tool(() => {
    result = run_command("compare - a b -w 1", input: "a: 0,0 5,0 5,8 5,0 9,0\nb: 0,0 5,0 9,0")
    expect result.stdout.lines()[..5] == [
      "b: 8 (squared 64) from a",
      "Not the same trip within 1.",
      "  departs at point 2, beside point 3 of a",
      "    widest gap 8, from 2 (5,0) to 3 (5,8)",
      "",
    ]
  })
}

test "one stray point departs alone, though it's nearest another part of the route" with scenarios {
  routes = """
    a: 0,0 10,0 20,0 30,0 30,10 30,20 30,30
    b: 0,0 10,90 20,0 30,0 30,10 30,20 30,30
    """
  with_tool(() => {
    expect run_command("compare - a b -w 1", input: routes).stdout.lines()[..5] == [
      "b: 63.246 (squared 4000) from a",
      "Not the same trip within 1.",
      "  departs at point 2, beside point 2 of a",
      "    widest gap 90, from 2 (10,90) to 2 (10,0)",
      "",
    ]
  })
}

test "each mistake has its message and exit code" with scenarios {
  with_tool(() => {
    expect run_command("compare - a b", input: "a: 0,0\nb: 1,1 2\n")
      == refused(1, "line 2: point 2 isn't X,Y with whole numbers from -10^18 to 10^18")
    expect run_command("compare week mon sun") == refused(2, "no route is named \"sun\"")
    expect run_command("compare lost a b") == refused(2, "\"lost\": no such file or folder")
    expect run_command("compare week mon tue --within=-1").exit_code == 2
    expect run_command("group week").exit_code == 2
    expect run_command("--help").stdout.contains("usage")
  })
}

test "a mistake anywhere in the file is named, and nothing else is printed" with scenarios {
  (line, message) = each(
    ("0,0 1,1", `expected a name, a colon and points, as in "monday: 0,0 10,5"`),
    ("b\tc: 0,0", "the name has a control character in it"),
    ("a: 1,1", "line 1 already has a route with this name"),
    ("b:", "the route has no points"),
  )

  with_tool(() => {
    expect run_command(each("group - -w 1", "compare - a a"), input: "a: 0,0\n\n{line}\n")
      == refused(1, "line 3: {message}")
  })
}

test "names that differ only in case are different routes" with scenarios {
  with_tool(() => {
    expect run_command("compare - a A", input: "A: 3,4\na: 0,0").stdout.lines()[0]
      == "A: 5 (squared 25) from a"
  })
}

test "routes at opposite corners of the plane are measured exactly" with scenarios {
  far = "1000000000000000000"
  with_tool(() => {
    result = run_command("compare - a b", input: "a: -{far},-{far}\nb: {far},{far}")
    expect result.stdout.lines()[0]
      == "b: 2828427124746190097.604 (squared 8{"0".repeat(36)}) from a"
  })
}

test "a gap that a float would round to the distance is still over it" with scenarios {
  routes = "a: 0,0\nexact: 1000000000000000000,0\nover: -1000000000000000000,1"
  with_tool(() => {
    expect run_command("group - -w 1000000000000000000", input: routes).stdout.lines()[0]
      == "3 routes within 1000000000000000000: 1 group, 1 outlier"
  })
}

test "a reader that goes away ends the tool with 141" with scenarios {
  with_tool(() => {
    process = start_command("compare week mon tue")
    process.close_output()
    expect process.wait_for_exit(1m) == 141
  })
}

test "a detour at a loop's start isn't blamed on the next point" with scenarios {
  routes = """
    plan: 100,0 200,0 200,100 100,100 0,100 0,0 100,0
    van: 200,0 200,100 100,100 0,100 0,0 100,-900 200,0
    """
  with_tool(() => {
    lines = run_command("compare - plan van -w 10", input: routes).stdout.lines()
    expect lines[0] == "van: 900 (squared 810000) from plan, starting at its point 6"
    expect Set.of(lines.filter(line => line.contains("departs")))
      == Set.of(["  departs at point 6, beside point 1 of plan"])
  })
}

test "a detour across the start of two loops is listed once" with scenarios {
  routes = """
    plan: 0,0 10,0 10,10 0,10 0,0
    van: -50,-50 10,0 10,10 0,10 -50,-50
    """
  with_tool(() => {
    expect run_command("compare - plan van -w 1", input: routes).stdout.lines()[2..5] == [
      "  departs at point 1, beside point 1 of plan",
      "    widest gap 70.711, from 1 (-50,-50) to 1 (0,0)",
      "",
    ]
  })
}

test "laps that nearly close are one trip, if --close reaches their ends" with scenarios {
  laps = """
    mon: 0,0 100,0 100,100 0,100 0,1
    tue: 100,100 0,100 0,0 100,0 100,99
    wed: 100,0 100,100 0,100 0,0 100,0
    """
  with_tool(() => {
    expect run_command("group - --within 5 --close 1", input: laps) == printed("""
      3 routes within 5: 1 group, 0 outliers

      Group 1: 3 routes around mon
        tue: 1 (squared 1) from mon, starting at its point 3
        wed: 1 (squared 1) from mon, starting at its point 4
      """)
    for options in ["", " --within 5", " --close 0.999"] {
      expect run_command("compare - mon tue{options}", input: laps).stdout.lines()[0]
        == "tue: 140.717 (squared 19801) from mon, reversed"
    }
  })
}

test "--close closes a route at exactly its distance, under --same-start too" with scenarios {
  routes = "a: 0,0 100,0 100,100 3,4\nb: 0,0 100,0 100,100 1,5"
  with_tool(() => {
    expect run_command("compare - a b --same-start --close 5", input: routes) == printed("""
      b: 5.1 (squared 26) from a

      a            b            gap
      1 (0,0)      1 (0,0)      0
      2 (100,0)    2 (100,0)    0
      3 (100,100)  3 (100,100)  0
      4 (3,4)      4 (1,5)      2.237
      1 (0,0)      4 (1,5)      5.1
      """)
  })
}

test "--close, --spike and --step are refused as --within is" with scenarios {
  option = each("--close", "--spike", "--step")
  (command, distance) = (each("group week", "compare week mon tue"), each("1.2345", "-1", "x", ""))
  with_tool(() => {
    like = run_command("{command} --within={distance}").stderr.replace("--within", option)
    result = run_command("{command} --within 5 {option}={distance}")
    expect (result.exit_code, result.stdout) == (2, "")
    expect result.stderr.lines()[0] == like.lines()[0] and result.stderr.contains(option)
  })
}

type Tenths = Int where 0 <= it <= 90

test "--close gives the answers that closing the routes in the file does" (
  sketches: [Sketch; 3],
  tenths: Tenths,
  rules: Rules,
) with scenarios {
  var recorded = "", by_hand = ""
  for at, sketch in sketches {
    (points, words) = (model.drawn(sketch), sketch.map(((x, y)) => "{x},{y}"))
    (first, last) = (points[0], points[points.size - 1])
    nearly_closes = first != last and 100 * model.gap(first, last) <= tenths * tenths
    recorded += "r{at}: {words.join(" ")}\n"
    by_hand += "r{at}: {words.join(" ")} {if nearly_closes { words[0] } else { "" }}\n"
  }

  var command = "{each("group - --pairs", "compare - r0 r1")} --within 2"
  if not rules.may_reverse { command += " --same-direction" }
  if not rules.may_move_start { command += " --same-start" }
  with_tool(() => {
    expected = run_command(command, input: by_hand)
    expect expected.exit_code == 0
    expect run_command("{command} --close {tenths / 10}.{tenths % 10}", input: recorded) == expected
  })
}

test "two routes on one line are refused" with scenarios {
  with_tool(() => {
    expect run_command("group - --within 2", input: "c: 0,0 1,1\na: 0,0 1,1b: 2,2\n") == refused(
      1,
      "line 2: the name has a point after a colon, so two routes may have been joined",
    )
  })
}

test "other names may have colons and commas, and #12 is still a comment" with scenarios {
  routes = "#12: 0,0 1,1\nmon 08:30, van 2: 0,0 1,1\nbay 3,4 at 09:15: 0,1 1,1\n"
  with_tool(() => {
    expect run_command("group - --within 2", input: routes) == printed("""
      2 routes within 2: 1 group, 0 outliers

      Group 1: 2 routes around mon 08:30, van 2
        bay 3,4 at 09:15: 1 (squared 1) from mon 08:30, van 2
      """)
  })
}

test "a carriage return ends a line, alone or with a line feed" with scenarios {
  with_tool(() => {
    expect run_command("group - --within 2", input: "# day 1\ra: 0,0 1,1\rb: 0,0 1,2\r").stdout
        .lines()[0]
      == "2 routes within 2: 1 group, 0 outliers"
    expect run_command("group - --within 2", input: "# day 1\ra: 0,0 1,1\r\nb: 0,0\rc: 0,x\r")
      == refused(1, "line 4: point 1 isn't X,Y with whole numbers from -10^18 to 10^18")
  })
}

table Ending      | text: Str {
  line_feed       | "\n"
  carriage_return | "\r"
  both            | "\r\n"
}

type Content = blank | comment | route | mistake

// An export may begin with a byte-order mark, and the one before it may have had nothing else, or
// ended in spaces.
table Lead    | text: Str {
  nothing     | ""
  mark        | "\u{feff}"
  two_marks   | "\u{feff}\u{feff}"
  spaced_mark | " \u{feff} "
}

data Line { lead: Lead, content: Content, ending: Ending }

type Lines = List<Line> where it.size <= 10

test "each line is skipped or read as one route, or else the run stops and names it" (
  lines: Lines,
  has_last_ending: Bool,
) with scenarios {
  var input = "", number = 0, names = List<Text>(), first_mistake: Int? = none
  for at, line in lines {
    var text: Text = line.lead.text
    text += match line.content {
      :blank => ""
      :comment => "#{at}: 0,0"
      :route => "r{at}: 0,0"
      :mistake => "r{at}:"
    }

    if has_last_ending or at < lines.size - 1 { text += line.ending.text }

    // A line feed straight after a carriage return is part of that line's ending.
    if not (text == "\n" and input.ends_with("\r")) { number += 1 }
    if line.content is :route { names.push("r{at}") }
    if line.content is :mistake { first_mistake = first_mistake else number }
    input += text
  }

  with_tool(() => {
    result = run_command("group - -w 0", input: input)
    if first_mistake is some(wrong) {
      expect result == refused(1, "line {wrong}: the route has no points")
    } else {
      plain = names.map(name => "{name}: 0,0\n").join("")
      expect result == run_command("group - -w 0", input: plain)
      expect result.stdout.words().first()?.to_int() == names.size
    }
  })
}

test "exports that each begin with a byte-order mark can be joined" with scenarios {
  expected = printed("""
    2 routes within 2: 1 group, 0 outliers

    Group 1: 2 routes around a
      b: 1 (squared 1) from a
    """)
  with_tool(() => {
    bare = "\u{feff}a: 0,0 1,1\n\u{feff}b: 0,0 1,2\n"
    expect run_command("compare - a b", input: bare).stdout.starts_with("b: 1 (squared 1) from a\n")

    commented = "\u{feff}# day 1\ra: 0,0 1,1\r\u{feff}# day 2\r\n\u{feff}b: 0,0 1,2\r"
    expect run_command("group - --within 2", input: commented) == expected
  })
}

test "a detour at a loop's start isn't blamed on the next point at map coordinates" with scenarios {
  routes = """
    plan: 5000100,5000000 5000200,5000000 5000200,5000100 5000100,5000100 5000000,5000100 5000000,5000000 5000100,5000000
    van: 5000200,5000000 5000200,5000100 5000100,5000100 5000000,5000100 5000000,5000000 5000100,4999100 5000200,5000000
    """
  with_tool(() => {
    expect run_command("compare - plan van --within 10", input: routes) == printed("""
      van: 900 (squared 810000) from plan, starting at its point 6
      Not the same trip within 10.
        departs at point 6, beside point 1 of plan
          widest gap 900, from 6 (5000100,4999100) to 1 (5000100,5000000)

      plan                 van                  gap
      1 (5000100,5000000)  6 (5000100,4999100)  900
      2 (5000200,5000000)  1 (5000200,5000000)  0
      3 (5000200,5000100)  2 (5000200,5000100)  0
      4 (5000100,5000100)  3 (5000100,5000100)  0
      5 (5000000,5000100)  4 (5000000,5000100)  0
      6 (5000000,5000000)  5 (5000000,5000000)  0
      1 (5000100,5000000)  6 (5000100,4999100)  900
      """)
  })
}

test "--step measures a plan of corners along its legs" with scenarios {
  routes = """
    plan: 0,0 1000,0
    van: 0,3 480,-4 1000,2
    """
  with_tool(() => {
    result = run_command("compare - plan van --within 50 --step 300", input: routes)
    expect result == printed("""
      van: 20.397 (squared 416) from plan
      The same trip within 50.

      plan           van             gap
      1 (0,0)        1 (0,3)         3
      1+1/4 (250,0)  1+1/2 (240,0)   10
      1+2/4 (500,0)  2 (480,-4)      20.397
      1+3/4 (750,0)  2+1/2 (740,-1)  10.05
      2 (1000,0)     3 (1000,2)      2
      """)
  })
}

test "--step leaves only a real detour as an outlier, and names its points" with scenarios {
  routes = """
    plan: 0,0 1000,0 1000,600
    mon: 2,1 290,-3 710,4 1001,2 998,601
    tue: 1000,598 1003,0 0,-2
    wed: 0,0 400,0 400,300 700,300 700,0 1000,0 1000,600
    """
  with_tool(() => {
    result = run_command("group - --within 60 --step 100", input: routes)
    expect result == printed("""
      4 routes within 60: 1 group, 1 outlier

      Group 1: 3 routes around plan
        mon: 42.012 (squared 1765) from plan
        tue: 47.011 (squared 2210) from plan, reversed

      Outliers
        wed: 300 (squared 90000) from plan
          departs at points 2+1/3 to 4+2/3, beside points 1+4/10 to 1+7/10 of plan
            widest gap 300, from 3 (400,300) to 1+4/10 (400,0)
      """)
  })
}

test "added points are the same driven backward, and keep their names" with scenarios {
  routes = """
    out: 0,0 -5,3 -5,6 -5,6 1,6
    back: 1,6 -5,6 -5,6 -5,3 0,0
    """
  with_tool(() => {
    result = run_command("compare - out back --step 3", input: routes)
    expect result == printed("""
      back: 0 (squared 0) from out, reversed

      out           back          gap
      1 (0,0)       5 (0,0)       0
      1+1/2 (-2,2)  4+1/2 (-2,2)  0
      2 (-5,3)      4 (-5,3)      0
      3 (-5,6)      3 (-5,6)      0
      4 (-5,6)      2 (-5,6)      0
      4+1/2 (-2,6)  1+1/2 (-2,6)  0
      5 (1,6)       1 (1,6)       0
      """)
  })
}

test "--close acts first, and a loop may start on the leg that it adds" with scenarios {
  routes = """
    mon: 100,1 200,0 200,100 0,100 0,0 100,1
    plan: 200,0 200,100 0,100 0,0
    """
  with_tool(() => {
    result = run_command("group - --within 20 --pairs --step 101 --close 200", input: routes)
    expect result == printed("""
      2 routes within 20: 1 group, 0 outliers

      Group 1: 2 routes around mon
        plan: 1 (squared 1) from mon, starting at its point 4+1/2
          mon              plan             gap
          1 (100,1)        4+1/2 (100,0)    1
          2 (200,0)        1 (200,0)        0
          3 (200,100)      2 (200,100)      0
          3+1/2 (100,100)  2+1/2 (100,100)  0
          4 (0,100)        3 (0,100)        0
          5 (0,0)          4 (0,0)          0
          1 (100,1)        4+1/2 (100,0)    1
      """)
  })
}

test "--step is exact across the whole plane" with scenarios {
  routes = """
    wide: -1000000000000000000,0 1000000000000000000,0
    half: -1000000000000000000,1 1,1 1000000000000000000,1
    """
  with_tool(() => {
    result = run_command("compare - wide half --step 999999999999999999.999", input: routes)
    expect result == printed("""
      half: 333333333333333332.001 (squared 111111111111111110222222222222222225) from wide

      wide                           half                           gap
      1 (-1000000000000000000,0)     1 (-1000000000000000000,1)     1
      1+1/3 (-333333333333333333,0)  1+1/2 (-499999999999999999,1)  166666666666666666.001
      1+2/3 (333333333333333333,0)   2 (1,1)                        333333333333333332.001
      2 (1000000000000000000,0)      3 (1000000000000000000,1)      1
      """)
  })
}

test "compare holds only its two routes to the limit, and keeps a point that rounds onto another"
    with scenarios {
  routes = """
    glitch: -1000000000000000000,-1000000000000000000 1000000000000000000,1000000000000000000
    a: 0,0 1,1
    b: 0,0 0,1
    """
  with_tool(() => {
    result = run_command("compare - a b --step 1", input: routes)
    expect result == printed("""
      b: 1 (squared 1) from a

      a            b        gap
      1 (0,0)      1 (0,0)  0
      1+1/2 (1,1)  2 (0,1)  1
      2 (1,1)      2 (0,1)  1
      """)
  })
}

fn too_long(name: Str) -> CommandResult {
  refused(2, "the route \"{name}\" would gain more than 20,000 points, so try a larger --step")
}

test "the first route in the file that would gain over 20,000 points is named" with scenarios {
  routes = """
    edge: 0,0 20001,0
    glitch: 0,0 10001,0 10001,10002
    worse: 0,0 1000000000000000000,1000000000000000000
    """
  command = each("group - --within 5", "compare - glitch worse", "compare - worse glitch")
  with_tool(() => {
    expect run_command("{command} --step 1", input: routes) == too_long("glitch")
  })
}

test "the limit counts the leg that --close adds, and legs of any length" with scenarios {
  far = "1000000000000000000"
  with_tool(() => {
    there = "a: 0,0 10001,0"
    expect run_command("group - -w 5 --step 1 --close 20000", input: there).exit_code == 0
    expect run_command("group - -w 5 --step 1 --close 20000", input: "{there} 10001,1")
      == too_long("a")
    expect run_command("group - -w 5 --step 1", input: "a:{" {far},{far} -{far},-{far}".repeat(9)}")
      == too_long("a")
  })
}

test "a mistake in the file, or an unknown name, is reported ahead of the limit" with scenarios {
  glitch = "a: 0,0 99999,0\n"
  with_tool(() => {
    expect run_command("{each("group - -w 5", "compare - a a")} --step 1", input: "{glitch}b:")
      == refused(1, "line 2: the route has no points")
    expect run_command("compare - {each("a b", "b a", "b c")} --step 1", input: glitch)
      == refused(2, "no route is named \"b\"")
  })
}

// Rounding leaves a gap of over 1 here, which filling again would cut.
test "a route that's compared with itself is filled once" with scenarios {
  with_tool(() => {
    expect run_command("compare - a a --step 1", input: "a: 0,0 1,1") == printed("""
      a: 0 (squared 0) from a

      a            a            gap
      1 (0,0)      1 (0,0)      0
      1+1/2 (1,1)  1+1/2 (1,1)  0
      2 (1,1)      2 (1,1)      0
      """)
  })
}

test "a step under 1 is refused" with scenarios {
  with_tool(() => {
    expect run_command("group - --within 5 --step {each("0", "0.999")}", input: "a: 0,0 1,0")
      == refused(2, "--step: must be at least 1 (see --help)")
  })
}

// The words of a report on routes named r0, r1 and so on, with `name` given each point's route and
// number. It leaves out the padding, which depends on how long the names are.
fn renamed(text: Str, name: fn(Int, Int) -> Text) -> List<Text> {
  var lines = List<Text>(), first = 0, second = 0
  for line in text.lines() {
    words = line.words().list()
    routes = words.filter_map(word => word.strip_prefix("r")?.trim_chars(ascii_set(":,")).to_int())
    if line.contains("squared") { (second, first) = (routes[0], routes[1]) }

    var new_words = List<Text>()
    for at, word in words {
      (before, after) = (words.get(at - 1) else "", words.get(at + 1) else "")
      is_point = after.starts_with("(") and not after.contains("squared")
        or before is "point" | "points" | "to"
      is_first = match words[0] {
        "departs" => words[..at].has("beside")
        "widest" => before == "to"
        else => at == 0 or after == "of"
      }

      (digits, comma) = word.cut(',')
      new_words.push(
        if is_point and digits.to_int() is some(number) {
          name(if is_first { first } else { second }, number) + if comma is none { "" } else { "," }
        } else {
          word
        }
      )
    }

    lines.push(new_words.join(" "))
  }

  lines
}

type Halves = Int where 2 <= it <= 10

test "--step gives the answers that writing the added points into the file does" (
  sketches: [Sketch; 3],
  halves: Halves,
  closes: Bool,
  rules: Rules,
) with scenarios {
  var recorded = "", by_hand = "", names = List<List<Text>>()
  for at, sketch in sketches {
    var points = model.drawn(sketch)
    recorded += "r{at}: {points.map(point => "{point.x},{point.y}").join(" ")}\n"
    if closes and 0 < model.gap(points[0], points[points.size - 1]) <= 25 { points.push(points[0]) }
    filled = model.filled(points, 500 * halves)
    by_hand += "r{at}: {filled.map(((_, point)) => "{point.x},{point.y}").join(" ")}\n"
    names.push(filled.map(((name, _)) => name))
  }

  var command = "{each("group - --pairs", "compare - r2 r0")} --within 2"
  if not rules.may_reverse { command += " --same-direction" }
  if not rules.may_move_start { command += " --same-start" }
  options = "--step {model.written(500 * halves)}{if closes { " --close 5" } else { "" }}"
  with_tool(() => {
    expected = run_command(command, input: by_hand)
    result = run_command("{command} {options}", input: recorded)
    expect (expected.exit_code, result.exit_code) == (0, 0)
    expect result.stdout.lines().map(line => line.words().list().join(" "))
      == renamed(expected.stdout, (route, number) => names[route][number - 1])
  })
}

test "--spike puts lone stray points back, and lists them" with scenarios {
  routes = """
    mon: 0,0 100,0 200,0 300,0 400,0
    tue: 0,2 101,1 200,900 300,-2 400,0
    wed: 0,1 -700,40 200,1 300,0 400,3
    thu: 0,0 100,0 200,600 210,600 300,0 400,0
    """
  with_tool(() => {
    result = run_command("group - --within 20 --spike 250", input: routes)
    expect result == printed("""
      4 routes within 20: 1 group, 1 outlier

      Group 1: 3 routes around mon
        tue: 2 (squared 4) from mon
        wed: 3 (squared 9) from mon

      Outliers
        thu: 600.084 (squared 360100) from mon
          departs at points 3 to 4, beside point 3 of mon
            widest gap 600.084, from 4 (210,600) to 3 (200,0)

      Spikes
        tue: point 3 moved from (200,900) to (201,0)
        wed: point 2 moved from (-700,40) to (100,1)
      """)
  })
}

test "compare lists only its own routes' spikes, by their numbers in the file" with scenarios {
  routes = """
    plan: 0,0 -3,3 -5,5
    other: 0,0 90,90 1,0
    van: -5,5 70,70 0,0
    """
  with_tool(() => {
    result = run_command("compare - plan van --within 5 --spike 10", input: routes)
    expect result == printed("""
      van: 1 (squared 1) from plan, reversed
      The same trip within 5.

      plan      van       gap
      1 (0,0)   3 (0,0)   0
      2 (-3,3)  2 (-2,3)  1
      3 (-5,5)  1 (-5,5)  0

      Spikes
        van: point 2 moved from (70,70) to (-2,3)
      """)
  })
}

test "neighbors at exactly the --spike distance from each other are within it" with scenarios {
  routes = """
    edge: 0,0 0,50 6,8 12,16 6,8
    over: 0,0 0,50 10,1 12,16 6,8
    """
  with_tool(() => {
    result = run_command("compare - edge over --spike 10", input: routes)
    expect result == printed("""
      over: 36.056 (squared 1300) from edge

      edge       over       gap
      1 (0,0)    1 (0,0)    0
      2 (3,4)    1 (0,0)    5
      3 (6,8)    1 (0,0)    10
      4 (12,16)  2 (0,50)   36.056
      4 (12,16)  3 (10,1)   15.133
      4 (12,16)  4 (12,16)  0
      5 (6,8)    5 (6,8)    0

      Spikes
        edge: point 2 moved from (0,50) to (3,4)
      """)
  })
}

test "spikes in a row are all moved, and listed once for a route that's compared with itself"
    with scenarios {
  routes = """
    zig: 0,0 100,0 0,2 100,4 0,6
    """
  with_tool(() => {
    result = run_command("compare - zig zig --spike 5", input: routes)
    expect result == printed("""
      zig: 0 (squared 0) from zig

      zig        zig        gap
      1 (0,0)    1 (0,0)    0
      2 (0,1)    2 (0,1)    0
      3 (100,2)  3 (100,2)  0
      4 (0,4)    4 (0,4)    0
      5 (0,6)    5 (0,6)    0

      Spikes
        zig: point 2 moved from (100,0) to (0,1)
        zig: point 3 moved from (0,2) to (100,2)
        zig: point 4 moved from (100,4) to (0,4)
      """)
  })
}

test "a trip's ends aren't moved, and with no spikes there's no list" with scenarios {
  routes = """
    a: 0,0 10,0 20,0
    b: 900,900 10,0 20,0
    c: 0,0 10,0 900,900
    d: 0,1 10,1 20,1
    """
  with_tool(() => {
    result = run_command("group - --within 5 --spike 30", input: routes)
    expect result == printed("""
      4 routes within 5: 1 group, 2 outliers

      Group 1: 2 routes around a
        d: 1 (squared 1) from a

      Outliers
        b: 1258.73 (squared 1584400) from a, reversed
          departs at point 1, beside point 1 of a
            widest gap 1272.793, from 1 (900,900) to 1 (0,0)
        c: 1258.73 (squared 1584400) from a
          departs at point 3, beside point 3 of a
            widest gap 1258.73, from 3 (900,900) to 3 (20,0)
      """)
  })
}

test "--spike acts after --close and before --step, whose limit is on the corrected route"
    with scenarios {
  routes = """
    plan: 0,0 100,0 100,100 0,100 0,0
    van: 0,2 100,0 1000000000000000000,-1000000000000000000 100,99 0,100 0,10
    """
  with_tool(() => {
    result =
      run_command("compare - plan van --within 20 --step 50 --spike 150 --close 20", input: routes)
    expect result == printed("""
      van: 17.03 (squared 290) from plan
      The same trip within 20.

      plan            van             gap
      1 (0,0)         1 (0,2)         2
      1+1/2 (50,0)    1+1/3 (33,1)    17.03
      1+1/2 (50,0)    1+2/3 (67,1)    17.03
      2 (100,0)       2 (100,0)       0
      2+1/2 (100,50)  3 (100,50)      0
      3 (100,100)     4 (100,99)      1
      3+1/2 (50,100)  4+1/3 (67,99)   17.03
      3+1/2 (50,100)  4+2/3 (33,100)  17
      4 (0,100)       5 (0,100)       0
      4+1/2 (0,50)    5+1/2 (0,55)    5
      1 (0,0)         6 (0,10)        10
      1 (0,0)         1 (0,2)         2

      Spikes
        van: point 3 moved from (1000000000000000000,-1000000000000000000) to (100,50)
      """)
  })
}

test "--spike is exact across the whole plane, and compare lists in the file's order"
    with scenarios {
  routes = """
    a: 1000000000000000000,-1000000000000000000 -1000000000000000000,1000000000000000000 999999999999999999,-1000000000000000000
    b: 1000000000000000000,-1000000000000000000 0,0 1000000000000000000,-999999999999999999
    """
  with_tool(() => {
    result = run_command("compare - b a --spike 1", input: routes)
    expect result == printed("""
      a: 1 (squared 1) from b, reversed

      b                                             a                                             gap
      1 (1000000000000000000,-1000000000000000000)  3 (999999999999999999,-1000000000000000000)   1
      2 (1000000000000000000,-999999999999999999)   2 (1000000000000000000,-1000000000000000000)  1
      3 (1000000000000000000,-999999999999999999)   1 (1000000000000000000,-1000000000000000000)  1

      Spikes
        a: point 2 moved from (-1000000000000000000,1000000000000000000) to (1000000000000000000,-1000000000000000000)
        b: point 2 moved from (0,0) to (1000000000000000000,-999999999999999999)
      """)
  })
}

test "a --spike distance with four decimal places is refused" with scenarios {
  with_tool(() => {
    result = run_command("group - --within 5 --spike 2.5001", input: "a: 0,0 9,9 0,1")
    expect (result.exit_code, result.stdout) == (2, "") and result.stderr.contains("decimal")
  })
}

test "a spike is moved though the loop starts at it, and is listed once" with scenarios {
  routes = """
    plan: 0,0 10,0 20,0 20,10 0,10 0,0
    van: 10,-900 20,0 20,10 0,10 0,0 10,-900
    """
  with_tool(() => {
    expect run_command("group - --within 1 --spike 50", input: routes) == printed("""
      2 routes within 1: 1 group, 0 outliers

      Group 1: 2 routes around plan
        van: 0 (squared 0) from plan, starting at its point 5

      Spikes
        van: point 1 moved from (10,-900) to (10,0)
      """)
  })
}

test "a route that --close closes can have its last recorded point moved" with scenarios {
  with_tool(() => {
    result = run_command("compare - a a --close 15 --spike 10", input: "a: 0,0 0,5 -8,0 12,0")
    expect result == printed("""
      a: 0 (squared 0) from a

      a         a         gap
      1 (0,0)   1 (0,0)   0
      2 (0,5)   2 (0,5)   0
      3 (-8,0)  3 (-8,0)  0
      4 (-4,0)  4 (-4,0)  0
      1 (0,0)   1 (0,0)   0

      Spikes
        a: point 4 moved from (12,0) to (-4,0)
      """)
  })
}

test "a corrected route that's still over the limit is refused, with no list" with scenarios {
  with_tool(() => {
    expect run_command("group - -w 5 --spike 5 --step 1", input: "a: 0,0 0,90 1,0 30000,0")
      == too_long("a")
  })
}

fn file_line(at: Int, points: [Point]) -> Text {
  "r{at}: {points.map(point => "{point.x},{point.y}").join(" ")}\n"
}

test "--spike gives the answers that moving the points in the file does, and then lists them" (
  trips: [Trip; 3],
  halves: Reach,
  closes: Bool,
  fills: Bool,
  rules: Rules,
) with scenarios {
  (measure, measured) = each(("group - --pairs", "r0 r1 r2"), ("compare - r2 r0", "r0 r2"))
  var recorded = "", by_hand = "", list = ""
  for at, trip in trips {
    var points: List<Point> = trip.route().points
    recorded += file_line(at, points)
    if closes and 0 < model.gap(points[0], points[points.size - 1]) <= 25 { points.push(points[0]) }
    by_hand += file_line(at, model.corrected(points, halves))
    if not measured.contains("r{at}") { continue }
    for (number, to) in model.spikes(points, halves) {
      from = points[number - 1]
      list += "  r{at}: point {number} moved from ({from.x},{from.y}) to ({to.x},{to.y})\n"
    }
  }

  var command = "{measure} --within 2{if fills { " --step 3" } else { "" }}"
  if not rules.may_reverse { command += " --same-direction" }
  if not rules.may_move_start { command += " --same-start" }
  options = "--spike {model.written(500 * halves)}{if closes { " --close 5" } else { "" }}"
  with_tool(() => {
    report = run_command(command, input: by_hand).stdout
    expect run_command("{command} {options}", input: recorded)
      == CommandResult { stdout: if list == "" { report } else { "{report}\nSpikes\n{list}" } }
  })
}

test "--spike leaves a there-and-back plan as it's drawn" with scenarios {
  routes = """
    plan: 0,0 300,0 0,0
    van: 0,0 100,0 200,0 300,0 200,0 100,0 0,0
    """
  with_tool(() => {
    result = run_command("group - --within 20 --step 100 --spike 250 --same-start", input: routes)
    expect result == printed("""
      2 routes within 20: 1 group, 0 outliers

      Group 1: 2 routes around plan
        van: 0 (squared 0) from plan
      """)
  })
}

test "a loop of two points that --close made has no spikes, but a loop of three can"
    with scenarios {
  routes = """
    plan: 0,0 300,0
    van: 0,1 300,0 0,1
    mon: 1050,0 1000,0 1100,0 1050,0
    tue: 1050,900 1000,0 1100,0 1050,900
    """
  with_tool(() => {
    expect run_command("group - --within 5 --close 300 --spike 250", input: routes) == printed("""
      4 routes within 5: 2 groups, 0 outliers

      Group 1: 2 routes around plan
        van: 1 (squared 1) from plan

      Group 2: 2 routes around mon
        tue: 0 (squared 0) from mon

      Spikes
        tue: point 1 moved from (1050,900) to (1050,0)
      """)
  })
}

test "a huge gap doesn't hide that a trip was reversed" with scenarios {
  routes = """
    a: 0,0 10,0
    b: 10,0 4,1000000000000000000 0,0
    """
  with_tool(() => {
    expect run_command("compare - a b", input: routes) == printed("""
      b: 1000000000000000000.001 (squared 1000000000000000000000000000000000016) from a, reversed

      a         b                          gap
      1 (0,0)   3 (0,0)                    0
      1 (0,0)   2 (4,1000000000000000000)  1000000000000000000.001
      2 (10,0)  1 (10,0)                   0
      """)
  })
}

test "a van that left the depot and then strayed isn't said to start elsewhere" with scenarios {
  routes = """
    mon: 0,0 100,0 200,0 200,100 100,100 0,100 0,0
    tue: 0,0 -900,900 200,0 200,100 100,100 0,100 0,0
    """
  with_tool(() => {
    expect run_command("group - --within 10", input: routes) == printed("""
      2 routes within 10: 0 groups, 2 outliers

      Outliers
        mon: 1204.16 (squared 1450000) from tue
          departs at point 2, beside point 2 of tue
            widest gap 1345.363, from 2 (100,0) to 2 (-900,900)
        tue: 1204.16 (squared 1450000) from mon
          departs at point 2, beside point 2 of mon
            widest gap 1345.363, from 2 (-900,900) to 2 (100,0)
      """)
  })
}

test "nor is one that drove backward, from exactly the chosen distance away" with scenarios {
  routes = """
    mon: 0,0 100,0 200,0 200,100 100,100 0,100 0,0
    tue: 0,1 100,0 200,0 200,100 100,100 0,100 0,1
    wed: 6,8 0,100 100,100 200,100 200,0 -900,900 6,8
    """
  with_tool(() => {
    expect run_command("group - --within 10", input: routes) == printed("""
      3 routes within 10: 1 group, 1 outlier

      Group 1: 2 routes around mon
        tue: 1 (squared 1) from mon

      Outliers
        wed: 1204.16 (squared 1450000) from mon, reversed
          departs at point 6, beside point 2 of mon
            widest gap 1345.363, from 6 (-900,900) to 2 (100,0)
      """)
  })
}

test "a pairing begins with both first points, though another start has less total gap"
    with scenarios {
  routes = """
    mon: 0,0 4,0 100,0 100,100 -4,0 0,0
    tue: -4,0 0,0 4,0 100,0 100,110 -4,0
    """
  with_tool(() => {
    expect run_command("compare - mon tue --within 10", input: routes) == printed("""
      tue: 10 (squared 100) from mon
      The same trip within 10.

      mon          tue          gap
      1 (0,0)      1 (-4,0)     4
      1 (0,0)      2 (0,0)      0
      2 (4,0)      3 (4,0)      0
      3 (100,0)    4 (100,0)    0
      4 (100,100)  5 (100,110)  10
      5 (-4,0)     1 (-4,0)     0
      1 (0,0)      1 (-4,0)     4
      """)
  })
}

test "a start is still named if the first points need a longer leash" with scenarios {
  routes = """
    mon: 0,0 4,0 100,0 100,100 -4,0 0,0
    tue: -4,0 0,0 4,0 100,0 100,103 -4,0
    wed: -4,0 0,0 4,0 100,0 100,104 -4,0
    """
  with_tool(() => {
    expect run_command("group - --within 10", input: routes) == printed("""
      3 routes within 10: 1 group, 0 outliers

      Group 1: 3 routes around mon
        tue: 3 (squared 9) from mon, starting at its point 2
        wed: 4 (squared 16) from mon
      """)
  })
}

test "vans that wait at the depot aren't said to start partway through the wait" with scenarios {
  routes = """
    mon: 0,0 0,0 0,0 0,0 0,0 900,0 900,900 0,0
    tue: 0,0 0,0 900,0 900,900 0,0 0,0 0,0
    wed: 1,0 0,2 -2,0 0,-1 900,900 900,3 1,0
    """
  with_tool(() => {
    expect run_command("group - --within 30", input: routes) == printed("""
      3 routes within 30: 1 group, 0 outliers

      Group 1: 3 routes around mon
        tue: 0 (squared 0) from mon
        wed: 3 (squared 9) from mon, reversed
      """)
  })
}
