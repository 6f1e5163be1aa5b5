// Where a route is said to depart.
import server/scenarios { run_command }
import ./tool { printed, with_tool }

test "compare shows a skipped stop as a departure" with scenarios {
  with_tool(() => {
    result = run_command("compare - a b -w 1", input: "a: 0,0 5,0 5,8 5,0 9,0\nb: 0,0 5,0 9,0")
    expect result.stdout.lines()[..5] == [
      "b: 8 (squared 64) from a",
      "Not the same trip within 1.",
      "  departs at point 2, beside point 3 of a",
      "    widest gap 8, from 2 (5,0) to 3 (5,8)",
      "",
    ]
  })
}

test "one stray point departs alone, though it's nearest another part of the route" with scenarios {
  routes = """
    a: 0,0 10,0 20,0 30,0 30,10 30,20 30,30
    b: 0,0 10,90 20,0 30,0 30,10 30,20 30,30
    """
  with_tool(() => {
    expect run_command("compare - a b -w 1", input: routes).stdout.lines()[..5] == [
      "b: 63.246 (squared 4000) from a",
      "Not the same trip within 1.",
      "  departs at point 2, beside point 2 of a",
      "    widest gap 90, from 2 (10,90) to 2 (10,0)",
      "",
    ]
  })
}

test "a detour at a loop's start isn't blamed on the next point" with scenarios {
  routes = """
    plan: 100,0 200,0 200,100 100,100 0,100 0,0 100,0
    van: 200,0 200,100 100,100 0,100 0,0 100,-900 200,0
    """
  with_tool(() => {
    lines = run_command("compare - plan van -w 10", input: routes).stdout.lines()
    expect lines[0] == "van: 900 (squared 810000) from plan, starting at its point 6"
    expect Set.of(lines.filter(line => line.contains("departs")))
      == Set.of(["  departs at point 6, beside point 1 of plan"])
  })
}

test "a detour at a loop's start isn't blamed on the next point at map coordinates" with scenarios {
  routes = """
    plan: 5000100,5000000 5000200,5000000 5000200,5000100 5000100,5000100 5000000,5000100 5000000,5000000 5000100,5000000
    van: 5000200,5000000 5000200,5000100 5000100,5000100 5000000,5000100 5000000,5000000 5000100,4999100 5000200,5000000
    """
  with_tool(() => {
    expect run_command("compare - plan van --within 10", input: routes) == printed("""
      van: 900 (squared 810000) from plan, starting at its point 6
      Not the same trip within 10.
        departs at point 6, beside point 1 of plan
          widest gap 900, from 6 (5000100,4999100) to 1 (5000100,5000000)

      plan                 van                  gap
      1 (5000100,5000000)  6 (5000100,4999100)  900
      2 (5000200,5000000)  1 (5000200,5000000)  0
      3 (5000200,5000100)  2 (5000200,5000100)  0
      4 (5000100,5000100)  3 (5000100,5000100)  0
      5 (5000000,5000100)  4 (5000000,5000100)  0
      6 (5000000,5000000)  5 (5000000,5000000)  0
      1 (5000100,5000000)  6 (5000100,4999100)  900
      """)
  })
}

test "a detour across the start of two loops is listed once" with scenarios {
  routes = """
    plan: 0,0 10,0 10,10 0,10 0,0
    van: -50,-50 10,0 10,10 0,10 -50,-50
    """
  with_tool(() => {
    expect run_command("compare - plan van -w 1", input: routes).stdout.lines()[2..5] == [
      "  departs at point 1, beside point 1 of plan",
      "    widest gap 70.711, from 1 (-50,-50) to 1 (0,0)",
      "",
    ]
  })
}

test "under --same-direction, a reversed trip departs at both its ends" with scenarios {
  routes = """
    a: 0,0 5,0 9,0
    b: 9,1 5,0 0,0
    """
  with_tool(() => {
    result = run_command("compare - a b --within 2 --same-direction", input: routes)
    expect result == printed("""
      b: 9.056 (squared 82) from a
      Not the same trip within 2.
        departs at point 1, beside point 1 of a
          widest gap 9.056, from 1 (9,1) to 1 (0,0)
        departs at point 3, beside point 3 of a
          widest gap 9, from 3 (0,0) to 3 (9,0)

      a        b        gap
      1 (0,0)  1 (9,1)  9.056
      2 (5,0)  2 (5,0)  0
      3 (9,0)  3 (0,0)  9
      """)
  })
}

test "under --same-start, leaving the start and coming back are two departures" with scenarios {
  routes = """
    plan: 0,0 100,0 100,100 0,100 0,0
    van: -30,-40 100,0 100,100 0,100 -30,-40
    """
  with_tool(() => {
    result = run_command("compare - plan van --within 5 --same-start", input: routes)
    expect result == printed("""
      van: 50 (squared 2500) from plan
      Not the same trip within 5.
        departs at point 1, beside point 1 of plan
          widest gap 50, from 1 (-30,-40) to 1 (0,0)
        departs at point 1, beside point 1 of plan
          widest gap 50, from 1 (-30,-40) to 1 (0,0)

      plan         van          gap
      1 (0,0)      1 (-30,-40)  50
      2 (100,0)    2 (100,0)    0
      3 (100,100)  3 (100,100)  0
      4 (0,100)    4 (0,100)    0
      1 (0,0)      1 (-30,-40)  50
      """)
  })
}
