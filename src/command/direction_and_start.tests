// When a route is called reversed, and where a loop is said to start.
import server/scenarios { run_command }
import ./tool { loops, printed, with_tool }

test "a reversed loop's points keep the numbers that they have in the file" with scenarios {
  with_tool(() => {
    expect run_command("compare - block back", input: loops) == printed("""
      back: 0 (squared 0) from block, reversed, starting at its point 3

      block      back       gap
      1 (0,0)    3 (0,0)    0
      2 (10,0)   2 (10,0)   0
      3 (10,10)  1 (10,10)  0
      4 (0,10)   4 (0,10)   0
      1 (0,0)    3 (0,0)    0
      """)
    expect run_command("compare - block open", input: loops).stdout.lines()[0]
      == "open: 1 (squared 1) from block, starting at point 2 of block"
  })
}

test "the direction and the start can each be held fixed" with scenarios {
  with_tool(() => {
    expect run_command("compare - block back --same-direction", input: loops).stdout.lines()[0]
      == "back: 10 (squared 100) from block, starting at its point 3"
    expect run_command("compare - block back --same-start", input: loops).stdout.lines()[0]
      == "back: 14.143 (squared 200) from block"
  })
}

test "group and its departures keep to a fixed direction or start" with scenarios {
  with_tool(() => {
    trips = "a: 0,0 5,0 9,0\nb: 9,0 5,0 0,0"
    expect run_command("group - -w 1 --same-direction", input: trips).stdout.lines()[..6] == [
      "2 routes within 1: 0 groups, 2 outliers",
      "",
      "Outliers",
      "  a: 9 (squared 81) from b",
      "    departs at point 1, beside point 1 of b",
      "      widest gap 9, from 1 (0,0) to 1 (9,0)",
    ]

    rounds = "a: 0,0 9,0 9,9 0,0\nb: 9,0 9,9 0,0 9,0"
    expect run_command("group - -w 1 --same-start", input: rounds).stdout.lines()[..5] == [
      "2 routes within 1: 0 groups, 2 outliers",
      "",
      "Outliers",
      "  a: 9 (squared 81) from b",
      "    departs at point 1, beside point 1 of b",
    ]
  })
}

test "a huge gap doesn't hide that a trip was reversed" with scenarios {
  routes = """
    a: 0,0 10,0
    b: 10,0 4,1000000000000000000 0,0
    """
  with_tool(() => {
    expect run_command("compare - a b", input: routes) == printed("""
      b: 1000000000000000000.001 (squared 1000000000000000000000000000000000016) from a, reversed

      a         b                          gap
      1 (0,0)   3 (0,0)                    0
      1 (0,0)   2 (4,1000000000000000000)  1000000000000000000.001
      2 (10,0)  1 (10,0)                   0
      """)
  })
}

test "a van that left the depot and then strayed isn't said to start elsewhere" with scenarios {
  routes = """
    mon: 0,0 100,0 200,0 200,100 100,100 0,100 0,0
    tue: 0,0 -900,900 200,0 200,100 100,100 0,100 0,0
    """
  with_tool(() => {
    expect run_command("group - --within 10", input: routes) == printed("""
      2 routes within 10: 0 groups, 2 outliers

      Outliers
        mon: 1204.16 (squared 1450000) from tue
          departs at point 2, beside point 2 of tue
            widest gap 1345.363, from 2 (100,0) to 2 (-900,900)
        tue: 1204.16 (squared 1450000) from mon
          departs at point 2, beside point 2 of mon
            widest gap 1345.363, from 2 (-900,900) to 2 (100,0)
      """)
  })
}

test "nor is one that drove backward, from exactly the chosen distance away" with scenarios {
  routes = """
    mon: 0,0 100,0 200,0 200,100 100,100 0,100 0,0
    tue: 0,1 100,0 200,0 200,100 100,100 0,100 0,1
    wed: 6,8 0,100 100,100 200,100 200,0 -900,900 6,8
    """
  with_tool(() => {
    expect run_command("group - --within 10", input: routes) == printed("""
      3 routes within 10: 1 group, 1 outlier

      Group 1: 2 routes around mon
        tue: 1 (squared 1) from mon

      Outliers
        wed: 1204.16 (squared 1450000) from mon, reversed
          departs at point 6, beside point 2 of mon
            widest gap 1345.363, from 6 (-900,900) to 2 (100,0)
      """)
  })
}

test "a pairing begins with both first points, though another start has less total gap"
    with scenarios {
  routes = """
    mon: 0,0 4,0 100,0 100,100 -4,0 0,0
    tue: -4,0 0,0 4,0 100,0 100,110 -4,0
    """
  with_tool(() => {
    expect run_command("compare - mon tue --within 10", input: routes) == printed("""
      tue: 10 (squared 100) from mon
      The same trip within 10.

      mon          tue          gap
      1 (0,0)      1 (-4,0)     4
      1 (0,0)      2 (0,0)      0
      2 (4,0)      3 (4,0)      0
      3 (100,0)    4 (100,0)    0
      4 (100,100)  5 (100,110)  10
      5 (-4,0)     1 (-4,0)     0
      1 (0,0)      1 (-4,0)     4
      """)
  })
}

test "a start is still named if the first points need a longer leash" with scenarios {
  routes = """
    mon: 0,0 4,0 100,0 100,100 -4,0 0,0
    tue: -4,0 0,0 4,0 100,0 100,103 -4,0
    wed: -4,0 0,0 4,0 100,0 100,104 -4,0
    """
  with_tool(() => {
    expect run_command("group - --within 10", input: routes) == printed("""
      3 routes within 10: 1 group, 0 outliers

      Group 1: 3 routes around mon
        tue: 3 (squared 9) from mon, starting at its point 2
        wed: 4 (squared 16) from mon
      """)
  })
}

test "vans that wait at the depot aren't said to start partway through the wait" with scenarios {
  routes = """
    mon: 0,0 0,0 0,0 0,0 0,0 900,0 900,900 0,0
    tue: 0,0 0,0 900,0 900,900 0,0 0,0 0,0
    wed: 1,0 0,2 -2,0 0,-1 900,900 900,3 1,0
    """
  with_tool(() => {
    expect run_command("group - --within 30", input: routes) == printed("""
      3 routes within 30: 1 group, 0 outliers

      Group 1: 3 routes around mon
        tue: 0 (squared 0) from mon
        wed: 3 (squared 9) from mon, reversed
      """)
  })
}

test "without --within, loops from nearby points take the start with the least total gap"
    with scenarios {
  routes = """
    mon: 0,0 4,0 100,0 100,100 -4,0 0,0
    tue: -4,0 0,0 4,0 100,0 100,110 -4,0
    """
  with_tool(() => {
    result = run_command("compare - mon tue", input: routes)
    expect result == printed("""
      tue: 10 (squared 100) from mon, starting at its point 2

      mon          tue          gap
      1 (0,0)      2 (0,0)      0
      2 (4,0)      3 (4,0)      0
      3 (100,0)    4 (100,0)    0
      4 (100,100)  5 (100,110)  10
      5 (-4,0)     1 (-4,0)     0
      1 (0,0)      2 (0,0)      0
      """)
  })
}

test "a trip can start partway round a loop, and a shuttle at its far end" with scenarios {
  routes = """
    block: 0,0 100,0 100,100 0,100 0,0
    open: 100,100 100,0 0,0 0,100 97,100
    shuttle: 500,0 600,0 700,0 600,0 500,0
    far end: 700,1 600,1 500,1 600,1 700,1
    """
  with_tool(() => {
    result = run_command("group - --within 5", input: routes)
    expect result == printed("""
      4 routes within 5: 2 groups, 0 outliers

      Group 1: 2 routes around block
        open: 3 (squared 9) from block, reversed, starting at point 3 of block

      Group 2: 2 routes around shuttle
        far end: 1 (squared 1) from shuttle, starting at its point 3
      """)
  })
}
