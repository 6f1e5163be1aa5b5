// Closing loops with --close.
import server/scenarios { run_command }
import ./tool { printed, with_tool }

test "laps that nearly close are one trip, if --close reaches their ends" with scenarios {
  laps = """
    mon: 0,0 100,0 100,100 0,100 0,1
    tue: 100,100 0,100 0,0 100,0 100,99
    wed: 100,0 100,100 0,100 0,0 100,0
    """
  with_tool(() => {
    expect run_command("group - --within 5 --close 1", input: laps) == printed("""
      3 routes within 5: 1 group, 0 outliers

      Group 1: 3 routes around mon
        tue: 1 (squared 1) from mon, starting at its point 3
        wed: 1 (squared 1) from mon, starting at its point 4
      """)
    for options in ["", " --within 5", " --close 0.999"] {
      expect run_command("compare - mon tue{options}", input: laps).stdout.lines()[0]
        == "tue: 140.717 (squared 19801) from mon, reversed"
    }
  })
}

test "--close closes a route at exactly its distance, under --same-start too" with scenarios {
  routes = "a: 0,0 100,0 100,100 3,4\nb: 0,0 100,0 100,100 1,5"
  with_tool(() => {
    expect run_command("compare - a b --same-start --close 5", input: routes) == printed("""
      b: 5.1 (squared 26) from a

      a            b            gap
      1 (0,0)      1 (0,0)      0
      2 (100,0)    2 (100,0)    0
      3 (100,100)  3 (100,100)  0
      4 (3,4)      4 (1,5)      2.237
      1 (0,0)      4 (1,5)      5.1
      """)
  })
}
