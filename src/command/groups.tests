// Groups, and what each outlier is shown against.
import server/scenarios { run_command }
import ./tool { loops, printed, week, with_tool }

test "group lists each representative's routes" with scenarios {
  with_tool(() => {
    expect run_command("group - --within 2", input: "{week}\n{loops}") == printed("""
      5 routes within 2: 2 groups, 0 outliers

      Group 1: 2 routes around mon
        tue: 1.415 (squared 2) from mon

      Group 2: 3 routes around block
        back: 0 (squared 0) from block, reversed, starting at its point 3
        open: 1 (squared 1) from block, starting at point 2 of block
      """)
    expect run_command("group - -w 2", input: "")
      == printed("0 routes within 2: 0 groups, 0 outliers")
  })
}

test "group prints the pairings if it's asked to" with scenarios {
  with_tool(() => {
    expect run_command("group - -w 1 --pairs", input: "a: 0,0 9,0\nb: 9,1 0,0") == printed("""
      2 routes within 1: 1 group, 0 outliers

      Group 1: 2 routes around a
        b: 1 (squared 1) from a, reversed
          a        b        gap
          1 (0,0)  2 (0,0)  0
          2 (9,0)  1 (9,1)  1
      """)
  })
}

test "an outlier's detours are shown against the closest repeated trip" with scenarios {
  outliers = """
    wed: 30,9 30,0 20,0 20,15 20,40 10,20 10,0 0,0
    far: 0,500 30,500
    """
  with_tool(() => {
    expect run_command("group - -w 2", input: "{outliers}\n{week}") == printed("""
      4 routes within 2: 1 group, 2 outliers

      Group 1: 2 routes around mon
        tue: 1.415 (squared 2) from mon

      Outliers
        wed: 40 (squared 1600) from mon, reversed
          departs at points 4 to 6, beside points 2 to 3 of mon
            widest gap 40, from 5 (20,40) to 3 (20,0)
          departs at point 1, beside point 4 of mon
            widest gap 9, from 1 (30,9) to 4 (30,0)
        far: 500.1 (squared 250100) from mon
          departs at every point, beside every point of mon
            widest gap 500.1, from 1 (0,500) to 2 (10,0)
      """)
  })
}

test "if no trip is repeated, each route is shown against the closest other one" with scenarios {
  with_tool(() => {
    expect run_command("group - -w 0", input: "a: 0,0 9,0\nb: 0,0 9,3") == printed("""
      2 routes within 0: 0 groups, 2 outliers

      Outliers
        a: 3 (squared 9) from b
          departs at point 2, beside point 2 of b
            widest gap 3, from 2 (9,0) to 2 (9,3)
        b: 3 (squared 9) from a
          departs at point 2, beside point 2 of a
            widest gap 3, from 2 (9,3) to 2 (9,0)
      """)
    expect run_command("group - -w 0", input: "a: 0,0")
      == printed("1 route within 0: 0 groups, 1 outlier\n\nOutliers\n  a: there's no other route")
  })
}

test "a plan that loses its drive to a nearer representative is an outlier" with scenarios {
  routes = """
    plan: 0,0 100,0
    mon: 0,8 100,8
    tue: 0,12 100,13
    """
  with_tool(() => {
    result = run_command("group - --within 10", input: routes)
    expect result == printed("""
      3 routes within 10: 1 group, 1 outlier

      Group 1: 2 routes around tue
        mon: 5 (squared 25) from tue

      Outliers
        plan: 13 (squared 169) from tue
          departs at every point, beside every point of tue
            widest gap 13, from 2 (100,0) to 2 (100,13)
      """)
  })
}
