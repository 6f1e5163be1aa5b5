// Moving stray fixes with --spike.
import server/scenarios { run_command }
import ./tool { printed, too_long, with_tool }

test "--spike puts lone stray points back, and lists them" with scenarios {
  routes = """
    mon: 0,0 100,0 200,0 300,0 400,0
    tue: 0,2 101,1 200,900 300,-2 400,0
    wed: 0,1 -700,40 200,1 300,0 400,3
    thu: 0,0 100,0 200,600 210,600 300,0 400,0
    """
  with_tool(() => {
    result = run_command("group - --within 20 --spike 250", input: routes)
    expect result == printed("""
      4 routes within 20: 1 group, 1 outlier

      Group 1: 3 routes around mon
        tue: 2 (squared 4) from mon
        wed: 3 (squared 9) from mon

      Outliers
        thu: 600.084 (squared 360100) from mon
          departs at points 3 to 4, beside point 3 of mon
            widest gap 600.084, from 4 (210,600) to 3 (200,0)

      Spikes
        tue: point 3 moved from (200,900) to (201,0)
        wed: point 2 moved from (-700,40) to (100,1)
      """)
  })
}

test "compare lists only its own routes' spikes, by their numbers in the file" with scenarios {
  routes = """
    plan: 0,0 -3,3 -5,5
    other: 0,0 90,90 1,0
    van: -5,5 70,70 0,0
    """
  with_tool(() => {
    result = run_command("compare - plan van --within 5 --spike 10", input: routes)
    expect result == printed("""
      van: 1 (squared 1) from plan, reversed
      The same trip within 5.

      plan      van       gap
      1 (0,0)   3 (0,0)   0
      2 (-3,3)  2 (-2,3)  1
      3 (-5,5)  1 (-5,5)  0

      Spikes
        van: point 2 moved from (70,70) to (-2,3)
      """)
  })
}

test "neighbors at exactly the --spike distance from each other are within it" with scenarios {
  routes = """
    edge: 0,0 0,50 6,8 12,16 6,8
    over: 0,0 0,50 10,1 12,16 6,8
    """
  with_tool(() => {
    result = run_command("compare - edge over --spike 10", input: routes)
    expect result == printed("""
      over: 36.056 (squared 1300) from edge

      edge       over       gap
      1 (0,0)    1 (0,0)    0
      2 (3,4)    1 (0,0)    5
      3 (6,8)    1 (0,0)    10
      4 (12,16)  2 (0,50)   36.056
      4 (12,16)  3 (10,1)   15.133
      4 (12,16)  4 (12,16)  0
      5 (6,8)    5 (6,8)    0

      Spikes
        edge: point 2 moved from (0,50) to (3,4)
      """)
  })
}

test "spikes in a row are all moved, and listed once for a route that's compared with itself"
    with scenarios {
  routes = """
    zig: 0,0 100,0 0,2 100,4 0,6
    """
  with_tool(() => {
    result = run_command("compare - zig zig --spike 5", input: routes)
    expect result == printed("""
      zig: 0 (squared 0) from zig

      zig        zig        gap
      1 (0,0)    1 (0,0)    0
      2 (0,1)    2 (0,1)    0
      3 (100,2)  3 (100,2)  0
      4 (0,4)    4 (0,4)    0
      5 (0,6)    5 (0,6)    0

      Spikes
        zig: point 2 moved from (100,0) to (0,1)
        zig: point 3 moved from (0,2) to (100,2)
        zig: point 4 moved from (100,4) to (0,4)
      """)
  })
}

test "a trip's ends aren't moved, and with no spikes there's no list" with scenarios {
  routes = """
    a: 0,0 10,0 20,0
    b: 900,900 10,0 20,0
    c: 0,0 10,0 900,900
    d: 0,1 10,1 20,1
    """
  with_tool(() => {
    result = run_command("group - --within 5 --spike 30", input: routes)
    expect result == printed("""
      4 routes within 5: 1 group, 2 outliers

      Group 1: 2 routes around a
        d: 1 (squared 1) from a

      Outliers
        b: 1258.73 (squared 1584400) from a, reversed
          departs at point 1, beside point 1 of a
            widest gap 1272.793, from 1 (900,900) to 1 (0,0)
        c: 1258.73 (squared 1584400) from a
          departs at point 3, beside point 3 of a
            widest gap 1258.73, from 3 (900,900) to 3 (20,0)
      """)
  })
}

test "--spike is exact across the whole plane, and compare lists in the file's order"
    with scenarios {
  routes = """
    a: 1000000000000000000,-1000000000000000000 -1000000000000000000,1000000000000000000 999999999999999999,-1000000000000000000
    b: 1000000000000000000,-1000000000000000000 0,0 1000000000000000000,-999999999999999999
    """
  with_tool(() => {
    result = run_command("compare - b a --spike 1", input: routes)
    expect result == printed("""
      a: 1 (squared 1) from b, reversed

      b                                             a                                             gap
      1 (1000000000000000000,-1000000000000000000)  3 (999999999999999999,-1000000000000000000)   1
      2 (1000000000000000000,-999999999999999999)   2 (1000000000000000000,-1000000000000000000)  1
      3 (1000000000000000000,-999999999999999999)   1 (1000000000000000000,-1000000000000000000)  1

      Spikes
        a: point 2 moved from (-1000000000000000000,1000000000000000000) to (1000000000000000000,-1000000000000000000)
        b: point 2 moved from (0,0) to (1000000000000000000,-999999999999999999)
      """)
  })
}

test "a spike is moved though the loop starts at it, and is listed once" with scenarios {
  routes = """
    plan: 0,0 10,0 20,0 20,10 0,10 0,0
    van: 10,-900 20,0 20,10 0,10 0,0 10,-900
    """
  with_tool(() => {
    expect run_command("group - --within 1 --spike 50", input: routes) == printed("""
      2 routes within 1: 1 group, 0 outliers

      Group 1: 2 routes around plan
        van: 0 (squared 0) from plan, starting at its point 5

      Spikes
        van: point 1 moved from (10,-900) to (10,0)
      """)
  })
}

test "--spike leaves a there-and-back plan as it's drawn" with scenarios {
  routes = """
    plan: 0,0 300,0 0,0
    van: 0,0 100,0 200,0 300,0 200,0 100,0 0,0
    """
  with_tool(() => {
    result = run_command("group - --within 20 --step 100 --spike 250 --same-start", input: routes)
    expect result == printed("""
      2 routes within 20: 1 group, 0 outliers

      Group 1: 2 routes around plan
        van: 0 (squared 0) from plan
      """)
  })
}

test "a loop of two points that --close made has no spikes, but a loop of three can"
    with scenarios {
  routes = """
    plan: 0,0 300,0
    van: 0,1 300,0 0,1
    mon: 1050,0 1000,0 1100,0 1050,0
    tue: 1050,900 1000,0 1100,0 1050,900
    """
  with_tool(() => {
    expect run_command("group - --within 5 --close 300 --spike 250", input: routes) == printed("""
      4 routes within 5: 2 groups, 0 outliers

      Group 1: 2 routes around plan
        van: 1 (squared 1) from plan

      Group 2: 2 routes around mon
        tue: 0 (squared 0) from mon

      Spikes
        tue: point 1 moved from (1050,900) to (1050,0)
      """)
  })
}

test "a route that --close closes can have its last recorded point moved" with scenarios {
  with_tool(() => {
    result = run_command("compare - a a --close 15 --spike 10", input: "a: 0,0 0,5 -8,0 12,0")
    expect result == printed("""
      a: 0 (squared 0) from a

      a         a         gap
      1 (0,0)   1 (0,0)   0
      2 (0,5)   2 (0,5)   0
      3 (-8,0)  3 (-8,0)  0
      4 (-4,0)  4 (-4,0)  0
      1 (0,0)   1 (0,0)   0

      Spikes
        a: point 4 moved from (12,0) to (-4,0)
      """)
  })
}

test "--spike acts after --close and before --step, whose limit is on the corrected route"
    with scenarios {
  routes = """
    plan: 0,0 100,0 100,100 0,100 0,0
    van: 0,2 100,0 1000000000000000000,-1000000000000000000 100,99 0,100 0,10
    """
  with_tool(() => {
    result =
      run_command("compare - plan van --within 20 --step 50 --spike 150 --close 20", input: routes)
    expect result == printed("""
      van: 17.03 (squared 290) from plan
      The same trip within 20.

      plan            van             gap
      1 (0,0)         1 (0,2)         2
      1+1/2 (50,0)    1+1/3 (33,1)    17.03
      1+1/2 (50,0)    1+2/3 (67,1)    17.03
      2 (100,0)       2 (100,0)       0
      2+1/2 (100,50)  3 (100,50)      0
      3 (100,100)     4 (100,99)      1
      3+1/2 (50,100)  4+1/3 (67,99)   17.03
      3+1/2 (50,100)  4+2/3 (33,100)  17
      4 (0,100)       5 (0,100)       0
      4+1/2 (0,50)    5+1/2 (0,55)    5
      1 (0,0)         6 (0,10)        10
      1 (0,0)         1 (0,2)         2

      Spikes
        van: point 3 moved from (1000000000000000000,-1000000000000000000) to (100,50)
      """)
  })
}

test "a corrected route that's still over the limit is refused, with no list" with scenarios {
  with_tool(() => {
    expect run_command("group - -w 5 --spike 5 --step 1", input: "a: 0,0 0,90 1,0 30000,0")
      == too_long("a")
  })
}

test "a good point between two stray ones is moved too" with scenarios {
  routes = "van: 0,0 100,900 200,0 300,900 400,0\n"
  with_tool(() => {
    result = run_command("group - --within 5 --pairs --spike 250", input: routes)
    expect result == printed("""
      1 route within 5: 0 groups, 1 outlier

      Outliers
        van: there's no other route

      Spikes
        van: point 2 moved from (100,900) to (100,0)
        van: point 3 moved from (200,0) to (200,900)
        van: point 4 moved from (300,900) to (300,0)
      """)
  })
}
