// Filling in legs with --step, and its limit on added points.
import server/scenarios { run_command }
import ./tool { printed, refused, too_long, with_tool }

test "--step measures a plan of corners along its legs" with scenarios {
  routes = """
    plan: 0,0 1000,0
    van: 0,3 480,-4 1000,2
    """
  with_tool(() => {
    result = run_command("compare - plan van --within 50 --step 300", input: routes)
    expect result == printed("""
      van: 20.397 (squared 416) from plan
      The same trip within 50.

      plan           van             gap
      1 (0,0)        1 (0,3)         3
      1+1/4 (250,0)  1+1/2 (240,0)   10
      1+2/4 (500,0)  2 (480,-4)      20.397
      1+3/4 (750,0)  2+1/2 (740,-1)  10.05
      2 (1000,0)     3 (1000,2)      2
      """)
  })
}

test "--step leaves only a real detour as an outlier, and names its points" with scenarios {
  routes = """
    plan: 0,0 1000,0 1000,600
    mon: 2,1 290,-3 710,4 1001,2 998,601
    tue: 1000,598 1003,0 0,-2
    wed: 0,0 400,0 400,300 700,300 700,0 1000,0 1000,600
    """
  with_tool(() => {
    result = run_command("group - --within 60 --step 100", input: routes)
    expect result == printed("""
      4 routes within 60: 1 group, 1 outlier

      Group 1: 3 routes around plan
        mon: 42.012 (squared 1765) from plan
        tue: 47.011 (squared 2210) from plan, reversed

      Outliers
        wed: 300 (squared 90000) from plan
          departs at points 2+1/3 to 4+2/3, beside points 1+4/10 to 1+7/10 of plan
            widest gap 300, from 3 (400,300) to 1+4/10 (400,0)
      """)
  })
}

test "added points are the same driven backward, and keep their names" with scenarios {
  routes = """
    out: 0,0 -5,3 -5,6 -5,6 1,6
    back: 1,6 -5,6 -5,6 -5,3 0,0
    """
  with_tool(() => {
    result = run_command("compare - out back --step 3", input: routes)
    expect result == printed("""
      back: 0 (squared 0) from out, reversed

      out           back          gap
      1 (0,0)       5 (0,0)       0
      1+1/2 (-2,2)  4+1/2 (-2,2)  0
      2 (-5,3)      4 (-5,3)      0
      3 (-5,6)      3 (-5,6)      0
      4 (-5,6)      2 (-5,6)      0
      4+1/2 (-2,6)  1+1/2 (-2,6)  0
      5 (1,6)       1 (1,6)       0
      """)
  })
}

test "--close acts first, and a loop may start on the leg that it adds" with scenarios {
  routes = """
    mon: 100,1 200,0 200,100 0,100 0,0 100,1
    plan: 200,0 200,100 0,100 0,0
    """
  with_tool(() => {
    result = run_command("group - --within 20 --pairs --step 101 --close 200", input: routes)
    expect result == printed("""
      2 routes within 20: 1 group, 0 outliers

      Group 1: 2 routes around mon
        plan: 1 (squared 1) from mon, starting at its point 4+1/2
          mon              plan             gap
          1 (100,1)        4+1/2 (100,0)    1
          2 (200,0)        1 (200,0)        0
          3 (200,100)      2 (200,100)      0
          3+1/2 (100,100)  2+1/2 (100,100)  0
          4 (0,100)        3 (0,100)        0
          5 (0,0)          4 (0,0)          0
          1 (100,1)        4+1/2 (100,0)    1
      """)
  })
}

test "--step is exact across the whole plane" with scenarios {
  routes = """
    wide: -1000000000000000000,0 1000000000000000000,0
    half: -1000000000000000000,1 1,1 1000000000000000000,1
    """
  with_tool(() => {
    result = run_command("compare - wide half --step 999999999999999999.999", input: routes)
    expect result == printed("""
      half: 333333333333333332.001 (squared 111111111111111110222222222222222225) from wide

      wide                           half                           gap
      1 (-1000000000000000000,0)     1 (-1000000000000000000,1)     1
      1+1/3 (-333333333333333333,0)  1+1/2 (-499999999999999999,1)  166666666666666666.001
      1+2/3 (333333333333333333,0)   2 (1,1)                        333333333333333332.001
      2 (1000000000000000000,0)      3 (1000000000000000000,1)      1
      """)
  })
}

// Rounding leaves a gap of over 1 here, which filling again would cut.
test "a route that's compared with itself is filled once" with scenarios {
  with_tool(() => {
    expect run_command("compare - a a --step 1", input: "a: 0,0 1,1") == printed("""
      a: 0 (squared 0) from a

      a            a            gap
      1 (0,0)      1 (0,0)      0
      1+1/2 (1,1)  1+1/2 (1,1)  0
      2 (1,1)      2 (1,1)      0
      """)
  })
}

test "compare holds only its two routes to the limit, and keeps a point that rounds onto another"
    with scenarios {
  routes = """
    glitch: -1000000000000000000,-1000000000000000000 1000000000000000000,1000000000000000000
    a: 0,0 1,1
    b: 0,0 0,1
    """
  with_tool(() => {
    result = run_command("compare - a b --step 1", input: routes)
    expect result == printed("""
      b: 1 (squared 1) from a

      a            b        gap
      1 (0,0)      1 (0,0)  0
      1+1/2 (1,1)  2 (0,1)  1
      2 (1,1)      2 (0,1)  1
      """)
  })
}

test "the first route in the file that would gain over 20,000 points is named" with scenarios {
  routes = """
    edge: 0,0 20001,0
    glitch: 0,0 10001,0 10001,10002
    worse: 0,0 1000000000000000000,1000000000000000000
    """
  command = each("group - --within 5", "compare - glitch worse", "compare - worse glitch")
  with_tool(() => {
    expect run_command("{command} --step 1", input: routes) == too_long("glitch")
  })
}

test "the limit counts the leg that --close adds, and legs of any length" with scenarios {
  far = "1000000000000000000"
  with_tool(() => {
    there = "a: 0,0 10001,0"
    expect run_command("group - -w 5 --step 1 --close 20000", input: there).exit_code == 0
    expect run_command("group - -w 5 --step 1 --close 20000", input: "{there} 10001,1")
      == too_long("a")
    expect run_command("group - -w 5 --step 1", input: "a:{" {far},{far} -{far},-{far}".repeat(9)}")
      == too_long("a")
  })
}

test "a mistake in the file, or an unknown name, is reported ahead of the limit" with scenarios {
  glitch = "a: 0,0 99999,0\n"
  with_tool(() => {
    expect run_command("{each("group - -w 5", "compare - a a")} --step 1", input: "{glitch}b:")
      == refused(1, "line 2: the route has no points")
    expect run_command("compare - {each("a b", "b a", "b c")} --step 1", input: glitch)
      == refused(2, "no route is named \"b\"")
    expect run_command("compare - mon Mon --step 1", input: "mon: 0,0 99999,0\n")
      == refused(2, "no route is named \"Mon\"")
  })
}
