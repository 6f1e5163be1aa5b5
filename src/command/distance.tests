// The distance and the pairing that `compare` prints, and how exact a distance is.
import server/scenarios { run_command }
import ./tool { printed, week, with_tool }

test "compare prints the distance and the pairing" with scenarios {
  expected = printed("""
    tue: 1.415 (squared 2) from mon

    mon       tue        gap
    1 (0,0)   1 (0,1)    1
    2 (10,0)  2 (9,1)    1.415
    2 (10,0)  3 (11,1)   1.415
    3 (20,0)  4 (20,-1)  1
    4 (30,0)  5 (30,0)   0
    """)
  with_tool(() => {
    expect run_command("compare week mon tue") == expected
    expect run_command("compare - mon tue", input: week) == expected
  })
}

test "compare says whether the distance is within the chosen one" with scenarios {
  with_tool(() => {
    expect run_command("compare week mon tue --within 1.415").stdout.lines()[1]
      == "The same trip within 1.415."
    expect run_command("compare week mon tue -w 1.414").stdout.lines()[1]
      == "Not the same trip within 1.414."
  })
}

test "routes at opposite corners of the plane are measured exactly" with scenarios {
  far = "1000000000000000000"
  with_tool(() => {
    result = run_command("compare - a b", input: "a: -{far},-{far}\nb: {far},{far}")
    expect result.stdout.lines()[0]
      == "b: 2828427124746190097.604 (squared 8{"0".repeat(36)}) from a"
  })
}

test "a gap that a float would round to the distance is still over it" with scenarios {
  routes = "a: 0,0\nexact: 1000000000000000000,0\nover: -1000000000000000000,1"
  with_tool(() => {
    expect run_command("group - -w 1000000000000000000", input: routes).stdout.lines()[0]
      == "3 routes within 1000000000000000000: 1 group, 1 outlier"
  })
}
