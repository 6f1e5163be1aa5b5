// The command line and the exit codes. The command's other tests are in command/, by subject.
import server/scenarios { run_command, start_command }
import ./command/tool { refused, with_tool }

test "each mistake has its message and exit code" with scenarios {
  with_tool(() => {
    expect run_command("compare - a b", input: "a: 0,0\nb: 1,1 2\n")
      == refused(1, "line 2: point 2 isn't X,Y with whole numbers from -10^18 to 10^18")
    expect run_command("compare week mon sun") == refused(2, "no route is named \"sun\"")
    expect run_command("compare lost a b") == refused(2, "\"lost\": no such file or folder")
    expect run_command("compare week mon tue --within=-1").exit_code == 2
    expect run_command("group week").exit_code == 2
    expect run_command("--help").stdout.contains("usage")
  })
}

test "--close, --spike and --step are refused as --within is" with scenarios {
  option = each("--close", "--spike", "--step")
  (command, distance) = (each("group week", "compare week mon tue"), each("1.2345", "-1", "x", ""))
  with_tool(() => {
    like = run_command("{command} --within={distance}").stderr.replace("--within", option)
    result = run_command("{command} --within 5 {option}={distance}")
    expect (result.exit_code, result.stdout) == (2, "")
    expect result.stderr.lines()[0] == like.lines()[0] and result.stderr.contains(option)
    expect result.stderr.contains("at most three decimal places")
  })
}

test "a step under 1 is refused" with scenarios {
  with_tool(() => {
    expect run_command("group - --within 5 --step {each("0", "0.999")}", input: "a: 0,0 1,0")
      == refused(2, "--step: must be at least 1 (see --help)")
  })
}

test "a reader that goes away ends the tool with 141" with scenarios {
  with_tool(() => {
    process = start_command("compare week mon tue")
    process.close_output()
    expect process.wait_for_exit(1m) == 141
  })
}
