// These tests run the real main on a simulated machine.
import server/scenarios { CommandResult, check_all_or_nothing, read_file, run_command }

// Parts 1, 2 and 3 are wired tightly, and so are 4 and 5. One light net joins the two groups.
const five_parts = "4 5 11\n9 1 2 3\n9 4 5\n2 3 4\n5 1 3\n2\n2\n2\n2\n2\n"

fn with_tool(scene: fn()) {
  scenarios.run(main, autostart: false, files: [("old", "0\n"), ("in", five_parts)], scene)
}

test "generate prints or saves the aircraft of its seed" with scenarios {
  expected = hmetis.format(aircraft.generate(20, 7)).utf8_lossy()
  with_tool(() => {
    expect run_command("generate -n 20 --seed 7") == CommandResult { stdout: expected }
    expect run_command("generate -n 20 --seed 7 -o parts") == CommandResult {}
    expect read_file("parts") == expected
    expect run_command("generate -n 1").exit_code == 2
    expect run_command("generate -n 20 -o missing/parts").exit_code == 3
  })
}

test "whatever fails, an output file is the old one or the new one" with scenarios {
  with_tool(
    () => check_all_or_nothing(each("generate -n 5 -o old", "partition in -k 2 -c 6 -o old"))
  )
}

test "partition writes the plan, and reports its loads and cost" with scenarios {
  plan_text = "0\n0\n0\n1\n1\n"
  report = "parts 5, nets 4, pins 9\nbay 0 holds 6 of 6\nbay 1 holds 4 of 5\nwiring cost 2\n"
  with_tool(() => {
    expect run_command("partition -k 2 -c 6 -c 5", input: five_parts)
      == CommandResult { stdout: plan_text, stderr: report }
    expect run_command("partition in -k 2 -c 6 -c 5 -t 1 -o old")
      == CommandResult { stderr: report }
    expect read_file("old") == plan_text
    expect run_command("partition in -k 2 -c 7").stderr.count(" of 7\n") == 2
    expect run_command("partition in -k 2 --slack 20").stderr.count(" of 6\n") == 2
  })
}

fn refused(exit_code: u8, message: Str) -> CommandResult {
  CommandResult { exit_code, stderr: "bays: {message}\n" }
}

test "if there's no plan, it says so and writes nothing" with scenarios {
  with_tool(() => {
    expect run_command("partition in -k 2 -o old")
      == refused(1, "found no plan: {partitioner.NoPlan.not_found.message}")
    expect read_file("old") == "0\n"
    expect run_command("partition in -k 2 -c 4")
      == refused(1, "found no plan: the parts weigh more than all of the bays can hold")
  })
}

test "bad input and bad options are refused" with scenarios {
  with_tool(() => {
    expect run_command("partition x -k 2") == refused(2, "\"x\": no such file or folder")
    expect run_command("partition -k 2", input: "1 2\n1 3\n")
      == refused(2, "line 2: parts are numbered from 1 to the number in the header")
    expect run_command("partition in -k 1 -o ./in") == refused(2, "--out is the input file")
    expect read_file("in") == five_parts
    for options in ["", "-k 0", "-k 65536", "-k 3 -c 9 -c 9", "-k 2 -c 9 --slack 1", "-k 1 -t 0"] {
      expect run_command("partition in {options}") is CommandResult { exit_code: 2, stdout: "", .. }
    }
  })
}
