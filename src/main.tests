// These tests run the real main on a simulated machine.
import server/scenarios { CommandResult, check_all_or_nothing, read_file, run_command }

fn with_tool(scene: fn()) {
  scenarios.run(main, autostart: false, files: [("old", "0\n")], scene)
}

test "generate prints or saves the aircraft of its seed" with scenarios {
  expected = hmetis.format(aircraft.generate(20, 7)).utf8_lossy()
  with_tool(() => {
    expect run_command("generate -n 20 --seed 7") == CommandResult { stdout: expected }
    expect run_command("generate -n 20 --seed 7 -o parts") == CommandResult {}
    expect read_file("parts") == expected
    expect run_command("generate -n 1").exit_code == 2
    expect run_command("generate -n 20 -o missing/parts").exit_code == 3
  })
}

test "whatever fails, an output file is the old one or the new one" with scenarios {
  with_tool(() => check_all_or_nothing("generate -n 5 -o old"))
}
