// These tests run the real main on a simulated machine.
import random { Rng }
import system { FakeDisk }
import server/scenarios { CommandResult, check_all_or_nothing, read_file, run_command, write_file }

// Parts 1, 2 and 3 are wired tightly, and so are 4 and 5. One light net joins the two groups.
const five_parts = "4 5 11\n9 1 2 3\n9 4 5\n2 3 4\n5 1 3\n2\n2\n2\n2\n2\n"

fn with_tool(scene: fn()) {
  scenarios.run(main, autostart: false, files: [("old", "0\n"), ("in", five_parts)], scene)
}

test "generate prints or saves the aircraft of its seed" with scenarios {
  expected = hmetis.format(aircraft.generate(20, 7)).utf8_lossy()
  with_tool(() => {
    expect run_command("generate -n 20 --seed 7") == CommandResult { stdout: expected }
    expect run_command("generate -n 20 --seed 7 -o parts") == CommandResult {}
    expect read_file("parts") == expected
    expect run_command("generate -n 5 --seed 7").stdout
      == "4 5 11\n1 1 5\n1 3 5\n1 2 3\n1 2 3\n18\n3\n4\n15\n18\n"
    expect run_command("generate -n 1").exit_code == 2
    expect run_command("generate -n 20 -o missing/parts").exit_code == 3
  })
}

test "whatever fails, an output file is the old one or the new one" with scenarios {
  with_tool(
    () => check_all_or_nothing(each("generate -n 5 -o old", "partition in -k 2 -c 6 -o old"))
  )
}

test "partition writes the plan, and reports its loads and cost" with scenarios {
  plan_text = "0\n0\n0\n1\n1\n"
  report = "parts 5, nets 4, pins 9\nbay 0 holds 6 of 6\nbay 1 holds 4 of 5\nwiring cost 2\n"
  with_tool(() => {
    expect run_command("partition -k 2 -c 6 -c 5", input: five_parts)
      == CommandResult { stdout: plan_text, stderr: report }
    expect run_command("partition in -k 2 -c 6 -c 5 -t 1 -o old")
      == CommandResult { stderr: report }
    expect read_file("old") == plan_text
    expect run_command("partition in -k 2 -c 7").stderr.count(" of 7\n") == 2
    expect run_command("partition in -k 2 --slack 20").stderr.count(" of 6\n") == 2
  })
}

fn refused(exit_code: u8, message: Str) -> CommandResult {
  CommandResult { exit_code, stderr: "bays: {message}\n" }
}

test "if there's no plan, it says so and writes nothing" with scenarios {
  with_tool(() => {
    expect run_command("partition in -k 2 -o old")
      == refused(1, "found no plan: {NoPlan.not_found.message()}")
    expect read_file("old") == "0\n"
    expect run_command("partition in -k 2 -c 1")
      == refused(1, "found no plan: a part is heavier than the largest capacity")
    expect run_command("partition in -k 2 -c 4")
      == refused(1, "found no plan: the parts weigh more than all of the bays can hold")
  })
}

test "bad input and bad options are refused" with scenarios {
  with_tool(() => {
    expect run_command("partition x -k 2") == refused(2, "\"x\": no such file or folder")
    expect run_command("partition -k 2", input: "1 2\n1 3\n")
      == refused(2, "line 2: parts are numbered from 1 to the number in the header")
    expect run_command("partition -k 2", input: "% a comment\n2 3\n1 2\n\n2 4\n")
      == refused(2, "line 5: parts are numbered from 1 to the number in the header")
    expect run_command("partition in -k 1 -o ./in") == refused(2, "--out is the input file")
    expect read_file("in") == five_parts
    for options in ["", "-k 0", "-k 65536", "-k 3 -c 9 -c 9", "-k 2 -c 9 --slack 1", "-k 1 -t 0"] {
      expect run_command("partition in {options}") is CommandResult { exit_code: 2, stdout: "", .. }
    }
  })
}

test "a fixed part stays in its bay, and draws its group there" with scenarios {
  with_tool(() => {
    write_file("fixed", "1 % the radar\n\n-1\n-1\n-1\n-1\n")
    result = run_command("partition -k 2 -c 6 --fixed fixed", input: five_parts)
    expect result.stdout == "1\n1\n1\n0\n0\n" and result.stderr.ends_with("\nwiring cost 2\n")
    write_file("fixed", "0\n-1\n-1\n-1\n-1\n")
    expect run_command("partition in -k 2 -c 6 --fixed fixed").stdout == "0\n0\n0\n1\n1\n"
    write_file("fixed", "2\n2\n2\n1\n1\n")
    expect run_command("partition in -k 4 -c 3 --fixed fixed")
      == refused(1, "found no plan: the parts fixed in bay 1 weigh 4, over its capacity of 3")
  })
}

test "a bad file of bays is refused by name, and a good one isn't overwritten" with scenarios {
  option = each("--fixed", "--from")
  command = "partition in -k 2 -c 6 {option} bays"
  with_tool(() => {
    expect run_command(command) == refused(2, "\"bays\": no such file or folder")
    write_file("bays", "0\n")
    expect run_command(command) == refused(2, "\"bays\": there are fewer lines than parts")
    write_file("bays", "0\n".repeat(6))
    expect run_command(command) == refused(2, "\"bays\": line 6: there are more lines than parts")
    write_file("bays", "0\n\n2\n0\n0\n0\n")
    expect run_command(command)
      == refused(2, "\"bays\": line 3: bays are numbered from 0 to one less than --bays")
    write_file("bays", "-1\n".repeat(5))
    expect run_command("{command} -o ./bays") == refused(2, "--out is the {option} file")
    expect read_file("bays") == "-1\n".repeat(5)
  })
}

const not_in_order = "bays: not put in order"

// Expects a plan with these bays, given with spaces for newlines, and returns its report. Only the
// line that says that they aren't in order may come before that.
fn checked_report(result: CommandResult, bays: Str, says_not_in_order: Bool = false) -> Text {
  expect result.exit_code == 0 and result.stdout.lines().join(" ") == bays
  (first, rest) = result.stderr.cut('\n')
  expect first.starts_with(not_in_order) == says_not_in_order
  report: Str = if says_not_in_order { rest else "" } else { result.stderr }
  expect report.starts_with("parts ")
  report
}

// Revises a plan for two bays. The files are given with spaces for newlines.
fn revision(input: Str, options: Str, earlier: Str, fixed: Str = "") -> CommandResult {
  write_file("old", earlier.replace(" ", "\n"))
  write_file("fixed", fixed.replace(" ", "\n"))
  more = if fixed.is_empty() { "" } else { " --fixed fixed" }
  run_command("partition -k 2 --from old {options}{more}", input: input)
}

fn expect_revised(result: CommandResult, bays: Str, cost: Int, moved: Int) {
  expect checked_report(result, bays).ends_with("\nwiring cost {cost}\nparts moved {moved}\n")
}

test "an earlier plan is costed, and kept unless a cheaper one is found" with scenarios {
  with_tool(() => {
    expect_revised(revision(five_parts, "-c 6 --max-moves 0", "0 1 0 1 0"), "0 1 0 1 0", 20, 0)
    expect_revised(revision(five_parts, "-c 6", "1 1 1 0 0"), "1 1 1 0 0", 2, 0)
    expect_revised(revision("0 0", "-c 6", ""), "", 0, 0)
    expect revision(five_parts, "-c 6 --max-moves -1", "1 1 1 0 0").exit_code == 2
    expect run_command("partition in -k 2 -c 6 --max-moves 0").exit_code == 2
    expect revision(five_parts, "-c 6 -o old", "0 0 0 1 1")
      == refused(2, "--out is the --from file")
  })
}

test "a scarce move goes to the largest saving" with scenarios {
  input = "4 6 11\n20 1 2\n20 4 5\n3 3 4\n7 6 1\n5\n1\n1\n5\n1\n1\n"
  with_tool(() => {
    expect_revised(revision(input, "-c 8 --max-moves 1", "0 0 0 1 1 1"), "0 0 0 1 1 0", 3, 1)
  })
}

test "a forced move counts, and placing a new part doesn't" with scenarios {
  input = "5 6 11\n9 1 2 3\n9 4 5\n2 3 4\n5 1 3\n4 6 1\n2\n2\n2\n2\n2\n2\n"
  (earlier, fixed) = ("0 0 0 1 1 -1", "-1 -1 1 -1 -1 -1")
  with_tool(() => {
    expect_revised(revision(input, "-c 8 --max-moves 1", earlier, fixed), "0 0 1 1 1 0", 14, 1)
    expect revision(input, "-c 8 --max-moves 0", earlier, fixed)
      == refused(1, "found no plan: fixed parts force 1 moves, and the limit is 0")
    expect revision(five_parts, "-c 6 --max-moves 1", "0 0 0 -1 1", "1 1 -1 0 1")
      == refused(1, "found no plan: fixed parts force 2 moves, and the limit is 1")
    expect revision(five_parts, "-c 6 -c 4 --max-moves 2", "0 0 0 1 1", "1 1 1 -1 -1")
      == refused(1, "found no plan: the parts fixed in bay 1 weigh 6, over its capacity of 4")
  })
}

test "fitting comes first, and an overfull bay is named if it can't be relieved" with scenarios {
  input = "4 6 11\n5 1 2\n1 3 6\n1 4 6\n1 5 6\n7\n3\n1\n1\n1\n7\n"
  reason = NoPlan.not_found.message()
  with_tool(() => {
    expect_revised(revision(input, "-c 10 --max-moves 1", "0 0 0 0 0 1"), "0 1 0 0 0 1", 8, 1)
    expect revision(input, "-c 10 --max-moves 0", "0 0 0 0 0 1")
      == refused(1, "found no plan: {reason}\nin the earlier plan, bay 0 holds 13 of 10")
  })
}

test "light parts make way for a heavy one that has to move" with scenarios {
  wires = List.filled_by(13, at => "{at + 1} {at + 2}\n").join("")
  input = "13 14 10\n{wires}5\n5\n" + "1\n".repeat(12)
  with_tool(() => {
    write_file("old", "2\n2\n" + "0\n".repeat(6) + "1\n".repeat(6))
    command = "partition -k 3 -c 8 --from old --max-moves {each(4, 8)} -o new"
    result = run_command(command, input: input)
    expect result.exit_code == 0 and result.stdout == "" and result.stderr.contains("parts moved")
  })
}

test "old parts make way for a new one that no bay has room for" with scenarios {
  input = "2 6 11\n9 1 6\n4 4 5\n2\n2\n2\n2\n2\n6\n"
  with_tool(() => {
    expect_revised(revision(input, "-c 8 --max-moves 2", "0 0 0 1 1 -1"), "0 1 1 1 1 0", 0, 2)
  })
}

test "only the last reason lists the overfull bays, all of them and in order" with scenarios {
  lines = "in the earlier plan, bay 0 holds 4 of 2\nin the earlier plan, bay 2 holds 4 of 3"
  command = "partition in -k 3 --from old --max-moves 1"
  with_tool(() => {
    write_file("old", "2\n2\n-1\n0\n0\n")
    expect run_command("{command} -c 2 -c 9 -c 3")
      == refused(1, "found no plan: {NoPlan.not_found.message()}\n{lines}")
    expect run_command("{command} -c 3")
      == refused(1, "found no plan: the parts weigh more than all of the bays can hold")
  })
}

const two_pairs = "3 4 11\n9 1 4\n9 2 3\n1 1 2\n2\n3\n3\n3\n"
const three_pairs = "5 6 11\n9 1 3\n9 2 5\n9 4 6\n1 3 5\n2 5 6\n3\n4\n3\n2\n3\n3\n"

// How far `--in-order` can put a plan in order.
type Order = wholly | partly

fn expect_in_order(options: Str, input: Str, bays: Str, report_line: Str, order: Order = :wholly) {
  result = run_command("partition {options} --in-order", input: input)
  expect checked_report(result, bays, order == :partly).lines().has(report_line)
}

test "--in-order numbers the bays by their first parts, in the plan and the report" with scenarios {
  four_pairs = "4 8\n1 8\n2 3\n4 7\n5 6\n"
  with_tool(() => {
    plain = run_command("partition -k 2 -c 6 --seed 2", input: five_parts)
    expect plain.stdout == "1\n1\n1\n0\n0\n" and plain.stderr.contains("bay 0 holds 4 of 6")
    expect_in_order("-k 2 -c 6 --seed 2", five_parts, "0 0 0 1 1", "bay 0 holds 6 of 6")
    expect_in_order("-k 3 -c 7 --seed 1", three_pairs, "0 1 0 2 1 2", "bay 2 holds 5 of 7")
    expect_in_order("-k 4 --slack 0 --seed 1", four_pairs, "0 1 1 2 3 3 2 0", "wiring cost 0")
    expect run_command("partition --in-order in -k 2 -c 6 --seed 2 -o old").stderr
      == "parts 5, nets 4, pins 9\nbay 0 holds 6 of 6\nbay 1 holds 4 of 6\nwiring cost 2\n"
    expect read_file("old") == "0\n0\n0\n1\n1\n"
    expect run_command("partition -k 2 -c 4 --in-order", input: five_parts)
      == refused(1, "found no plan: the parts weigh more than all of the bays can hold")
    expect run_command("partition --help").stdout.contains("--in-order")
  })
}

test "empty bays come last, and weightless and unwired parts count" with scenarios {
  weightless = "3 4 11\n9 1 4\n9 2 3\n1 3 4\n0\n3\n3\n5\n"
  with_tool(() => {
    expect_in_order("-k 4 -c 6 --seed 1", two_pairs, "0 1 1 0", "bay 3 holds 0 of 6")
    expect_in_order("-k 2 -c 6 -c 6 --seed 1", weightless, "0 1 1 0", "bay 0 holds 5 of 6")
    expect_in_order("-k 2 -c 5 --seed 1", "1 3 10\n2 3\n4\n2\n3\n", "0 1 1", "bay 1 holds 5 of 5")
    expect_in_order("-k 2", "0 0", "", "wiring cost 0")
  })
}

test "a plan with a bay that's exactly full is put in order too" with scenarios {
  chain = "7 8 11\n9 1 2\n2 2 3\n1 3 4\n2 4 5\n4 5 6\n2 6 7\n3 7 8\n6\n7\n5\n2\n2\n2\n2\n1\n"
  untidy = "% two parts\r\n2 2 10\r\n\r\n2 1 2 % part 2 is named twice\r\n1\r\n53\r\n46\r\n"
  with_tool(() => {
    expect_in_order("-k 3 -c 9", chain, "0 1 2 1 2 2 0 0", "wiring cost 16")
    expect_in_order("-k 2 --slack 7", untidy, "0 1", "bay 0 holds 53 of 53")
  })
}

// Expects `--in-order` to change nothing in a plan for the five parts, and to say so.
fn expect_numbers_kept(options: Str, bays: Str) {
  plain = run_command("partition in {options}")
  ordered = run_command("partition in {options} --in-order")
  expect ordered.stdout == plain.stdout
  expect checked_report(ordered, bays, says_not_in_order: true) == checked_report(plain, bays)
}

test "only bays of equal capacity trade numbers" with scenarios {
  uneven_pairs = "5 6 11\n9 1 3\n9 2 5\n9 4 6\n1 3 5\n2 5 6\n3\n4\n4\n2\n3\n2\n"
  with_tool(() => {
    expect_numbers_kept("-k 2 -c 4 -c 6", "1 1 1 0 0")
    expect_numbers_kept("-k 2 -c 6 -c 7 --seed 2", "1 1 1 0 0")
    expect_in_order(
      "-k 3 -c 4 -c 7 -c 7",
      uneven_pairs,
      "1 2 1 0 2 0",
      "bay 0 holds 4 of 4",
      :partly,
    )
    expect_in_order("-k 2 -c 6 -c 4", five_parts, "0 0 0 1 1", "bay 1 holds 4 of 4")
  })
}

test "a bay that has a fixed part keeps its number, and the others are put in order"
    with scenarios {
  with_tool(() => {
    write_file("fixed", "1\n-1\n-1\n-1\n-1\n")
    expect_numbers_kept("-k 2 -c 6 --fixed fixed", "1 1 1 0 0")
    write_file("fixed", "-1\n-1\n-1\n1\n-1\n")
    expect_numbers_kept("-k 3 -c 6 -c 4 -c 7 --fixed fixed", "2 2 2 1 1")
    expect_in_order("-k 3 -c 6 --fixed fixed", five_parts, "0 0 0 1 1", "bay 2 holds 0 of 6")
    write_file("fixed", "-1\n-1\n-1\n1\n-1\n-1\n")
    expect_in_order("-k 3 -c 7 --fixed fixed", three_pairs, "0 2 0 1 2 1", "wiring cost 3", :partly)
    write_file("fixed", "-1\n0\n-1\n-1\n")
    expect_in_order("-k 4 -c 6 --fixed fixed", two_pairs, "1 0 0 1", "bay 1 holds 5 of 6", :partly)
  })
}

test "a bay of the earlier plan keeps its number, so no more parts move" with scenarios {
  with_tool(() => {
    for earlier in ["1 1 1 0 0", "1 1 0 0 0", "1 1 1 0 -1"] {
      write_file("old", earlier.replace(" ", "\n"))
      for limit in ["", " --max-moves 3", " --max-moves 5"] {
        expect_numbers_kept("-k 2 -c 6 --from old{limit}", "1 1 1 0 0")
      }
    }

    write_file("old", "1\n1\n1\n0\n0\n")
    expect_numbers_kept("-k 2 -c 6 --from old --max-moves 0", "1 1 1 0 0")
    write_file("old", "1\n1\n0\n0\n0\n")
    expect_in_order("-k 2 -c 6 --from old", five_parts, "1 1 1 0 0", "parts moved 1", :partly)
    write_file("old", "2\n-1\n2\n-1\n-1\n-1\n")
    expect_in_order("-k 3 -c 7 --from old", three_pairs, "2 0 2 1 0 1", "parts moved 0", :partly)
    write_file("old", "0\n0\n0\n1\n1\n")
    expect_in_order("-k 2 -c 6 --from old", five_parts, "0 0 0 1 1", "parts moved 0")
  })
}

// An input as its author thinks of it. Each net is its weight and its parts, numbered from 1.
type Given { weights: List<Int>, nets: List<(Int, List<Int>)>, code: Int }

// The weights are around the limits of how they're stored, and pins may repeat.
fn any_input(edit rng: Rng) -> Given {
  code = [0, 1, 10, 11][rng.below(4)]
  choices = [0, 1, 2, 7, 9_999_999, 16_777_214, 16_777_215, 1_000_000_000]
  weights =
    List.filled_by(rng.between(1, 200), _ => if code >= 10 { choices[rng.below(8)] } else { 1 })
  nets = List.filled_by(rng.below(40), _ => {
    size = if rng.below(10) == 0 { rng.between(100, 400) } else { rng.between(1, 5) }
    weight = if code % 10 == 1 { choices[rng.below(8)] } else { 1 }
    (weight, List.filled_by(size, _ => rng.between(1, weights.size)))
  })

  Given { weights, nets, code }
}

fn Given.text(self, newline: Str) -> Text {
  var text = "{@nets.size} {@weights.size} {@code}{newline}"
  for (weight, pins) in @nets {
    if @code % 10 == 1 { text.add("{weight}\t") }
    text.add(pins.map(pin => "{pin}").join(" ") + newline)
  }

  for weight in @weights {
    if @code >= 10 { text.add("{weight}{newline}") }
  }

  text
}

// Counts the report again, and expects every bay to be within its capacity.
fn Given.report(self, bay_of: [Int], capacities: [Int]) -> Text {
  expect bay_of.size == @weights.size and bay_of.all(bay => 0 <= bay < capacities.size)
  pin_count = @nets.sum(((_, pins)) => Set.of(pins).size)
  var report = "parts {@weights.size}, nets {@nets.size}, pins {pin_count}\n"
  var loads = capacities.map(_ => 0)
  for part, bay in bay_of { loads[bay] += @weights[part] }
  for bay, load in loads {
    expect load <= capacities[bay]
    report.add("bay {bay} holds {load} of {capacities[bay]}\n")
  }

  cost = @nets.sum(((weight, pins)) => weight * (Set.of(pins.map(pin => bay_of[pin - 1])).size - 1))
  report + "wiring cost {cost}\n"
}

test "the printed plan fits, and its report is a fresh count over what was given" (seed: u64)
    with scenarios {
  var rng = random.new(seed)
  given = any_input(edit rng)
  text = given.text(["\n", "\r\n", " % a comment\n\n "][rng.below(3)])

  // Each bay has room to waste a part's weight, so there's always a plan.
  count = rng.between(1, 5)
  least = given.weights.sum() / count + (given.weights.max() else 0)
  capacities = List.filled_by(count, bay => least + bay % (1 + Int(seed % 5)) + 1)
  options = capacities.map(capacity => "-c {capacity}").join(" ")
  with_tool(() => {
    command = "partition -k {count} {options} --seed {seed}"
    result = run_command(command, input: text)
    bay_of = result.stdout.lines().map(line => line.to_int() else -1)
    expect result.exit_code == 0 and result.stderr == given.report(bay_of, capacities)

    ordered = run_command("{command} --in-order", input: text)
    numbers = ordered.stdout.lines().map(line => line.to_int() else -1)
    expect ordered.exit_code == 0
    is_in_order = every number, bay in Set.of(numbers).keys() { bay == number }
    (note, rest) = ordered.stderr.cut('\n')
    expect note.starts_with(not_in_order) == not is_in_order
    report = given.report(numbers, capacities)
    expect if is_in_order { ordered.stderr == report } else { rest == report }
  })
}

// Reading it whole would give the same answer, so only its speed would show that this had failed.
test "a large file is read in pieces" with Fs, Disk, FileInfo, FileControl = FakeDisk.new() {
  graph = aircraft.generate(20_000, 1)
  text = hmetis.format(graph)
  io.save("large", text)
  expect text.size > piece_size and read_in_pieces("large") == graph
}
