// The command line, the files and the exit codes. Nothing else uses a port.
import cli
import cores
import io
import system
import ./aircraft
import ./capacity { even_capacity, even_capacity_for }
import ./grammar { wiring_in }
import ./hmetis { piece_size }
import ./hypergraph { Bay, Hypergraph }
import ./numbering
import ./partitioner
import ./placements
import ./printing { plan_text, report_text }
import ./refusals { NoPlan }
import ./scanning { Piece }
import ./terms { Terms }
import ./wiring { Wiring, is_valid }

const default_slack_percent = 3

// Divides wired aircraft parts among equipment bays, with little wiring between the bays.
type Command =
  | generate(Generate)    // make up an aircraft's parts and nets
  | partition(Partition)  // put each part in a bay

data Generate {
  parts: aircraft.PartCount = 1_000_000,  // how many parts
  seed: u64 = 1,                          // the same seed gives the same aircraft
  out: cli.File?,                         // where to write it, if not to standard output
}

data Partition {
  file: cli.File?,             // the parts and nets, in hMETIS format, if not on standard input
  bays: BayCount,              // how many bays
  capacities: List<Capacity>,  // the most that a bay holds: give one for all, or one for each
  slack: u32?,                 // or else how much more than an even share it holds (3 by default)
  fixed: cli.File?,            // the bay that each part must be in, or -1 for a free part
  from: cli.File?,             // an earlier plan to start from, with -1 for a new part
  max_moves: MoveCount?,       // the most parts that may leave their earlier bays
  in_order: Bool,              // number the bays in the order of their first parts
  seed: u64 = 1,               // the same input and seed give the same plan
  threads: ThreadCount?,       // use at most this many threads
  out: cli.File?,              // where to write the plan, if not to standard output
}
  where capacities.size <= 1 or capacities.size == bays,
    "give --capacity once, or once for each bay",
    capacities.is_empty() or slack is none, "give --capacity or --slack, but not both",
    max_moves is none or from is not none, "--max-moves needs --from"

type BayCount = Int where 1 <= it <= hypergraph.max_bays
type Capacity = Int where it >= 0
type MoveCount = Int where it >= 0
type ThreadCount = Int where it >= 1

Command is cli.Cli
Generate is cli.Cli { parts as "-n --parts", out as "-o --out" }

Partition is cli.Cli {
  file as "FILE",
  bays as "-k --bays",
  capacities as "-c --capacity WEIGHT",
  slack as "--slack PERCENT",
  threads as "-t --threads",
  out as "-o --out"
}

table Exit    | code: u8 {
  no_plan     | 1
  bad_input   | 2
  lost_output | 3
}

// The details are lines that follow the message.
type Stop { exit: Exit, message: Text, details: List<Text> = [] }

fn main() -> u8 {
  cores.use_huge_pages()
  command = cli.read<Command>("bays") catch error { return cli.report(error) }
  run(command) catch stop {
    Log.line("bays: {system.unquoted_line(stop.message)}")
    for line in stop.details { Log.line(system.unquoted_line(line)) }
    return stop.exit.code
  }

  0
}

fn run(command: Command) {
  match command {
    :generate(options) => {
      write(options.out, [hmetis.format(aircraft.generate(options.parts, options.seed))])
    }
    :partition(options) => run_partition(options)
  }
}

fn run_partition(options: Partition) {
  // Nothing is written unless a plan was found, and so has passed its audit.
  claim before write(_, _) { partitioner.partition returned _ }

  // The plan that's written is valid for the input that was read, and for the options' capacities.
  claim before write(out, pieces) {
    last read_hypergraph returned graph
      and last partitioner.partition(_, capacities, seed, used, in_order) returned found
      and last read_terms returned given
      and used == given
      and used.allow(found.bay_of)
      and out == options.out
      and seed == options.seed
      and in_order == options.in_order
      and options.asks_for(capacities, graph.wiring())
      and is_valid(graph.wiring().weights, capacities, found.bay_of)
      and pieces.flat_map(piece => piece) == plan_text(found.bay_of)
  }

  // The report is a fresh count for that same plan, and is only given once the plan is written.
  claim before write_report(report) {
    write returned _
      and last read_hypergraph returned graph
      and last partitioner.partition(_, capacities, _, used, _) returned found
      and report == report_text(graph.wiring(), capacities, found.bay_of, used.earlier)
  }

  claim before read_hypergraph(given) { given == options }
  claim before read_terms(given, _) { given == options }
  claim read_hypergraph.calls.size <= 1
    and partitioner.partition.calls.size <= 1
    and write.calls.size <= 1
  claim if succeeds { write_report returned _ }
  claim never uses files except [read_hypergraph, read_terms, write]
  claim never uses Stdout except [write]
  claim never uses Stderr except [write, write_report]

  if options.threads is some(count) { cores.at_most(count) }
  graph = read_hypergraph(options)
  capacities = options.capacities_for(graph)
  terms = read_terms(options, graph.part_count())
  found = partitioner.partition(
    graph, capacities, options.seed, terms, options.in_order,
  ) catch reason {
    fail refusal(reason, graph, capacities, terms)
  }

  write(options.out, printing.format_assignment(found.bay_of, capacities.size))
  if options.in_order and not numbering.is_in_order(found.bay_of) {
    Log.line("bays: not put in order, as only equal bays that no file names can trade numbers")
  }

  write_report(printing.summary(graph, capacities, found, terms.earlier))
}

fn refusal(reason: NoPlan, graph: Hypergraph, capacities: [Int], terms: Terms) -> Stop {
  var stop = Stop { exit: :no_plan, message: "found no plan: {reason.message()}" }
  if reason is :not_found and terms.earlier is some(earlier) {
    stop.details = refusals.overloads(graph, capacities, earlier).map(full => {
      "in the earlier plan, bay {full.bay} holds {full.load} of {full.capacity}"
    })
  }

  stop
}

fn read_hypergraph(options: Partition) -> Hypergraph {
  // The parts and nets are those of the text that was read, in pieces or else whole.
  claim never uses files except [files.read]
  claim before io.reader_or_stdin(path) { path == options.file?.path() }
  claim if succeeds { result.nets.is_packed() }
  claim every contents: List<u8> {
    if succeeds and options.file is some(file) and io.holds(file.path().display(), contents) {
      result.stores(wiring_in(contents)) or io.Reader.read_all called
    }
  }

  claim if succeeds and (options.file is none or io.Reader.read_all called) {
    any io.Reader.read_all(_, _) returned text { result.stores(wiring_in(text)) }
  }

  text = {
    if options.out is some(out) and options.reads_from(out.path()) {
      fail Stop { exit: :bad_input, message: "--out is the input file" }
    }

    if options.file is some(file) and read_in_pieces(file.path()) is some(graph) { return graph }
    io.reader_or_stdin(options.file?.path()).read_all()
  } catch io.Error(error) {
    fail Stop { exit: :bad_input, message: "{error}" }
  }

  hmetis.parse(text) catch error {
    fail Stop { exit: :bad_input, message: "line {error.line_number}: {error.problem.message}" }
  }
}

// Whether this file is the input, be it named or on standard input.
fn Partition.reads_from(self, path: Path) -> Bool {
  if @file is some(file) { return io.is_same_file(file.path(), path) }
  Stdin.stat_file() is :ok(input) and io.stat(path) is some(other) and input.is_same_file(other)
}

// Reads and scans a large file on all cores. It returns none if that can't be done, for whatever
// reason, and reading the file whole then either works or says what's wrong.
fn read_in_pieces(path: Path) -> Hypergraph? {
  claim never uses files except [files.read]
  claim every contents: List<u8> {
    if result is some(graph) and io.holds(path.display(), contents) {
      graph.stores(wiring_in(contents))
    }
  }

  pieces = {
    stat = try io.stat(path)
    if stat.kind is not :file or stat.size <= piece_size { return none }

    file = io.open(path)
    file.fail_if_changed(() => scan_file(file))
  } catch _ {
    return none
  }

  hmetis.from_pieces(pieces)
}

fn scan_file(file: io.File) -> List<Piece> {
  claim every contents: List<u8> {
    if succeeds and io.holds(file.name, contents) { scanning.text_of(result) == contents }
  }

  size = file.size()
  indexes = List.filled_by(size.ceil_div(piece_size), index => index)
  pieces = cores.map(
    indexes,
    index => scan_piece(file, index * piece_size, min((index + 1) * piece_size, size)),
  )
  prove every contents: List<u8> {
    if io.holds(file.name, contents) { scanning.text_of(pieces) == contents }
  } by {
    prove contents.size == size
    prove every index, piece in pieces {
      contents.slice(index * piece_size, min((index + 1) * piece_size, size)) == piece.text
    }

    scanning.pieces_cover(pieces, contents, piece_size)
  }

  pieces
}

fn scan_piece(file: io.File, from: Int, to: Int) -> Piece {
  claim every contents: List<u8> {
    if succeeds and from < to and io.holds(file.name, contents) {
      contents.slice(from, to) == result.text
    }
  }

  scanning.scan(file.read_exact(from, to - from) else fail file.error(:changed))
}

fn read_terms(options: Partition, part_count: Int) -> Terms {
  claim never uses files except [files.read]

  // Each option reaches the search, and the two files aren't mixed up.
  claim if succeeds {
    result.max_moves == options.max_moves
      and (result.earlier is none) == (options.from is none)
      and (options.fixed is not none or result.fixed.is_empty())
  }

  claim if succeeds and options.fixed is some(file) {
    any read_places(_, _, path, _) returned places {
      path == file.path() and result.fixed == places
    }
  }

  claim if succeeds and options.from is some(file) {
    any read_places(_, _, path, _) returned places {
      path == file.path() and result.earlier == places
    }
  }

  var terms = Terms { max_moves: options.max_moves.map(count => Int(count)) }
  if options.fixed is some(file) {
    terms.fixed = read_places(options, "--fixed", file.path(), part_count)
  }

  if options.from is some(file) {
    terms.earlier = read_places(options, "--from", file.path(), part_count)
  }

  terms
}

fn read_places(options: Partition, option: Str, path: Path, part_count: Int) -> List<Bay?> {
  text = {
    if options.out is some(out) and io.is_same_file(path, out.path()) {
      fail Stop { exit: :bad_input, message: "--out is the {option} file" }
    }

    io.reader(path).read_all()
  } catch io.Error(error) {
    fail Stop { exit: :bad_input, message: "{error}" }
  }

  placements.parse(text, part_count, options.bays) catch error {
    line = if error.line_number is some(number) { "line {number}: " } else { "" }
    fail Stop { exit: :bad_input, message: "\"{path.display()}\": {line}{error.problem.message}" }
  }
}

fn Partition.capacities_for(self, graph: Hypergraph) -> List<Int> {
  claim @asks_for(result, graph.wiring())

  match @capacities {
    [] => {
      slack = @slack else default_slack_percent
      List.filled(@bays, even_capacity(graph.total_weight(), @bays, slack))
    }
    [for_all] => List.filled(@bays, Int(for_all))
    else => @capacities.map(capacity => Int(capacity))
  }
}

// Each bay has the capacity that was given for it or for all, or else an even share and a margin.
spec fn Partition.asks_for(self, capacities: [Int], wiring: Wiring) -> Bool {
  even = even_capacity_for(wiring.weights.sum(), @bays, @slack else 3)
  capacities.size == @bays and every bay, capacity in capacities {
    capacity == (@capacities.get(bay) else @capacities.first() else even)
  }
}

fn write(out: cli.File?, pieces: [List<u8>]) {
  claim before io.save_or_print(path, _) { path == out?.path() }
  claim if succeeds { io.save_or_print returned _ }

  io.save_or_print(out?.path(), add => for piece in pieces { add(piece) }) catch error {
    fail Stop { exit: :lost_output, message: "couldn't write the output: {error}" }
  }
}

fn write_report(report: Str) {
  claim before Stderr.write(bytes) { bytes == report.bytes + ['\n'] }
  claim if succeeds { Stderr.write returned :done }

  if Stderr.write("{report}\n") is not :done {
    fail Stop { exit: :lost_output, message: "couldn't write the report" }
  }
}
