// The command line, the files and the exit codes. Nothing else uses a port.
import cli
import io
import system
import ./aircraft
import ./hmetis

// Divides wired aircraft parts among equipment bays, with little wiring between the bays.
type Command =
  | generate(Generate)  // make up an aircraft's parts and nets

data Generate {
  parts: aircraft.PartCount = 1_000_000,  // how many parts
  seed: u64 = 1,                          // the same seed gives the same aircraft
  out: cli.File?,                         // where to write it, if not to standard output
}

Command is cli.Cli
Generate is cli.Cli { parts as "-n --parts", out as "-o --out" }

table Exit    | code: u8 {
  lost_output | 3
}

type Stop { exit: Exit, message: Text }

fn main() -> u8 {
  command = cli.read<Command>("bays") catch error { return cli.report(error) }
  run(command) catch stop {
    return io.report(stop.exit.code, "bays: {system.unquoted_line(stop.message)}")
  }

  0
}

fn run(command: Command) {
  match command {
    :generate(options) => {
      write(options.out, hmetis.format(aircraft.generate(options.parts, options.seed)))
    }
  }
}

fn write(out: cli.File?, text: [u8]) {
  io.save_or_print(out?.path(), add => add(text)) catch error {
    fail Stop { exit: :lost_output, message: "couldn't write the output: {error}" }
  }
}
