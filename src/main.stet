// The `stamp` command. Only this module reads or writes anything.
import cli
import io
import ./bytecode
import ./checker
import ./compiler
import ./concrete { Program }
import ./machine
import ./stamper { Limits }

const defaults = Limits {}

// Replaces generic functions and records with concrete copies, and merges identical ones.
data Options {
  max_names: NameLimit = defaults.max_names,  // most names in one combination of types
  max_copies: Size = defaults.max_copies,     // most copies of generic definitions
  command: Command,
}

type Command =
  | run(file: cli.File)  // compile a program, and run it

type NameLimit = Int where 1 <= it <= checker.max_type_names

Options is cli.Cli { command as "COMMAND" }

type Failure { exit_code: u8, message: Text }

const refused: u8 = 1
const unusable_file: u8 = 2
const program_fault: u8 = 3

fn compile(file: cli.File, options: Options) -> Program {
  source = io.read_text(file.path()) catch e {
    fail Failure { exit_code: unusable_file, message: "stamp: {e}" }
  }

  limits = Limits { max_names: options.max_names, max_copies: options.max_copies }
  compiler.compile(source, limits) catch problem {
    fail Failure { exit_code: refused, message: problem.describe(file.text(), source) }
  }
}

fn run(program: Program) {
  machine.run(bytecode.lower(program), line => Console.print(line)) catch fault {
    fail Failure {
      exit_code: program_fault,
      message: "stamp: the program stopped: {fault.message}",
    }
  }
}

fn perform(options: Options) {
  match options.command {
    :run(file) => run(compile(file, options))
  }
}

fn main() -> u8 {
  options = cli.read<Options>("stamp") catch e { return cli.report(e) }
  perform(options) catch failure {
    io.print_error(failure.message)
    return failure.exit_code
  }

  0
}
