// The `stamp` command. Only this module reads or writes anything.
import cli
import io
import ./bytecode
import ./checker
import ./compiler
import ./concrete { Program }
import ./emitter
import ./machine
import ./stamper { Limits }

const defaults = Limits {}

// Replaces generic functions and records with concrete copies, and merges identical ones.
data Options {
  max_names: NameLimit = defaults.max_names,  // most names in one combination of types
  max_copies: Size = defaults.max_copies,     // most copies of generic definitions
  command: Command,
}

type Command =
  | build(file: cli.File, Build)  // write the program without generics
  | run(file: cli.File)           // compile the program, and run it

data Build {
  out: cli.File?,  // where to write it, in place of standard output
}

type NameLimit = Int where 1 <= it <= checker.max_type_names

Options is cli.Cli { command as "COMMAND" }
Build is cli.Cli { out as "-o --out" }

type Failure { exit_code: u8, message: Text }

const refused: u8 = 1
const unusable_file: u8 = 2
const program_fault: u8 = 3

fn file_failure(e: io.Error) -> Failure {
  Failure { exit_code: unusable_file, message: "stamp: {e}" }
}

fn compile(file: cli.File, options: Options) -> Program {
  source = io.read_text(file.path()) catch e { fail file_failure(e) }
  limits = Limits { max_names: options.max_names, max_copies: options.max_copies }
  compiler.compile(source, limits) catch problem {
    fail Failure { exit_code: refused, message: problem.describe(file.text(), source) }
  }
}

fn build(file: cli.File, out: cli.File?, options: Options) {
  program = compile(file, options)
  {
    if out is some(target) and io.is_same_file(file.path(), target.path()) {
      fail Failure {
        exit_code: unusable_file,
        message: "stamp: the output would replace the source",
      }
    }

    io.save_or_print(out?.path(), add => add(emitter.emit(program)))
  } catch io.Error(e) {
    fail file_failure(e)
  }
}

fn run(program: Program) {
  machine.run(bytecode.lower(program), line => Console.print(line)) catch fault {
    fail Failure {
      exit_code: program_fault,
      message: "stamp: the program stopped: {fault.message}",
    }
  }
}

fn perform(options: Options) {
  match options.command {
    :build(file, Build { out }) => build(file, out, options)
    :run(file) => run(compile(file, options))
  }
}

fn main() -> u8 {
  options = cli.read<Options>("stamp") catch e { return cli.report(e) }
  perform(options) catch failure {
    io.print_error(failure.message)
    return failure.exit_code
  }

  0
}
