// The `stamp` command. Only this module reads or writes anything.
import cli
import io
import ./bytecode
import ./compiler
import ./concrete { Program }
import ./emitter
import ./generic
import ./machine { Fault }
import ./report
import ./stamper { Limits }

const defaults = Limits {}
const byte_order_mark = "\u{feff}"

// Replaces generic functions and records with concrete copies, and merges identical ones.
data Options {
  max_names: NameLimit = defaults.max_names,  // most names in one combination of types
  max_copies: Size = defaults.max_copies,     // most copies of generic definitions
  command: Command,
}

type Command =
  | build(file: cli.File, Build)  // write the program without generics
  | report(file: cli.File)        // show which generic definitions cause the most growth
  | run(file: cli.File)           // compile the program, and run it

data Build {
  out: cli.File?,  // write it here, and print the report
}

// The output has to pass the checker too, and `some` adds one name to a type.
type NameLimit = Int where 1 <= it < generic.max_type_names

Options is cli.Cli { command as "COMMAND" }
Build is cli.Cli { out as "-o --out" }

type Failure { exit_code: u8, message: Text }

const refused: u8 = 1
const unusable_file: u8 = 2
const program_fault: u8 = 3

// What's written, run and reported on is just what `compile` returned, so its claim covers them.
claim before emitter.emit(program) {
  last compiler.compile returned made and identical(made, program)
}

claim before bytecode.lower(program) {
  last compiler.compile returned made and identical(made, program)
}

claim before report.report(program, _) {
  last compiler.compile returned made and identical(made, program)
}

fn compile(file: cli.File, source: Str, options: Options) -> Program {
  limits = Limits { max_names: options.max_names, max_copies: options.max_copies }
  compiler.compile(source, limits) catch problem {
    fail Failure { exit_code: refused, message: problem.describe(file.text(), source) }
  }
}

fn build(file: cli.File, out: cli.File?, program: Program) {
  // The source is never replaced.
  claim before io.save_or_print(saved, _) {
    if saved is some(target) { io.is_same_file(file.path(), target) returned false }
  }

  if out is some(target) and io.is_same_file(file.path(), target.path()) {
    fail Failure { exit_code: unusable_file, message: "stamp: the output would replace the source" }
  }

  io.save_or_print(out?.path(), add => add(emitter.emit(program)))
}

fn flush_stdout() {
  // `busy` only means that the reader is slow.
  if Stdout.flush() is :failed(reason) and reason is not :busy {
    fail io.Error { path: "standard output", reason }
  }
}

fn run(program: Program) {
  functions = bytecode.lower(program)
  io.with_stdout(add => {
    machine.run(functions, line => add("{line}\n"), flush_stdout)
  }) catch Fault(fault) {
    fail Failure {
      exit_code: program_fault,
      message: "stamp: the program stopped: {fault.message}",
    }
  }
}

fn perform(options: Options) {
  claim before compiler.compile(_, limits) {
    limits.max_names == options.max_names and limits.max_copies == options.max_copies
  }

  file = match options.command {
    :build(named, _) | :report(named) | :run(named) => named
  }

  contents = io.read_text(file.path())
  source = contents.trim_prefix(byte_order_mark)
  program = compile(file, source, options)
  match options.command {
    :build(_, Build { out }) => {
      build(file, out, program)
      if out is not none { io.write_stdout(report.report(program, source)) }
    }
    :report(_) => io.write_stdout(report.report(program, source))
    :run(_) => run(program)
  }
}

fn main() -> u8 {
  options = cli.read<Options>("stamp") catch e { return cli.report(e) }
  perform(options) catch e {
    match e {
      io.Error(error) => return io.report(unusable_file, "stamp: {error}")
      Failure(failure) => {
        io.print_error(failure.message)
        return failure.exit_code
      }
    }
  }

  0
}
