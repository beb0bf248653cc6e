// plain-roads [EXPORT] [--out FILE]
import cli
import io
import system
import ./conversion
import ./export
import ./output

// Nothing is written until the export has passed its checks, and there's no other way to write.
claim before io.save_or_print(_, _) { export.parse returned _ }
claim never uses files except [files.read, io.save_or_print]

// Converts a street map with turn restrictions into a plain graph of points and one-way links.
data Options {
  export: cli.File?,  // the street export, in JSON (standard input if it's left out)
  out: cli.File?,     // save the graph in FILE instead of printing it
}

Options is cli.Cli { export as "EXPORT", out as "-o --out FILE" }

type Failure = bad_export(export.Mistakes) | unreadable(io.Error) | unwritten(io.Error) | same_file

// Prints one line on standard error, with any control characters escaped.
fn tell(message: Str) { Log.line("plain-roads: {system.unquoted_line(message)}") }

// `source` is what was read as the export.
fn would_overwrite_export(options: Options, source: [u8]) -> Bool {
  out = options.out else return false
  if options.export is some(input) and io.is_same_file(input.path(), out.path()) { return true }

  // An export that came through a pipe has no name to compare, so this goes by its bytes.
  io.stat(out.path()) is some(stat)
    and stat.kind is :file
    and stat.size == source.size
    and io.read(out.path()) == source
}

fn read_city(options: Options) -> export.City {
  source = io.reader_or_stdin(options.export?.path()).read_all() catch e {
    fail Failure.unreadable(e)
  }

  city = export.parse(source) catch mistakes { fail Failure.bad_export(mistakes) }
  is_refused = would_overwrite_export(options, source) catch e { fail Failure.unwritten(e) }
  if is_refused { fail Failure.same_file }
  city
}

fn run(options: Options) {
  city = read_city(options)
  converted = conversion.convert(city)
  io.save_or_print(options.out?.path(), add => output.write(city, converted, add)) catch e {
    fail Failure.unwritten(e)
  }

  for warning in output.warnings(city, converted) { tell(warning) }
}

// Explains the failure, and returns its exit code.
fn report(failure: Failure) -> u8 {
  match failure {
    :bad_export(mistakes) => {
      for message in mistakes.messages { tell(message) }
      1
    }
    :unreadable(e) => {
      tell("{e}")
      2
    }
    :same_file => {
      tell("--out names the export itself")
      2
    }
    :unwritten(e) => {
      tell("couldn't write the graph: {e}")
      3
    }
  }
}

fn main() -> u8 {
  options = cli.read<Options>("plain-roads") catch e { return cli.report(e) }
  run(options) catch failure { return report(failure) }
  0
}
