// plain-roads [EXPORT] [--out FILE]
import cli
import file_details
import io
import json
import system
import ./conversion
import ./mistakes { Mistakes }
import ./output
import ./resolver
import ./summary

// Nothing is written until the export and the place for the graph have passed their checks, and
// there's no other way to write.
claim before io.save_or_print(_, _) { resolver.parse returned _ }

claim before io.save_or_print(out, _) {
  any check_out(options, _) returned _ { identical(options.out?.path(), out) }
}

claim never uses files except [files.read, io.save_or_print]

// Converts a street map with turn restrictions into a plain graph of points and one-way links.
data Options {
  export: cli.File?,  // the street export, in JSON (standard input if it's left out)
  out: cli.File?,     // save the graph in FILE instead of printing it
}

Options is cli.Cli { export as "EXPORT", out as "-o --out FILE" }

type Failure =
  | unreadable_export(io.Error)
  | bad_export(Mistakes)
  | out_is_export(Text)
  | out_is_not_graph(Text)
  | unreadable_out(io.Error)
  | unwritten(io.Error)

// Decides whether the graph may be written to --out, and fails if it may not. `source` is what was
// read as the export. The first of these steps that fits decides.
fn check_out(options: Options, source: [u8]) {
  out = options.out else return
  path = out.path()

  // The export itself is kept, even if --out is a pipe or a stream.
  is_export = is_the_export(path, options.export?.path(), source) catch e {
    fail Failure.unwritten(e)
  }

  if is_export { fail Failure.out_is_export(out.text()) }

  // A new file, an empty one, a device and a pipe have nothing to lose.
  found = io.stat(path) catch e { fail Failure.unwritten(e) }
  stat = found else return
  if stat.kind is not :file or stat.size == 0 { return }

  // Any other file is kept, unless it would only be added to or it's an old graph.
  may_write = (is_standard_stream(path) or begins_as_graph(path)) catch e {
    fail Failure.unreadable_out(e)
  }

  if not may_write { fail Failure.out_is_not_graph(path.display()) }
}

fn is_the_export(path: Path, export: Path?, source: [u8]) -> Bool {
  if export is some(named) and io.is_same_file(named, path) { return true }

  // An export that came through a pipe has no name to compare, so this goes by its bytes.
  io.stat(path) is some(stat)
    and stat.kind is :file
    and stat.size == source.size
    and io.read(path) == source
}

const standard_streams: List<Text> = [
  "/dev/stdout", "/dev/fd/1", "/proc/self/fd/1", "/dev/stderr", "/dev/fd/2", "/proc/self/fd/2",
]

// A stream that the shell has sent to a file looks like that file, but it's never replaced.
fn is_standard_stream(path: Path) -> Bool {
  if standard_streams.has(path.display()) { return true }
  if io.stat_no_follow(path)?.kind is not some(:link) { return false }

  // The link of another descriptor, such as /dev/fd/3, can't be read.
  target = file_details.link_target(path) catch io.Error { reason: :denied, .. } { return false }
  standard_streams.has(target.utf8_lossy())
}

// Reads no further than it has to, since a graph can be gigabytes long.
fn begins_as_graph(path: Path) -> Bool {
  var reader = io.reader(path)
  for token in ["\{", `"points"`] {
    while reader.fill(1) > 0 and reader.buffered()[0].is_space() { reader.skip(1) }
    if reader.fill(token.size) < token.size or not reader.buffered().starts_with(token) {
      return false
    }

    reader.skip(token.size)
  }

  true
}

fn run(options: Options) {
  source = io.reader_or_stdin(options.export?.path()).read_all() catch e {
    fail Failure.unreadable_export(e)
  }

  city = resolver.parse(source) catch mistakes { fail Failure.bad_export(mistakes) }
  check_out(options, source)
  drop(source)  // The conversion needs the memory.

  converted = conversion.convert(city)
  io.save_or_print(options.out?.path(), add => output.write(city, converted, add)) catch e {
    fail Failure.unwritten(e)
  }

  for line in summary.lines(city, converted) { tell(line) }
}

// Prints one line on standard error, with any control characters escaped.
fn tell(message: Str) { Log.line("plain-roads: {system.unquoted_line(message)}") }

// Explains the failure, and returns its exit code.
fn report(failure: Failure) -> u8 {
  match failure {
    :bad_export(mistakes) => {
      for message in mistakes.messages { tell(message) }
      1
    }
    :unreadable_export(e) | :unreadable_out(e) => {
      tell("{e}")
      2
    }
    :out_is_export(name) => {
      tell("--out names the export itself: {json.quote(name)}")
      2
    }
    :out_is_not_graph(name) => {
      tell("--out names a file that isn't a graph: {json.quote(name)}")
      2
    }
    :unwritten(e) => {
      tell("couldn't write the graph: {e}")
      3
    }
  }
}

fn main() -> u8 {
  options = cli.read<Options>("plain-roads") catch e { return cli.report(e) }
  run(options) catch failure { return report(failure) }
  0
}
