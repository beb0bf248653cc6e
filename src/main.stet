// plain-roads [EXPORT]
import cli
import io
import system
import ./export

// Checks a street export.
data Options { export: cli.File? }

Options is cli.Cli { export as "EXPORT" }

// Prints one line on standard error, with any control characters escaped.
fn tell(message: Str) { Log.line("plain-roads: {system.unquoted_line(message)}") }

fn main() -> u8 {
  options = cli.read<Options>("plain-roads") catch e { return cli.report(e) }
  source = io.reader_or_stdin(options.export?.path()).read_all() catch e {
    tell("{e}")
    return 2
  }

  city = export.parse(source) catch mistakes {
    for message in mistakes.messages { tell(message) }
    return 1
  }

  tell(city.map.streets.size.with_noun("street", "streets"))
  0
}
