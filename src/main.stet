// The command line, the files and the exit codes. The other modules use no ports.
import cli
import io
import system
import ./counts_file
import ./lines { Problem }
import ./rules_file

// Reconciles a polling place's ballot counts.
data Options { rules: cli.File, counts: cli.File }

Options is cli.Cli { rules as "RULES", counts as "COUNTS" }

type BadInput { message: Text }

// Reads a file and parses it. A failure names the file, and the line if there is one.
fn load<T: Owned>(file: cli.File, parse: fn(Str) -> T fails Problem) -> T {
  text = io.read_text(file.path()) catch e { fail BadInput { message: "{e.unquoted()}" } }
  parse(text) catch problem {
    place = if problem.line is some(line) { "{file.text()}, line {line}" } else { "{file.text()}" }
    fail BadInput { message: "{place}: {problem.message}" }
  }
}

fn run(options: Options) {
  office = load(options.rules, text => rules_file.parse(text))
  _ = load(options.counts, text => counts_file.parse(office, text))
}

fn main() -> u8 {
  options = cli.read<Options>("closing") catch e { return cli.report(e) }
  run(options) catch e {
    return io.report(2, "closing: {system.unquoted_line(e.message)}")
  }

  0
}
