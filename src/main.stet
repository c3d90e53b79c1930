// The command line, the files and the exit codes. The other modules use no ports.
import cli
import io
import system
import ./balance
import ./counts { Counts }
import ./counts_file
import ./entries
import ./explanation
import ./findings
import ./lines { Problem }
import ./rules { Rules }
import ./rules_file
import ./sheet

// Reconciles a polling place's ballot counts.
data Options {
  rules: cli.File,
  counts: cli.File,
  all: Bool,     // list all of each style's explanations, not just the first five
  totals: Bool,  // also show each figure added up over all the styles
}

Options is cli.Cli { rules as "RULES", counts as "COUNTS" }

const explanations_shown = 5

const exit_ok: u8 = 0
const exit_not_balanced: u8 = 1
const exit_bad_input: u8 = 2
const exit_output_lost: u8 = 3

type BadInput { message: Text }

// Reads a file and parses it. A failure names the file, and the line if there is one.
fn load<T: Owned>(file: cli.File, parse: fn(Str) -> T fails Problem) -> T {
  text = io.read_text(file.path()) catch e { fail BadInput { message: "{e.unquoted()}" } }
  parse(text) catch problem {
    place = if problem.line is some(line) { "{file.text()}, line {line}" } else { "{file.text()}" }
    fail BadInput { message: "{place}: {problem.message}" }
  }
}

fn print_sheet(options: Options) -> u8 {
  // It prints one sheet and nothing else, and the exit code follows the counts on that sheet.
  claim sheet.render.calls.size <= 1
  claim if succeeds {
    any sheet.render(office, entered, _, _) returned text {
      io.printed() == text.bytes and result == if balance.all_hold(office, entered) { 0 } else { 1 }
    }
  }

  // The sheet is given what was read from the two files, unchanged.
  claim before sheet.render(office, entered, _, _) {
    (any rules_file.parse(text) returned parsed {
      identical(parsed, office) and any io.read_text(path, _) returned contents {
        path == options.rules.path() and contents == text
      }
    })
      and (any counts_file.parse(used, text) returned parsed {
        identical(used, office)
          and identical(parsed, entered)
          and any io.read_text(path, _) returned contents {
            path == options.counts.path() and contents == text
          }
      })
  }

  // There's something to balance, and no equation has a figure without a value.
  claim before sheet.render(office, entered, _, _) {
    not office.equations.is_empty()
      and not entered.styles.is_empty()
      and balance.is_complete(office, entered)
  }

  // Nothing is left unchecked.
  claim before sheet.render(office, entered, _, _) {
    office.checks_every_count() and entries.has_listed_styles(office, entered)
  }

  // It's given a finding for each style with gaps, and only explanations that are exact.
  claim before sheet.render(office, entered, all_findings, _) {
    all_findings.map(finding => finding.style) == balance.unbalanced_styles(office, entered)
      and every finding in all_findings {
        every found in finding.explanations { explanation.explains(office, entered, found.guesses) }
      }
  }

  claim before sheet.render(_, _, _, with_totals) { with_totals == options.totals }

  office = load(options.rules, text => rules_file.parse(text))
  entered = load(options.counts, text => counts_file.parse(office, text))
  all_findings =
    findings.collect(office, entered, if options.all { none } else { explanations_shown })
  io.write_stdout(sheet.render(office, entered, all_findings, options.totals))
  exit_code(office, entered)
}

fn exit_code(office: Rules, entered: Counts) -> u8 {
  claim result == if balance.all_hold(office, entered) { exit_ok } else { exit_not_balanced }

  if balance.unbalanced_styles(office, entered).is_empty() { exit_ok } else { exit_not_balanced }
}

fn main() -> u8 {
  claim print_sheet.calls.size <= 1
  claim every print_sheet(_) returned code { result == code }
  claim if print_sheet failed _ { result == 2 or result == 3 }
  claim never uses Stdout except [print_sheet, cli.read, cli.report]

  options = cli.read<Options>("closing") catch e { return cli.report(e) }
  print_sheet(options) catch failure {
    match failure {
      BadInput(bad) => io.report(exit_bad_input, "closing: {system.unquoted_line(bad.message)}")
      io.Error(e) => io.report(exit_output_lost, "closing: the output is incomplete: {e}")
    }
  }
}
