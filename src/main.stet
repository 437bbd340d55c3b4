import cli
import io
import system
import ./catalog
import ./catalog_file
import ./fit
import ./report
import ./source

// Rewrites nested entry requirements as choice lists, and reports those that need manual approval.
data Options {
  file: cli.File,  // the old requirements and the course equivalences
  out: cli.File,  // where to write the catalog, as CSV
  max_lists: fit.Limit?,  // the most lists that a course may have
  max_choices: fit.Limit?,  // the most choices that a list may have
  loosen: Bool,  // if a requirement can't fit, let staff check the parts that aren't about safety
}

Options is cli.Cli { file as "FILE", out as "-o --out CATALOG" }

const all_exact: u8 = 0
const needs_approval: u8 = 1
const bad_input: u8 = 2
const write_failed: u8 = 3

fn main() -> u8 {
  options = cli.read<Options>("recatalog") catch e { return cli.report(e) }
  text = read_input(options) catch e { return complain(bad_input, "{e}") }
  input = source.read(text) catch invalid {
    for mistake in invalid.mistakes {
      io.print_error("{options.file.path().display()}:{mistake.line}: {mistake.message}")
    }

    return bad_input
  }

  limits = fit.Limits { max_lists: options.max_lists, max_choices: options.max_choices }
  entries = catalog.build(input, limits, may_loosen: options.loosen)
  io.save_or_print(
    options.out.path(),
    add => add(catalog_file.text(entries, input.names)),
  ) catch e {
    return complain(write_failed, "can't write the catalog: {e}")
  }

  io.write_stdout(report.text(entries, input)) catch e {
    return complain(write_failed, "the catalog was written, but the report is incomplete: {e}")
  }

  if entries.all(entry => entry.is_exact()) { all_exact } else { needs_approval }
}

type WouldOverwrite {}

WouldOverwrite is Shown {
  fn text(self) -> LogLine { "--out names the input file" }
}

fn read_input(options: Options) -> Text {
  text = io.read_text(options.file.path())

  // An output that can't be looked at isn't the file just read, and writing it will say what's
  // wrong.
  if io.is_same_file(options.file.path(), options.out.path()) catch _ { false } {
    fail WouldOverwrite {}
  }

  text
}

fn complain(exit_code: u8, message: Str) -> u8 {
  io.report(exit_code, "recatalog: {system.unquoted_line(message)}")
}
