import cli
import io
import system
import ./catalog_file
import ./conversion { Conversion }
import ./fit
import ./report
import ./short_names
import ./tokens { Mistake }

// Rewrites nested entry requirements as choice lists, and reports those that need manual approval.
data Options {
  file: cli.File,  // the old requirements, the course equivalences and any approvals
  out: cli.File,  // where to write the catalog, as CSV
  max_lists: fit.Limit?,  // the most lists that a course may have
  max_choices: fit.Limit?,  // the most choices that a list may have
  max_name: fit.Limit?,  // the most characters that a name in the catalog may have
  loosen: Bool,  // if a requirement can't fit, let staff check the parts that aren't about safety
}

Options is cli.Cli { file as "FILE", out as "-o --out CATALOG" }

const all_settled: u8 = 0
const needs_approval: u8 = 1
const bad_input: u8 = 2
const write_failed: u8 = 3

fn main() -> u8 {
  options = cli.read<Options>("recatalog") catch e { return cli.report(e) }
  text = read_input(options) catch e { return complain(bad_input, "{e}") }
  limits = fit.Limits { max_lists: options.max_lists, max_choices: options.max_choices }
  Conversion { source, entries } = conversion.convert(text, limits, options.loosen) catch invalid {
    return refuse(invalid.mistakes, options)
  }

  shortened = short_names.names_to_cut(entries, source, options.max_name) catch refused {
    for problem in refused.problems { io.print_error("recatalog: {problem.message()}") }
    return bad_input
  }

  io.save_or_print(
    options.out.path(),
    add => add(catalog_file.text(entries, source.names, options.max_name)),
  ) catch e {
    return complain(write_failed, "can't write the catalog: {e}")
  }

  io.write_stdout(report.text(entries, source, shortened)) catch e {
    return complain(write_failed, "the catalog was written, but the report is incomplete: {e}")
  }

  if entries.any(entry => entry.status() == :needs_approval) { needs_approval } else { all_settled }
}

type WouldOverwrite {}

WouldOverwrite is Shown {
  fn text(self) -> LogLine { "--out names the input file" }
}

fn read_input(options: Options) -> Text {
  text = io.read_text(options.file.path())

  // An output that can't be looked at isn't the file just read, and writing it will say what's
  // wrong.
  if io.is_same_file(options.file.path(), options.out.path()) catch _ { false } {
    fail WouldOverwrite {}
  }

  text
}

fn refuse(mistakes: [Mistake], options: Options) -> u8 {
  for mistake in mistakes.sorted_by(it => it.line) {
    io.print_error("{options.file.path().display()}:{mistake.line}: {mistake.message}")
  }

  bad_input
}

fn complain(exit_code: u8, message: Str) -> u8 {
  io.report(exit_code, "recatalog: {system.unquoted_line(message)}")
}
