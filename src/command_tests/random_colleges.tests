// Compares the command with the model, on random colleges under random options.
import csv
import random
import server/scenarios { CommandResult, read_file, run_command }
import ../test_helpers/catalog_checks
import ../test_helpers/colleges
import ../test_helpers/command { header, with_input }
import ../test_helpers/report_checks
import ../test_helpers/short_name_checks

test "a random college's catalog and report agree with the model" (seed: u64) with scenarios {
  var rng = random.new(seed)
  check_college(colleges.draw(edit rng), edit rng)
}

test "fitting leaves a way into a course that names itself" (seed: u64) with scenarios {
  var rng = random.new(seed)
  check_college(colleges.draw_self_naming(edit rng), edit rng)
}

fn check_college(college: colleges.College, edit rng: random.Rng) {
  flags = catalog_checks.draw_flags(edit rng)
  input = college.file(edit rng)
  apart_input = college.with_requirements_apart().file(edit rng)
  with_input(input, () => {
    scenarios.write_file("apart", apart_input)
    expect run_command("apart --out apart.csv").exit_code == 0
    apart = catalog_checks.read(read_file("apart.csv") else "")
    expect run_command("in --out full.csv").stderr == ""
    outcome = run_command("in --out out.csv{flags.written()}")
    unlimited = catalog_checks.read(read_file("full.csv") else "")
    entries = catalog_checks.read(read_file("out.csv") else "")
    expect outcome.exit_code == if entries.all(entry => entry.is_exact) { 0 } else { 1 }
    expect entries.map(entry => entry.course) == college.current().filter(course => {
      college.originals(course).any(original => college.requirements.has(original))
    })

    requests = report_checks.requests(outcome.stdout, entries, college)
    var students_rng = copy rng
    for at, entry in entries {
      full = unlimited[at].lists
      students = catalog_checks.students_for(full, edit students_rng)
        + catalog_checks.students_for(entry.lists, edit students_rng)
      catalog_checks.check_entry(entry, full, apart, students, college, flags)
      if not entry.is_exact {
        report_checks.check_request(requests[entry.course], entry, full, students, college, flags)
      }
    }
  })
}

test "--max-name replaces just the long names, or refuses if that would matter" (seed: u64)
    with scenarios {
  var rng = random.new(seed)
  college = colleges.draw(edit rng)
  names = short_name_checks.draw_names(edit rng)
  flags = catalog_checks.draw_flags(edit rng).written()
  limits = [1 + rng.below(4), 5 + rng.below(8), 19 + rng.below(8)]
  with_input(short_name_checks.with_names(college.file(edit rng), names), () => {
    full = run_command("in --out full.csv{flags}")
    expect full.stderr == ""
    for most in limits {
      scenarios.write_file("out.csv", "earlier")
      outcome = run_command("in --out out.csv{flags} --max-name {most}")
      cuts = short_name_checks.cuts(read_file("full.csv") else "", most)
      written = read_file("out.csv") else ""
      if cuts.changes_meaning(college, names) {
        expect outcome.exit_code == 2 and outcome.stdout == "" and written == "earlier"
        expect outcome.stderr.contains("has to tell apart")
      } else {
        expect outcome == CommandResult { ..full, stdout: full.stdout + cuts.block() }
        expect written.starts_with(header) and csv.rows(written, ',')[1..] == cuts.new_rows()
      }
    }
  })
}
