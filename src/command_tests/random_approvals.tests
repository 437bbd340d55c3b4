// Runs the real main on random colleges with approvals, and compares it with the model.
import random
import server/scenarios { read_file, run_command, write_file }
import ../test_helpers/approval_model
import ../test_helpers/catalog_checks { Flags, Written }
import ../choices { Choice, Course }
import ../test_helpers/colleges { College, course_count }
import ../deadlocks { Prerequisites }
import ../main
import ../test_helpers/model { registers }
import ../test_helpers/report_checks
import ../test_helpers/sample_lists { admission_of }

test "random approvals are refused or written as the model says" (seed: u64) with scenarios {
  scenarios.run(main.main, autostart: false, () => {
    var rng = random.new(seed)
    var college = if rng.below(4) == 0 {
      colleges.draw_self_naming(edit rng)
    } else {
      colleges.draw(edit rng)
    }

    flags = if rng.below(2) == 0 { Flags {} } else { catalog_checks.draw_flags(edit rng) }
    input = college.file(edit rng)
    apart = catalog_of(college.with_requirements_apart().file(edit rng), Flags {})
    full = catalog_of(input, Flags {})
    for _ in 0..1 + rng.below(2) {
      start = full[rng.below(full.size)]
      course = if rng.below(12) == 0 { rng.below(course_count) } else { start.course }
      college.approvals[course] = approval_model.draw(start.lists, edit rng)
    }

    // Other entries keep the lists that they have without any approvals.
    expected = catalog_of(input, flags).map(entry => {
      approved = college.approvals.get(entry.course) else return entry
      Written { course: entry.course, is_exact: false, lists: approved.all_lists() }
    })

    write_file("in", college.approvals.map((course, it) => it.statement(course)).join("") + input)
    outcome = run_command("in --out out.csv{flags.written()}")
    circular = circular_in(expected, college)
    check_refusals(outcome.stderr, circular, college, apart, flags)
    if not outcome.stderr.is_empty() {
      expect outcome.exit_code == 2 and outcome.stdout == "" and read_file("out.csv") is none
      return
    }

    written = checked_rows(read_file("out.csv") else "", expected, college)
    is_settled = written.all(it => it.is_exact or college.approvals.has(it.course))
    expect outcome.exit_code == if is_settled { 0 } else { 1 }
    blocks = report_checks.requests(outcome.stdout, written, college)
    for at, entry in written {
      block = blocks.get(entry.course) else ""
      expect block.contains("lead back to it") == circular.has(entry.course)
      students = catalog_checks.students_for(full[at].lists, edit rng)
        + catalog_checks.students_for(entry.lists, edit rng)
      if college.approvals.has(entry.course) {
        report_checks.check_approved(block, entry, students, college)
      } else if not entry.is_exact {
        report_checks.check_request(block, entry, full[at].lists, students, college, flags)
      }
    }
  })
}

fn catalog_of(input: Str, flags: Flags) -> List<Written> {
  write_file("plain", input)
  expect run_command("plain --out plain.csv{flags.written()}").stderr == ""
  catalog_checks.read(read_file("plain.csv") else "")
}

// This borrows the program's search for loops, which has a model of its own in deadlocks.tests.
fn circular_in(catalog: [Written], college: College) -> List<Int> {
  admissions = catalog.map(it => admission_of(it.lists.map(list => list.map(offer => {
    Choice { course: offer.course, is_concurrent: offer.standard.is_concurrent }
  }))))

  bare = List.filled_by(catalog.size, at => Prerequisites.of(catalog[at].course, admissions[at]))
  current = Set.of(college.current().map(it => Course(it)))
  deadlocks.circular_courses(bare, current).map(it => Int(it))
}

// The approvals are the first statements in the file.
fn check_refusals(stderr: Str, circular: [Int], college: College, apart: [Written], flags: Flags) {
  var messages = stderr.lines(), next_line = 1
  for course, approved in college.approvals {
    line = next_line
    next_line += 1 + approved.all_lists().size
    loop_words: Text? = if circular.has(course) { "no way in" } else { none }
    words = (approval_model.refusal(course, college, apart, flags) else loop_words) else continue
    expect not messages.is_empty()
    message = messages.remove(0)
    expect message.starts_with("in:{line}: C {course} ") and message.contains(words)
    if words == "finished" {
      early = approval_model.taken_too_early(course, college, apart)
      expect early.any(it => message.contains("takes C {it} as concurrent"))
    }

    waives_safety = approved.waived.any(it => college.safety_courses().has(it))
    if words == "not waived" or (words == "safety" and not waives_safety) {
      history = message.split_text(": ").last() else ""
      student = report_checks.student_with(report_checks.attempts_in(history))
      expect registers(approved.lists, student)
      expect if words == "safety" {
        college.originals(course).any(it => not college.meets_safety(it, student))
      } else {
        approval_model.skips_more(student, course, college)
      }
    }
  }

  expect messages.is_empty()
}

// Returns the CSV's entries, along with those that have no lists, and so no rows.
fn checked_rows(text: Str, expected: [Written], college: College) -> List<Written> {
  found = catalog_checks.read(text, college.approvals.keys())
  expect found.map(it => (it.course, it.lists))
    == expected.filter(it => not it.lists.is_empty()).map(it => (it.course, it.lists))
  expected.map(entry => found.first_where(it => it.course == entry.course) else entry)
}
