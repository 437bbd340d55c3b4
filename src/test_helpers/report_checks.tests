// Reads a printed report back, and checks it against the written catalog and the model.
import ./catalog_checks { Flags, Written }
import ./colleges { College, course_count }
import ./model { Offer, Record, list_text, registers }

// Returns the report's paragraph for each course that isn't exact.
pub fn requests(report: Str, entries: [Written], college: College) -> Map<Int, Text> {
  exact = entries.filter(entry => entry.is_exact).map(entry => "C {entry.course}")
  inexact = entries.filter(entry => not entry.is_exact)
  unchanged = college.current().filter(it => not college.is_changed(it)).map(it => "C {it}")
  var ending = List<Text>()
  if not exact.is_empty() { ending.push("Exact: {exact.join(", ")}") }
  if not unchanged.is_empty() {
    ending.push("In no equivalence, so taken as unchanged: {unchanged.join(", ")}")
  }

  paragraphs = report.trim_suffix("\n").split_text("\n\n").map(it => Text(it))
  approved = if college.approvals.is_empty() { "" } else { " {college.approvals.size} approved," }
  waiting = "{inexact.size - college.approvals.size} needing manual approval."
  expect paragraphs[0].ends_with(": {exact.size} exact,{approved} {waiting}")
  expect paragraphs[1 + inexact.size..] == ending
  Map.of_pairs(List.filled_by(inexact.size, at => (inexact[at].course, paragraphs[1 + at])))
}

// `full` has the entry's lists from a run with no limits.
pub fn check_request(
  request: Str,
  entry: Written,
  full: [List<Offer>],
  students: [List<Record>],
  college: College,
  flags: Flags,
) {
  check_heading(request.cut_text("  Original: ").0, entry, full, flags)
  check_comparisons(request, entry, students, college)
  expect request.contains(" before, ") or request.contains("Its prerequisites lead back to it")
}

pub fn check_approved(block: Str, entry: Written, students: [List<Record>], college: College) {
  waiver = college.approvals[entry.course].waiver()
  verdict = if waiver.is_empty() { "is approved" } else { "is approved,{waiver}" }
  asked = if entry.lists.is_empty() { "nothing." } else { "one course from each list:" }
  shown = model.numbered(entry.lists, entry.course)
  expect block.cut_text("  Original: ").0
    == "C {entry.course} {verdict}.\n  The catalog asks for {asked}\n{shown}"
  check_comparisons(block, entry, students, college)
}

fn check_comparisons(block: Str, entry: Written, students: [List<Record>], college: College) {
  parts = "{block}\n".split_text("  Original: ").map(it => Text(it))
  originals = parts[1..].map(part => model.course_named(part.cut_text(" requires ").0))
  expect originals.sorted() == college.originals(entry.course).sorted()
  for at, original in originals {
    check_comparison(parts[1 + at], original, entry, students, college)
  }
}

fn check_heading(heading: Str, entry: Written, full: [List<Offer>], flags: Flags) {
  expect heading.starts_with("C {entry.course} needs manual approval.\n")
  expect heading.ends_with("from each list:\n{model.numbered(entry.lists, entry.course)}")
  expect heading.contains("staff have to admit each student") == (entry.lists == [[]])

  var sizes = List<Text>()
  if flags.max_lists is some(limit) and full.size > limit {
    sizes.push("it takes {full.size} lists, and the limit is {limit}.")
  }

  if flags.max_choices is some(limit)
      and full.map(list => list.size).max() is some(longest)
      and longest > limit {
    sizes.push("a list has {longest} choices, and the limit is {limit}.")
  }

  expect lines_after("  In full ", heading) == sizes
  kept = model.kept_lists(entry.lists)
  unchecked = full.filter(list => registers(kept, catalog_checks.best_who_fails(list)))
  expect lines_after("    - ", heading) == unchecked.map(list => list_text(list))
}

fn check_comparison(
  text: Str,
  original: Int,
  entry: Written,
  students: [List<Record>],
  college: College,
) {
  lists = model.kept_lists(entry.lists)
  wording = college.requirements.get(original).map(it => model.written(it)) else "nothing"
  expect text.starts_with("C {original} requires {wording}\n")

  refused = lines_after("    Admitted before, refused now: ", text).map(it => attempts_in(it))
  for attempts in refused {
    expect not registers(lists, student_with(attempts))
    check_just_enough(attempts, student => college.admitted(original, student))
  }

  is_automatic = college.approvals.get(entry.course) is some(approved) and not approved.is_manual
  when = if is_automatic { "now" } else { "if approved" }
  admitted = lines_after("    Refused before, admitted {when}: ", text).map(it => attempts_in(it))
  for attempts in admitted {
    expect not college.admitted(original, student_with(attempts))
    check_just_enough(attempts, student => registers(lists, student))
  }

  expect text.contains("admits the same students") == (refused.is_empty() and admitted.is_empty())
  expect text.count("\n") == 1 + max(refused.size + admitted.size, 1)
  for student in students {
    was_admitted = college.admitted(original, student)
    if was_admitted == registers(lists, student) { continue }
    expect if was_admitted { not refused.is_empty() } else { not admitted.is_empty() }
  }
}

// The example is admitted, and wouldn't be with any of its courses left out or any grade lower.
fn check_just_enough(attempts: [Text], is_admitted: fn([Record]) -> Bool) {
  expect is_admitted(student_with(attempts))
  for at in 0..attempts.size {
    expect not is_admitted(student_with(attempts[..at] + attempts[at + 1..]))
  }

  for course, record in student_with(attempts) {
    if record.grade <= 0 { continue }
    var weaker = student_with(attempts)
    weaker[course].grade -= 1
    expect not is_admitted(weaker)
  }
}

fn lines_after(prefix: Str, text: Str) -> List<Text> {
  text.lines().filter_map(line => Text(try line.strip_prefix(prefix)))
}

pub fn attempts_in(history: Str) -> List<Text> {
  if history == "no courses" { [] } else { history.split_text(", ").map(it => Text(it)) }
}

// Each attempt is like "C 3 (B+)" or "C 3 (taking it now)".
pub fn student_with(attempts: [Text]) -> List<Record> {
  var student = List.filled(course_count, Record {})
  for attempt in attempts {
    (name, some(standing)) =
      attempt.trim_suffix(")").cut_text(" (") else panic("an attempt has a standing")
    edit record = student[model.course_named(name)]
    if standing == "taking it now" {
      record.is_taking = true
    } else {
      record.grade = max(record.grade, model.grade_named(standing))
    }
  }

  student
}
