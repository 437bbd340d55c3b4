// Reads the input's statements, and checks that they make sense together.
import graph
import ./approval_reader
import ./choices { Course }
import ./double_counting
import ./source { Change, Requirement, Source }
import ./tokens { Mistake, Statement }
import ./wording

// What the input says, less the approvals that are malformed or are a course's second.
pub data Reading { source: Source, malformed_approvals: List<Mistake> }

pub data Invalid { mistakes: List<Mistake> }

// Finds the first mistake of each statement that has one. It fails with them all, unless they're
// only in approvals, which the rest of the input doesn't depend on.
pub fn read(text: Str) -> Reading {
  var source = Source.new(), mistakes = List<Mistake>(), malformed_approvals = List<Mistake>()
  var statements = tokens.statements(text)
  for edit statement in statements {
    if approval_reader.is_next(statement) {
      read_approval(edit source, statement) catch mistake { malformed_approvals.push(mistake) }
      continue
    }

    read_statement(edit source, edit statement) catch e {
      mistakes.push(match e {
        Mistake(mistake) => mistake
        TooDeep(_) => statement.mistake("the parentheses are nested too deeply")
      })
    }
  }

  if circular_change(source) is some(mistake) { mistakes.push(mistake) }
  if mistakes.is_empty() {
    mistakes = unused_safety_courses(source) + double_counting.mistakes(source)
  }

  if mistakes.is_empty() and source.requirements.is_empty() {
    mistakes.push(Mistake { line: 1, message: "the file has no requirements" })
  }

  if mistakes.is_empty() { return Reading { source, malformed_approvals } }
  fail Invalid { mistakes: (mistakes + malformed_approvals).sorted_by(it => it.line) }
}

fn read_statement(edit source: Source, edit input: Statement) {
  input.check_layout()
  if input.eat("safety") { return read_safety(edit source, edit input) }
  subjects = source.names.read_courses(edit input, "and")
  if subjects.size == 1 and input.eat("requires") {
    read_requirement(edit source, edit input, subjects[0])
  } else if input.eat("becomes") or input.eat("become") {
    read_change(edit source, edit input, subjects)
  } else {
    fail input.expected(if subjects.size == 1 { "'requires' or 'becomes'" } else { "'become'" })
  }
}

fn read_requirement(edit source: Source, edit input: Statement, course: Course) {
  if source.requirements.get(course) is some(earlier) {
    fail input.mistake(
      "{source.names.of(course)} already has a requirement, on line {earlier.line}"
    )
  }

  text = input.remaining_text()
  rule = wording.read_rule(edit input, edit source.names)
  if input.peek() is not none {
    fail input.expected("'and', 'or' or the end of the requirement")
  }

  source.requirements[course] = Requirement { course, rule, wording: text, line: input.line() }
}

fn read_change(edit source: Source, edit input: Statement, retired: [Course]) {
  replacements = source.names.read_courses(edit input, "and")
  if input.peek() is not none { fail input.expected("'and' or the end of the equivalence") }
  var seen = Set<Course>()
  for course in retired + replacements {
    if not seen.add(course) {
      fail input.mistake(
        "{source.names.of(course)} is named twice, but each course needs its own code"
      )
    }
  }

  source.changes.push(Change { retired: copy retired, replacements, line: input.line() })
}

fn read_safety(edit source: Source, edit input: Statement) {
  for course in source.names.read_courses(edit input, ",") { source.safety[course] = input.line() }
  if input.peek() is not none { fail input.expected("',' or the end of the safety courses") }
}

fn read_approval(edit source: Source, input: Statement) {
  input.check_layout()
  approval = approval_reader.read(input, edit source.names)
  if source.approvals.get(approval.course) is some(earlier) {
    fail input.mistake(
      "{source.names.of(approval.course)} is already approved, on line {earlier.line}"
    )
  }

  source.add_approval(approval)
}

// A misspelled safety course would leave the real one unprotected.
fn unused_safety_courses(source: Source) -> List<Mistake> {
  var used = Set.of(source.changes.flat_map(change => change.retired + change.replacements))
  for course, requirement in source.requirements {
    used.extend([course] + requirement.rule.courses())
  }

  source.safety.filter_map((course, line) => {
    if used.has(course) { return none }
    Mistake { line, message: "{source.names.of(course)} isn't in any requirement or equivalence" }
  })
}

// A course that comes back was a code that got reused, and would merge unrelated courses.
fn circular_change(source: Source) -> Mistake? {
  var successors = List.filled(source.names.count(), List<Int>())
  for change in source.changes {
    for course in change.retired {
      successors[course].extend(change.replacements.map(it => Int(it)))
    }
  }

  _ = graph.Graph.of_lists(successors).reverse_toposort() catch cycle {
    course = Int(cycle.nodes[0])
    change =
      source.changes.first_where(it => it.retired.has(course)) else panic("it has a successor")
    message =
      "{source.names.of(course)} ends up replacing itself, but each course needs its own code"
    return Mistake { line: change.line, message }
  }

  none
}
