// Reads an `approve` statement, in which staff give a course's lists themselves.
import ./choices { Choice, Course }
import ./names { Names }
import ./source { Approval }
import ./tokens { Statement }
import ./wording

// "APPROVE 101 requires ..." and "Approve becomes ..." are about a course with that name.
pub fn is_next(input: Statement) -> Bool {
  input.is_next("approve") and input.peek(ahead: 1) is some(token) and names.starts_name(token)
}

// It takes a line at a time, or a name that ends one list would take the next list's number.
pub fn read(statement: Statement, edit names: Names) -> Approval {
  var lines = statement.lines()
  var approval = read_heading(edit lines[0], edit names)
  var written = List<List<Choice>>(), has_manual = false
  for edit input in lines[1..] {
    if has_manual {
      fail input.mistake("the manual approval has to be the last list")
    }

    skip_number(edit input)
    if is_manual_next(input) {
      read_manual(edit input, edit names, approval.course)
      has_manual = true
    } else {
      written.push(read_list(edit input, edit names))
    }
  }

  approval.admission = if not has_manual {
    :automatic(written)
  } else if written.is_empty() {
    :closed
  } else {
    :held(written)
  }

  approval
}

fn read_heading(edit input: Statement, edit names: Names) -> Approval {
  input.skip()
  var approval = Approval { course: names.read_course(edit input), line: input.line() }
  if input.peek() is none { return approval }
  if not input.eat("waiving") { fail input.expected("'waiving' or the end of the line") }
  approval.waived = names.read_courses(edit input, ",")
  if input.peek() is not none { fail input.expected("',' or the end of the line") }
  approval
}

fn skip_number(edit input: Statement) {
  has_number = input.peek() is some(token)
    and token.kind == :word
    and token.text.bytes.all(byte => byte.is_digit())
  if not has_number { fail input.expected("a list's number, such as '1.'") }
  input.skip()
  if not input.eat(".") { fail input.expected("'.' after the list's number") }
}

fn is_manual_next(input: Statement) -> Bool {
  input.is_next("manual") and input.is_next("approval", ahead: 1)
}

// Another course's approval would let one grant open two courses.
fn read_manual(edit input: Statement, edit names: Names, course: Course) {
  has_words = input.eat("manual") and input.eat("approval") and input.eat("for")
  if not has_words or names.read_course(edit input) != course or input.peek() is not none {
    fail input.mistake("expected {names.approval_for(course)}, alone in its list")
  }
}

fn read_list(edit input: Statement, edit names: Names) -> List<Choice> {
  var list = List<Choice>(), seen = Set<Course>()
  loop {
    if is_manual_next(input) {
      fail input.mistake("a manual approval has to be alone in its list")
    }

    choice = wording.read_choice(edit input, edit names)
    if not seen.add(choice.course) {
      fail input.mistake("{names.of(choice.course)} is in this list twice")
    }

    list.push(choice)
    if input.peek() is none { return list }
    if not input.eat("or") { fail input.expected("'or' or the end of the list") }
  }
}
