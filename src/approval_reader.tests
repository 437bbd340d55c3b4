import ./test_helpers/inputs { source_of }

fn approval_in(text: Str) -> Approval { source_of("{text}\nZ requires Y").approvals.values()[0] }

fn mistake_in(text: Str) -> Text {
  var known = Names.new()
  _ = read(tokens.statements(text)[0], edit known) catch e { return "{e.line}: {e.message}" }
  "no mistake"
}

test "each indented line is one list, whatever its number" {
  input = "approve N waiving A, \"B, c\"\n  7. D min C or a concurrent\n\n  # note\n\t7. E  # note"
  expect approval_in(input) == Approval {
    course: 0,
    line: 1,
    waived: [1, 2],
    admission: :automatic([
      [Choice { course: 3, minimum: 4 }, Choice { course: 1, is_concurrent: true }],
      [Choice { course: 4 }],
    ]),
  }
}

test "a name that ends a line doesn't take the next list's number" {
  input = source_of("approve N\n  1. A\n  2. B\nN requires A and B")
  expect input.unchanged_courses().map(it => input.names.of(it)) == ["N", "A", "B"]
}

test "the last list may be the course's own manual approval, however it's spelled" {
  name = each("AUT 125", "aut-125", "\"Aut 125\"")
  expect approval_in("APPROVE AUT 125\n  1. MANUAL 101\n  2. Manual approval for {name}")
    == Approval { course: 0, line: 1, admission: :held([[Choice { course: 1 }]]) }
}

test "a manual approval anywhere else is refused" {
  own = "MANUAL APPROVAL FOR N"
  expect mistake_in("approve N\n  1. {own}\n  2. {each("A", own)}")
    == "3: the manual approval has to be the last list"
  expect mistake_in("approve N\n  1. A or {own}")
    == "2: a manual approval has to be alone in its list"
  list = each("{own} or A", "{own} concurrent", "MANUAL APPROVAL FOR M", "MANUAL APPROVAL")
  expect mistake_in("approve N\n  1. {list}") == "2: expected {own}, alone in its list"
}

test "a list has to be in the report's form" {
  for (list, message) in [
    ("A or B", "expected a list's number, such as '1.', but found 'A'"),
    ("waiving A", "expected a list's number, such as '1.', but found 'waiving'"),
    ("1 A", "expected '.' after the list's number, but found 'A'"),
    ("1.", "expected a course, but the line ends"),
    ("1. A or\n  B", "expected a course, but the line ends"),
    ("1. A and B", "expected 'or' or the end of the list, but found 'and'"),
    ("1. (A or B) min C", "expected a course, but found '('"),
    ("1. any 1 of (A, B)", "expected a course, but found 'any'"),
    ("1. Placement test", "expected 'or' or the end of the list, but found 'test'"),
    ("1. A 1 min B or C or a-1 concurrent", "A 1 is in this list twice"),
  ] {
    expect mistake_in("approve N\n  {list}") == "2: {message}"
  }
}

test "the first line has one course, and all of its waivers" {
  expect mistake_in("approve N, M") == "1: expected 'waiving' or the end of the line, but found ','"
  expect mistake_in("approve N waiving A,\n  B") == "1: expected a course, but the line ends"
  expect mistake_in("approve N waiving A and B")
    == "1: expected ',' or the end of the line, but found 'and'"
}

test "a course may still be named 'approve' or 'waiving'" {
  statement = each(
    "approve requires waiving",
    "APPROVE 101 requires A",
    "approve becomes A",
    "approve and waiving become A",
  )

  expect source_of("{statement}\nZ requires approve").approvals.is_empty()
  expect approval_in("approve approve waiving waiving")
    == Approval { course: 0, line: 1, waived: [1] }
}
