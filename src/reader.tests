import ./test_helpers/inputs { mistakes_in, source_of }

test "every statement's mistake is reported" {
  expect mistakes_in("A requires B C\nA needs B\nA becomes B or C\nD requires B\nand C") == [
    "1: expected 'and', 'or' or the end of the requirement, but found 'C'",
    "2: expected 'requires' or 'becomes', but found 'needs'",
    "3: expected 'and' or the end of the equivalence, but found 'or'",
    "5: expected a course, but found 'and'",
  ]
}

test "a comment doesn't swallow the requirements after an old Mac line ending" {
  expect source_of("safety S\nN requires A # note\rM requires S\r\nS becomes T").requirements.size
    == 2
}

test "a second requirement doesn't silently replace the first" {
  expect mistakes_in("A requires B\na requires C") == ["2: A already has a requirement, on line 1"]
}

test "a second approval doesn't silently replace the first" {
  expect mistakes_in("approve A\nA requires B\napprove a\n  1. B")
    == ["3: A is already approved, on line 1"]
}

test "a reused code is refused" {
  expect mistakes_in("A becomes A and B")
    == ["1: A is named twice, but each course needs its own code"]
  expect mistakes_in("A becomes B\nB and C become A")
    == ["1: A ends up replacing itself, but each course needs its own code"]
}

test "an empty file and absurd nesting are refused" {
  expect mistakes_in("# nothing\n") == ["1: the file has no requirements"]
  expect mistakes_in("A requires {"(".repeat(1000)}")
    == ["1: the parentheses are nested too deeply"]
}

test "a misspelled safety course is refused" {
  expect mistakes_in("safety AUTO 100, AUTO 150\nN requires AUTO 100 and AUTO 105")
    == ["1: AUTO 150 isn't in any requirement or equivalence"]
}

test "a course can't have the name that closes a course" {
  expect mistakes_in("safety S\nN requires S and \"MANUAL APPROVAL\"\nA becomes manual-approval")
    == [
      "2: the catalog uses MANUAL APPROVAL itself, so give this another name",
      "3: the catalog uses MANUAL APPROVAL itself, so give this another name",
    ]
  expect mistakes_in("N requires S\nM requires \"Manual approval for N\"")
    == ["2: the catalog uses MANUAL APPROVAL itself, so give this another name"]
}

test "damaged input is read or refused, and never crashes" (
  position: u16,
  replacement: Text,
  removed: u8,
) {
  valid = "safety S\nA 1 and B become C\n\"D x\" requires S min C+ and\n  any two of (A 1, B or E concurrent, F)"
    + "\napprove \"D x\" waiving F, B\n  1. S min B or E concurrent\n  2. MANUAL APPROVAL FOR \"D x\""
  start = Int(position) % valid.size
  end = min(start + Int(removed) % 8, valid.size)
  expect mistakes_in("{valid[..start]}{replacement}{valid[end..]}").all(it => not it.contains("\n"))
}
