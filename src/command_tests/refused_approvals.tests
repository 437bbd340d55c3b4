// Approvals that are refused, and their messages.
import server/scenarios
import ../test_helpers/command { refusals_of }

test "a waiver doesn't lower another course's grade" with scenarios {
  expect refusals_of("""
    ENG 200 requires (MATH 90 and ELEC 105 min C) or ELEC 110
    approve ENG 200 waiving MATH 90
      1. ELEC 105 or ELEC 110
    """)
    == [
      "in:2: ENG 200 can't be approved: it admits someone without a prerequisite of ENG 200"
        + " that's not waived: ELEC 105 (D-)",
    ]
}

test "neither a waiver nor a manual approval stands in for safety" with scenarios {
  expect refusals_of("""
    safety AUTO 100
    AUTO 100 becomes AUT 101
    ENG 200 requires (AUT 101 or WELD 100) and MATH 90
    approve ENG 200 waiving WELD 100
      1. MATH 90
      2. MANUAL APPROVAL FOR ENG 200
    """)
    == [
      "in:4: ENG 200 can't be approved: it admits someone without a safety prerequisite of ENG 200:"
        + " MATH 90 (D-)",
    ]
}

test "a waived course's new code can't be taken alongside" with scenarios {
  expect refusals_of("""
    AUTO 110 becomes AUT 111
    ENG 200 requires AUTO 110 and MATH 90
    approve ENG 200 waiving AUTO 110
      1. AUTO 110 or AUT 111 concurrent
      2. MATH 90
    """)
    == [
      "in:3: ENG 200 can't be approved: it takes AUT 111 as concurrent, but that had to be finished"
        + " for ENG 200",
    ]
}

test "an approved entry's manual approval counts toward --max-lists" with scenarios {
  input = """
    ENG 200 requires MATH 90 and WELD 100 and ELEC 110
    approve ENG 200
      1. MATH 90
      2. WELD 100
      3. MANUAL APPROVAL FOR ENG 200
    """
  expect refusals_of(input, "--max-lists 2 --loosen")
    == ["in:2: ENG 200 can't be approved: it has 3 lists, and the limit is 2"]
}

test "an approval can't drop the way into a loop" with scenarios {
  expect refusals_of("""
    ENG 200 requires ENG 210 or MATH 90
    ENG 210 requires ENG 200
    approve ENG 200
      1. ENG 210
    """)
    == [
      "in:3: ENG 200 can't be approved: its prerequisites lead back to it,"
        + " so a new student has no way in",
    ]
}

test "each refused approval is reported once, in the file's order" with scenarios {
  input = """
    safety S
    Old becomes A and B and C and D and E
    Old requires S
    approve D waiving S
      1. D
    approve X
    approve C
      1. S or X or Y
    approve Old
    approve E
      1. S
    approve B
      1. S or X
      2. S min C
    approve A
      1. S
      2. Old
    """
  expect refusals_of(input, "--max-choices 2") == [
    "in:4: D can't be approved: it waives S, a safety course or an equivalent",
    "in:6: X can't be approved: it has no entry, since no requirement applies to it",
    "in:7: C can't be approved: 'S or X or Y' has 3 choices, and the limit is 2",
    "in:9: Old can't be approved: it's retired, so approve the courses that replaced it",
    "in:12: B can't be approved: 'S or X' is redundant, since 'S min C' implies it",
    "in:15: A can't be approved: 'Old' has no current course, so a new student has no way in",
  ]
}

test "a malformed approval is refused, and hides no other mistake" with scenarios {
  input = "M requires A\nN requires A\napprove N\n  1. A or A\n"
  repeat = "in:4: A is in this list twice"
  expect refusals_of(input) == [repeat]
  expect refusals_of("{input}M requires B")
    == [repeat, "in:5: M already has a requirement, on line 1"]
  expect refusals_of("{input}approve A\napprove A") == [
    repeat,
    "in:5: A can't be approved: it has no entry, since no requirement applies to it",
    "in:6: A is already approved, on line 5",
  ]
}

test "a malformed approval and a faulty one are refused in the same run" with scenarios {
  input = """
    ENG 200 requires MATH 90
    ENG 210 requires MATH 90 and WELD 100
    approve ENG 200
      1. MATH 90 or MATH 90
    approve ENG 210
      1. MATH 90
      2. MATH 90 or WELD 100
    """
  expect refusals_of(input) == [
    "in:4: MATH 90 is in this list twice",
    "in:5: ENG 210 can't be approved: 'MATH 90 or WELD 100' is redundant, since 'MATH 90'"
      + " implies it",
  ]
}

test "an approval isn't blamed for a loop that a refused one would have mended" with scenarios {
  expect refusals_of("A requires B\nB requires A\napprove A\napprove B\n  1. A") == [
    "in:3: A can't be approved: it admits someone without a prerequisite of A that's not waived:"
      + " no courses",
  ]
}

test "nor is it blamed for a loop through an approval that has no entry" with scenarios {
  expect refusals_of("A requires X\napprove A\n  1. X\napprove X\n  1. A")
    == ["in:4: X can't be approved: it has no entry, since no requirement applies to it"]
}
