import ./catalog
import ./test_helpers/inputs { source_of }

fn report_of(input: Str) -> Text {
  parsed = source_of(input)
  text(catalog.build(parsed), parsed)
}

test "an exact catalog has a short report" {
  expect report_of("A becomes B\nC requires A and D") == """
    1 requirement: 1 exact, 0 needing manual approval.

    Exact: C

    In no equivalence, so taken as unchanged: C, D

    """
}

test "a circular course is reported, though it treats nobody differently" {
  expect report_of("A becomes N\nN requires A") == """
    1 requirement: 0 exact, 1 needing manual approval.

    N needs manual approval.
      Its prerequisites lead back to it, so no new student can ever enter it.
      The catalog asks for one course from each list:
        1. A or N
      Original: N requires A
        The catalog admits the same students.

    """
}

test "a combined course shows whom each original would have admitted" {
  input = "A and B and C become N\nA requires X min B\nB requires X min C concurrent"
  expect report_of(input) == """
    1 requirement: 0 exact, 1 needing manual approval.

    N needs manual approval.
      It takes on several requirements that differ, and asks for all of them.
      The catalog asks for one course from each list:
        1. X min B
      Original: A requires X min B
        The catalog admits the same students.
      Original: B requires X min C concurrent
        Admitted before, refused now: X (C)
      Original: C requires nothing
        Admitted before, refused now: no courses

    In no equivalence, so taken as unchanged: X

    """
}
