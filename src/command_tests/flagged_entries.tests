// Entries that need approval whatever the limits are.
import server/scenarios { read_file, run_command }
import ../test_helpers/command { header, with_input }

test "a loop is flagged, but not a course that follows it, or a lecture and its lab"
    with scenarios {
  input = """
    ENG 200 requires ENG 210
    ENG 210 requires ENG 200
    ENG 220 requires ENG 210
    LAB 100 requires LEC 100 concurrent
    LEC 100 requires LAB 100 concurrent
    """
  with_input(input, () => {
    outcome = run_command("in --out out.csv")
    expect outcome.exit_code == 1
    expect outcome.stdout == """
      5 requirements: 3 exact, 2 needing manual approval.

      ENG 200 needs manual approval.
        Its prerequisites lead back to it, so no new student can ever enter it.
        The catalog asks for one course from each list:
          1. ENG 210
        Original: ENG 200 requires ENG 210
          The catalog admits the same students.

      ENG 210 needs manual approval.
        Its prerequisites lead back to it, so no new student can ever enter it.
        The catalog asks for one course from each list:
          1. ENG 200
        Original: ENG 210 requires ENG 200
          The catalog admits the same students.

      Exact: ENG 220, LAB 100, LEC 100

      In no equivalence, so taken as unchanged: ENG 200, ENG 210, ENG 220, LAB 100, LEC 100

      """
  })
}

test "a requirement that's too large is closed, and staff may approve that" with scenarios {
  numbers = List.filled_by(14, n => 100 + n)
  pairs = numbers.map(n => "(LEC {n} and LAB {n})").join(" or ")
  input = """
    AUT 280 requires {pairs}
    AUT 290 requires {pairs}
    approve AUT 290
      1. MANUAL APPROVAL FOR AUT 290
    """
  with_input(input, () => {
    outcome = run_command("in --out out.csv")
    expect outcome.exit_code == 1
    expect outcome.stdout == """
      2 requirements: 0 exact, 1 approved, 1 needing manual approval.

      AUT 280 needs manual approval.
        Its alternatives multiply into more than 10,000 lists, so staff have to admit each student.
        The catalog asks for one course from each list:
          1. MANUAL APPROVAL FOR AUT 280
        Original: AUT 280 requires {pairs}
          Admitted before, refused now: LEC 100 (D-), LAB 100 (D-)

      AUT 290 is approved.
        The catalog asks for one course from each list:
          1. MANUAL APPROVAL FOR AUT 290
        Original: AUT 290 requires {pairs}
          Admitted before, refused now: LEC 100 (D-), LAB 100 (D-)

      In no equivalence, so taken as unchanged: AUT 280, AUT 290, {numbers.map(n => "LAB {n}").join(", ")}, {numbers.map(n => "LEC {n}").join(", ")}

      """
    expect read_file("out.csv") == header + """
      AUT 280,needs approval,1,MANUAL APPROVAL FOR AUT 280,D-,no
      AUT 290,approved,1,MANUAL APPROVAL FOR AUT 290,D-,no

      """
  })
}
