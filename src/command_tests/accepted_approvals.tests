// The catalog and the report for approvals that pass their checks.
import server/scenarios { read_file, run_command }
import ../test_helpers/command { header, with_input }

test "an approved entry's rows are the written ones, with or without --loosen" with scenarios {
  input = """
    Old becomes New
    "Brakes, advanced" requires (Old or A concurrent) and B and C
    Open requires A
    approve Open waiving A
    approve "Brakes, advanced"
      3. B min C+
      1. A concurrent or New
      2. MANUAL APPROVAL FOR "Brakes, advanced"
    """
  flags = each("", " --loosen --max-lists 3 --max-choices 2")
  with_input(input, () => {
    expect run_command("in --out out.csv{flags}").exit_code == 0
    expect read_file("out.csv") == header + """
      "Brakes, advanced",approved,1,B,C+,no
      "Brakes, advanced",approved,2,A,D-,yes
      "Brakes, advanced",approved,2,New,D-,no
      "Brakes, advanced",approved,3,"MANUAL APPROVAL FOR Brakes, advanced",D-,no

      """
  })
}

test "approved entries still show who's treated differently, and exit with 0" with scenarios {
  input = """
    safety AUTO 100
    AUTO 100 becomes AUT 101
    AUTO 120 and AUTO 121 become AUT 125
    AUTO 210 becomes AUT 215
    AUTO 120 requires AUTO 100 min C
    AUTO 121 requires AUTO 100 min C and MATH 90 concurrent
    AUTO 210 requires MATH 90
    AUT 290 requires AUTO 100 min C and any two of (AUTO 120, AUTO 130, AUTO 140, AUTO 210 concurrent)
    approve AUT 290
        1. AUTO 100 min C or AUT 101 min C
        2. AUTO 120 or AUT 125 or AUTO 130 or AUTO 140
        3. AUTO 130 or AUTO 140 or AUTO 210 concurrent or AUT 215 concurrent
        4. AUTO 120 or AUT 125 or AUTO 210 concurrent or AUT 215 concurrent
    approve AUT 125 waiving MATH 90   # the new course teaches its own math
        1. AUTO 100 min C or AUT 101 min C
    """
  with_input(input, () => {
    outcome = run_command("in --out out.csv --max-lists 4 --max-choices 5")
    expect outcome.exit_code == 0
    expect outcome.stdout == """
      3 requirements: 1 exact, 2 approved, 0 needing manual approval.

      AUT 125 is approved, waiving MATH 90.
        The catalog asks for one course from each list:
          1. AUTO 100 min C or AUT 101 min C
        Original: AUTO 120 requires AUTO 100 min C
          The catalog admits the same students.
        Original: AUTO 121 requires AUTO 100 min C and MATH 90 concurrent
          Refused before, admitted now: AUTO 100 (C)

      AUT 290 is approved.
        The catalog asks for one course from each list:
          1. AUTO 100 min C or AUT 101 min C
          2. AUTO 120 or AUT 125 or AUTO 130 or AUTO 140
          3. AUTO 130 or AUTO 140 or AUTO 210 concurrent or AUT 215 concurrent
          4. AUTO 120 or AUT 125 or AUTO 210 concurrent or AUT 215 concurrent
        Original: AUT 290 requires AUTO 100 min C and any two of (AUTO 120, AUTO 130, AUTO 140, AUTO 210 concurrent)
          Admitted before, refused now: AUTO 100 (C), AUTO 130 (D-), AUTO 140 (D-)

      Exact: AUT 215

      In no equivalence, so taken as unchanged: AUT 290, AUTO 130, AUTO 140, MATH 90

      """
  })
}

test "an approval may ask for nothing, and frees the rest of its loop" with scenarios {
  input = """
    approve AUT 125 waiving AUTO 120
    approve ENG 200 waiving ENG 210, ELEC 105
      1. MATH 90
    AUTO 120 and AUTO 121 become AUT 125
    AUTO 121 requires AUTO 120
    BRK 150 requires MATH 90 or MATH 120
    ENG 200 requires ENG 210 and ELEC 105 min B and MATH 90
    ENG 210 requires ENG 200
    """
  with_input(input, () => {
    outcome = run_command("in --out out.csv --max-choices 1")
    expect outcome.exit_code == 1
    expect outcome.stdout == """
      4 requirements: 1 exact, 2 approved, 1 needing manual approval.

      AUT 125 is approved, waiving AUTO 120.
        The catalog asks for nothing.
        Original: AUTO 121 requires AUTO 120
          Refused before, admitted now: no courses
        Original: AUTO 120 requires nothing
          The catalog admits the same students.

      BRK 150 needs manual approval.
        In full a list has 2 choices, and the limit is 1.
        The catalog asks for one course from each list:
          1. MATH 90
        Original: BRK 150 requires MATH 90 or MATH 120
          Admitted before, refused now: MATH 120 (D-)

      ENG 200 is approved, waiving ENG 210, ELEC 105.
        The catalog asks for one course from each list:
          1. MATH 90
        Original: ENG 200 requires ENG 210 and ELEC 105 min B and MATH 90
          Refused before, admitted now: MATH 90 (D-)

      Exact: ENG 210

      In no equivalence, so taken as unchanged: BRK 150, ELEC 105, ENG 200, ENG 210, MATH 120, MATH 90

      """
  })
}

test "an approval may hold a course for staff, close it, or leave out an old code" with scenarios {
  input = """
    safety ORIENTATION
    AUTO 100 becomes AUT 101
    ENG 200 requires ORIENTATION and MATH 90 and WELD 100 and ELEC 110
    ENG 210 requires ORIENTATION
    ENG 220 requires AUTO 100 min C
    approve ENG 200
      1. ORIENTATION
      4. ELEC 110
      5. MANUAL APPROVAL FOR ENG 200
    approve ENG 210
      1. MANUAL APPROVAL FOR ENG 210
    approve ENG 220
      1. AUT 101 min C
    """
  with_input(input, () => {
    outcome = run_command("in --out out.csv --max-lists 3")
    expect outcome.exit_code == 0
    expect outcome.stdout == """
      3 requirements: 0 exact, 3 approved, 0 needing manual approval.

      ENG 200 is approved.
        The catalog asks for one course from each list:
          1. ORIENTATION
          2. ELEC 110
          3. MANUAL APPROVAL FOR ENG 200
        Original: ENG 200 requires ORIENTATION and MATH 90 and WELD 100 and ELEC 110
          Refused before, admitted if approved: ORIENTATION (D-), ELEC 110 (D-)

      ENG 210 is approved.
        The catalog asks for one course from each list:
          1. MANUAL APPROVAL FOR ENG 210
        Original: ENG 210 requires ORIENTATION
          Admitted before, refused now: ORIENTATION (D-)

      ENG 220 is approved.
        The catalog asks for one course from each list:
          1. AUT 101 min C
        Original: ENG 220 requires AUTO 100 min C
          Admitted before, refused now: AUTO 100 (C)

      In no equivalence, so taken as unchanged: ELEC 110, ENG 200, ENG 210, ENG 220, MATH 90, ORIENTATION, WELD 100

      """
  })
}
