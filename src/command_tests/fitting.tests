// Entries that are over --max-lists or --max-choices, and are made stricter or closed.
import csv
import server/scenarios { read_file, run_command }
import ../test_helpers/command { header, with_input }

test "an entry that's over a limit is made stricter, and shows who loses" with scenarios {
  with_input("N requires any two of (A, B, C, D)", () => {
    expect run_command("in --out out.csv --max-lists 4 --max-choices 3").exit_code == 0
    outcome = run_command("in --out out.csv --max-lists 2 --max-choices 2")
    expect outcome.exit_code == 1
    expect outcome.stdout.contains("""
      N needs manual approval.
        In full it takes 4 lists, and the limit is 2.
        In full a list has 3 choices, and the limit is 2.
        The catalog asks for one course from each list:
          1. A or B
          2. C or D
        Original: N requires any two of (A, B, C, D)
          Admitted before, refused now: C (D-), D (D-)
          Admitted before, refused now: A (D-), B (D-)
      """)
  })
}

test "an entry that can't fit admits nobody, and not everybody" with scenarios {
  with_input("N requires A and B", () => {
    expect run_command("in --out out.csv --max-lists 1").exit_code == 1
    expect read_file("out.csv") == "{header}N,needs approval,1,MANUAL APPROVAL FOR N,D-,no\n"
    expect run_command("in --out out.csv --max-lists 0").exit_code == 2
  })
}

test "approval for one closed course doesn't open another" with scenarios {
  with_input("safety S, T\nHybrids requires S and T\nEssay requires A and B", () => {
    expect run_command("in --out out.csv --max-lists 1").exit_code == 1
    rows = csv.rows(read_file("out.csv") else "", ',')
    expect rows[1..].map(row => row[0]) == ["Essay", "Hybrids"]
    expect rows[1][3] != rows[2][3]
  })
}

test "a list isn't shortened to just the course itself" with scenarios {
  input = """
    AUTO 120 and AUTO 121 become AUT 125
    AUTO 121 requires AUTO 120 or WELD 100
    """
  with_input(input, () => {
    outcome = run_command("in --out out.csv --max-choices 1")
    expect outcome.exit_code == 1
    expect outcome.stdout == """
      1 requirement: 0 exact, 1 needing manual approval.

      AUT 125 needs manual approval.
        It takes on several requirements that differ, and asks for all of them.
        In full a list has 3 choices, and the limit is 1.
        The catalog asks for one course from each list:
          1. WELD 100
        Original: AUTO 121 requires AUTO 120 or WELD 100
          Admitted before, refused now: AUTO 120 (D-)
        Original: AUTO 120 requires nothing
          Admitted before, refused now: no courses

      In no equivalence, so taken as unchanged: WELD 100

      """
  })
}

test "lists aren't merged into just the course itself" with scenarios {
  input = """
    AUTO 120 and AUTO 121 become AUT 125
    AUT 125 requires (AUTO 120 or WELD 100) and (AUTO 120 or MATH 90)
    """
  with_input(input, () => {
    outcome = run_command("in --out out.csv --max-lists 1")
    expect outcome.exit_code == 1
    expect outcome.stdout == """
      1 requirement: 0 exact, 1 needing manual approval.

      AUT 125 needs manual approval.
        In full it takes 2 lists, and the limit is 1.
        It can't fit without being weakened, so staff have to admit each student.
        The catalog asks for one course from each list:
          1. MANUAL APPROVAL FOR AUT 125
        Original: AUT 125 requires (AUTO 120 or WELD 100) and (AUTO 120 or MATH 90)
          Admitted before, refused now: AUTO 120 (D-)

      In no equivalence, so taken as unchanged: MATH 90, WELD 100

      """
  })
}

test "a long list drops a retired course, and keeps the newest code first" with scenarios {
  input = """
    AUTO 110 becomes AUT 111 and AUT 112
    AUT 112 becomes AUT 113
    AUT 215 requires AUTO 110 min C
    """
  with_input(input, () => {
    outcome = run_command("in --out out.csv --max-choices 2")
    expect outcome.exit_code == 1
    expect outcome.stdout == """
      1 requirement: 0 exact, 1 needing manual approval.

      AUT 215 needs manual approval.
        In full a list has 3 choices, and the limit is 2.
        The catalog asks for one course from each list:
          1. AUTO 110 min C or AUT 111 min C
          2. AUT 113 min C or AUTO 110 min C
        Original: AUT 215 requires AUTO 110 min C
          Admitted before, refused now: AUT 111 (C), AUT 112 (C)

      In no equivalence, so taken as unchanged: AUT 215

      """
  })
}

test "lists that can't merge by what they share most merge around few enough courses"
    with scenarios {
  input = """
    AUT 290 requires (AUT 110 or AUT 120 or AUT 130) and (AUT 110 or AUT 120 or AUT 140)
      and (AUT 130 or AUT 150) and (AUT 140 or AUT 160)
    """
  with_input(input, () => {
    outcome = run_command("in --out out.csv --max-lists 2")
    expect outcome.exit_code == 1
    expect outcome.stdout == """
      1 requirement: 0 exact, 1 needing manual approval.

      AUT 290 needs manual approval.
        In full it takes 4 lists, and the limit is 2.
        The catalog asks for one course from each list:
          1. AUT 130
          2. AUT 140
        Original: AUT 290 requires (AUT 110 or AUT 120 or AUT 130) and (AUT 110 or AUT 120 or AUT 140) and (AUT 130 or AUT 150) and (AUT 140 or AUT 160)
          Admitted before, refused now: AUT 110 (D-), AUT 150 (D-), AUT 140 (D-)
          Admitted before, refused now: AUT 110 (D-), AUT 130 (D-), AUT 160 (D-)

      In no equivalence, so taken as unchanged: AUT 110, AUT 120, AUT 130, AUT 140, AUT 150, AUT 160, AUT 290

      """
  })
}
