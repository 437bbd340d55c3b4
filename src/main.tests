// These tests run the real main on a simulated machine.
import csv
import random
import server/scenarios { CommandResult, check_all_or_nothing, read_file, run_command }
import ./test_helpers/catalog_checks
import ./test_helpers/colleges
import ./test_helpers/report_checks
import ./test_helpers/short_name_checks

const header = "course,status,list,choice,minimum_grade,concurrent\n"
const automotive: Str = embed "../examples/automotive.txt"

fn with_input(text: Str, scene: fn()) {
  scenarios.run(main, autostart: false, files: [("in", text), ("out.csv", "earlier")], scene)
}

test "the catalog has a row for each choice" with scenarios {
  input = """
    AUTO 101 becomes AUT 110 and AUT 111
    "Brakes, advanced" requires AUTO 101 min C+ and MATH 90 concurrent
    """
  with_input(input, () => {
    expect run_command("in --out out.csv").exit_code == 0
    expect read_file("out.csv") == header + """
      "Brakes, advanced",exact,1,AUTO 101,C+,no
      "Brakes, advanced",exact,1,AUT 110,C+,no
      "Brakes, advanced",exact,2,AUTO 101,C+,no
      "Brakes, advanced",exact,2,AUT 111,C+,no
      "Brakes, advanced",exact,3,MATH 90,D-,yes

      """
  })
}

test "an entry that needs approval is written, marked, and exits with 1" with scenarios {
  with_input("A and B become N\nA requires X", () => {
    outcome = run_command("in --out out.csv")
    expect outcome.exit_code == 1 and outcome.stdout.contains("N needs manual approval.")
    expect read_file("out.csv") == "{header}N,needs approval,1,X,D-,no\n"
  })
}

test "an entry that's over a limit is made stricter, and shows who loses" with scenarios {
  with_input("N requires any two of (A, B, C, D)", () => {
    expect run_command("in --out out.csv --max-lists 4 --max-choices 3").exit_code == 0
    outcome = run_command("in --out out.csv --max-lists 2 --max-choices 2")
    expect outcome.exit_code == 1
    expect outcome.stdout.contains("""
      N needs manual approval.
        In full it takes 4 lists, and the limit is 2.
        In full a list has 3 choices, and the limit is 2.
        The catalog asks for one course from each list:
          1. A or B
          2. C or D
        Original: N requires any two of (A, B, C, D)
          Admitted before, refused now: C (D-), D (D-)
          Admitted before, refused now: A (D-), B (D-)
      """)
  })
}

test "an entry that can't fit admits nobody, and not everybody" with scenarios {
  with_input("N requires A and B", () => {
    expect run_command("in --out out.csv --max-lists 1").exit_code == 1
    expect read_file("out.csv") == "{header}N,needs approval,1,MANUAL APPROVAL FOR N,D-,no\n"
    expect run_command("in --out out.csv --max-lists 0").exit_code == 2
  })
}

test "approval for one closed course doesn't open another" with scenarios {
  with_input("safety S, T\nHybrids requires S and T\nEssay requires A and B", () => {
    expect run_command("in --out out.csv --max-lists 1").exit_code == 1
    rows = csv.rows(read_file("out.csv") else "", ',')
    expect rows[1..].map(row => row[0]) == ["Essay", "Hybrids"]
    expect rows[1][3] != rows[2][3]
  })
}

test "--loosen leaves out an ordinary prerequisite, and says which" with scenarios {
  with_input("safety S\nN requires A and B and S min C and D", () => {
    outcome = run_command("in --out out.csv --max-lists 3 --loosen")
    expect outcome.exit_code == 1
    expect outcome.stdout.contains("""
        These lists were left out, so staff have to check them:
          - B
          - D
        The catalog asks for one course from each list:
          1. S min C
          2. A
          3. MANUAL APPROVAL FOR N
        Original: N requires A and B and S min C and D
          Refused before, admitted if approved: S (C), A (D-)

      """)
  })
}

test "--loosen holds a course for approval if it leaves lists out" with scenarios {
  input = """
    safety SHOP 100
    ELEC 110 requires SHOP 100
    ENG 200 requires MATH 90 and WELD 100 and ELEC 110
    """
  with_input(input, () => {
    outcome = run_command("in --out out.csv --max-lists 2 --loosen")
    expect outcome.exit_code == 1
    expect outcome.stdout == """
      2 requirements: 1 exact, 1 needing manual approval.

      ENG 200 needs manual approval.
        In full it takes 3 lists, and the limit is 2.
        These lists were left out, so staff have to check them:
          - WELD 100
          - ELEC 110
        The catalog asks for one course from each list:
          1. MATH 90
          2. MANUAL APPROVAL FOR ENG 200
        Original: ENG 200 requires MATH 90 and WELD 100 and ELEC 110
          Refused before, admitted if approved: MATH 90 (D-)

      Exact: ELEC 110

      In no equivalence, so taken as unchanged: ELEC 110, ENG 200, MATH 90, SHOP 100, WELD 100

      """
    expect read_file("out.csv") == header + """
      ELEC 110,exact,1,SHOP 100,D-,no
      ENG 200,needs approval,1,MATH 90,D-,no
      ENG 200,needs approval,2,MANUAL APPROVAL FOR ENG 200,D-,no

      """
  })
}

test "--loosen closes a course rather than leave out a safety prerequisite" with scenarios {
  with_input("safety S, T\nN requires S and T", () => {
    expect run_command("in --out out.csv --max-lists 1 --loosen").exit_code == 1
    expect read_file("out.csv") == "{header}N,needs approval,1,MANUAL APPROVAL FOR N,D-,no\n"
  })
}

test "the approval takes one of the lists, and safety comes first in the rest" with scenarios {
  input = """
    safety SHOP 100
    ENG 200 requires MATH 90 and ELEC 110 and WELD 100 concurrent and SHOP 100 min C
    """
  with_input(input, () => {
    outcome = run_command("in --out out.csv --max-lists 3 --loosen")
    expect outcome.exit_code == 1
    expect outcome.stdout == """
      1 requirement: 0 exact, 1 needing manual approval.

      ENG 200 needs manual approval.
        In full it takes 4 lists, and the limit is 3.
        These lists were left out, so staff have to check them:
          - ELEC 110
          - WELD 100 concurrent
        The catalog asks for one course from each list:
          1. SHOP 100 min C
          2. MATH 90
          3. MANUAL APPROVAL FOR ENG 200
        Original: ENG 200 requires MATH 90 and ELEC 110 and WELD 100 concurrent and SHOP 100 min C
          Refused before, admitted if approved: SHOP 100 (C), MATH 90 (D-)

      In no equivalence, so taken as unchanged: ELEC 110, ENG 200, MATH 90, SHOP 100, WELD 100

      """
  })
}

test "--loosen closes a course whose safety lists leave no room for the approval" with scenarios {
  input = """
    safety SHOP 100, VOLT 160
    AUT 260 requires SHOP 100 and VOLT 160 min B and MATH 90
    """
  with_input(input, () => {
    outcome = run_command("in --out out.csv --max-lists 2 --loosen")
    expect outcome.exit_code == 1
    expect outcome.stdout == """
      1 requirement: 0 exact, 1 needing manual approval.

      AUT 260 needs manual approval.
        In full it takes 3 lists, and the limit is 2.
        It can't fit without being weakened, so staff have to admit each student.
        The catalog asks for one course from each list:
          1. MANUAL APPROVAL FOR AUT 260
        Original: AUT 260 requires SHOP 100 and VOLT 160 min B and MATH 90
          Admitted before, refused now: SHOP 100 (D-), VOLT 160 (B), MATH 90 (D-)

      In no equivalence, so taken as unchanged: AUT 260, MATH 90, SHOP 100, VOLT 160

      """
  })
}

test "--loosen closes a course if the limit is one list" with scenarios {
  input = """
    ENG 200 requires MATH 90 and ELEC 110
    """
  with_input(input, () => {
    outcome = run_command("in --out out.csv --max-lists 1 --loosen")
    expect outcome.exit_code == 1
    expect outcome.stdout == """
      1 requirement: 0 exact, 1 needing manual approval.

      ENG 200 needs manual approval.
        In full it takes 2 lists, and the limit is 1.
        It can't fit without being weakened, so staff have to admit each student.
        The catalog asks for one course from each list:
          1. MANUAL APPROVAL FOR ENG 200
        Original: ENG 200 requires MATH 90 and ELEC 110
          Admitted before, refused now: MATH 90 (D-), ELEC 110 (D-)

      In no equivalence, so taken as unchanged: ELEC 110, ENG 200, MATH 90

      """
  })
}

test "--loosen keeps a safety course that was pasted with a no-break space" with scenarios {
  input = "safety AUTO 100\nAUTO 100 becomes AUT 101\nN requires X and Y and \"AUTO\u{a0}100\""
  with_input(input, () => {
    expect run_command("in --out out.csv --max-lists 2 --loosen").exit_code == 1
    expect read_file("out.csv") == header + """
      N,needs approval,1,AUTO 100,D-,no
      N,needs approval,1,AUT 101,D-,no
      N,needs approval,2,MANUAL APPROVAL FOR N,D-,no

      """
  })
}

test "--loosen doesn't let a course that had to be finished be taken alongside" with scenarios {
  with_input("N requires (X concurrent or Y concurrent) and Z and V and (X or W)", () => {
    expect run_command("in --out out.csv --max-lists 2 --loosen").exit_code == 1
    expect read_file("out.csv") == header + """
      N,needs approval,1,X,D-,no
      N,needs approval,1,Y,D-,yes
      N,needs approval,2,MANUAL APPROVAL FOR N,D-,no

      """
  })
}

test "--loosen doesn't let two such courses be taken alongside at once" with scenarios {
  input = "N requires X concurrent and Y concurrent and Z and V and (X or W) and (Y or W)"
  with_input(input, () => {
    expect run_command("in --out out.csv --max-lists 3 --loosen").exit_code == 1
    expect read_file("out.csv") == header + """
      N,needs approval,1,X,D-,no
      N,needs approval,2,Y,D-,no
      N,needs approval,3,MANUAL APPROVAL FOR N,D-,no

      """
  })
}

test "a list isn't shortened to just the course itself" with scenarios {
  input = """
    AUTO 120 and AUTO 121 become AUT 125
    AUTO 121 requires AUTO 120 or WELD 100
    """
  with_input(input, () => {
    outcome = run_command("in --out out.csv --max-choices 1")
    expect outcome.exit_code == 1
    expect outcome.stdout == """
      1 requirement: 0 exact, 1 needing manual approval.

      AUT 125 needs manual approval.
        It takes on several requirements that differ, and asks for all of them.
        In full a list has 3 choices, and the limit is 1.
        The catalog asks for one course from each list:
          1. WELD 100
        Original: AUTO 121 requires AUTO 120 or WELD 100
          Admitted before, refused now: AUTO 120 (D-)
        Original: AUTO 120 requires nothing
          Admitted before, refused now: no courses

      In no equivalence, so taken as unchanged: WELD 100

      """
  })
}

test "lists aren't merged into just the course itself" with scenarios {
  input = """
    AUTO 120 and AUTO 121 become AUT 125
    AUT 125 requires (AUTO 120 or WELD 100) and (AUTO 120 or MATH 90)
    """
  with_input(input, () => {
    outcome = run_command("in --out out.csv --max-lists 1")
    expect outcome.exit_code == 1
    expect outcome.stdout == """
      1 requirement: 0 exact, 1 needing manual approval.

      AUT 125 needs manual approval.
        In full it takes 2 lists, and the limit is 1.
        It can't fit without being weakened, so staff have to admit each student.
        The catalog asks for one course from each list:
          1. MANUAL APPROVAL FOR AUT 125
        Original: AUT 125 requires (AUTO 120 or WELD 100) and (AUTO 120 or MATH 90)
          Admitted before, refused now: AUTO 120 (D-)

      In no equivalence, so taken as unchanged: MATH 90, WELD 100

      """
  })
}

test "--loosen doesn't turn taking the course itself into having finished it" with scenarios {
  with_input("N requires N concurrent and X and Y and (N or W)", () => {
    expect run_command("in --out out.csv --max-lists 2 --loosen").exit_code == 1
    expect read_file("out.csv") == header + """
      N,needs approval,1,X,D-,no
      N,needs approval,2,MANUAL APPROVAL FOR N,D-,no

      """
  })
}

test "--loosen doesn't shorten a list to a choice that the timing rule then takes away"
    with scenarios {
  with_input("N requires (N concurrent or V) and X and Y and (N or W)", () => {
    expect run_command("in --out out.csv --max-lists 2 --max-choices 1 --loosen").exit_code == 1
    expect read_file("out.csv") == header + """
      N,needs approval,1,V,D-,no
      N,needs approval,2,MANUAL APPROVAL FOR N,D-,no

      """
  })
}

test "--loosen closes a course if the timing rule leaves a safety list no way in" with scenarios {
  with_input("safety N\nN requires N concurrent and X and Y and Z and (N or W)", () => {
    expect run_command("in --out out.csv --max-lists 3 --loosen").exit_code == 1
    expect read_file("out.csv") == "{header}N,needs approval,1,MANUAL APPROVAL FOR N,D-,no\n"
  })
}

test "an approved entry's rows are the written ones, with or without --loosen" with scenarios {
  input = """
    Old becomes New
    "Brakes, advanced" requires (Old or A concurrent) and B and C
    Open requires A
    approve Open waiving A
    approve "Brakes, advanced"
      3. B min C+
      1. A concurrent or New
      2. MANUAL APPROVAL FOR "Brakes, advanced"
    """
  flags = each("", " --loosen --max-lists 3 --max-choices 2")
  with_input(input, () => {
    expect run_command("in --out out.csv{flags}").exit_code == 0
    expect read_file("out.csv") == header + """
      "Brakes, advanced",approved,1,B,C+,no
      "Brakes, advanced",approved,2,A,D-,yes
      "Brakes, advanced",approved,2,New,D-,no
      "Brakes, advanced",approved,3,"MANUAL APPROVAL FOR Brakes, advanced",D-,no

      """
  })
}

test "approved entries still show who's treated differently, and exit with 0" with scenarios {
  input = """
    safety AUTO 100
    AUTO 100 becomes AUT 101
    AUTO 120 and AUTO 121 become AUT 125
    AUTO 210 becomes AUT 215
    AUTO 120 requires AUTO 100 min C
    AUTO 121 requires AUTO 100 min C and MATH 90 concurrent
    AUTO 210 requires MATH 90
    AUT 290 requires AUTO 100 min C and any two of (AUTO 120, AUTO 130, AUTO 140, AUTO 210 concurrent)
    approve AUT 290
        1. AUTO 100 min C or AUT 101 min C
        2. AUTO 120 or AUT 125 or AUTO 130 or AUTO 140
        3. AUTO 130 or AUTO 140 or AUTO 210 concurrent or AUT 215 concurrent
        4. AUTO 120 or AUT 125 or AUTO 210 concurrent or AUT 215 concurrent
    approve AUT 125 waiving MATH 90   # the new course teaches its own math
        1. AUTO 100 min C or AUT 101 min C
    """
  with_input(input, () => {
    outcome = run_command("in --out out.csv --max-lists 4 --max-choices 5")
    expect outcome.exit_code == 0
    expect outcome.stdout == """
      3 requirements: 1 exact, 2 approved, 0 needing manual approval.

      AUT 125 is approved, waiving MATH 90.
        The catalog asks for one course from each list:
          1. AUTO 100 min C or AUT 101 min C
        Original: AUTO 120 requires AUTO 100 min C
          The catalog admits the same students.
        Original: AUTO 121 requires AUTO 100 min C and MATH 90 concurrent
          Refused before, admitted now: AUTO 100 (C)

      AUT 290 is approved.
        The catalog asks for one course from each list:
          1. AUTO 100 min C or AUT 101 min C
          2. AUTO 120 or AUT 125 or AUTO 130 or AUTO 140
          3. AUTO 130 or AUTO 140 or AUTO 210 concurrent or AUT 215 concurrent
          4. AUTO 120 or AUT 125 or AUTO 210 concurrent or AUT 215 concurrent
        Original: AUT 290 requires AUTO 100 min C and any two of (AUTO 120, AUTO 130, AUTO 140, AUTO 210 concurrent)
          Admitted before, refused now: AUTO 100 (C), AUTO 130 (D-), AUTO 140 (D-)

      Exact: AUT 215

      In no equivalence, so taken as unchanged: AUT 290, AUTO 130, AUTO 140, MATH 90

      """
  })
}

test "an approval may ask for nothing, and frees the rest of its loop" with scenarios {
  input = """
    approve AUT 125 waiving AUTO 120
    approve ENG 200 waiving ENG 210, ELEC 105
      1. MATH 90
    AUTO 120 and AUTO 121 become AUT 125
    AUTO 121 requires AUTO 120
    BRK 150 requires MATH 90 or MATH 120
    ENG 200 requires ENG 210 and ELEC 105 min B and MATH 90
    ENG 210 requires ENG 200
    """
  with_input(input, () => {
    outcome = run_command("in --out out.csv --max-choices 1")
    expect outcome.exit_code == 1
    expect outcome.stdout == """
      4 requirements: 1 exact, 2 approved, 1 needing manual approval.

      AUT 125 is approved, waiving AUTO 120.
        The catalog asks for nothing.
        Original: AUTO 121 requires AUTO 120
          Refused before, admitted now: no courses
        Original: AUTO 120 requires nothing
          The catalog admits the same students.

      BRK 150 needs manual approval.
        In full a list has 2 choices, and the limit is 1.
        The catalog asks for one course from each list:
          1. MATH 90
        Original: BRK 150 requires MATH 90 or MATH 120
          Admitted before, refused now: MATH 120 (D-)

      ENG 200 is approved, waiving ENG 210, ELEC 105.
        The catalog asks for one course from each list:
          1. MATH 90
        Original: ENG 200 requires ENG 210 and ELEC 105 min B and MATH 90
          Refused before, admitted now: MATH 90 (D-)

      Exact: ENG 210

      In no equivalence, so taken as unchanged: BRK 150, ELEC 105, ENG 200, ENG 210, MATH 120, MATH 90

      """
  })
}

test "an approval may hold a course for staff, close it, or leave out an old code" with scenarios {
  input = """
    safety ORIENTATION
    AUTO 100 becomes AUT 101
    ENG 200 requires ORIENTATION and MATH 90 and WELD 100 and ELEC 110
    ENG 210 requires ORIENTATION
    ENG 220 requires AUTO 100 min C
    approve ENG 200
      1. ORIENTATION
      4. ELEC 110
      5. MANUAL APPROVAL FOR ENG 200
    approve ENG 210
      1. MANUAL APPROVAL FOR ENG 210
    approve ENG 220
      1. AUT 101 min C
    """
  with_input(input, () => {
    outcome = run_command("in --out out.csv --max-lists 3")
    expect outcome.exit_code == 0
    expect outcome.stdout == """
      3 requirements: 0 exact, 3 approved, 0 needing manual approval.

      ENG 200 is approved.
        The catalog asks for one course from each list:
          1. ORIENTATION
          2. ELEC 110
          3. MANUAL APPROVAL FOR ENG 200
        Original: ENG 200 requires ORIENTATION and MATH 90 and WELD 100 and ELEC 110
          Refused before, admitted if approved: ORIENTATION (D-), ELEC 110 (D-)

      ENG 210 is approved.
        The catalog asks for one course from each list:
          1. MANUAL APPROVAL FOR ENG 210
        Original: ENG 210 requires ORIENTATION
          Admitted before, refused now: ORIENTATION (D-)

      ENG 220 is approved.
        The catalog asks for one course from each list:
          1. AUT 101 min C
        Original: ENG 220 requires AUTO 100 min C
          Admitted before, refused now: AUTO 100 (C)

      In no equivalence, so taken as unchanged: ELEC 110, ENG 200, ENG 210, ENG 220, MATH 90, ORIENTATION, WELD 100

      """
  })
}

test "long names are cut in the catalog, and listed once in the report" with scenarios {
  input = """
    safety AUTO 100
    AUTO 100 becomes AUT 101
    AUT 215 requires AUTO 100 min C and (MATH 90 or "Placement test")
    AUT 260 requires AUT 215 and "Placement test" and "Driver license"

    """
  with_input(input, () => {
    outcome = run_command("in --out out.csv --max-name 12")
    expect outcome.exit_code == 0
    expect outcome.stdout == """
      2 requirements: 2 exact, 0 needing manual approval.

      Exact: AUT 215, AUT 260

      In no equivalence, so taken as unchanged: AUT 215, AUT 260, Driver license, MATH 90, Placement test

      Shortened in the catalog:
        Driver license -> Driver licen
        Placement test -> Placement te

      """
    expect read_file("out.csv") == header + """
      AUT 215,exact,1,AUTO 100,C,no
      AUT 215,exact,1,AUT 101,C,no
      AUT 215,exact,2,MATH 90,D-,no
      AUT 215,exact,2,Placement te,D-,no
      AUT 260,exact,1,AUT 215,D-,no
      AUT 260,exact,2,Placement te,D-,no
      AUT 260,exact,3,Driver licen,D-,no

      """
  })
}

test "a name of exactly --max-name characters is left alone" with scenarios {
  input = """
    AUT 215 requires MATH 90 or "Placement test"

    """
  with_input(input, () => {
    outcome = run_command("in --out out.csv --max-name 14")
    expect outcome.exit_code == 0
    expect outcome.stdout == """
      1 requirement: 1 exact, 0 needing manual approval.

      Exact: AUT 215

      In no equivalence, so taken as unchanged: AUT 215, MATH 90, Placement test

      """
    expect read_file("out.csv") == header + """
      AUT 215,exact,1,MATH 90,D-,no
      AUT 215,exact,1,Placement test,D-,no

      """
  })
}

test "a course's own name is cut too, and a cut name doesn't end in a space" with scenarios {
  input = """
    "Hybrid vehicle lab" requires AUT 165 min B and ("Math placement" or MATH 90) and "Driver license"

    """
  with_input(input, () => {
    outcome = run_command("in --out out.csv --max-name 7")
    expect outcome.exit_code == 0
    expect outcome.stdout == """
      1 requirement: 1 exact, 0 needing manual approval.

      Exact: Hybrid vehicle lab

      In no equivalence, so taken as unchanged: AUT 165, Driver license, Hybrid vehicle lab, MATH 90, Math placement

      Shortened in the catalog:
        Driver license -> Driver
        Hybrid vehicle lab -> Hybrid
        Math placement -> Math pl

      """
    expect read_file("out.csv") == header + """
      Hybrid,exact,1,AUT 165,B,no
      Hybrid,exact,2,Math pl,D-,no
      Hybrid,exact,2,MATH 90,D-,no
      Hybrid,exact,3,Driver,D-,no

      """
  })
}

test "--max-name counts code points, and not bytes or the CSV's quotes" with scenarios {
  input = """
    AUT 215 requires ("Électricité 1" or "Math, level two" or "Évaluation mécanique") and "Sécurité auto"

    """
  with_input(input, () => {
    outcome = run_command("in --out out.csv --max-name 13")
    expect outcome.exit_code == 0
    expect outcome.stdout == """
      1 requirement: 1 exact, 0 needing manual approval.

      Exact: AUT 215

      In no equivalence, so taken as unchanged: AUT 215, Math, level two, Sécurité auto, Électricité 1, Évaluation mécanique

      Shortened in the catalog:
        Math, level two -> Math, level t
        Évaluation mécanique -> Évaluation mé

      """
    expect read_file("out.csv") == header + """
      AUT 215,exact,1,Électricité 1,D-,no
      AUT 215,exact,1,"Math, level t",D-,no
      AUT 215,exact,1,Évaluation mé,D-,no
      AUT 215,exact,2,Sécurité auto,D-,no

      """
  })
}

test "a manual approval is cut like any other name" with scenarios {
  input = """
    AUT 290 requires AUT 101 min C and MATH 90 and "Placement test"

    """
  with_input(input, () => {
    outcome = run_command("in --out out.csv --max-lists 2 --max-name 12")
    expect outcome.exit_code == 1
    expect outcome.stdout == """
      1 requirement: 0 exact, 1 needing manual approval.

      AUT 290 needs manual approval.
        In full it takes 3 lists, and the limit is 2.
        It can't fit without being weakened, so staff have to admit each student.
        The catalog asks for one course from each list:
          1. MANUAL APPROVAL FOR AUT 290
        Original: AUT 290 requires AUT 101 min C and MATH 90 and "Placement test"
          Admitted before, refused now: AUT 101 (C), MATH 90 (D-), Placement test (D-)

      In no equivalence, so taken as unchanged: AUT 101, AUT 290, MATH 90, Placement test

      Shortened in the catalog:
        MANUAL APPROVAL FOR AUT 290 -> MANUAL APPRO

      """
    expect read_file("out.csv") == header + """
      AUT 290,needs approval,1,MANUAL APPRO,D-,no

      """
  })
}

test "a waived course isn't in the catalog, so it isn't shortened" with scenarios {
  input = """
    AUTO 120 and AUTO 121 become AUT 125
    AUTO 120 requires "Shop orientation"
    AUTO 121 requires "Shop orientation" and "Placement test" and WELD 100
    approve AUT 125 waiving "Placement test"
      1. "Shop orientation"
      2. WELD 100

    """
  with_input(input, () => {
    outcome = run_command("in --out out.csv --max-name 11")
    expect outcome.exit_code == 0
    expect outcome.stdout == """
      1 requirement: 0 exact, 1 approved, 0 needing manual approval.

      AUT 125 is approved, waiving Placement test.
        The catalog asks for one course from each list:
          1. Shop orientation
          2. WELD 100
        Original: AUTO 120 requires "Shop orientation"
          Admitted before, refused now: Shop orientation (D-)
        Original: AUTO 121 requires "Shop orientation" and "Placement test" and WELD 100
          Refused before, admitted now: Shop orientation (D-), WELD 100 (D-)

      In no equivalence, so taken as unchanged: Placement test, Shop orientation, WELD 100

      Shortened in the catalog:
        Shop orientation -> Shop orient

      """
    expect read_file("out.csv") == header + """
      AUT 125,approved,1,Shop orient,D-,no
      AUT 125,approved,2,WELD 100,D-,no

      """
  })
}

test "--max-name takes only a whole number of at least 1" with scenarios {
  with_input("AUT 215 requires MATH 90\n", () => {
    for limit in ["0", "-1", "1.5", "ten", "''"] {
      outcome = run_command("in --out out.csv --max-name {limit}")
      expect outcome.exit_code == 2 and outcome.stdout == ""
      expect outcome.stderr.contains("--max-name") and read_file("out.csv") == "earlier"
    }
  })
}

test "cutting names doesn't let one approval open two courses" with scenarios {
  with_input("AUT 280 requires A and B\nAUT 290 requires C and D", () => {
    expect run_command("in --out out.csv --max-lists 1 --max-name 12") == CommandResult {
      exit_code: 2,
      stderr: `recatalog: --max-name would make "MANUAL APPRO" stand for `
        + `"MANUAL APPROVAL FOR AUT 280" and "MANUAL APPROVAL FOR AUT 290", `
        + "which the catalog has to tell apart\n",
    }

    expect read_file("out.csv") == "earlier"
    expect run_command("in --out out.csv --max-lists 1 --max-name 26").exit_code == 1
    expect read_file("out.csv") == header + """
      AUT 280,needs approval,1,MANUAL APPROVAL FOR AUT 28,D-,no
      AUT 290,needs approval,1,MANUAL APPROVAL FOR AUT 29,D-,no

      """
  })
}

test "the README's example" with scenarios {
  with_input(automotive, () => {
    outcome = run_command("in --out out.csv --max-lists 4 --max-choices 5")
    expect outcome.exit_code == 1
    expect outcome.stdout.starts_with("7 requirements: 5 exact, 2 needing manual approval.")
    expect outcome.stdout.contains("refused now: AUTO 100 (C), AUTO 130 (D-), AUTO 140 (D-)\n")
    expect read_file("out.csv") is some(catalog) and catalog.contains("""
      AUT 215,exact,1,AUTO 110,C,no
      AUT 215,exact,1,AUT 111,C,no
      AUT 215,exact,2,AUTO 110,C,no
      AUT 215,exact,2,AUT 112,C,no
      AUT 215,exact,3,MATH 90,D-,no
      AUT 215,exact,3,MATH 120,D-,yes
      """)
  })
}

test "the README's approval" with scenarios {
  with_input(
    "{automotive}approve AUT 125 waiving MATH 90\n  1. AUTO 100 min C or AUT 101 min C",
    () => {
      outcome = run_command("in --out out.csv --max-lists 4 --max-choices 5")
      expect outcome.exit_code == 1
      expect outcome.stdout.lines()[0]
        == "7 requirements: 5 exact, 1 approved, 1 needing manual approval."
    },
  )
}

test "bad input leaves the earlier catalog alone" with scenarios {
  with_input("A requires B\nC requires D min Z", () => {
    expect run_command("in --out out.csv") == CommandResult {
      exit_code: 2,
      stderr: "in:2: expected a grade from D- to A+, but found 'Z'\n",
    }

    expect run_command("x --out out.csv")
      == CommandResult { exit_code: 2, stderr: "recatalog: \"x\": no such file or folder\n" }
    expect read_file("out.csv") == "earlier"
  })
}

test "'or higher' isn't written to the catalog as a course" with scenarios {
  with_input("N requires MATH 90 or higher", () => {
    expect run_command("in --out out.csv").exit_code == 2
    expect read_file("out.csv") == "earlier"
  })
}

test "a course that would meet two items alone is refused, and nothing is written" with scenarios {
  with_input(
    "AUT 290 requires any two of (AUT 130 or AUT 140, AUT 130 or AUT 150, AUT 160)",
    () => {
      expect run_command("in --out out.csv") == CommandResult {
        exit_code: 2,
        stderr: "in:1: AUT 130 alone meets two of the items, and would count twice\n",
      }

      expect read_file("out.csv") == "earlier"
    },
  )
}

// The input is refused for just this mistake, and nothing is written.
fn check_refused(input: Str, line: Int, message: Str) {
  with_input(input, () => {
    expect run_command("in --out out.csv")
      == CommandResult { exit_code: 2, stderr: "in:{line}: {message}\n" }
    expect read_file("out.csv") == "earlier"
  })
}

const after_comment = "a statement can't continue past a comment in the first column, so comment "
  + "this line out too, or indent the comment if it's just a note"

test "the rest of a commented-out requirement doesn't join the one above" with scenarios {
  input = """
    safety SHOP 100
    AUT 210 requires SHOP 100

    # AUT 220 requires MATH 90
      or MATH 120
    """
  check_refused(input, 5, after_comment)
}

test "a commented-out approval's lists don't join the one above" with scenarios {
  input = """
    AUT 210 requires MATH 90
    AUT 220 requires MATH 90 and WELD 100
    approve AUT 210
      1. MATH 90
    #approve AUT 220
      # the lists agreed in May

      2. WELD 100
    """
  check_refused(input, 8, after_comment)
}

test "a # in a name doesn't hide the rest of its line" with scenarios {
  check_refused(
    "safety SHOP 100\nAUT 210 requires SHOP 100\nAUT 290 requires Module #2 and SHOP 100\n",
    3,
    "put a name that has a '#' in quotes, or put a space on each side of a comment's '#'",
  )
}

const joined_last = "a comma makes separate items, so use one in place of this 'or', or put the "
  + "last item in parentheses"

test "a list in plain English isn't read as having one item fewer" with scenarios {
  check_refused("AUT 290 requires any two of (AUT 130, AUT 140 or AUT 150)\n", 1, joined_last)
}

test "nor is one that ends with 'and', inside another requirement" with scenarios {
  input = """
    AUT 290 requires MATH 90
      or any two of (AUT 130, AUT 140, AUT 150 min C and AUT 160) concurrent
    """
  check_refused(input, 2, joined_last.replace("'or'", "'and'"))
}

test "clear comments, a quoted # and a last item in parentheses are accepted" with scenarios {
  input = """
    #Shop rules
    safety SHOP 100
    AUT 210 requires SHOP 100 # see memo #12
      #and MATH 90

      and "Module #2" #
    # AUT 220 requires MATH 90
    #   or MATH 120
    AUT 290 requires any two of (AUT 130 or AUT 135, AUT 140, (AUT 150 and AUT 160))
    """
  with_input(input, () => {
    expect run_command("in --out out.csv") == CommandResult {
      exit_code: 0,
      stdout: """
        2 requirements: 2 exact, 0 needing manual approval.

        Exact: AUT 210, AUT 290

        In no equivalence, so taken as unchanged: AUT 130, AUT 135, AUT 140, AUT 150, AUT 160, AUT 210, AUT 290, Module #2, SHOP 100

        """,
    }
  })
}

test "a combined course counts for each half, and items may share a course that isn't enough"
    with scenarios {
  input = """
    AUTO 120 and AUTO 121 become AUT 125
    AUT 280 requires any two of (AUTO 120, AUTO 121, AUT 160)
    AUT 290 requires any two of (AUT 130 and AUT 140, AUT 130 and AUT 150, AUT 160)
    """
  with_input(input, () => {
    outcome = run_command("in --out out.csv")
    expect outcome.exit_code == 0
    expect outcome.stdout == """
      2 requirements: 2 exact, 0 needing manual approval.

      Exact: AUT 280, AUT 290

      In no equivalence, so taken as unchanged: AUT 130, AUT 140, AUT 150, AUT 160, AUT 280, AUT 290

      """
  })
}

test "the catalog never overwrites the input" with scenarios {
  with_input("A requires B", () => {
    expect run_command("in --out ./in")
      == CommandResult { exit_code: 2, stderr: "recatalog: --out names the input file\n" }
    expect read_file("in") == "A requires B"
  })
}

test "a catalog that can't be written exits with 3" with scenarios {
  with_input("A requires B", () => {
    expect run_command("in --out missing/out.csv").exit_code == 3
  })
}

test "whatever fails, the catalog is the old one or the new one" with scenarios {
  with_input("A requires B", () => check_all_or_nothing("in --out out.csv"))
}

test "a random college's catalog and report agree with the model" (seed: u64) with scenarios {
  var rng = random.new(seed)
  check_college(colleges.draw(edit rng), edit rng)
}

test "fitting leaves a way into a course that names itself" (seed: u64) with scenarios {
  var rng = random.new(seed)
  check_college(colleges.draw_self_naming(edit rng), edit rng)
}

fn check_college(college: colleges.College, edit rng: random.Rng) {
  flags = catalog_checks.draw_flags(edit rng)
  input = college.file(edit rng)
  apart_input = college.with_requirements_apart().file(edit rng)
  with_input(input, () => {
    scenarios.write_file("apart", apart_input)
    expect run_command("apart --out apart.csv").exit_code == 0
    apart = catalog_checks.read(read_file("apart.csv") else "")
    expect run_command("in --out full.csv").stderr == ""
    outcome = run_command("in --out out.csv{flags.written()}")
    unlimited = catalog_checks.read(read_file("full.csv") else "")
    entries = catalog_checks.read(read_file("out.csv") else "")
    expect outcome.exit_code == if entries.all(entry => entry.is_exact) { 0 } else { 1 }
    expect entries.map(entry => entry.course) == college.current().filter(course => {
      college.originals(course).any(original => college.requirements.has(original))
    })

    requests = report_checks.requests(outcome.stdout, entries, college)
    var students_rng = copy rng
    for at, entry in entries {
      full = unlimited[at].lists
      students = catalog_checks.students_for(full, edit students_rng)
        + catalog_checks.students_for(entry.lists, edit students_rng)
      catalog_checks.check_entry(entry, full, apart, students, college, flags)
      if not entry.is_exact {
        report_checks.check_request(requests[entry.course], entry, full, students, college, flags)
      }
    }
  })
}

test "--max-name replaces just the long names, or refuses if that would matter" (seed: u64)
    with scenarios {
  var rng = random.new(seed)
  college = colleges.draw(edit rng)
  names = short_name_checks.draw_names(edit rng)
  flags = catalog_checks.draw_flags(edit rng).written()
  limits = [1 + rng.below(4), 5 + rng.below(8), 19 + rng.below(8)]
  with_input(short_name_checks.with_names(college.file(edit rng), names), () => {
    full = run_command("in --out full.csv{flags}")
    expect full.stderr == ""
    for most in limits {
      scenarios.write_file("out.csv", "earlier")
      outcome = run_command("in --out out.csv{flags} --max-name {most}")
      cuts = short_name_checks.cuts(read_file("full.csv") else "", most)
      written = read_file("out.csv") else ""
      if cuts.changes_meaning(college, names) {
        expect outcome.exit_code == 2 and outcome.stdout == "" and written == "earlier"
        expect outcome.stderr.contains("has to tell apart")
      } else {
        expect outcome == CommandResult { ..full, stdout: full.stdout + cuts.block() }
        expect written.starts_with(header) and csv.rows(written, ',')[1..] == cuts.new_rows()
      }
    }
  })
}
