// What --max-name cuts, and what it refuses.
import server/scenarios { CommandResult, read_file, run_command }
import ../test_helpers/command { header, refusals_of, with_input }

test "long names are cut in the catalog, and listed once in the report" with scenarios {
  input = """
    safety AUTO 100
    AUTO 100 becomes AUT 101
    AUT 215 requires AUTO 100 min C and (MATH 90 or "Placement test")
    AUT 260 requires AUT 215 and "Placement test" and "Driver license"

    """
  with_input(input, () => {
    outcome = run_command("in --out out.csv --max-name 12")
    expect outcome.exit_code == 0
    expect outcome.stdout == """
      2 requirements: 2 exact, 0 needing manual approval.

      Exact: AUT 215, AUT 260

      In no equivalence, so taken as unchanged: AUT 215, AUT 260, Driver license, MATH 90, Placement test

      Shortened in the catalog:
        Driver license -> Driver licen
        Placement test -> Placement te

      """
    expect read_file("out.csv") == header + """
      AUT 215,exact,1,AUTO 100,C,no
      AUT 215,exact,1,AUT 101,C,no
      AUT 215,exact,2,MATH 90,D-,no
      AUT 215,exact,2,Placement te,D-,no
      AUT 260,exact,1,AUT 215,D-,no
      AUT 260,exact,2,Placement te,D-,no
      AUT 260,exact,3,Driver licen,D-,no

      """
  })
}

test "a name of exactly --max-name characters is left alone" with scenarios {
  input = """
    AUT 215 requires MATH 90 or "Placement test"

    """
  with_input(input, () => {
    outcome = run_command("in --out out.csv --max-name 14")
    expect outcome.exit_code == 0
    expect outcome.stdout == """
      1 requirement: 1 exact, 0 needing manual approval.

      Exact: AUT 215

      In no equivalence, so taken as unchanged: AUT 215, MATH 90, Placement test

      """
    expect read_file("out.csv") == header + """
      AUT 215,exact,1,MATH 90,D-,no
      AUT 215,exact,1,Placement test,D-,no

      """
  })
}

test "a course's own name is cut too, and a cut name doesn't end in a space" with scenarios {
  input = """
    "Hybrid vehicle lab" requires AUT 165 min B and ("Math placement" or MATH 90) and "Driver license"

    """
  with_input(input, () => {
    outcome = run_command("in --out out.csv --max-name 7")
    expect outcome.exit_code == 0
    expect outcome.stdout == """
      1 requirement: 1 exact, 0 needing manual approval.

      Exact: Hybrid vehicle lab

      In no equivalence, so taken as unchanged: AUT 165, Driver license, Hybrid vehicle lab, MATH 90, Math placement

      Shortened in the catalog:
        Driver license -> Driver
        Hybrid vehicle lab -> Hybrid
        Math placement -> Math pl

      """
    expect read_file("out.csv") == header + """
      Hybrid,exact,1,AUT 165,B,no
      Hybrid,exact,2,Math pl,D-,no
      Hybrid,exact,2,MATH 90,D-,no
      Hybrid,exact,3,Driver,D-,no

      """
  })
}

test "--max-name counts code points, and not bytes or the CSV's quotes" with scenarios {
  input = """
    AUT 215 requires ("Électricité 1" or "Math, level two" or "Évaluation mécanique") and "Sécurité auto"

    """
  with_input(input, () => {
    outcome = run_command("in --out out.csv --max-name 13")
    expect outcome.exit_code == 0
    expect outcome.stdout == """
      1 requirement: 1 exact, 0 needing manual approval.

      Exact: AUT 215

      In no equivalence, so taken as unchanged: AUT 215, Math, level two, Sécurité auto, Électricité 1, Évaluation mécanique

      Shortened in the catalog:
        Math, level two -> Math, level t
        Évaluation mécanique -> Évaluation mé

      """
    expect read_file("out.csv") == header + """
      AUT 215,exact,1,Électricité 1,D-,no
      AUT 215,exact,1,"Math, level t",D-,no
      AUT 215,exact,1,Évaluation mé,D-,no
      AUT 215,exact,2,Sécurité auto,D-,no

      """
  })
}

test "a manual approval is cut like any other name" with scenarios {
  input = """
    AUT 290 requires AUT 101 min C and MATH 90 and "Placement test"

    """
  with_input(input, () => {
    outcome = run_command("in --out out.csv --max-lists 2 --max-name 12")
    expect outcome.exit_code == 1
    expect outcome.stdout == """
      1 requirement: 0 exact, 1 needing manual approval.

      AUT 290 needs manual approval.
        In full it takes 3 lists, and the limit is 2.
        It can't fit without being weakened, so staff have to admit each student.
        The catalog asks for one course from each list:
          1. MANUAL APPROVAL FOR AUT 290
        Original: AUT 290 requires AUT 101 min C and MATH 90 and "Placement test"
          Admitted before, refused now: AUT 101 (C), MATH 90 (D-), Placement test (D-)

      In no equivalence, so taken as unchanged: AUT 101, AUT 290, MATH 90, Placement test

      Shortened in the catalog:
        MANUAL APPROVAL FOR AUT 290 -> MANUAL APPRO

      """
    expect read_file("out.csv") == header + """
      AUT 290,needs approval,1,MANUAL APPRO,D-,no

      """
  })
}

test "a waived course isn't in the catalog, so it isn't shortened" with scenarios {
  input = """
    AUTO 120 and AUTO 121 become AUT 125
    AUTO 120 requires "Shop orientation"
    AUTO 121 requires "Shop orientation" and "Placement test" and WELD 100
    approve AUT 125 waiving "Placement test"
      1. "Shop orientation"
      2. WELD 100

    """
  with_input(input, () => {
    outcome = run_command("in --out out.csv --max-name 11")
    expect outcome.exit_code == 0
    expect outcome.stdout == """
      1 requirement: 0 exact, 1 approved, 0 needing manual approval.

      AUT 125 is approved, waiving Placement test.
        The catalog asks for one course from each list:
          1. Shop orientation
          2. WELD 100
        Original: AUTO 120 requires "Shop orientation"
          Admitted before, refused now: Shop orientation (D-)
        Original: AUTO 121 requires "Shop orientation" and "Placement test" and WELD 100
          Refused before, admitted now: Shop orientation (D-), WELD 100 (D-)

      In no equivalence, so taken as unchanged: Placement test, Shop orientation, WELD 100

      Shortened in the catalog:
        Shop orientation -> Shop orient

      """
    expect read_file("out.csv") == header + """
      AUT 125,approved,1,Shop orient,D-,no
      AUT 125,approved,2,WELD 100,D-,no

      """
  })
}

test "--max-name takes only a whole number of at least 1" with scenarios {
  with_input("AUT 215 requires MATH 90\n", () => {
    for limit in ["0", "-1", "1.5", "ten", "''"] {
      outcome = run_command("in --out out.csv --max-name {limit}")
      expect outcome.exit_code == 2 and outcome.stdout == ""
      expect outcome.stderr.contains("--max-name") and read_file("out.csv") == "earlier"
    }
  })
}

const approvals_clash = `recatalog: --max-name would make "MANUAL APPRO" stand for `
  + `"MANUAL APPROVAL FOR AUT 280" and "MANUAL APPROVAL FOR AUT 290", `
  + "which the catalog has to tell apart"

test "cutting names doesn't let one approval open two courses" with scenarios {
  with_input("AUT 280 requires A and B\nAUT 290 requires C and D", () => {
    expect run_command("in --out out.csv --max-lists 1 --max-name 12")
      == CommandResult { exit_code: 2, stderr: "{approvals_clash}\n" }

    expect read_file("out.csv") == "earlier"
    expect run_command("in --out out.csv --max-lists 1 --max-name 26").exit_code == 1
    expect read_file("out.csv") == header + """
      AUT 280,needs approval,1,MANUAL APPROVAL FOR AUT 28,D-,no
      AUT 290,needs approval,1,MANUAL APPROVAL FOR AUT 29,D-,no

      """
  })
}

test "an old code and its new one may be cut to one name, and each keeps its row" with scenarios {
  input = """
    AUT 101 becomes AUT 101A
    AUT 101 requires MATH 90
    AUT 215 requires AUT 101
    """
  with_input(input, () => {
    outcome = run_command("in --out out.csv --max-name 7")
    expect outcome.exit_code == 0
    expect outcome.stdout == """
      2 requirements: 2 exact, 0 needing manual approval.

      Exact: AUT 101A, AUT 215

      In no equivalence, so taken as unchanged: AUT 215, MATH 90

      Shortened in the catalog:
        AUT 101A -> AUT 101

      """
    expect read_file("out.csv") == header + """
      AUT 101,exact,1,MATH 90,D-,no
      AUT 215,exact,1,AUT 101,D-,no
      AUT 215,exact,1,AUT 101,D-,no

      """
  })
}

test "two closed courses can't share a cut approval, though they share a prerequisite"
    with scenarios {
  input = "AUT 280 requires MATH 90 and WELD 100\nAUT 290 requires MATH 90 and ELEC 110\n"
  expect refusals_of(input, "--max-lists 1 --max-name 12") == [approvals_clash]
}
