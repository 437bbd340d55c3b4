// What --loosen leaves out, and what it never does.
import server/scenarios { read_file, run_command }
import ../test_helpers/command { header, with_input }

test "--loosen leaves out an ordinary prerequisite, and says which" with scenarios {
  with_input("safety S\nN requires A and B and S min C and D", () => {
    outcome = run_command("in --out out.csv --max-lists 3 --loosen")
    expect outcome.exit_code == 1
    expect outcome.stdout.contains("""
        These lists were left out, so staff have to check them:
          - B
          - D
        The catalog asks for one course from each list:
          1. S min C
          2. A
          3. MANUAL APPROVAL FOR N
        Original: N requires A and B and S min C and D
          Refused before, admitted if approved: S (C), A (D-)

      """)
  })
}

test "--loosen holds a course for approval if it leaves lists out" with scenarios {
  input = """
    safety SHOP 100
    ELEC 110 requires SHOP 100
    ENG 200 requires MATH 90 and WELD 100 and ELEC 110
    """
  with_input(input, () => {
    outcome = run_command("in --out out.csv --max-lists 2 --loosen")
    expect outcome.exit_code == 1
    expect outcome.stdout == """
      2 requirements: 1 exact, 1 needing manual approval.

      ENG 200 needs manual approval.
        In full it takes 3 lists, and the limit is 2.
        These lists were left out, so staff have to check them:
          - WELD 100
          - ELEC 110
        The catalog asks for one course from each list:
          1. MATH 90
          2. MANUAL APPROVAL FOR ENG 200
        Original: ENG 200 requires MATH 90 and WELD 100 and ELEC 110
          Refused before, admitted if approved: MATH 90 (D-)

      Exact: ELEC 110

      In no equivalence, so taken as unchanged: ELEC 110, ENG 200, MATH 90, SHOP 100, WELD 100

      """
    expect read_file("out.csv") == header + """
      ELEC 110,exact,1,SHOP 100,D-,no
      ENG 200,needs approval,1,MATH 90,D-,no
      ENG 200,needs approval,2,MANUAL APPROVAL FOR ENG 200,D-,no

      """
  })
}

test "--loosen closes a course rather than leave out a safety prerequisite" with scenarios {
  with_input("safety S, T\nN requires S and T", () => {
    expect run_command("in --out out.csv --max-lists 1 --loosen").exit_code == 1
    expect read_file("out.csv") == "{header}N,needs approval,1,MANUAL APPROVAL FOR N,D-,no\n"
  })
}

test "the approval takes one of the lists, and safety comes first in the rest" with scenarios {
  input = """
    safety SHOP 100
    ENG 200 requires MATH 90 and ELEC 110 and WELD 100 concurrent and SHOP 100 min C
    """
  with_input(input, () => {
    outcome = run_command("in --out out.csv --max-lists 3 --loosen")
    expect outcome.exit_code == 1
    expect outcome.stdout == """
      1 requirement: 0 exact, 1 needing manual approval.

      ENG 200 needs manual approval.
        In full it takes 4 lists, and the limit is 3.
        These lists were left out, so staff have to check them:
          - ELEC 110
          - WELD 100 concurrent
        The catalog asks for one course from each list:
          1. SHOP 100 min C
          2. MATH 90
          3. MANUAL APPROVAL FOR ENG 200
        Original: ENG 200 requires MATH 90 and ELEC 110 and WELD 100 concurrent and SHOP 100 min C
          Refused before, admitted if approved: SHOP 100 (C), MATH 90 (D-)

      In no equivalence, so taken as unchanged: ELEC 110, ENG 200, MATH 90, SHOP 100, WELD 100

      """
  })
}

test "--loosen closes a course whose safety lists leave no room for the approval" with scenarios {
  input = """
    safety SHOP 100, VOLT 160
    AUT 260 requires SHOP 100 and VOLT 160 min B and MATH 90
    """
  with_input(input, () => {
    outcome = run_command("in --out out.csv --max-lists 2 --loosen")
    expect outcome.exit_code == 1
    expect outcome.stdout == """
      1 requirement: 0 exact, 1 needing manual approval.

      AUT 260 needs manual approval.
        In full it takes 3 lists, and the limit is 2.
        It can't fit without being weakened, so staff have to admit each student.
        The catalog asks for one course from each list:
          1. MANUAL APPROVAL FOR AUT 260
        Original: AUT 260 requires SHOP 100 and VOLT 160 min B and MATH 90
          Admitted before, refused now: SHOP 100 (D-), VOLT 160 (B), MATH 90 (D-)

      In no equivalence, so taken as unchanged: AUT 260, MATH 90, SHOP 100, VOLT 160

      """
  })
}

test "--loosen closes a course if the limit is one list" with scenarios {
  input = """
    ENG 200 requires MATH 90 and ELEC 110
    """
  with_input(input, () => {
    outcome = run_command("in --out out.csv --max-lists 1 --loosen")
    expect outcome.exit_code == 1
    expect outcome.stdout == """
      1 requirement: 0 exact, 1 needing manual approval.

      ENG 200 needs manual approval.
        In full it takes 2 lists, and the limit is 1.
        It can't fit without being weakened, so staff have to admit each student.
        The catalog asks for one course from each list:
          1. MANUAL APPROVAL FOR ENG 200
        Original: ENG 200 requires MATH 90 and ELEC 110
          Admitted before, refused now: MATH 90 (D-), ELEC 110 (D-)

      In no equivalence, so taken as unchanged: ELEC 110, ENG 200, MATH 90

      """
  })
}

test "--loosen keeps a safety course that was pasted with a no-break space" with scenarios {
  input = "safety AUTO 100\nAUTO 100 becomes AUT 101\nN requires X and Y and \"AUTO\u{a0}100\""
  with_input(input, () => {
    expect run_command("in --out out.csv --max-lists 2 --loosen").exit_code == 1
    expect read_file("out.csv") == header + """
      N,needs approval,1,AUTO 100,D-,no
      N,needs approval,1,AUT 101,D-,no
      N,needs approval,2,MANUAL APPROVAL FOR N,D-,no

      """
  })
}

test "--loosen doesn't let a course that had to be finished be taken alongside" with scenarios {
  with_input("N requires (X concurrent or Y concurrent) and Z and V and (X or W)", () => {
    expect run_command("in --out out.csv --max-lists 2 --loosen").exit_code == 1
    expect read_file("out.csv") == header + """
      N,needs approval,1,X,D-,no
      N,needs approval,1,Y,D-,yes
      N,needs approval,2,MANUAL APPROVAL FOR N,D-,no

      """
  })
}

test "--loosen doesn't let two such courses be taken alongside at once" with scenarios {
  input = "N requires X concurrent and Y concurrent and Z and V and (X or W) and (Y or W)"
  with_input(input, () => {
    expect run_command("in --out out.csv --max-lists 3 --loosen").exit_code == 1
    expect read_file("out.csv") == header + """
      N,needs approval,1,X,D-,no
      N,needs approval,2,Y,D-,no
      N,needs approval,3,MANUAL APPROVAL FOR N,D-,no

      """
  })
}

test "--loosen doesn't turn taking the course itself into having finished it" with scenarios {
  with_input("N requires N concurrent and X and Y and (N or W)", () => {
    expect run_command("in --out out.csv --max-lists 2 --loosen").exit_code == 1
    expect read_file("out.csv") == header + """
      N,needs approval,1,X,D-,no
      N,needs approval,2,MANUAL APPROVAL FOR N,D-,no

      """
  })
}

test "--loosen doesn't shorten a list to a choice that the timing rule then takes away"
    with scenarios {
  with_input("N requires (N concurrent or V) and X and Y and (N or W)", () => {
    expect run_command("in --out out.csv --max-lists 2 --max-choices 1 --loosen").exit_code == 1
    expect read_file("out.csv") == header + """
      N,needs approval,1,V,D-,no
      N,needs approval,2,MANUAL APPROVAL FOR N,D-,no

      """
  })
}

test "--loosen closes a course if the timing rule leaves a safety list no way in" with scenarios {
  with_input("safety N\nN requires N concurrent and X and Y and Z and (N or W)", () => {
    expect run_command("in --out out.csv --max-lists 3 --loosen").exit_code == 1
    expect read_file("out.csv") == "{header}N,needs approval,1,MANUAL APPROVAL FOR N,D-,no\n"
  })
}

test "--loosen takes 'concurrent' from just the course that a left-out list had finished"
    with scenarios {
  input = """
    ENG 200 requires (ELEC 110 or WELD 100) concurrent and MATH 90 and SHOP 100
      and (ELEC 110 or PHYS 100)
    """
  with_input(input, () => {
    outcome = run_command("in --out out.csv --max-lists 2 --loosen")
    expect outcome.exit_code == 1
    expect outcome.stdout == """
      1 requirement: 0 exact, 1 needing manual approval.

      ENG 200 needs manual approval.
        In full it takes 4 lists, and the limit is 2.
        These lists were left out, so staff have to check them:
          - MATH 90
          - SHOP 100
          - ELEC 110 or PHYS 100
        The catalog asks for one course from each list:
          1. ELEC 110 or WELD 100 concurrent
          2. MANUAL APPROVAL FOR ENG 200
        Original: ENG 200 requires (ELEC 110 or WELD 100) concurrent and MATH 90 and SHOP 100 and (ELEC 110 or PHYS 100)
          Admitted before, refused now: ELEC 110 (taking it now), MATH 90 (D-), SHOP 100 (D-), PHYS 100 (D-)
          Refused before, admitted if approved: ELEC 110 (D-)
          Refused before, admitted if approved: WELD 100 (D-)

      In no equivalence, so taken as unchanged: ELEC 110, ENG 200, MATH 90, PHYS 100, SHOP 100, WELD 100

      """
  })
}
