// The command's files and exit codes. Its other tests are in command_tests/, by subject.
import server/scenarios { CommandResult, check_all_or_nothing, read_file, run_command }
import ./test_helpers/command { header, with_input }

test "the catalog has a row for each choice" with scenarios {
  input = """
    AUTO 101 becomes AUT 110 and AUT 111
    "Brakes, advanced" requires AUTO 101 min C+ and MATH 90 concurrent
    """
  with_input(input, () => {
    expect run_command("in --out out.csv").exit_code == 0
    expect read_file("out.csv") == header + """
      "Brakes, advanced",exact,1,AUTO 101,C+,no
      "Brakes, advanced",exact,1,AUT 110,C+,no
      "Brakes, advanced",exact,2,AUTO 101,C+,no
      "Brakes, advanced",exact,2,AUT 111,C+,no
      "Brakes, advanced",exact,3,MATH 90,D-,yes

      """
  })
}

test "an entry that needs approval is written, marked, and exits with 1" with scenarios {
  with_input("A and B become N\nA requires X", () => {
    outcome = run_command("in --out out.csv")
    expect outcome.exit_code == 1 and outcome.stdout.contains("N needs manual approval.")
    expect read_file("out.csv") == "{header}N,needs approval,1,X,D-,no\n"
  })
}

test "bad input leaves the earlier catalog alone" with scenarios {
  with_input("A requires B\nC requires D min Z", () => {
    expect run_command("in --out out.csv") == CommandResult {
      exit_code: 2,
      stderr: "in:2: expected a grade from D- to A+, but found 'Z'\n",
    }

    expect run_command("x --out out.csv")
      == CommandResult { exit_code: 2, stderr: "recatalog: \"x\": no such file or folder\n" }
    expect read_file("out.csv") == "earlier"
  })
}

test "the catalog never overwrites the input" with scenarios {
  with_input("A requires B", () => {
    expect run_command("in --out ./in")
      == CommandResult { exit_code: 2, stderr: "recatalog: --out names the input file\n" }
    expect read_file("in") == "A requires B"
  })
}

test "a catalog that can't be written exits with 3" with scenarios {
  with_input("A requires B", () => {
    expect run_command("in --out missing/out.csv").exit_code == 3
  })
}

test "whatever fails, the catalog is the old one or the new one" with scenarios {
  with_input("A requires B", () => check_all_or_nothing("in --out out.csv"))
}
