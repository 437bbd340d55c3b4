// Comments and `#`s that could change what a statement says.
import server/scenarios { CommandResult, run_command }
import ../test_helpers/command { refusals_of, with_input }

const after_comment = "a statement can't continue past a comment in the first column, so comment "
  + "this line out too, or indent the comment if it's just a note"

test "the rest of a commented-out requirement doesn't join the one above" with scenarios {
  input = """
    safety SHOP 100
    AUT 210 requires SHOP 100

    # AUT 220 requires MATH 90
      or MATH 120
    """
  expect refusals_of(input) == ["in:5: {after_comment}"]
}

test "a commented-out approval's lists don't join the one above" with scenarios {
  input = """
    AUT 210 requires MATH 90
    AUT 220 requires MATH 90 and WELD 100
    approve AUT 210
      1. MATH 90
    #approve AUT 220
      # the lists agreed in May

      2. WELD 100
    """
  expect refusals_of(input) == ["in:8: {after_comment}"]
}

test "a # in a name doesn't hide the rest of its line" with scenarios {
  input = "safety SHOP 100\nAUT 210 requires SHOP 100\nAUT 290 requires Module #2 and SHOP 100\n"
  expect refusals_of(input)
    == ["in:3: put a name that has a '#' in quotes, or put a space on each side of a comment's '#'"]
}

test "clear comments, a quoted # and a last item in parentheses are accepted" with scenarios {
  input = """
    #Shop rules
    safety SHOP 100
    AUT 210 requires SHOP 100 # see memo #12
      #and MATH 90

      and "Module #2" #
    # AUT 220 requires MATH 90
    #   or MATH 120
    AUT 290 requires any two of (AUT 130 or AUT 135, AUT 140, (AUT 150 and AUT 160))
    """
  with_input(input, () => {
    expect run_command("in --out out.csv") == CommandResult {
      exit_code: 0,
      stdout: """
        2 requirements: 2 exact, 0 needing manual approval.

        Exact: AUT 210, AUT 290

        In no equivalence, so taken as unchanged: AUT 130, AUT 135, AUT 140, AUT 150, AUT 160, AUT 210, AUT 290, Module #2, SHOP 100

        """,
    }
  })
}
