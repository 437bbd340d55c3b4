// Wording that could be misread, and is refused.
import server/scenarios { run_command }
import ../test_helpers/command { refusals_of, with_input }

test "'or higher' isn't written to the catalog as a course" with scenarios {
  expect refusals_of("N requires MATH 90 or higher")
    == ["in:1: 'higher' isn't a course, so name the courses that are meant, or leave it out"]
}

test "a course that would meet two items alone is refused, and nothing is written" with scenarios {
  expect refusals_of(
    "AUT 290 requires any two of (AUT 130 or AUT 140, AUT 130 or AUT 150, AUT 160)"
  ) == ["in:1: AUT 130 alone meets two of the items, and would count twice"]
}

const joined_last = "a comma makes separate items, so use one in place of this 'or', or put the "
  + "last item in parentheses"

test "a list in plain English isn't read as having one item fewer" with scenarios {
  expect refusals_of("AUT 290 requires any two of (AUT 130, AUT 140 or AUT 150)\n")
    == ["in:1: {joined_last}"]
}

test "nor is one that ends with 'and', inside another requirement" with scenarios {
  input = """
    AUT 290 requires MATH 90
      or any two of (AUT 130, AUT 140, AUT 150 min C and AUT 160) concurrent
    """
  expect refusals_of(input) == ["in:2: {joined_last.replace("'or'", "'and'")}"]
}

test "a combined course counts for each half, and items may share a course that isn't enough"
    with scenarios {
  input = """
    AUTO 120 and AUTO 121 become AUT 125
    AUT 280 requires any two of (AUTO 120, AUTO 121, AUT 160)
    AUT 290 requires any two of (AUT 130 and AUT 140, AUT 130 and AUT 150, AUT 160)
    """
  with_input(input, () => {
    outcome = run_command("in --out out.csv")
    expect outcome.exit_code == 0
    expect outcome.stdout == """
      2 requirements: 2 exact, 0 needing manual approval.

      Exact: AUT 280, AUT 290

      In no equivalence, so taken as unchanged: AUT 130, AUT 140, AUT 150, AUT 160, AUT 280, AUT 290

      """
  })
}
