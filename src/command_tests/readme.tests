// The README's examples.
import server/scenarios { read_file, run_command }
import ../test_helpers/command { with_input }

const automotive: Str = embed "../../examples/automotive.txt"

test "the README's example" with scenarios {
  with_input(automotive, () => {
    outcome = run_command("in --out out.csv --max-lists 4 --max-choices 5")
    expect outcome.exit_code == 1
    expect outcome.stdout.starts_with("7 requirements: 5 exact, 2 needing manual approval.")
    expect outcome.stdout.contains("refused now: AUTO 100 (C), AUTO 130 (D-), AUTO 140 (D-)\n")
    expect read_file("out.csv") is some(catalog) and catalog.contains("""
      AUT 215,exact,1,AUTO 110,C,no
      AUT 215,exact,1,AUT 111,C,no
      AUT 215,exact,2,AUTO 110,C,no
      AUT 215,exact,2,AUT 112,C,no
      AUT 215,exact,3,MATH 90,D-,no
      AUT 215,exact,3,MATH 120,D-,yes
      """)
  })
}

test "the README's approval" with scenarios {
  with_input(
    "{automotive}approve AUT 125 waiving MATH 90\n  1. AUTO 100 min C or AUT 101 min C",
    () => {
      outcome = run_command("in --out out.csv --max-lists 4 --max-choices 5")
      expect outcome.exit_code == 1
      expect outcome.stdout.lines()[0]
        == "7 requirements: 5 exact, 1 approved, 1 needing manual approval."
    },
  )
}
