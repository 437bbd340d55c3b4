// The README's examples.
import server/scenarios { read_file, run_command, write_file }
import ../test_helpers/command { with_input }

const automotive: Str = embed "../../examples/automotive.txt"
const small: Str = embed "../../examples/small.txt"
const readme: Str = embed "../../README.md"

// The README has these lines as a block of their own.
fn is_shown(text: Str) -> Bool {
  indented = text.trim_end().lines().map(line => if line.is_empty() { "" } else { "    {line}" })
  readme.contains(":\n\n{indented.join("\n")}\n\n")
}

test "the README's first run goes as it shows" with scenarios {
  options = "--out catalog.csv --max-choices 2"
  approval = "approve AUT 290\n  1. AUTO 100 min C or AUT 101 min C\n"
    + "  2. MATH 90 or \"Placement test\"\n"
  expect is_shown(small) and is_shown(approval) and readme.contains("small.txt {options}\n")
  with_input(small, () => {
    first = run_command("in {options}")
    expect first.exit_code == 1 and is_shown(first.stdout)
    expect read_file("catalog.csv") is some(catalog) and is_shown(catalog)

    write_file("in", small + approval)
    second = run_command("in {options}")
    expect second.exit_code == 0 and is_shown(second.stdout.cut_text("Exact: ").0)
    rows = (read_file("catalog.csv") else "").lines().filter(row => row.starts_with("AUT 290,"))
    expect is_shown(rows.join("\n"))
  })
}

test "the larger example" with scenarios {
  with_input(automotive, () => {
    outcome = run_command("in --out out.csv --max-lists 4 --max-choices 5")
    expect outcome.exit_code == 1
    expect outcome.stdout.starts_with("7 requirements: 5 exact, 2 needing manual approval.")
    expect outcome.stdout.contains("refused now: AUTO 100 (C), AUTO 130 (D-), AUTO 140 (D-)\n")
    expect read_file("out.csv") is some(catalog) and catalog.contains("""
      AUT 215,exact,1,AUTO 110,C,no
      AUT 215,exact,1,AUT 111,C,no
      AUT 215,exact,2,AUTO 110,C,no
      AUT 215,exact,2,AUT 112,C,no
      AUT 215,exact,3,MATH 90,D-,no
      AUT 215,exact,3,MATH 120,D-,yes
      """)
  })
}

test "the README's waiver, in the larger example" with scenarios {
  with_input(
    "{automotive}approve AUT 125 waiving MATH 90\n  1. AUTO 100 min C or AUT 101 min C",
    () => {
      outcome = run_command("in --out out.csv --max-lists 4 --max-choices 5")
      expect outcome.exit_code == 1
      expect outcome.stdout.lines()[0]
        == "7 requirements: 5 exact, 1 approved, 1 needing manual approval."
    },
  )
}
