// Runs the real main on a simulated machine.
import server/scenarios { read_file, run_command }
import ../main

pub const header = "course,status,list,choice,minimum_grade,concurrent\n"

// The scene starts with the text in the file `in`, and an earlier catalog in `out.csv`.
pub fn with_input(text: Str, scene: fn()) {
  scenarios.run(main.main, autostart: false, files: [("in", text), ("out.csv", "earlier")], scene)
}

// Returns the messages, once it has seen the exit code, and that nothing else was written.
pub fn refusals_of(input: Str, flags: Str = "") -> List<Text> {
  var messages = List<Text>()
  with_input(input, () => {
    outcome = run_command("in --out out.csv {flags}")
    expect outcome.exit_code == 2 and outcome.stdout == "" and read_file("out.csv") == "earlier"
    messages = outcome.stderr.lines().map(line => Text(line))
    expect outcome.stderr == "{messages.join("\n")}\n"
  })

  messages
}
