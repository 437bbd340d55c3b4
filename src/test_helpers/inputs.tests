// Reads an input's text, for the tests that don't run the whole command.
import ../entries { Original }
import ../reader
import ../source { Source }

pub fn source_of(text: Str) -> Source {
  reading = reader.read(text) catch _ { panic("the test's input is well formed") }
  expect reading.malformed_approvals.is_empty()
  reading.source
}

// Each mistake that reading finds, as "LINE: MESSAGE".
pub fn mistakes_in(text: Str) -> List<Text> {
  mistakes = { reader.read(text).malformed_approvals } catch invalid { invalid.mistakes }
  mistakes.map(it => "{it.line}: {it.message}")
}

// All of the input's requirements, as if one course took them on.
pub fn originals_in(input: Source) -> List<Original> {
  input.requirements.map((course, it) => Original { course, rule: it.rule, wording: it.wording })
}
