// Reads an input's text, for the tests that don't run the whole command.
import ../entries { Original }
import ../reader
import ../source { Source }

// Each mistake that reading finds, as "LINE: MESSAGE".
pub fn mistakes_in(text: Str) -> List<Text> {
  mistakes = { reader.read(text).unread_approvals } catch invalid { invalid.mistakes }
  mistakes.map(it => "{it.line}: {it.message}")
}

// All of the input's requirements, as if one course took them on.
pub fn originals_in(input: Source) -> List<Original> {
  input.requirements.map((course, it) => Original { course, rule: it.rule, wording: it.wording })
}
