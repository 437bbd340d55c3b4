// The names of courses. "AUTO 101", "auto101" and "AUTO-101" are one course, which is shown as it
// was first written.
import unicode
import ./choices { Course }
import ./tokens { Statement }

pub type Names { spellings: List<Text> = [], by_key: Map<Text, Course> = Map() }

pub fn Names.new() -> Names { Names {} }

pub fn Names.count(self) -> Size { @spellings.size }

pub fn Names.of(self, course: Course) -> Str { @spellings[course] }

const keywords: List<Text> = [
  "and", "any", "become", "becomes", "concurrent", "of", "or", "requires", "safety",
]

// Reads a code such as AUTO 101, or any name in quotes.
pub fn Names.read_course(edit self, edit input: Statement) -> Course {
  spelling = read_spelling(edit input)
  key = unicode.name_key(spelling).replace(" ", "").replace("-", "")
  if @by_key.get(key) is some(course) { return course }
  @by_key[key] = @spellings.size
  @spellings.push(spelling)
  @spellings.size - 1
}

fn read_spelling(edit input: Statement) -> Text {
  first = input.peek() else fail input.expected("a course")
  is_name = match first.kind {
    :quoted => not first.text.is_blank() and not first.text.chars.any(c => c.is_unsafe_to_print())
    :word => first.text[0].is_letter() and not keywords.has(first.text.lower_ascii())
    :mark => false
  }

  if not is_name { fail input.expected("a course") }
  input.skip()
  if first.kind == :word
      and input.peek() is some(number)
      and number.kind == :word
      and number.text[0].is_digit() {
    input.skip()
    return "{first.text} {number.text}"
  }

  first.text.trim()
}
