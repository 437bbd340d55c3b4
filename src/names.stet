// The names of courses. "AUTO 101", "auto101" and "AUTO-101" are one course, which is shown as it
// was first written.
import unicode
import ./choices { Course }
import ./tokens { Mistake, Statement, Token }

const manual_approval = "MANUAL APPROVAL"
const minus_sign: Char = '\u{2212}'

pub type Names { spellings: List<Text> = [], by_key: Map<Text, Course> = Map() }

pub fn Names.new() -> Names { Names {} }

pub fn Names.count(self) -> Size { @spellings.size }

pub fn Names.of(self, course: Course) -> Str { @spellings[course] }

pub fn Names.approval_for(self, course: Course) -> Text { "{manual_approval} FOR {@of(course)}" }

const keywords: List<Text> = [
  "and", "any", "become", "becomes", "concurrent", "of", "or", "requires", "safety",
]

// As in "requires none" or "MATH 90 or higher". Nobody would have a course by such a name.
const stock_words: List<Text> = [
  "above", "better", "equivalent", "greater", "higher", "none", "nothing",
]

// Reads a code such as AUTO 101, or any name in quotes.
pub fn Names.read_course(edit self, edit input: Statement) -> Course {
  spelling = read_spelling(edit input)
  key = key_of(spelling)
  if @by_key.get(key) is some(course) { return course }

  // Whoever had such a course would get into a closed one, without its safety prerequisites.
  if key.starts_with(key_of(manual_approval)) {
    fail input.mistake("the catalog uses {manual_approval} itself, so give this another name")
  }

  @by_key[key] = @spellings.size
  @spellings.push(spelling)
  @spellings.size - 1
}

pub fn Names.read_courses(edit self, edit input: Statement, separator: Str) -> List<Course> {
  var courses: List<Course> = [@read_course(edit input)]
  while input.eat(separator) { courses.push(@read_course(edit input)) }
  courses
}

// Two spellings with the same key are one name.
pub fn key_of(spelling: Str) -> Text {
  var key = ""
  for c in unicode.name_key(spelling).chars {
    if not is_spacing(c) { key.push_char(c) }
  }

  key
}

// A pasted name may have any of Unicode's spaces and hyphens, or marks that can't be seen.
fn is_spacing(c: Char) -> Bool {
  is_hyphen = unicode.category(c) == :dash_punctuation or c == minus_sign
  c.is_space() or is_hyphen or unicode.is_default_ignorable(c)
}

pub fn starts_name(token: Token) -> Bool {
  match token.kind {
    :quoted => not token.text.is_blank() and not token.text.chars.any(c => c.is_unsafe_to_print())
    :word => token.text[0].is_letter() and not keywords.has(token.text.lower_ascii())
    :mark => false
  }
}

fn read_spelling(edit input: Statement) -> Text {
  first = input.peek() else fail input.expected("a course")
  if not starts_name(first) { fail input.expected("a course") }
  input.skip()
  if first.kind == :word
      and input.peek() is some(number)
      and number.kind == :word
      and number.text[0].is_digit() {
    input.skip()
    return "{first.text} {number.text}"
  }

  if first.kind == :word and stock_words.has(first.text.lower_ascii()) {
    fail Mistake {
      line: first.line,
      message: "'{first.text}' isn't a course, so name the courses that are meant, or leave it out",
    }
  }

  first.text.trim()
}
