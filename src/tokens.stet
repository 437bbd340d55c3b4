// Splits the input into statements, and each statement into words and marks.
import printf
import scan

// A mistake in the input file.
pub data Mistake { line: Int, message: Text }

// A mark is any other single character. The parser rejects those that it has no use for.
pub type Kind = word | quoted | mark

pub data Token { kind: Kind, text: Text, line: Int }

// A statement's tokens, and how many of them have been read.
pub type Statement {
  tokens: List<Token>,
  at: Size = 0,
  is_one_line: Bool = false,  // It's one line of a statement, so no other line can continue it.

  // Its first line that comes past a comment in the first column, or has a `#` that touches text.
  layout_mistake: Mistake? = none,
} where not tokens.is_empty()

const word_bytes = ascii_set_where(c => c is 'a'..='z' | 'A'..='Z' | '0'..='9' | '-' | '+' | '_')

const past_comment = "a statement can't continue past a comment in the first column, so comment "
  + "this line out too, or indent the comment if it's just a note"

const stray_hash =
  "put a name that has a '#' in quotes, or put a space on each side of a comment's '#'"

// A statement starts in the first column. An indented line or a closing parenthesis continues it,
// but not past a comment in that column, which may be another statement's first line.
pub fn statements(text: Str) -> List<Statement> {
  var found = List<Statement>(), is_ended = false
  for index, line in with_plain_breaks(text.trim_prefix("\u{feff}")).lines() {
    tokens = line_tokens(line, index + 1)
    if line.starts_with("#") { is_ended = true }
    if tokens.is_empty() { continue }
    has_stray_hash = tokens.any(token => token.kind == :mark and token.text == "#")
    if found.is_empty() or line[0] is not ' ' | '\t' | ')' {
      found.push(Statement { tokens })
      is_ended = false
    } else if is_ended {
      found[found.size - 1].refuse(index + 1, past_comment)
    } else {
      found[found.size - 1].tokens.append(tokens)
    }

    if has_stray_hash { found[found.size - 1].refuse(index + 1, stray_hash) }
  }

  found
}

fn Statement.refuse(edit self, line: Int, message: Str) {
  if @layout_mistake is none { @layout_mistake = Mistake { line, message } }
}

// Any break that an editor shows has to end a comment, or the comment would hide what follows.
fn with_plain_breaks(text: Str) -> Text {
  var plain = ""
  for c in text.replace("\r\n", "\n").chars {
    is_break = c is '\r' | '\u{b}' | '\u{c}' | '\u{85}' | '\u{2028}' | '\u{2029}'
    plain.push_char(if is_break { '\n' } else { c })
  }

  plain
}

fn line_tokens(text: Str, line: Int) -> List<Token> {
  var input = scan.new(text), tokens = List<Token>()
  while input.skip_to_token() is some(first) {
    if first == '#' and (tokens.is_empty() or stands_apart(text, input.offset())) { break }
    if word_bytes.has(first) {
      tokens.push(Token { kind: :word, text: input.eat_while(word_bytes), line })
    } else if first == '"' and input.rest.count("\"") > 1 {
      _ = input.next()
      tokens.push(Token { kind: :quoted, text: input.eat_until('"'), line })
      _ = input.next()
    } else {
      mark = input.next() else panic("the line has another character")
      tokens.push(Token { kind: :mark, text: "{mark}", line })
    }
  }

  tokens
}

// After other text, a '#' that touches anything may be part of a name, as in Module #2.
fn stands_apart(line: Str, at: Size) -> Bool {
  line.get(at - 1) is some(' ' | '\t') and line.get(at + 1) is none | some(' ' | '\t')
}

// Call this before reading a statement, since its tokens may not be all that was meant.
pub fn Statement.check_layout(self) {
  if @layout_mistake is some(mistake) { fail mistake }
}

pub fn Statement.line(self) -> Int { @tokens[0].line }

// Each of its lines, to be read by itself.
pub fn Statement.lines(self) -> List<Statement> {
  @tokens.chunks_by(token => token.line).map(tokens => Statement { tokens, is_one_line: true })
}

pub fn Statement.peek(self, ahead: Size = 0) -> Token? { @tokens.get(@at + ahead) }

pub fn Statement.skip(edit self) { @at += 1 }

// Says whether a keyword or a mark comes next, in any case.
pub fn Statement.is_next(self, text: Str, ahead: Size = 0) -> Bool {
  @tokens.get(@at + ahead) is some(token)
    and token.kind != :quoted
    and token.text.equals_no_case_ascii(text)
}

pub fn Statement.eat(edit self, text: Str) -> Bool {
  is_there = @is_next(text)
  if is_there { @skip() }
  is_there
}

// A mistake at the next token, or at the last if there's no more.
pub fn Statement.mistake(self, message: Str) -> Mistake {
  Mistake { line: @tokens[min(@at, @tokens.size - 1)].line, message }
}

pub fn Statement.expected(self, what: Str) -> Mistake {
  token = @peek() else {
    if @is_one_line { return @mistake("expected {what}, but the line ends") }
    return @mistake("expected {what}, but the statement ends (indent a line to continue it)")
  }

  @mistake("expected {what}, but found '{printf.replace_control_chars(token.text)}'")
}

// The unread tokens on one line, for showing a requirement as it was written.
pub fn Statement.remaining_text(self) -> Text {
  var text = "", is_at_start = true
  for token in @tokens[@at..] {
    if not is_at_start and not (token.kind == :mark and token.text is "," | ")") { text.add(" ") }
    text.add(if token.kind == :quoted { "\"{token.text}\"" } else { token.text })
    is_at_start = token.kind == :mark and token.text == "("
  }

  text
}
