fn texts(input: Str) -> List<Text> { statements(input).map(it => it.remaining_text()) }

test "indented lines and closing parentheses continue a statement" {
  expect texts("A requires (\n  B,C\n\n  # note\n\tor D\n)\nE") == ["A requires (B, C or D)", "E"]
}

test "comments end at the line, and don't start inside quotes" {
  expect texts("\"Lab #2\" A # B\r\nC") == ["\"Lab #2\" A", "C"]
}

const line_breaks: List<Text> = [
  "\n",
  "\r\n",
  "\r",
  "\u{b}",
  "\u{c}",
  "\u{85}",
  "\u{2028}",
  "\u{2029}",
]

test "every kind of line break ends a comment and a line, however they're mixed" {
  first = each(line_breaks)
  second = each(line_breaks)
  input = "A # note{first}B{second}  C # note{first}D"
  expect texts(input) == ["A", "B C", "D"]
  expect statements(input).map(it => it.line()) == [1, 2, 4]
}

test "a byte-order mark is skipped, and a stray character is a mark" {
  expect texts("\u{feff}A é \"B") == ["A é \" B"]
}

test "a mistake names the line of the token" {
  var statement = copy statements("\nA\n  ;")[0]
  expect statement.eat("a")
  expect statement.expected("B") == Mistake { line: 3, message: "expected B, but found ';'" }
}
