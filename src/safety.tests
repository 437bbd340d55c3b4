import ./test_helpers/inputs { source_of }

// The safety lists of the file's one requirement.
fn protected(text: Str) -> List<Text> {
  input = source_of(text)
  safety = with_equivalents(input.safety.keys(), input.transfers())
  to_lists(input.requirements.values()[0].rule, input.transfers(), safety).map(list => {
    list.map(choice => input.names.of(choice.course)).join(" or ")
  })
}

test "a part that names a safety course is protected whole, and other parts aren't" {
  expect protected("safety S\nN requires A and (B and S)") == ["S"]
  expect protected("safety S\nN requires A and ((S and B) or C)") == ["S or C", "B or C"]
}

test "a safety prerequisite is protected even where another list makes it redundant" {
  expect protected("safety S\nN requires A and (A or S)") == ["A or S"]
}

test "a safety course may be declared under its old code or its new one" {
  rest = "Old becomes Mid\nMid becomes New\nN requires A and"
  expect protected("safety Old\n{rest} New") == ["New or Mid or Old"]
  expect protected("safety New\n{rest} Old") == ["Old or Mid or New"]
}
