import ./test_helpers/inputs { source_of }

test "a split gives credit in both directions, and retires the old course" {
  source = source_of("A becomes B and C\nD requires\n  A   min C")
  expect source.transfers() == [
    Transfer { needs: [1, 2], gives: 0 },
    Transfer { needs: [0], gives: 1 },
    Transfer { needs: [0], gives: 2 },
  ]
  expect source.current_courses().keys() == [1, 2, 3]
  expect source.requirements[3].wording == "A min C"
}
