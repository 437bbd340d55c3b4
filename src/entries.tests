import ./catalog
import ./test_helpers/inputs { originals_in, source_of }

test "the example for a requirement that's too large has no needless course" {
  input = source_of("N requires (P or Q) and Q and Old min C and New\nOld becomes New")
  closed = left_to_staff(0, originals_in(input), catalog.setting_for(input))
  example = closed.comparisons[0].now_refused[0]
  expect example.map(it => "{input.names.of(it.course)} {it.standing}")
    == ["Q finished(0)", "Old finished(4)"]
}
