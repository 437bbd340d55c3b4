import ./source

test "the example for a requirement that's too large has no needless course" {
  input = source.read("N requires (P or Q) and Q and Old min C and New\nOld becomes New")
  stated = input.requirements[0]
  original = Original { course: 0, rule: stated.rule, wording: stated.wording }
  setting = Setting {
    transfers: input.transfers(),
    current: input.current_courses(),
    safety: Set(),
    limits: Limits {},
    may_loosen: false,
  }

  example = left_to_staff(0, [original], setting).comparisons[0].now_refused[0]
  expect example.map(it => "{input.names.of(it.course)} {it.standing}")
    == ["Q finished(0)", "Old finished(4)"]
}
