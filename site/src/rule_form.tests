test "a form that's left alone gives back its rules" (from: Rules) {
  expect RuleForm(from).read() == from
}

test "a form that's left alone follows any change to the rules" (before: Rules, after: Rules) {
  var form = RuleForm(before)
  form.follow(before, after)
  expect form.read() == after
}

test "a form can be read just when it shows no problem" {
  text = each("", "5", "15", "39", "40", "1h", "8h", "8h01", "16h", "16h01")
  start = RuleForm(invented)
  form = each(
    RuleForm { ..start, wheel: text },
    RuleForm { ..start, work: text },
    RuleForm { ..start, daily: text },
    RuleForm { ..start, shift: text },
    RuleForm { ..start, shift: text, has_shift: false },
    RuleForm { ..start, full_break: text },
    RuleForm { ..start, first_part: text },
    RuleForm { ..start, second_part: text },
  )
  expect (form.read() is none) == Rule.all.any(rule => form.problem(rule) is not none)
}
