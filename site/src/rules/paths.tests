import ./helpers { always, if_all, if_any, is_yes, no, yes }

test "an answer off the path is left out, and opens no branch" {
  rules = [always, if_all([is_yes(0)]), if_all([is_yes(1)])]
  expect walk(rules, [no, yes, yes]) == [:answered(no), :skipped, :skipped]
}

test "a blank on the path is unasked, and one off it is skipped" {
  rules = [always, if_all([is_yes(0)]), if_all([is_yes(1)])]
  expect walk(rules, [yes, none, none]) == [:answered(yes), :unasked, :skipped]
}

test "a rule needs all of its conditions, and a condition needs one of its tests" {
  rules = [always, always, if_all([is_yes(0), is_yes(1)]), if_any([is_yes(0), is_yes(1)])]
  expect walk(rules, [no, yes, none, none])[2..] == [:skipped, :unasked]
  expect walk(rules, [yes, yes, none, none])[2..] == [:unasked, :unasked]
  expect walk(rules, [no, no, none, none])[2..] == [:skipped, :skipped]
}

test "a refusal is not a don't know, and neither counts as some other answer" {
  expect Check.one_of([:refused]).accepts(:refused)
  expect not Check.one_of([:refused]).accepts(:unknown)
  expect Check.none_of([yes]).accepts(no) and not Check.none_of([yes]).accepts(yes)
  expect not Check.none_of([yes]).accepts(:refused)
}

test "each comparison is right at its limit" {
  checks = [Check.below(15), :at_most(15), :above(15), :at_least(15)]
  expect checks.map(check => check.accepts(:number(14.5))) == [true, true, false, false]
  expect checks.map(check => check.accepts(:number(15))) == [false, true, false, true]
  expect checks.map(check => check.accepts(:number(16))) == [false, false, true, true]
}
