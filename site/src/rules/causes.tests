import ./helpers { Sketch, always, answer_for, if_all, if_any, is_no, is_yes, no, rules_for, yes }

fn causes(rules: [Rule], interview: [Answer?], callback: [Answer?]) -> List<Size?> {
  trace(rules, walk(rules, interview), walk(rules, callback)).map(link => link?.cause)
}

test "both branches of a fork, and what hangs from them, go under the fork" {
  rules = [always, if_all([is_yes(0)]), if_all([is_yes(1)]), if_all([is_no(0)]), always]
  links =
    trace(rules, walk(rules, [no, none, none, yes, no]), walk(rules, [yes, yes, no, none, no]))
  expect links.map(link => link?.cause) == [0, 0, 0, 0, none]
  expect links.map(link => link?.parent) == [0, 0, 1, 0, none]
}

test "a question that both calls reached is a cause of its own, even by different routes" {
  rules = [always, always, if_any([is_yes(0), is_yes(1)])]
  expect causes(rules, [yes, no, yes], [no, yes, no]) == [0, 1, 2]
}

test "a question that two answers each kept away goes under the first" {
  rules = [always, always, if_all([is_yes(1), is_yes(0)])]
  expect causes(rules, [no, no, none], [yes, yes, yes]) == [0, 1, 0]
}

test "the first cause wins, though the answer that it led to comes later" {
  rules = [always, always, if_all([is_yes(0)]), if_all([is_yes(1), is_yes(2)])]
  expect causes(rules, [no, no, none, none], [yes, yes, yes, yes]) == [0, 1, 0, 0]
}

test "an earlier difference that decided nothing isn't blamed" {
  rules = [
    always,
    always,
    Rule { conditions: if_any([is_yes(0), is_no(0)]).conditions + if_all([is_yes(1)]).conditions },
  ]

  expect causes(rules, [no, no, none], [yes, yes, yes]) == [0, 1, 1]
}

test "refused, don't know and unasked all differ from each other" {
  rules = [always, always, always, always]
  interview: List<Answer?> = [Answer.refused, Answer.refused, Answer.unknown, Answer.unknown]
  callback: List<Answer?> = [Answer.unknown, none, none, Answer.unknown]
  expect causes(rules, interview, callback) == [0, 1, 2, none]
}

test "it makes no difference which call is given first" (sketches: List<Sketch>) {
  rules = rules_for(sketches)
  interview = sketches.map(sketch => answer_for(sketch.interview))
  callback = sketches.map(sketch => answer_for(sketch.callback))
  expect causes(rules, interview, callback) == causes(rules, callback, interview)
}
