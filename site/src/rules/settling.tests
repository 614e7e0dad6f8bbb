import ./helpers { Sketch, always, answer_for, if_all, if_any, is_no, is_yes, no, rules_for, yes }
import ./paths { walk }

fn settled(
  rules: [Rule],
  interview: [Answer?],
  callback: [Answer?],
  rulings: [Answer?],
) -> List<Entry> {
  settle(rules, walk(rules, interview), walk(rules, callback), rulings)
}

test "a fork waits for a ruling, and then keeps only the chosen branch" {
  rules = [always, if_all([is_yes(0)]), if_all([is_no(0)])]
  interview: List<Answer?> = [no, none, Answer.refused]
  callback: List<Answer?> = [yes, Answer.unknown, none]
  expect settled(rules, interview, callback, [none, none, none]) == [:disputed, :waiting, :waiting]
  expect settled(rules, interview, callback, [yes, none, none])
    == [:answered(yes), :answered(:unknown), :skipped]
  expect settled(rules, interview, callback, [no, none, none])
    == [:answered(no), :skipped, :answered(:refused)]
}

test "siding with each call once can reach a question that neither asked" {
  rules = [always, always, if_all([is_yes(0), is_yes(1)]), if_all([is_yes(2)])]
  interview: List<Answer?> = [yes, no, none, none]
  callback: List<Answer?> = [no, yes, none, none]
  expect settled(rules, interview, callback, [yes, yes, none, none])[2..] == [:unasked, :waiting]
  expect settled(rules, interview, callback, [yes, yes, yes, none])[2..]
    == [:answered(yes), :unasked]
}

test "a ruling that the path no longer reaches is left out" {
  rules = [always, always, if_any([is_yes(0), is_yes(1)])]
  expect settled(rules, [yes, no, yes], [no, yes, no], [no, no, yes])[2] == :skipped
}

test "one settled answer can decide a question while another is still disputed" {
  rules = [always, always, if_all([is_yes(0), is_yes(1)]), if_any([is_yes(0), is_no(1)])]
  expect settled(rules, [yes, no, none, yes], [no, yes, none, none], [none, no, none, none])
    == [:disputed, :answered(no), :skipped, :answered(yes)]
}

test "an open question holds up only the questions that it could lead to" {
  rules = [always, always, if_all([is_yes(1)]), if_any([is_yes(0), is_yes(1)]), if_all([is_no(3)])]
  unruled = List<Answer?>.filled(5, none)
  first = each(some(yes), none)
  expect settled(rules, [first, no, none, no, no], [none, no, none, none, none], unruled)[1..]
    == [:answered(no), :skipped, :waiting, :waiting]
}

test "siding with a complete callback every time gives the callback" (sketches: List<Sketch>) {
  rules = rules_for(sketches)
  interview = sketches.map(sketch => answer_for(sketch.interview))
  callback = sketches.map(sketch => some(answer_for(sketch.callback) else yes))
  expect settled(rules, interview, callback, callback) == walk(rules, callback)
}
