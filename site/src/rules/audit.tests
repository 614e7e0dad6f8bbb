import ./helpers { Sketch, always, answer_for, if_all, is_no, is_yes, no, rules_for, yes }

// A yes leads to three more questions, and a no leads to one.
const fork: List<Rule> = [
  always,
  if_all([is_yes(0)]),
  if_all([is_yes(1)]),
  if_all([is_yes(0)]),
  if_all([is_no(0)]),
]

const short_way: List<Answer?> = [no, none, none, none, yes]
const long_way: List<Answer?> = [yes, yes, no, no, none]

fn ruling(answer: Answer?) -> List<Answer?> { [answer, none, none, none, none] }

// The audit of questions that have no tolerances.
fn exactly(
  rules: List<Rule>,
  interview: [Answer?],
  callback: [Answer?],
  repeated: [Bool],
  rulings: [Answer?],
) -> Audit {
  Audit(rules, interview, callback, repeated, rulings, List<Tolerance?>.filled(rules.size, none))
}

// The audit of a callback that repeated every question.
fn in_full(
  rules: List<Rule>,
  interview: [Answer?],
  callback: [Answer?],
  rulings: [Answer?],
) -> Audit {
  exactly(rules, interview, callback, List.filled(rules.size, true), rulings)
}

test "five differences with one cause are one slip, which shortened the call" {
  audit = in_full(fork, short_way, long_way, ruling(yes))
  expect audit.difference_count() == 5
  expect audit.causes() == [0] and audit.effects_of(0) == [1, 2, 3, 4]
  expect audit.effects_of(0).map(at => audit.depth_of(at)) == [1, 2, 1, 1]
  expect audit.slips == [Slip { at: 0, missed: 3, needless: 1 }]
  expect audit.slips[0].shortened_the_call()
}

test "a slip that made the call longer didn't shorten it" {
  audit = in_full(fork, long_way, short_way, ruling(no))
  expect audit.slips == [Slip { at: 0, missed: 1, needless: 3 }]
  expect not audit.slips[0].shortened_the_call()
}

test "there's no slip before a ruling, or when the interview is upheld" {
  expect in_full(fork, short_way, long_way, ruling(none)).slips == []
  expect in_full(fork, short_way, long_way, ruling(no)).slips == []
}

test "a question left blank is missed, along with those that it would have led to" {
  audit = in_full(fork, [none, none, none, none, none], long_way, ruling(yes))
  expect audit.slips == [Slip { at: 0, missed: 4, needless: 0 }]
}

test "questions that the interviewer asked off the path aren't missed" {
  audit = in_full(fork, [no, yes, no, none, yes], long_way, ruling(yes))
  expect audit.slips == [Slip { at: 0, missed: 1, needless: 1 }]
  expect not audit.slips[0].shortened_the_call()
}

test "a question that two slips each hid is counted once, under the first" {
  rules = [always, always, if_all([is_yes(0), is_yes(1)]), if_all([is_yes(1)])]
  audit = in_full(rules, [no, no, none, none], [yes, yes, no, no], [yes, yes, none, none])
  expect audit.slips
    == [Slip { at: 0, missed: 1, needless: 0 }, Slip { at: 1, missed: 1, needless: 0 }]
}

test "a question that's still to ask is missed, and one that's waiting for it isn't yet" {
  audit = in_full(fork, short_way, [yes, none, none, no, none], ruling(yes))
  expect audit.settled[1..3] == [:unasked, :waiting]
  expect audit.slips == [Slip { at: 0, missed: 2, needless: 1 }]
}

test "the slips account for each missed question once" (sketches: List<Sketch>) {
  interview = sketches.map(sketch => answer_for(sketch.interview))
  callback = sketches.map(sketch => answer_for(sketch.callback))
  rulings = sketches.map(sketch => some(answer_for(sketch.ruling) else yes))
  audit = in_full(rules_for(sketches), interview, callback, rulings)
  missed = audit.positions(at => audit.settled[at].is_on_path() and interview[at] is none)
  expect audit.slips.sum(slip => slip.missed) == missed.size
}

test "each difference is under just one cause" (sketches: List<Sketch>) {
  interview = sketches.map(sketch => answer_for(sketch.interview))
  callback = sketches.map(sketch => answer_for(sketch.callback))
  audit = in_full(
    rules_for(sketches),
    interview,
    callback,
    sketches.map(sketch => answer_for(sketch.ruling)),
  )
  grouped = audit.causes() + audit.causes().flat_map(cause => audit.effects_of(cause))
  expect grouped.sorted() == audit.positions(at => audit.interview[at] != audit.callback[at])
}

const first_only: List<Bool> = [true, false, false, false, false]

test "questions that weren't repeated don't differ, and still count in the slip that cut them" {
  audit = exactly(fork, short_way, ruling(yes), first_only, ruling(yes))
  expect audit.callback == [:answered(yes), :unchecked, :unchecked, :unchecked, :unchecked]
  expect audit.difference_count() == 1 and audit.causes() == [0] and audit.checked_count() == 1
  expect audit.settled == [:answered(yes), :unasked, :waiting, :unasked, :skipped]
  expect audit.slips == [Slip { at: 0, missed: 2, needless: 1 }]
}

test "an unchecked answer is kept only if it was on the interview's own path" {
  strays: List<Answer?> = [no, no, none, no, yes]
  expect exactly(fork, strays, ruling(yes), first_only, ruling(no)).settled
    == [:answered(no), :skipped, :skipped, :skipped, :answered(yes)]
  expect exactly(fork, strays, ruling(yes), first_only, ruling(yes)).unasked() == [1, 3]
}

test "a blank that both calls reached is checked, and a question that one was led past isn't" {
  blanks = ruling(none)
  expect in_full(fork, blanks, blanks, blanks).checked_count() == 1
  expect in_full(fork, short_way, long_way, blanks).checked_count() == 1
  expect in_full(fork, long_way, ruling(yes), blanks).checked_count() == 3
}

// Repeats the questions that are wanted, and all that their rules read.
fn form_for(rules: [Rule], wanted: [Bool]) -> List<Bool> {
  var repeated = List.filled_by(rules.size, at => wanted.get(at) == true)
  for at in reverse 0..rules.size {
    for source in 0..at {
      if repeated[at] and rules[at].reads(source) { repeated[source] = true }
    }
  }

  repeated
}

test "within its form, a callback is compared and settled as a whole one is" (
  drawn: List<(Sketch, Bool)>,
) {
  sketches = drawn.map(it => copy it.0)
  rules = rules_for(sketches)
  repeated = form_for(rules, drawn.map(it => it.1))
  interview = sketches.map(sketch => answer_for(sketch.interview))
  callback = sketches.map(sketch => answer_for(sketch.callback))
  rulings = sketches.map(sketch => answer_for(sketch.ruling))
  whole = in_full(rules, interview, callback, rulings)
  part = exactly(rules, interview, callback, repeated, rulings)
  for at, is_repeated in repeated {
    expect part.links[at] == if is_repeated { whole.links[at] } else { none }
    expect not is_repeated or part.settled[at] == whole.settled[at]
  }
}

test "a dropped answer goes under the cause that was settled against the interview, and not the first" {
  rules = [always, always, if_all([is_yes(0), is_yes(1)]), if_all([is_yes(2)]), if_all([is_yes(1)])]
  interview: List<Answer?> = [yes, yes, yes, no, none]
  callback: List<Answer?> = [no, no, none, none, none]
  repeated = [true, true, false, false, false]
  expect exactly(rules, interview, callback, repeated, ruling(none)).drops() == []
  expect exactly(rules, interview, callback, repeated, [yes, no, none, none, none]).drops()
    == [Drop { at: 2, cause: 1 }, Drop { at: 3, cause: 1 }]
}

test "whatever the form, each dropped answer has a card, and each missed question one slip" (
  drawn: List<(Sketch, Bool)>,
) {
  sketches = drawn.map(it => copy it.0)
  rules = rules_for(sketches)
  interview = sketches.map(sketch => answer_for(sketch.interview))
  callback = sketches.map(sketch => answer_for(sketch.callback))
  rulings = sketches.map(sketch => some(answer_for(sketch.ruling) else yes))
  audit = exactly(rules, interview, callback, form_for(rules, drawn.map(it => it.1)), rulings)
  for drop in audit.drops() {
    expect audit.causes().has(drop.cause)
      and audit.slip_at(drop.cause) is some(slip)
      and slip.needless > 0
  }

  missed = audit.positions(at => audit.settled[at].is_on_path() and interview[at] is none)
  expect audit.slips.sum(slip => slip.missed) == missed.size
}
