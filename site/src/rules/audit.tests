import ./helpers { Sketch, always, answer_for, if_all, is_no, is_yes, no, rules_for, yes }

// A yes leads to three more questions, and a no leads to one.
const fork: List<Rule> = [
  always,
  if_all([is_yes(0)]),
  if_all([is_yes(1)]),
  if_all([is_yes(0)]),
  if_all([is_no(0)]),
]

const short_way: List<Answer?> = [no, none, none, none, yes]
const long_way: List<Answer?> = [yes, yes, no, no, none]

fn ruling(answer: Answer?) -> List<Answer?> { [answer, none, none, none, none] }

test "five differences with one cause are one slip, which shortened the call" {
  audit = Audit(fork, short_way, long_way, ruling(yes))
  expect audit.difference_count() == 5
  expect audit.causes() == [0] and audit.effects_of(0) == [1, 2, 3, 4]
  expect audit.effects_of(0).map(at => audit.depth_of(at)) == [1, 2, 1, 1]
  expect audit.slips == [Slip { at: 0, missed: 3, needless: 1 }]
  expect audit.slips[0].shortened_the_call()
}

test "a slip that made the call longer didn't shorten it" {
  audit = Audit(fork, long_way, short_way, ruling(no))
  expect audit.slips == [Slip { at: 0, missed: 1, needless: 3 }]
  expect not audit.slips[0].shortened_the_call()
}

test "there's no slip before a ruling, or when the interview is upheld" {
  expect Audit(fork, short_way, long_way, ruling(none)).slips == []
  expect Audit(fork, short_way, long_way, ruling(no)).slips == []
}

test "a question left blank is missed, along with those that it would have led to" {
  audit = Audit(fork, [none, none, none, none, none], long_way, ruling(yes))
  expect audit.slips == [Slip { at: 0, missed: 4, needless: 0 }]
}

test "questions that the interviewer asked off the path aren't missed" {
  audit = Audit(fork, [no, yes, no, none, yes], long_way, ruling(yes))
  expect audit.slips == [Slip { at: 0, missed: 1, needless: 1 }]
  expect not audit.slips[0].shortened_the_call()
}

test "a question that two slips each hid is counted once, under the first" {
  rules = [always, always, if_all([is_yes(0), is_yes(1)]), if_all([is_yes(1)])]
  audit = Audit(rules, [no, no, none, none], [yes, yes, no, no], [yes, yes, none, none])
  expect audit.slips
    == [Slip { at: 0, missed: 1, needless: 0 }, Slip { at: 1, missed: 1, needless: 0 }]
}

test "a question that's still to ask is missed, and one that's waiting for it isn't yet" {
  audit = Audit(fork, short_way, [yes, none, none, no, none], ruling(yes))
  expect audit.settled[1..3] == [:unasked, :waiting]
  expect audit.slips == [Slip { at: 0, missed: 2, needless: 1 }]
}

test "the slips account for each missed question once" (sketches: List<Sketch>) {
  interview = sketches.map(sketch => answer_for(sketch.interview))
  callback = sketches.map(sketch => answer_for(sketch.callback))
  rulings = sketches.map(sketch => some(answer_for(sketch.ruling) else yes))
  audit = Audit(rules_for(sketches), interview, callback, rulings)
  missed = audit.positions(at => audit.settled[at].is_on_path() and interview[at] is none)
  expect audit.slips.sum(slip => slip.missed) == missed.size
}

test "each difference is under just one cause" (sketches: List<Sketch>) {
  interview = sketches.map(sketch => answer_for(sketch.interview))
  callback = sketches.map(sketch => answer_for(sketch.callback))
  audit = Audit(
    rules_for(sketches),
    interview,
    callback,
    sketches.map(sketch => answer_for(sketch.ruling)),
  )
  grouped = audit.causes() + audit.causes().flat_map(cause => audit.effects_of(cause))
  expect grouped.sorted() == audit.positions(at => audit.interview[at] != audit.callback[at])
}
