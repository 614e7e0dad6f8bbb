// Decides which pairs of numbers are close enough.
import ./answers { Answer, Entry }
import ./causes { differ }
import ./paths { Condition, Rule, follows, follows_in_part }
import ./settling { is_ruled_out, settle }
import ./tolerances { Tolerance, is_within }

// Whether both entries are numbers, which are no further apart than a tolerance that's given.
pub spec fn are_within(tolerance: Tolerance?, interview: Entry, callback: Entry) -> Bool {
  tolerance is some(given)
    and interview is :answered(:number(first))
    and callback is :answered(:number(second))
    and is_within(given, first, second)
}

// Whether each test of the question at `source` takes the two answers the same way.
pub spec fn lead_the_same_way(
  rules: [Rule],
  source: Int,
  interview: Entry,
  callback: Entry,
) -> Bool {
  interview is :answered(first) and callback is :answered(second) and every rule in rules {
    every condition in rule.conditions {
      every test in condition.tests {
        test.source != source or test.check.accepts(first) == test.check.accepts(second)
      }
    }
  }
}

// The callback's record, with the interview's number in place of each that's close enough.
pub fn accept_close(
  rules: [Rule],
  tolerances: [Tolerance?],
  interview: [Entry],
  callback: [Entry],
) -> List<Entry> {
  proved require follows(rules, interview) and follows_in_part(rules, callback)
  proved require (every entry in interview { not entry.is_undecided() })
    and (every entry in callback { not entry.is_undecided() })
  require tolerances.size == rules.size

  // The interview's numbers would have led the callback along the path that it took.
  claim follows_in_part(rules, result)

  claim every at, entry in result {
    entry == callback[at]
      or (entry == interview[at] and are_within(tolerances[at], interview[at], callback[at]))
  }

  claim every at, entry in result {
    if are_within(tolerances[at], interview[at], callback[at])
        and lead_the_same_way(rules, at, interview[at], callback[at]) {
      entry == interview[at]
    }
  }

  var compared = List.filled_by(
    rules.size,
    at => if is_covered(tolerances[at], interview[at], callback[at]) {
      interview[at]
    } else {
      callback[at]
    },
  )

  // A pair that's refused has to be ruled on, so less is certain, and the rest are tried again.
  while compared != callback {
    certain = find_certain(rules, interview, callback, compared)
    fewer = List.filled_by(
      rules.size,
      at => if could_fork(rules, certain, at, compared[at], callback[at]) {
        callback[at]
      } else {
        compared[at]
      },
    )
    if fewer == compared { break }
    compared = fewer
  }

  compared
}

fn is_covered(tolerance: Tolerance?, interview: Entry, callback: Entry) -> Bool {
  (:answered(:number(first)), :answered(:number(second))) = (interview, callback) else return false
  tolerance is some(given) and given.covers(first, second)
}

// The entries that the calls agree on exactly and no ruling can change. The rest are left open.
fn find_certain(
  rules: [Rule],
  interview: [Entry],
  callback: [Entry],
  compared: [Entry],
) -> List<Entry> {
  unruled = settle(rules, interview, compared, List<Answer?>.filled(rules.size, none))
  List.filled_by(rules.size, at => {
    is_certain = unruled[at] == interview[at] and not differ(interview[at], callback[at])
    if is_certain { interview[at] } else { Entry.disputed }
  })
}

// Whether the choice between two answers at `source` could decide if some question is asked.
fn could_fork(rules: [Rule], certain: [Entry], source: Size, left: Entry, right: Entry) -> Bool {
  (:answered(first), :answered(second)) = (left, right) else return false
  if first == second { return false }

  for at, rule in rules {
    tells_apart = rule.conditions.any(
      condition => meets(condition, source, first) != meets(condition, source, second)
        and not condition.tests.any(test => test.passes(certain[..at]))
    )
    if tells_apart and not is_ruled_out(rule, certain[..at]) { return true }
  }

  false
}

// Whether this answer at `source` is enough to meet the condition.
fn meets(condition: Condition, source: Size, answer: Answer) -> Bool {
  condition.tests.any(test => test.source == source and test.check.accepts(answer))
}
