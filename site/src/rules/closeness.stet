// Decides which pairs of numbers are close enough.
import ./answers { Answer, Entry }
import ./causes { differ }
import ./paths { Condition, Rule, fits, follows, follows_in_part, reads_no_unchecked }
import ./settling { is_ruled_out, settle }
import ./tolerances { Tolerance, is_within }

// Whether both entries are numbers, which are no further apart than a tolerance that's given.
pub spec fn are_within(tolerance: Tolerance?, interview: Entry, callback: Entry) -> Bool {
  tolerance is some(given)
    and interview is :answered(:number(first))
    and callback is :answered(:number(second))
    and is_within(given, first, second)
}

// Whether each test of the question at `source` takes the two answers the same way.
pub spec fn lead_the_same_way(
  rules: [Rule],
  source: Int,
  interview: Entry,
  callback: Entry,
) -> Bool {
  interview is :answered(first) and callback is :answered(second) and every rule in rules {
    every condition in rule.conditions {
      every test in condition.tests {
        test.source != source or test.check.accepts(first) == test.check.accepts(second)
      }
    }
  }
}

// The callback's record, with the interview's number in place of each that's close enough.
pub fn accept_close(
  rules: [Rule],
  tolerances: [Tolerance?],
  interview: [Entry],
  callback: [Entry],
) -> List<Entry> {
  proved require follows(rules, interview) and follows_in_part(rules, callback)
  proved require (every entry in interview { not entry.is_undecided() })
    and (every entry in callback { not entry.is_undecided() })
  require tolerances.size == rules.size

  // The interview's numbers would have led the callback along the path that it took.
  claim follows_in_part(rules, result)

  claim every at, entry in result {
    entry == callback[at]
      or (entry == interview[at] and are_within(tolerances[at], interview[at], callback[at]))
  }

  claim every at, entry in result {
    if are_within(tolerances[at], interview[at], callback[at])
        and lead_the_same_way(rules, at, interview[at], callback[at]) {
      entry == interview[at]
    }
  }

  var compared = List.filled_by(
    rules.size,
    at => if is_covered(tolerances[at], interview[at], callback[at]) {
      interview[at]
    } else {
      callback[at]
    },
  )

  // A pair that's refused has to be ruled on, so less is certain, and the rest are tried again.
  while compared != callback {
    unruled = settle(rules, interview, compared, List<Answer?>.filled(rules.size, none))
    certain = find_certain(unruled, interview, callback)
    fewer = List.filled_by(
      rules.size,
      at => if could_fork(rules, certain, at, compared[at], callback[at]) {
        callback[at]
      } else {
        compared[at]
      },
    )
    if fewer == compared {
      proof keeps_its_path(rules, callback, compared, certain)
      break
    }

    compared = fewer
  }

  compared
}

fn is_covered(tolerance: Tolerance?, interview: Entry, callback: Entry) -> Bool {
  (:answered(:number(first)), :answered(:number(second))) = (interview, callback) else return false
  tolerance is some(given) and given.covers(first, second)
}

// The entries that the calls agree on exactly and no ruling can change. The rest are left open.
// `unruled` is the settled record before any ruling.
fn find_certain(unruled: [Entry], interview: [Entry], callback: [Entry]) -> List<Entry> {
  List.filled_by(unruled.size, at => {
    is_certain = unruled[at] == interview[at] and not differ(interview[at], callback[at])
    if is_certain { interview[at] } else { Entry.disputed }
  })
}

// Whether the choice between two entries at `source` could decide if some question is asked.
fn could_fork(rules: [Rule], certain: [Entry], source: Size, left: Entry, right: Entry) -> Bool {
  require certain.size == rules.size
  claim result == any at, rule in rules { could_turn_on(rule, certain[..at], source, left, right) }

  if left == right { return false }
  for at, rule in rules {
    if could_turn_on(rule, certain[..at], source, left, right) { return true }
  }

  false
}

// Whether the rule tells the entries apart, and those that are certain don't decide it anyway.
fn could_turn_on(rule: Rule, certain: [Entry], source: Size, left: Entry, right: Entry) -> Bool {
  tells_apart = rule.conditions.any(
    condition => meets(condition, source, left) != meets(condition, source, right)
      and not condition.tests.any(test => test.passes(certain))
  )
  tells_apart and not is_ruled_out(rule, certain)
}

// Whether this entry at `source` is enough to meet the condition.
fn meets(condition: Condition, source: Size, entry: Entry) -> Bool {
  entry is :answered(answer)
    and condition.tests.any(test => test.source == source and test.check.accepts(answer))
}

// Whether `compared` only swaps some of the callback's answers for others, and none that's certain.
spec fn only_swaps_answers(callback: [Entry], compared: [Entry], certain: [Entry]) -> Bool {
  compared.size == callback.size and certain.size == callback.size and every at, entry in callback {
    not entry.is_undecided()
      and (compared[at] == entry or (entry is :answered(_) and compared[at] is :answered(_)))
      and (entry is :unchecked
        or certain[at] is :disputed
        or (certain[at] == entry and compared[at] == entry))
  }
}

// A rule that can't turn on any of the swaps leads the same way after all of them.
proof fn leads_as_before(rule: Rule, callback: [Entry], compared: [Entry], certain: [Entry]) {
  require only_swaps_answers(callback, compared, certain) and reads_no_unchecked(rule, callback)
  require every source in 0..callback.size {
    not could_turn_on(rule, certain, source, compared[source], callback[source])
  }

  claim rule.is_met(compared) == rule.is_met(callback)
  claim rule.has_failed(compared) == rule.has_failed(callback)
  claim reads_no_unchecked(rule, compared)
}

// So with no swap that could fork, the whole path is as it was.
proof fn keeps_its_path(rules: [Rule], callback: [Entry], compared: [Entry], certain: [Entry]) {
  require follows_in_part(rules, callback) and only_swaps_answers(callback, compared, certain)
  require every source in 0..rules.size {
    not could_fork(rules, certain, source, compared[source], callback[source])
  }

  claim follows_in_part(rules, compared)

  prove every at, rule in rules {
    compared[at] is :unchecked
      or (fits(rule, compared[..at], compared[at]) and reads_no_unchecked(rule, compared[..at]))
  } by {
    if callback[at] is not :unchecked {
      leads_as_before(rule, callback[..at], compared[..at], certain[..at])
    }
  }
}
