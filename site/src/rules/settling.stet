// Merges an interview, its callback and the supervisor's rulings into one record.
import ./answers { Answer, Entry }
import ./causes { is_cause }
import ./paths { Rule, follows }

// What the settled record holds for a question that its path has reached.
fn merge(interview: Entry, compared: Entry, ruling: Answer?) -> Entry {
  is_disputed = is_cause(interview, compared)
  if not is_disputed {
    if interview is :answered(answer) { return :answered(answer) }
    if compared is :answered(answer) { return :answered(answer) }
  }

  match ruling {
    some(answer) => :answered(answer)
    none if is_disputed => :disputed
    none => :unasked
  }
}

// The question may yet be given an answer.
pub spec fn is_open(entry: Entry) -> Bool { entry is :disputed | :unasked | :waiting }

// Each of the rule's conditions has a test that passes, or that reads an open question.
pub spec fn could_be_met(rule: Rule, earlier: [Entry]) -> Bool {
  every condition in rule.conditions {
    any test in condition.tests {
      test.passes(earlier) or (test.source < earlier.size and is_open(earlier[test.source]))
    }
  }
}

// Walks the questionnaire again, along the answers that are agreed or ruled on. `compared` is the
// callback's record, with the interview's number in place of each that's close enough.
pub fn settle(
  rules: [Rule],
  interview: [Entry],
  compared: [Entry],
  rulings: [Answer?],
) -> List<Entry> {
  require interview.size == rules.size and compared.size == rules.size
  proved require (every entry in interview { not entry.is_undecided() })
    and (every entry in compared { not entry.is_undecided() })
  require rulings.size == rules.size

  // The record holds answers only on its own path.
  claim follows(rules, result)

  // A question is only left waiting while one before it is disputed or unasked.
  claim every at, entry in result {
    if entry is :waiting {
      any before in 0..at { result[before] is :disputed | :unasked }
    }
  }

  // A question waits just when its own rule isn't met, and the open answers could still meet it.
  // It's skipped just when they couldn't.
  claim every at, entry in result {
    (entry is :waiting)
        == (not rules[at].is_met(result[..at]) and could_be_met(rules[at], result[..at]))
      and (entry is :skipped) == not could_be_met(rules[at], result[..at])
  }

  // Nothing waits on a question that its rule doesn't read.
  claim every at, entry in result {
    if entry is :waiting {
      any source in 0..at { rules[at].reads(source) and is_open(result[source]) }
    }
  }

  // No answer is made up, or turned into another. Each was given to that very question.
  claim every at, entry in result {
    if entry is :answered(answer) {
      interview[at] == entry or compared[at] == entry or rulings[at] == answer
    }
  }

  // Where the calls disagree, nobody but the supervisor chooses.
  claim every at, entry in result {
    if entry.is_on_path() and is_cause(interview[at], compared[at]) {
      entry.answer() == rulings[at] and if rulings[at] is none { entry is :disputed }
    }
  }

  // Nothing else is called a dispute.
  claim every at, entry in result {
    if entry is :disputed { is_cause(interview[at], compared[at]) }
  }

  // An answer that nobody disputes is kept, whatever the rulings say.
  claim every at, entry in result {
    if entry.is_on_path() and not is_cause(interview[at], compared[at]) {
      (if interview[at] is :answered(_) { entry == interview[at] })
        and (if compared[at] is :answered(_) { entry == compared[at] })
    }
  }

  // A question is unasked just when the path reaches it and nobody has answered it.
  claim every at, entry in result {
    (entry is :unasked)
      == (rules[at].is_met(result[..at])
        and interview[at].answer() is none
        and compared[at].answer() is none
        and rulings[at] is none)
  }

  var record = List<Entry>()
  for at, rule in rules {
    record.push(
      if rule.is_met(record) {
        merge(interview[at], compared[at], rulings[at])
      } else if is_ruled_out(rule, record) {
        :skipped
      } else {
        :waiting
      }
    )
  }

  record
}

// Whether no answer that's still to come could lead to the question.
pub fn is_ruled_out(rule: Rule, earlier: [Entry]) -> Bool {
  rule.conditions.any(
    condition => condition.has_failed(earlier)
      and not condition.tests.any(test => earlier.get(test.source) == Entry.unasked)
  )
}

// Nothing is skipped or answered too soon: however the open questions are then ruled on, it stays
// as it is. This is about the first `count` questions, which may be all of them.
pub proof fn what_is_settled_stays(
  rules: [Rule],
  interview: [Entry],
  compared: [Entry],
  so_far: [Answer?],
  later: [Answer?],
  count: Size,
) {
  require interview.size == rules.size and compared.size == rules.size
  require every entry in interview { not entry.is_undecided() }
  require every entry in compared { not entry.is_undecided() }
  require so_far.size == rules.size and later.size == rules.size and count <= rules.size
  require every at, ruling in so_far { ruling is none or later[at] == ruling }

  claim only_fills_in(
    settle(rules, interview, compared, so_far)[..count],
    settle(rules, interview, compared, later)[..count],
  )

  if count > 0 {
    at = count - 1
    before = settle(rules, interview, compared, so_far)
    after = settle(rules, interview, compared, later)
    what_is_settled_stays(rules, interview, compared, so_far, later, at)
    verdict_stays(rules[at], before[..at], after[..at])
  }
}

spec fn only_fills_in(before: [Entry], after: [Entry]) -> Bool {
  after.size == before.size and every at, entry in before { is_open(entry) or after[at] == entry }
}

// Filling in open questions never undoes a rule that was met, or revives one that was ruled out.
proof fn verdict_stays(rule: Rule, before: [Entry], after: [Entry]) {
  require only_fills_in(before, after)
  claim if rule.is_met(before) { rule.is_met(after) }
  claim if could_be_met(rule, after) { could_be_met(rule, before) }
}
