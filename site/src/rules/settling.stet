// Merges an interview, its callback and the supervisor's rulings into one record.
import ./answers { Answer, Entry }
import ./causes { is_cause }
import ./paths { Rule, follows }

// What the settled record holds for a question that its path has reached.
fn merge(interview: Entry, callback: Entry, ruling: Answer?) -> Entry {
  is_disputed = is_cause(interview, callback)
  if not is_disputed {
    if interview is :answered(answer) { return :answered(answer) }
    if callback is :answered(answer) { return :answered(answer) }
  }

  match ruling {
    some(answer) => :answered(answer)
    none if is_disputed => :disputed
    none => :unasked
  }
}

// Walks the questionnaire again, along the answers that are agreed or ruled on.
pub fn settle(
  rules: [Rule],
  interview: [Entry],
  callback: [Entry],
  rulings: [Answer?],
) -> List<Entry> {
  require interview.size == rules.size and callback.size == rules.size
  proved require (every entry in interview { not entry.is_undecided() })
    and (every entry in callback { not entry.is_undecided() })
  require rulings.size == rules.size

  // The record holds answers only on its own path.
  claim follows(rules, result)

  // A question is only left waiting while one before it is disputed or unasked.
  claim every at, entry in result {
    if entry is :waiting {
      any before in 0..at { result[before] is :disputed | :unasked }
    }
  }

  // No answer is made up, or turned into another. Each was given to that very question.
  claim every at, entry in result {
    if entry is :answered(answer) {
      interview[at] == entry or callback[at] == entry or rulings[at] == answer
    }
  }

  // Where the calls disagree, nobody but the supervisor chooses.
  claim every at, entry in result {
    if entry.is_on_path() and is_cause(interview[at], callback[at]) {
      entry.answer() == rulings[at] and if rulings[at] is none { entry is :disputed }
    }
  }

  // An answer that nobody disputes is kept, whatever the rulings say.
  claim every at, entry in result {
    if entry.is_on_path() and not is_cause(interview[at], callback[at]) {
      (if interview[at] is :answered(_) { entry == interview[at] })
        and (if callback[at] is :answered(_) { entry == callback[at] })
    }
  }

  // A question is unasked just when the path reaches it and nobody has answered it.
  claim every at, entry in result {
    (entry is :unasked)
      == (rules[at].is_met(result[..at])
        and interview[at].answer() is none
        and callback[at].answer() is none
        and rulings[at] is none)
  }

  var record = List<Entry>()
  for at, rule in rules {
    record.push(
      if rule.is_met(record) {
        merge(interview[at], callback[at], rulings[at])
      } else if is_ruled_out(rule, record) {
        :skipped
      } else {
        :waiting
      }
    )
  }

  record
}

// Whether no answer that's still to come could lead to the question.
fn is_ruled_out(rule: Rule, earlier: [Entry]) -> Bool {
  rule.conditions.any(
    condition => condition.has_failed(earlier)
      and not condition.tests.any(test => earlier.get(test.source) == Entry.unasked)
  )
}
