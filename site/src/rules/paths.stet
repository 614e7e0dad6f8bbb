// Branching rules, and the path that a set of answers takes through them. A record is a list of
// entries, with one for each rule, and a rule only sees the entries that come before its own.
import ./answers { Amount, Answer, Entry }

pub type Check =
  | one_of(List<Answer>)
  | none_of(List<Answer>)
  | below(Amount)
  | at_most(Amount)
  | above(Amount)
  | at_least(Amount)

// A check of the answer at the position `source`.
pub data Test { source: Size, check: Check }

// A condition is met if any of its tests passes.
pub data Condition { tests: List<Test> }

// A question is asked if all of its conditions are met.
pub data Rule { conditions: List<Condition> = [] }

pub fn Check.accepts(self, answer: Answer) -> Bool {
  // A refusal or a "don't know" only opens a branch that names it.
  claim if result and answer is :refused | :unknown { self is :one_of(named) and named.has(answer) }

  // = and != split the real answers between them, and so do < and >=, and <= and >.
  claim if self is :one_of(named) { result == named.has(answer) }
  claim if self is :none_of(named) and answer is not :refused | :unknown {
    result != named.has(answer)
  }

  claim if self is :below(limit) { result == (answer is :number(it) and not it >= limit) }
  claim if self is :at_least(limit) { result == (answer is :number(it) and not it < limit) }
  claim if self is :at_most(limit) { result == (answer is :number(it) and not it > limit) }
  claim if self is :above(limit) { result == (answer is :number(it) and not it <= limit) }

  match self {
    :one_of(named) => named.has(answer)
    :none_of(named) => answer is :words(_) | :number(_) and not named.has(answer)
    :below(limit) => answer is :number(amount) and amount < limit
    :at_most(limit) => answer is :number(amount) and amount <= limit
    :above(limit) => answer is :number(amount) and amount > limit
    :at_least(limit) => answer is :number(amount) and amount >= limit
  }
}

pub fn Test.passes(self, earlier: [Entry]) -> Bool {
  @source < earlier.size and earlier[@source] is :answered(answer) and @check.accepts(answer)
}

// Whether the test has failed, on an entry that isn't still to be decided.
pub fn Test.has_failed(self, earlier: [Entry]) -> Bool {
  not @passes(earlier) and not (@source < earlier.size and earlier[@source].is_undecided())
}

pub fn Condition.has_failed(self, earlier: [Entry]) -> Bool {
  @tests.all(test => test.has_failed(earlier))
}

pub fn Rule.is_met(self, earlier: [Entry]) -> Bool {
  // Only an answer opens a branch, and never a gap or a dispute.
  claim result == every condition in @conditions {
    any test in condition.tests {
      earlier.get(test.source) is some(:answered(answer)) and test.check.accepts(answer)
    }
  }

  @conditions.all(condition => condition.tests.any(test => test.passes(earlier)))
}

pub fn Rule.has_failed(self, earlier: [Entry]) -> Bool {
  @conditions.any(condition => condition.has_failed(earlier))
}

pub fn Rule.reads(self, source: Size) -> Bool {
  @conditions.any(condition => condition.tests.any(test => test.source == source))
}

// Whether the conditions test only the first `count` questions.
pub spec fn test_only_first(conditions: [Condition], count: Int) -> Bool {
  every condition in conditions {
    every test in condition.tests { test.source < count }
  }
}

// Whether a record is consistent: its path is the one that its own answers lead along.
pub spec fn follows(rules: [Rule], record: [Entry]) -> Bool {
  record.size == rules.size
    and every at in 0..rules.size { fits(rules[at], record[..at], record[at]) }
}

pub spec fn fits(rule: Rule, earlier: [Entry], entry: Entry) -> Bool {
  entry is not :unchecked
    and entry.is_on_path() == rule.is_met(earlier)
    and if entry is :skipped { rule.has_failed(earlier) }
}

// Whether a record is consistent apart from its unchecked questions, which none of the rest reads.
pub spec fn follows_in_part(rules: [Rule], record: [Entry]) -> Bool {
  record.size == rules.size and every at in 0..rules.size {
    record[at] is :unchecked
      or (fits(rules[at], record[..at], record[at]) and reads_no_unchecked(rules[at], record[..at]))
  }
}

pub spec fn reads_no_unchecked(rule: Rule, earlier: [Entry]) -> Bool {
  every condition in rule.conditions {
    every test in condition.tests { earlier.get(test.source) is not some(:unchecked) }
  }
}

// Whether the rules of the repeated questions read only questions that are repeated too.
pub fn is_self_contained(rules: [Rule], repeated: [Bool]) -> Bool {
  claim result
    == (repeated.size == rules.size and every at, rule in rules {
      if repeated[at] {
        every condition in rule.conditions {
          every test in condition.tests { repeated.get(test.source) != false }
        }
      }
    })

  if repeated.size != rules.size { return false }
  for at, rule in rules {
    reads_a_gap =
      rule.conditions.any(it => it.tests.any(test => repeated.get(test.source) == false))
    if repeated[at] and reads_a_gap { return false }
  }

  true
}

// Turns what was written down in one call into a record. An answer that's off the call's own path
// is left out, and opens no branch.
pub fn walk(rules: [Rule], written: [Answer?]) -> List<Entry> {
  require written.size == rules.size
  claim follows(rules, result)
  claim every at, entry in result {
    not entry.is_undecided() and if entry.is_on_path() { entry.answer() == written[at] }
  }

  var record = List<Entry>()
  for at, rule in rules {
    record.push(match written[at] {
      _ if not rule.is_met(record) => :skipped
      some(answer) => :answered(answer)
      none => :unasked
    })
  }

  record
}

// The record of a callback, which may have repeated only some of the questions.
pub fn walk_part(rules: [Rule], written: [Answer?], repeated: [Bool]) -> List<Entry> {
  require written.size == rules.size and is_self_contained(rules, repeated)
  claim follows_in_part(rules, result)
  claim every at, entry in result {
    entry == if repeated[at] { walk(rules, written)[at] } else { Entry.unchecked }
  }

  var record = walk(rules, written)
  for at, is_repeated in repeated {
    if not is_repeated { record[at] = :unchecked }
  }

  record
}
