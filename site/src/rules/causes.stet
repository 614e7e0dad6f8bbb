// Traces each difference between two records back to the question where they first parted.
import ./answers { Answer, Entry }
import ./closeness { accept_close }
import ./paths { Rule, follows, follows_in_part, is_self_contained, walk, walk_part }
import ./tolerances { Tolerance }

// Where a difference came from. `parent` is the question whose answer decided whether this one was
// asked, and `cause` is where that chain begins. A cause is its own parent.
pub data Link { parent: Size, cause: Size }

pub fn differ(left: Entry, right: Entry) -> Bool {
  // No two answers are taken for the same, and no answer is taken for a gap.
  claim if left is :answered(_) and right is :answered(_) | :skipped | :unasked {
    result == (left != right)
  }

  // A question that one record skips and the other leaves unasked is a difference too.
  claim if left is :skipped | :unasked and right is not :disputed | :waiting | :unchecked {
    result == (left != right)
  }

  // A question that wasn't repeated is never a difference.
  claim if right is :unchecked { not result }

  left != right and is_comparable(left) and is_comparable(right)
}

fn is_comparable(entry: Entry) -> Bool { entry is :answered(_) | :skipped | :unasked }

// Both calls reached the question, and the callback's form has it.
pub fn is_checked(interview: Entry, callback: Entry) -> Bool {
  claim if callback is :unchecked { not result }
  claim if not interview.is_undecided() and not callback.is_undecided() {
    result == (interview is :answered(_) | :unasked and callback is :answered(_) | :unasked)
  }

  interview.is_on_path() and callback.is_on_path()
}

// Both records reached the question, so nothing earlier can explain why they differ there.
pub fn is_cause(left: Entry, right: Entry) -> Bool {
  claim result
    == (left != right and left is :answered(_) | :unasked and right is :answered(_) | :unasked)

  differ(left, right) and left.is_on_path() and right.is_on_path()
}

// Whether the answer at `source` is one that kept `missed` away from a question which `taken`
// reached: it fails a condition there, and meets it in `taken`.
pub fn kept_away(rule: Rule, source: Size, taken: [Entry], missed: [Entry]) -> Bool {
  rule.conditions.any(
    condition => condition.has_failed(missed)
      and condition.tests.any(test => test.source == source and test.passes(taken))
  )
}

pub fn decided(rule: Rule, source: Size, left: [Entry], right: [Entry]) -> Bool {
  // An answer is only blamed if the rule reads it, the records differ on it, and one of them was
  // led past the question.
  claim if result {
    rule.reads(source)
      and left.get(source) != right.get(source)
      and not (rule.is_met(left) and rule.is_met(right))
  }

  // Nor is it blamed if both records' answers lead the same way, as ages of 40 and 41 do.
  claim if result {
    any condition in rule.conditions {
      any test in condition.tests {
        test.source == source and test.passes(left) != test.passes(right)
      }
    }
  }

  kept_away(rule, source, left, right) or kept_away(rule, source, right, left)
}

// Whether `links` gives the right account of the question at `at`.
pub spec fn explains(
  links: [Link?],
  at: Size,
  rules: [Rule],
  left: [Entry],
  right: [Entry],
) -> Bool {
  link = links[at] else return not differ(left[at], right[at])
  if is_cause(left[at], right[at]) { return link == Link { parent: at, cause: at } }

  differ(left[at], right[at])
    and link.parent < at
    and decided(rules[at], link.parent, left[..at], right[..at])
    and links[link.parent] is some(above)
    and above.cause == link.cause
}

pub spec fn has_first_cause(
  links: [Link?],
  at: Size,
  rules: [Rule],
  left: [Entry],
  right: [Entry],
) -> Bool {
  link = links[at] else return true
  every source in 0..at {
    if decided(rules[at], source, left[..at], right[..at]) and links[source] is some(above) {
      link.cause <= above.cause
    }
  }
}

// Gives a link for each difference, and none where the records agree.
pub fn trace(rules: [Rule], left: [Entry], right: [Entry]) -> List<Link?> {
  proved require follows(rules, left) and follows_in_part(rules, right)
  claim never panics
  claim result.size == rules.size
  claim every at in 0..rules.size { explains(result, at, rules, left, right) }
  claim every at, link in result {
    if link is some(it) { it.cause <= at and is_cause(left[it.cause], right[it.cause]) }
  }

  // Of the answers that decided whether a question was asked, none has an earlier cause than its
  // own.
  claim every at in 0..rules.size { has_first_cause(result, at, rules, left, right) }

  var links = List<Link?>()
  for at, rule in rules {
    invariant links.size == at
    invariant every done in 0..at { (links[done] is not none) == differ(left[done], right[done]) }

    links.push(
      if not differ(left[at], right[at]) {
        none
      } else if is_cause(left[at], right[at]) {
        Link { parent: at, cause: at }
      } else {
        inherit(rule, left[..at], right[..at], links)
      }
    )
  }

  links
}

// Links a question that only one record reached. If several answers each kept the other record
// away, it goes under the one with the first cause.
fn inherit(rule: Rule, left: [Entry], right: [Entry], links: [Link?]) -> Link {
  proved require any source in 0..links.size {
    links[source] is not none and decided(rule, source, left, right)
  }

  claim never panics
  claim result.parent < links.size and decided(rule, result.parent, left, right)
  claim links[result.parent] is some(above) and above.cause == result.cause
  claim every source in 0..links.size {
    if decided(rule, source, left, right) and links[source] is some(above) {
      result.cause <= above.cause
    }
  }

  var first: Link? = none
  for source, link in links {
    invariant every done in 0..source {
      if decided(rule, done, left, right) and links[done] is some(above) {
        first is some(found) and found.cause <= above.cause
      }
    }

    above = link else continue
    is_earlier = first is not some(found) or above.cause < found.cause
    if is_earlier and decided(rule, source, left, right) {
      first = Link { parent: source, cause: above.cause }
    }
  }

  first else panic("the paths parted with no earlier difference")
}

// If two calls wrote down the same things but for one answer, every difference between them is put
// down to that answer, however far their paths then part, and whatever the form and the tolerances.
pub proof fn one_slip_is_one_cause(
  rules: [Rule],
  first: [Answer?],
  second: [Answer?],
  repeated: [Bool],
  tolerances: [Tolerance?],
  slip: Size,
) {
  require first.size == rules.size and second.size == rules.size and tolerances.size == rules.size
  require is_self_contained(rules, repeated)
  require every at in 0..rules.size { at == slip or not repeated[at] or first[at] == second[at] }

  spec interview = walk(rules, first)
  spec compared = accept_close(rules, tolerances, interview, walk_part(rules, second, repeated))
  claim every link in trace(rules, interview, compared) {
    if link is some(it) { it.cause == slip }
  }
}
