// Traces each difference between two records back to the question where they first parted.
import ./answers { Answer, Entry }
import ./paths { Rule, follows, walk }

// Where a difference came from. `parent` is the question whose answer decided whether this one was
// asked, and `cause` is where that chain begins. A cause is its own parent.
pub data Link { parent: Size, cause: Size }

pub fn differ(left: Entry, right: Entry) -> Bool {
  left != right and not left.is_undecided() and not right.is_undecided()
}

// Both records reached the question, so nothing earlier can explain why they differ there.
pub fn is_cause(left: Entry, right: Entry) -> Bool {
  differ(left, right) and left.is_on_path() and right.is_on_path()
}

// Whether the answer at `source` is one that kept `missed` away from a question which `taken`
// reached: it fails a condition there, and meets it in `taken`.
pub fn kept_away(rule: Rule, source: Size, taken: [Entry], missed: [Entry]) -> Bool {
  rule.conditions.any(
    condition => condition.has_failed(missed)
      and condition.tests.any(test => test.source == source and test.passes(taken))
  )
}

pub fn decided(rule: Rule, source: Size, left: [Entry], right: [Entry]) -> Bool {
  kept_away(rule, source, left, right) or kept_away(rule, source, right, left)
}

// Whether `links` gives the right account of the question at `at`.
pub spec fn explains(
  links: [Link?],
  at: Size,
  rules: [Rule],
  left: [Entry],
  right: [Entry],
) -> Bool {
  link = links[at] else return not differ(left[at], right[at])
  if is_cause(left[at], right[at]) { return link == Link { parent: at, cause: at } }

  differ(left[at], right[at])
    and link.parent < at
    and decided(rules[at], link.parent, left[..at], right[..at])
    and links[link.parent] is some(above)
    and above.cause == link.cause
}

// Gives a link for each difference, and none where the records agree.
pub fn trace(rules: [Rule], left: [Entry], right: [Entry]) -> List<Link?> {
  proved require follows(rules, left) and follows(rules, right)
  claim result.size == rules.size
  claim every at in 0..rules.size { explains(result, at, rules, left, right) }
  claim every at, link in result {
    if link is some(it) { it.cause <= at and is_cause(left[it.cause], right[it.cause]) }
  }

  var links = List<Link?>()
  for at, rule in rules {
    links.push(
      if not differ(left[at], right[at]) {
        none
      } else if is_cause(left[at], right[at]) {
        Link { parent: at, cause: at }
      } else {
        inherit(rule, left[..at], right[..at], links)
      }
    )
  }

  links
}

// Links a question that only one record reached. If several answers each kept the other record
// away, it goes under the one with the first cause.
fn inherit(rule: Rule, left: [Entry], right: [Entry], links: [Link?]) -> Link {
  var first: Link? = none
  for source, link in links {
    above = link else continue
    is_earlier = first is not some(found) or above.cause < found.cause
    if is_earlier and decided(rule, source, left, right) {
      first = Link { parent: source, cause: above.cause }
    }
  }

  first else panic("the paths parted with no earlier difference")
}

// If two calls wrote down the same things but for one answer, every difference between them is put
// down to that answer, however far their paths then part.
pub proof fn one_slip_is_one_cause(rules: [Rule], first: [Answer?], second: [Answer?], slip: Size) {
  require first.size == rules.size and second.size == rules.size
  require every at in 0..rules.size { at == slip or first[at] == second[at] }

  claim every link in trace(rules, walk(rules, first), walk(rules, second)) {
    if link is some(it) { it.cause == slip }
  }
}
