// Everything that the page shows about a household's answers comes from an Audit.
import ./answers { Answer, Entry }
import ./causes { Link, explains, has_first_cause, is_cause, is_checked, trace }
import ./closeness { accept_close, are_within, lead_the_same_way }
import ./paths { Rule, follows, follows_in_part, is_self_contained, walk, walk_part }
import ./settling { settle }
import ./slips { Slip, find_slips, is_slip }
import ./tolerances { Tolerance }

pub data Drop { key at: Size, cause: Size }

pub type Audit {
  pub readonly rules: List<Rule>,
  pub readonly interview: List<Entry>,
  pub readonly callback: List<Entry>,
  // The callback's record as it's compared, with the interview's number for each that's close
  // enough.
  pub readonly compared: List<Entry>,
  pub readonly links: List<Link?>,
  pub readonly settled: List<Entry>,
  pub readonly slips: List<Slip>,
}
  claim follows(@rules, @interview)
    and follows_in_part(@rules, @callback)
    and follows_in_part(@rules, @compared)
    and follows(@rules, @settled)
  claim every at, entry in @compared {
    entry == @callback[at]
      or (entry == @interview[at]
        and entry is :answered(:number(_))
        and @callback[at] is :answered(:number(_)))
  }
  claim every at in 0..@rules.size {
    not @interview[at].is_undecided() and not @callback[at].is_undecided()
  }
  claim every at, entry in @settled {
    if entry is :waiting {
      any before in 0..at { @settled[before] is :disputed | :unasked }
    }
  }
  claim @links.size == @rules.size
  claim every at in 0..@rules.size { explains(@links, at, @rules, @interview, @compared) }
  claim every at in 0..@rules.size { has_first_cause(@links, at, @rules, @interview, @compared) }
  claim @slips.map(slip => Int(slip.at))
    == range_list(0, @rules.size).filter(at => is_slip(@interview[at], @settled[at]))

// Takes what each call wrote down, which questions the callback repeated, what the supervisor has
// ruled, and the questions' tolerances, with an item for each rule.
pub fn Audit.new(
  rules: List<Rule>,
  in_interview: [Answer?],
  in_callback: [Answer?],
  repeated: [Bool],
  rulings: [Answer?],
  tolerances: [Tolerance?],
) -> Audit {
  require in_interview.size == rules.size and in_callback.size == rules.size
  require rulings.size == rules.size and tolerances.size == rules.size
  require is_self_contained(rules, repeated)

  claim result.rules == rules
  claim result.interview == walk(rules, in_interview)
    and result.callback == walk_part(rules, in_callback, repeated)
  claim result.settled == settle(rules, result.interview, result.compared, rulings)
  claim result.slips == find_slips(rules, in_interview, result.interview, result.settled)

  // A skipped question stays without an answer, and a refusal or a "don't know" stays what it was.
  claim every at, entry in result.settled {
    if entry is :answered(answer) {
      in_interview[at] == answer or in_callback[at] == answer or rulings[at] == answer
    }
  }

  claim every at, entry in result.settled {
    fits_ruling(result.interview[at], result.compared[at], entry, rulings[at] is not none)
  }

  // A callback that repeats everything is compared as if there were no forms.
  claim if not repeated.has(false) { result.callback == walk(rules, in_callback) }

  // A question that wasn't repeated is no difference, and nobody has to settle it. Where the path
  // reaches it, the record has the interview's own answer, or else one that was asked since.
  claim every at, entry in result.settled {
    if not repeated[at] {
      result.callback[at] is :unchecked
        and result.links[at] is none
        and entry is not :disputed
        and if entry.is_on_path() {
          entry.answer()
            == if result.interview[at] is :answered(_) { in_interview[at] } else { rulings[at] }
        }
    }
  }

  // Numbers that are further apart than their tolerance are never accepted, and nor is anything
  // else.
  claim every at in 0..rules.size {
    if result.is_close(at) {
      are_within(tolerances[at], result.interview[at], result.callback[at])
    }
  }

  // Numbers within it are no difference, so long as no rule tells them apart.
  claim every at in 0..rules.size {
    (first, second) = (result.interview[at], result.callback[at])
    if are_within(tolerances[at], first, second) and lead_the_same_way(rules, at, first, second) {
      result.links[at] is none
    }
  }

  // With no tolerance, the calls are compared just as they are.
  claim if tolerances.all(it => it is none) { result.compared == result.callback }

  // An accepted pair counts as checked, and is no difference or slip. Whatever was ruled, the
  // record has the interview's own number if its path reaches the question.
  claim every at, entry in result.settled {
    if result.is_close(at) {
      is_checked(result.interview[at], result.callback[at])
        and result.links[at] is none
        and not is_slip(result.interview[at], entry)
        and if entry.is_on_path() { entry.answer() == in_interview[at] }
    }
  }

  interview = walk(rules, in_interview)
  callback = walk_part(rules, in_callback, repeated)
  compared = accept_close(rules, tolerances, interview, callback)
  links = trace(rules, interview, compared)
  settled = settle(rules, interview, compared, rulings)
  slips = find_slips(rules, in_interview, interview, settled)
  Audit { rules, interview, callback, compared, links, settled, slips }
}

// Only a cause with no ruling is disputed, and it takes a ruling to answer one or to make a slip.
pub spec fn fits_ruling(interview: Entry, compared: Entry, settled: Entry, is_ruled: Bool) -> Bool {
  is_open_cause = is_cause(interview, compared) and not is_ruled
  (settled is :disputed) == (is_open_cause and settled.is_on_path())
    and if is_slip(interview, settled) { is_ruled }
}

fn Audit.positions(self, is_wanted: fn(Size) -> Bool) -> List<Size> {
  claim result.map(at => Int(at)) == range_list(0, @rules.size).filter(at => is_wanted(at))

  var found = List<Size>()
  for at in 0..@rules.size {
    if is_wanted(at) { found.push(at) }
  }

  found
}

// Whether the calls' numbers aren't equal, and were accepted as close enough.
pub fn Audit.is_close(self, at: Size) -> Bool { @compared[at] != @callback[at] }

pub fn Audit.close_count(self) -> Size {
  claim result == range_list(0, @rules.size).count(at => @compared[at] != @callback[at])

  @positions(at => @is_close(at)).size
}

pub fn Audit.difference_count(self) -> Size {
  claim result == range_list(0, @rules.size)
    .count(at => @callback[at] is not :unchecked and @interview[at] != @compared[at])

  @links.count(link => link is not none)
}

// How many answers the callback checked. A member's listing is one, if members are compared.
pub fn Audit.checked_count(self) -> Size {
  claim result == range_list(0, @rules.size).count(at => is_checked(@interview[at], @callback[at]))

  @positions(at => is_checked(@interview[at], @callback[at])).size
}

pub fn Audit.causes(self) -> List<Size> {
  claim result.map(at => Int(at))
    == range_list(0, @rules.size).filter(at => is_cause(@interview[at], @compared[at]))

  @positions(at => is_cause(@interview[at], @compared[at]))
}

// The differences that follow from a cause, not counting the cause itself.
pub fn Audit.effects_of(self, cause: Size) -> List<Size> {
  claim result.map(at => Int(at)) == range_list(0, @rules.size)
    .filter(at => at != cause and @links[at] is some(link) and link.cause == cause)

  @positions(at => at != cause and @links[at]?.cause == cause)
}

// How many branching answers lie between a difference and its cause, counting the cause.
pub fn Audit.depth_of(self, at: Size) -> Int {
  if @links[at] is some(link) and link.parent < at { @depth_of(link.parent) + 1 } else { 0 }
}

// The unchecked answers that the record has dropped, each with the settled cause that dropped it.
// That's the slip that it's counted under.
pub fn Audit.drops(self) -> List<Drop> {
  claim result.map(drop => Int(drop.at)) == range_list(0, @rules.size).filter(
    at => @callback[at] is :unchecked
      and @interview[at] is :answered(_)
      and @settled[at] is :skipped
  )

  links = trace(@rules, @interview, @settled)
  dropped = @positions(
    at => @callback[at] is :unchecked
      and @interview[at] is :answered(_)
      and @settled[at] is :skipped
  )
  dropped.map(at => Drop {
    at,
    cause: links[at]?.cause else panic("a dropped answer differs from the record"),
  })
}

pub fn Audit.unasked(self) -> List<Size> {
  claim result.map(at => Int(at))
    == range_list(0, @rules.size).filter(at => @settled[at] is :unasked)

  @positions(at => @settled[at] is :unasked)
}

// The questions on the settled path that neither call answered, even if they've been asked since.
pub fn Audit.follow_ups(self) -> List<Size> {
  claim every at in 0..@rules.size {
    result.has(at)
      == (@settled[at].is_on_path()
        and @interview[at].answer() is none
        and @callback[at].answer() is none)
  }

  @positions(
    at => @settled[at].is_on_path()
      and @interview[at].answer() is none
      and @callback[at].answer() is none
  )
}

// Whether other questions are waiting for this one's answer.
pub fn Audit.is_awaited(self, source: Size) -> Bool {
  claim result == any at in 0..@rules.size { @settled[at] is :waiting and @rules[at].reads(source) }

  @positions(at => @settled[at] is :waiting).any(at => @rules[at].reads(source))
}

pub fn Audit.slip_at(self, at: Size) -> Slip? { @slips.first_where(slip => slip.at == at) }
