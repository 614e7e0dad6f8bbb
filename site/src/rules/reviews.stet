// One household's interview and callback, compared and settled as far as the decisions go.
import ./audit { Audit, fits_ruling }
import ./causes { is_checked }
import ./decisions { Change, Decisions, HandPair, Ruling, Spot }
import ./lapses { is_set_aside, still_stands }
import ./layout { is_laid_out, keeps_members_apart, means_the_same }
import ./likeness { guess_pairing, keeps_names_together, may_be_two_people }
import ./pairing { Member, Pairing }
import ./questions { Questionnaire }
import ./slips { Slip }
import ./spelling { plain }
import ./steps { Step, lay_out }
import ./visits { Row, Visit }

// `steps`, `rulings` and the audit's lists all go by the same positions.
pub type Review {
  pub readonly interview: Visit,
  pub readonly callback: Visit,
  pub readonly pairing: Pairing,
  pub readonly members: List<Member>,
  names: List<Text>,  // There's one for each member.
  pub readonly doubtful_pairs: List<Member>,
  pub readonly steps: List<Step>,
  pub readonly rulings: List<Ruling?>,
  pub readonly audit: Audit,
  // How many saved rulings a change to the questionnaire or a sheet has put out of use.
  pub readonly lapsed_count: Int,
}
  claim @rulings.size == @steps.size and keeps_members_apart(@steps)
  // No two members go by the same name, on the page or in a download.
  claim @names.size == @members.size and are_all_different(@names)
  // The audit is of these very steps and rulings, so all that's proved of an audit holds here.
  claim @audit == Audit(
    @steps.map(step => step.rule),
    @steps.map(step => step.in_interview),
    @steps.map(step => step.in_callback),
    @steps.map(step => step.is_repeated),
    @rulings.map(ruling => ruling?.answer),
    @steps.map(step => step.question.tolerance),
  )
  claim @audit.rules.size == @steps.size and every at, entry in @audit.settled {
    fits_ruling(@audit.interview[at], @audit.compared[at], entry, @rulings[at] is not none)
  }
  // A ruling is only used on the answers that it was about.
  claim every at, ruling in @rulings {
    if ruling is some(it) {
      it.in_interview == @steps[at].in_interview and it.in_callback == @steps[at].in_callback
    }
  }

pub type Progress = to_settle(Size) | to_ask(Size) | to_pair | settled | agreed

pub fn Progress.is_finished(self) -> Bool { self is :settled | :agreed }

pub fn Review.new(
  questionnaire: Questionnaire,
  interview: Visit,
  callback: Visit,
  decisions: Decisions,
) -> Review {
  claim result.interview == interview and result.callback == callback
  claim result.pairing.partners.size == interview.people.size
    and result.pairing.callback_size == callback.people.size
  claim result.members == result.pairing.members()
  claim is_laid_out(result.steps, questionnaire, interview, callback, result.members)
  claim keeps_names_together(
    result.pairing.partners,
    interview.people,
    callback.people,
    decisions.hand_pairs(interview.people, callback.people),
  )

  // A question is unchecked just when the callback didn't repeat it.
  claim every at, step in result.steps {
    (result.audit.callback[at] is :unchecked) != step.is_repeated
  }

  claim every at, step in result.steps { is_ruling_on(result.rulings[at], step, decisions) }

  by_hand = decisions.hand_pairs(interview.people, callback.people)
  pairing = pair_people(questionnaire, interview, callback, by_hand)
  members = pairing.members()
  names = name_members(members, interview, callback)
  doubtful_pairs = members.filter(
    it => not by_hand.has(it) and is_doubtful(it, questionnaire, interview, callback)
  )
  steps = lay_out(questionnaire, interview, callback, members)
  rulings = steps.map(step => ruling_on(step, decisions))
  audit = Audit(
    steps.map(step => copy step.rule),
    steps.map(step => copy step.in_interview),
    steps.map(step => copy step.in_callback),
    steps.map(step => step.is_repeated),
    rulings.map(ruling => copy ruling?.answer),
    steps.map(step => step.question.tolerance),
  )

  lapsed_count = decisions.rulings.count((spot, saved) => {
    not still_stands(spot, saved, steps, audit.settled)
      and not is_set_aside(spot, saved, questionnaire, interview, callback, members, by_hand)
  })

  Review {
    interview,
    callback,
    pairing,
    members,
    names,
    doubtful_pairs,
    steps,
    rulings,
    audit,
    lapsed_count,
  }
}

// A step has the ruling that was saved for that question and that member, unless it has lapsed. It
// isn't lost because a name or an answer has since been spelled another way.
spec fn is_ruling_on(found: Ruling?, step: Step, decisions: Decisions) -> Bool {
  ruling = found
    else return not any spot, saved in decisions.rulings { is_about(spot, saved, step) }

  step.question.kind.allows(ruling.answer)
    and (any spot, saved in decisions.rulings {
      is_about(spot, saved, step) and says_the_same(ruling, saved)
    })
    // If there are several, it's the one under the names and rows just as they are now.
    and if decisions.rulings.get(step.spot) is some(saved) and is_about(step.spot, saved, step) {
      says_the_same(ruling, saved)
    }
}

spec fn says_the_same(ruling: Ruling, saved: Ruling) -> Bool {
  means_the_same(ruling.answer, saved.answer) and ruling.is_excused == saved.is_excused
}

// Whether a ruling was saved for this question and member, about the answers that the calls still
// have, and the question still takes its answer. Case, spacing and accents' encoding don't count.
spec fn is_about(spot: Spot, saved: Ruling, step: Step) -> Bool {
  spot.question.equals_no_case_ascii(step.spot.question)
    and is_meant(
      spot.interview_name, spot.interview_row, step.spot.interview_name, step.spot.interview_row,
    )
    and is_meant(
      spot.callback_name, spot.callback_row, step.spot.callback_name, step.spot.callback_row,
    )
    and means_the_same(saved.in_interview, step.in_interview)
    and means_the_same(saved.in_callback, step.in_callback)
    and if step.question.kind is :choice(choices) and saved.answer is :words(words) {
      any choice in choices { plain(choice) == plain(words) }
    } else {
      step.question.kind.allows(saved.answer)
    }
}

// Whether someone is the person whom a ruling was about. With a namesake then or now, their answers
// have to be as they were. A ruling that was saved without a row goes by the numbered name.
spec fn is_meant(saved_name: Str, saved_row: Row?, name: Str, row: Row?) -> Bool {
  (some(then), some(now)) = (saved_row, row) else return plain(saved_name) == plain(name)
  then.name == now.name
    and if then.has_namesake or now.has_namesake {
      then.answers == now.answers and then.identical_above == now.identical_above
    }
}

fn pair_people(
  questionnaire: Questionnaire,
  interview: Visit,
  callback: Visit,
  by_hand: [Member],
) -> Pairing {
  var pairing =
    guess_pairing(interview.people, callback.people, questionnaire.person, callback.form)

  // If a chosen partner is no longer in the sheet, that pair isn't here, and the guess stands.
  for pair in by_hand {
    pairing.set(pair.in_interview else panic("a pairing is made for someone"), pair.in_callback)
  }

  pairing
}

// A member goes by the interview's name for them. One whom only the callback lists may have the
// same name as another, and is then marked.
fn name_members(members: [Member], interview: Visit, callback: Visit) -> List<Text> {
  claim result.size == members.size and are_all_different(result)

  var names = List<Text>()
  for member in members {
    var name = match member.in_interview {
      some(person) => copy interview.people[person].name
      none => copy callback.people[member.in_callback else panic("a member is in some call")].name
    }

    while names.any(other => plain(other) == plain(name)) { name.add(" (callback)") }

    names.push(name)
  }

  names
}

spec fn are_all_different(names: [Text]) -> Bool {
  every later in 0..names.size {
    every earlier in 0..later { plain(names[earlier]) != plain(names[later]) }
  }
}

fn is_doubtful(
  member: Member,
  questionnaire: Questionnaire,
  interview: Visit,
  callback: Visit,
) -> Bool {
  first = interview.people[member.in_interview else return false]
  second = callback.people[member.in_callback else return false]
  may_be_two_people(first, second, questionnaire.person)
}

fn ruling_on(step: Step, decisions: Decisions) -> Ruling? {
  claim is_ruling_on(result, step, decisions)
  claim if result is some(it) {
    it.in_interview == step.in_interview and it.in_callback == step.in_callback
  }

  if decisions.rulings.get(step.spot) is some(saved) and step.admit(saved) is some(ruling) {
    return ruling
  }

  // Rulings that were made on different exports may now be about one step. The later one stands.
  for spot, saved in reverse decisions.rulings {
    if spot.is_same_as(step.spot) and step.admit(saved) is some(ruling) { return ruling }
  }

  none
}

pub fn Review.id(self) -> Text { @interview.id() }

pub fn Review.household(self) -> Str { @interview.household }

// Whose question it is.
pub fn Review.who(self, at: Size) -> Text { @names[@steps[at].member else return "Household"] }

// The causes with no ruling, apart from those that the settled path has left behind.
pub fn Review.open_causes(self) -> List<Size> {
  // A cause that's waiting is open too, since the path may yet reach it.
  claim result
    == @audit.causes().filter(at => @rulings[at] is none and @audit.settled[at] is not :skipped)

  @audit.causes().filter(at => @rulings[at] is none and @audit.settled[at].is_undecided())
}

// The slips that count against the interviewer.
pub fn Review.slips(self) -> List<Slip> {
  // Each is one that the supervisor has ruled on, and hasn't excused.
  claim result == @audit.slips.filter(slip => @rulings[slip.at] is some(it) and not it.is_excused)

  @audit.slips.filter(slip => @rulings[slip.at]?.is_excused != true)
}

// How many of those slips are among the answers checked. A blank that's filled in later may not be.
pub fn Review.checked_slip_count(self) -> Size {
  claim result == @slips().count(
    slip => @audit.interview[slip.at] is :answered(_) | :unasked
      and @audit.callback[slip.at] is :answered(_) | :unasked
  )

  // So nobody's rate is over 100%.
  claim result <= @audit.checked_count()

  spec first = @audit.interview
  spec second = @audit.callback
  spec all = range_list(0, @audit.rules.size)
  prove @slips().count(slip => is_checked(first[slip.at], second[slip.at]))
    <= @audit.slips.count(slip => is_checked(first[slip.at], second[slip.at]))
  prove @audit.slips.count(slip => is_checked(first[slip.at], second[slip.at]))
    == @audit.slips.map(slip => Int(slip.at)).count(at => is_checked(first[at], second[at]))
  prove @audit.slips.map(slip => Int(slip.at)).count(at => is_checked(first[at], second[at]))
    <= all.count(at => is_checked(first[at], second[at]))
  @slips().count(slip => is_checked(@audit.interview[slip.at], @audit.callback[slip.at]))
}

pub fn Review.progress(self) -> Progress {
  // A household is complete just when nothing is disputed, waiting or unasked, and no pair is in
  // doubt.
  spec is_complete = @doubtful_pairs.is_empty()
    and every entry in @audit.settled { entry is :answered(_) | :skipped }
  claim result.is_finished() == is_complete and (result is :settled | :agreed) == is_complete

  // The calls are only said to agree if they have no difference at all, on what was repeated.
  claim if is_complete {
    (result is :agreed)
      == every at, entry in @audit.compared { entry is :unchecked or entry == @audit.interview[at] }
  }

  claim if result is :to_settle(count) { count == @open_causes().size }
  claim if result is :to_ask(count) { count == @audit.unasked().size }

  (open, unasked) = (@open_causes().size, @audit.unasked().size)
  prove if open > 0 { @audit.settled[@open_causes()[0]].is_undecided() }
  prove if unasked > 0 { @audit.settled[@audit.unasked()[0]] is :unasked }
  prove if open == 0 {
    every entry in @audit.settled { entry is not :disputed }
  }

  prove if unasked == 0 {
    every entry in @audit.settled { entry is not :unasked }
  }

  prove if open == 0 and unasked == 0 {
    every entry in @audit.settled { entry is not :waiting }
  }

  if open > 0 { return :to_settle(open) }
  if unasked > 0 { return :to_ask(unasked) }
  if not @doubtful_pairs.is_empty() { return :to_pair }
  if @audit.causes().is_empty() { :agreed } else { :settled }
}

// The change that pairs someone in the interview by hand. It has whoever loses their partner too.
pub fn Review.pair_by_hand(self, person: Size, partner: Size?) -> Change {
  var pairing = copy @pairing, pairs = List<HandPair>()
  pairing.set(person, partner)
  for at, now in pairing.partners {
    if at != person and now == @pairing.partners[at] { continue }
    pairs.push(HandPair {
      person: @interview.people[at].row,
      partner: now.map(it => copy @callback.people[it].row),
    })
  }

  :set_pairs(pairs)
}
