// Lays a household out as one list of steps: its own questions, and then each member's. A member's
// steps begin with whether they were listed at all, and the rest branch from that. So a person who
// was left out is one cause, like any other branching answer.
import ./answers { Answer }
import ./decisions { Ruling, Spot }
import ./forms { Form, compares_members, members_name, repeats }
import ./layout {
  are_household_steps, are_steps_of, is_laid_out, is_moved, keeps_members_apart, one_more_member,
}
import ./pairing { Member }
import ./paths { Condition, Rule, Test }
import ./questions { Question, Questionnaire }
import ./spelling { is_same_answer, plain, respell }
import ./visits { Person, Visit }

pub const listed = Answer.words("Listed")
pub const not_listed = Answer.words("Not listed")

pub const membership = Question {
  name: members_name,
  wording: "Does this person belong to the household?",
  kind: :choice(["Listed", "Not listed"]),
}

pub data Step {
  member: Size?,  // This is none for the household's own questions.
  spot: Spot,
  question: Question,
  rule: Rule,  // Its sources are positions in the list of steps.
  in_interview: Answer?,
  in_callback: Answer?,
  is_repeated: Bool,  // Whether the callback's form has the question.
}

pub fn Step.is_membership(self) -> Bool { @question.name == membership.name }

pub fn Step.ruling_for(self, answer: Answer) -> Ruling {
  Ruling {
    answer: respell(respell(answer, @in_callback), @in_interview),
    in_interview: @in_interview,
    in_callback: @in_callback,
  }
}

// A saved ruling as this step spells it, or none if it has lapsed.
pub fn Step.admit(self, saved: Ruling) -> Ruling? {
  if not is_same_answer(saved.in_interview, @in_interview) { return none }
  if not is_same_answer(saved.in_callback, @in_callback) { return none }

  var ruling = @ruling_for(saved.answer)
  ruling.is_excused = saved.is_excused
  if @question.kind is :choice(choices) and saved.answer is :words(words) {
    ruling.answer = :words(try choices.first_where(choice => plain(choice) == plain(words)))
  }

  if @question.kind.allows(ruling.answer) { ruling } else { none }
}

pub fn lay_out(
  questionnaire: Questionnaire,
  interview: Visit,
  callback: Visit,
  members: [Member],
) -> List<Step> {
  claim is_laid_out(result, questionnaire, interview, callback, members)
  claim keeps_members_apart(result)

  var steps = household_steps(questionnaire, interview, callback)
  for at, member in members {
    // The household and the members so far are laid out.
    invariant is_laid_out(steps, questionnaire, interview, callback, members[..at])

    // Each of them reads only what it may.
    invariant keeps_members_apart(steps)

    first = person_in(interview, member.in_interview)
    second = person_in(callback, member.in_callback)
    own = member_steps(steps.size, questionnaire, at, first, second, callback.form)

    // Putting this member's steps at the end leaves the others' where they were.
    proof one_more_member(steps, own, questionnaire, interview, callback, members[..at + 1])
    steps.append(own)
  }

  steps
}

fn household_steps(questionnaire: Questionnaire, interview: Visit, callback: Visit) -> List<Step> {
  claim are_household_steps(result, questionnaire.household, interview, callback)

  var steps = List<Step>()
  for at, question in questionnaire.household {
    steps.push(Step {
      member: none,
      spot: Spot { question: question.name },
      question,
      rule: question.rule,
      in_interview: interview.answers[at],
      in_callback: respell_like(callback.answers[at], interview.answers[at]),
      is_repeated: repeats(callback.form, question.name),
    })
  }

  steps
}

fn person_in(visit: Visit, person: Size?) -> Person? { visit.people[try person] }

fn member_steps(
  start: Size,
  questionnaire: Questionnaire,
  member: Size,
  first: Person?,
  second: Person?,
  form: read Form?,
) -> List<Step> {
  require start >= questionnaire.household.size
  claim are_steps_of(result, start, questionnaire, member, first, second, form)

  spot = Spot {
    question: membership.name,
    interview_name: first?.name else "",
    callback_name: second?.name else "",
    interview_row: first?.row,
    callback_row: second?.row,
  }

  is_compared = compares_members(form)
  callback_listing = if second is none { not_listed } else { listed }
  var steps = List<Step>()
  steps.push(Step {
    member,
    spot,
    question: membership,
    rule: Rule {},
    in_interview: if first is none { not_listed } else { listed },
    in_callback: if is_compared { callback_listing } else { none },
    is_repeated: is_compared,
  })

  for at, question in questionnaire.person {
    steps.push(Step {
      member,
      spot: Spot { ..spot, question: question.name },
      question,
      rule: rule_for_member(question.rule, questionnaire.household.size, start),
      in_interview: answer_of(first, at),
      in_callback: respell_like(answer_of(second, at), answer_of(first, at)),
      is_repeated: repeats(form, question.name),
    })
  }

  steps
}

fn answer_of(person: Person?, at: Size) -> Answer? { (try person).answers[at] }

// Points a rule at the answers of the member whose steps begin at `start`.
fn rule_for_member(rule: Rule, household_size: Size, start: Size) -> Rule {
  claim is_moved(result, rule, household_size, start)

  var conditions = rule.conditions.map(condition => Condition {
    tests: condition.tests.map(test => test_for_member(test, household_size, start)),
  })

  conditions.push(Condition { tests: [Test { source: start, check: :one_of([listed]) }] })
  Rule { conditions }
}

fn test_for_member(test: Test, household_size: Size, start: Size) -> Test {
  if test.source < household_size { return test }
  Test { ..test, source: start + 1 + test.source - household_size }
}

fn respell_like(answer: Answer?, model: Answer?) -> Answer? { respell(try answer, model) }
