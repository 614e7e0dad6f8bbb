// Lays a household out as one list of steps: its own questions, and then each member's. A member's
// steps begin with whether they were listed at all, and the rest branch from that. So a person who
// was left out is one cause, like any other branching answer.
import ./answers { Answer }
import ./decisions { Ruling, Spot }
import ./pairing { Member }
import ./paths { Condition, Rule, Test }
import ./questions { Question, Questionnaire, plain }
import ./visits { Person, Visit }

pub const listed = Answer.words("Listed")
pub const not_listed = Answer.words("Not listed")

const membership = Question {
  name: "person",
  wording: "Does this person belong to the household?",
  kind: :choice(["Listed", "Not listed"]),
}

pub data Step {
  member: Size?,  // This is none for the household's own questions.
  spot: Spot,
  question: Question,
  rule: Rule,  // Its sources are positions in the list of steps.
  in_interview: Answer?,
  in_callback: Answer?,
}

pub fn Step.is_membership(self) -> Bool { @question.name == membership.name }

// Whose question it is.
pub fn Step.who(self) -> Text {
  if @member is none { return "Household" }
  if @spot.interview_name.is_empty() { @spot.callback_name } else { @spot.interview_name }
}

pub fn Step.ruling_for(self, answer: Answer) -> Ruling {
  Ruling {
    answer: respell(respell(answer, @in_callback), @in_interview),
    in_interview: @in_interview,
    in_callback: @in_callback,
  }
}

pub fn Step.admits(self, ruling: Ruling) -> Bool {
  ruling.in_interview == @in_interview
    and ruling.in_callback == @in_callback
    and @question.kind.allows(ruling.answer)
}

pub fn lay_out(
  questionnaire: Questionnaire,
  interview: Visit,
  callback: Visit,
  members: [Member],
) -> List<Step> {
  var steps = List<Step>()
  for at, question in questionnaire.household {
    steps.push(Step {
      member: none,
      spot: Spot { question: question.name },
      question,
      rule: question.rule,
      in_interview: interview.answers[at],
      in_callback: callback.answers[at],
    })
  }

  for at, member in members {
    first = member.in_interview.map(person => copy interview.people[person])
    second = member.in_callback.map(person => copy callback.people[person])
    add_member(edit steps, questionnaire, at, first, second)
  }

  for edit step in steps {
    step.in_callback = step.in_callback.map(answer => respell(answer, step.in_interview))
  }

  steps
}

fn add_member(
  edit steps: List<Step>,
  questionnaire: Questionnaire,
  member: Size,
  first: Person?,
  second: Person?,
) {
  start = steps.size
  spot = Spot {
    question: membership.name,
    interview_name: first?.name else "",
    callback_name: second?.name else "",
  }

  steps.push(Step {
    member,
    spot,
    question: membership,
    rule: Rule {},
    in_interview: if first is none { not_listed } else { listed },
    in_callback: if second is none { not_listed } else { listed },
  })

  for at, question in questionnaire.person {
    steps.push(Step {
      member,
      spot: Spot { ..spot, question: question.name },
      question,
      rule: rule_for_member(question.rule, questionnaire.household.size, start),
      in_interview: answer_of(first, at),
      in_callback: answer_of(second, at),
    })
  }
}

fn answer_of(person: Person?, at: Size) -> Answer? { (try person).answers[at] }

// Points a rule at the answers of the member whose steps begin at `start`.
fn rule_for_member(rule: Rule, household_size: Size, start: Size) -> Rule {
  var conditions = copy rule.conditions
  for edit condition in conditions {
    for edit test in condition.tests {
      if test.source >= household_size { test.source += start + 1 - household_size }
    }
  }

  conditions.push(Condition { tests: [Test { source: start, check: :one_of([listed]) }] })
  Rule { conditions }
}

// Free text that differs from `model` only in its case or spacing is the same answer.
fn respell(answer: Answer, model: Answer?) -> Answer {
  match (answer, model) {
    (:words(typed), some(:words(words))) if typed != words and plain(typed) == plain(words) =>
      :words(words)
    else => answer
  }
}
