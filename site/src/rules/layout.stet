// What it means for a household to be laid out rightly. `lay_out` in steps.stet is proved to do it.
import ./answers { Answer }
import ./decisions { Spot }
import ./forms { Form, repeats }
import ./pairing { Member }
import ./paths { Rule }
import ./questions { Question, Questionnaire }
import ./spelling { plain }
import ./steps { Step, listed, membership, not_listed }
import ./visits { Person, Visit }

// Whether each rule reads only steps above its own, which are the household's or its own member's.
pub spec fn keeps_members_apart(steps: [Step]) -> Bool {
  every at, step in steps {
    every condition in step.rule.conditions {
      every test in condition.tests {
        test.source < at
          and (steps[test.source].member is none or steps[test.source].member == step.member)
      }
    }
  }
}

// Whether a step has what the two calls wrote. If the callback's words only differ from the
// interview's in their case or spacing, they're spelled as the interview has them.
spec fn holds(step: Step, in_interview: Answer?, in_callback: Answer?) -> Bool {
  step.in_interview == in_interview
    and step.in_callback
      == if means_the_same(in_interview, in_callback) { in_interview } else { in_callback }
}

pub spec fn means_the_same(first: Answer?, second: Answer?) -> Bool {
  first == second
    or (first is some(:words(left))
      and second is some(:words(right))
      and plain(left) == plain(right))
}

// Whether a member's rule is the questionnaire's, on the steps that begin at `start`, with a last
// condition that the member is listed.
pub spec fn is_moved(rule: Rule, original: Rule, household_size: Int, start: Int) -> Bool {
  count = original.conditions.size
  rule.conditions.size == count + 1
    and (rule.conditions[count].tests is [last]
      and last.source == start
      and last.check == :one_of([listed]))
    and every at, condition in original.conditions {
      rule.conditions[at].tests.size == condition.tests.size
        and every index, test in condition.tests {
          moved = rule.conditions[at].tests[index]
          moved.check == test.check
            and moved.source
              == if test.source < household_size {
                test.source
              } else {
                start + 1 + test.source - household_size
              }
        }
    }
}

spec fn found_in(visit: Visit, person: Size?) -> Person? { visit.people.get(try person) }

spec fn written_for(person: Person?, at: Int) -> Answer? { try (try person).answers.get(at) }

// Whether `own` is one member's steps, which begin at `start` in the whole list.
pub spec fn are_steps_of(
  own: [Step],
  start: Int,
  questionnaire: Questionnaire,
  member: Int,
  first: Person?,
  second: Person?,
  form: read Form?,
) -> Bool {
  own.size == questionnaire.person.size + 1
    and (every step in own {
      (step.member is some(it) and it == member)
        and step.spot.question == step.question.name
        and step.spot.interview_name == (first?.name else "")
        and step.spot.callback_name == (second?.name else "")
        and step.spot.interview_row == first?.row
        and step.spot.callback_row == second?.row
        and step.is_repeated == repeats(form, step.question.name)
    })
    and own[0].question == membership
    and own[0].rule.conditions.is_empty()
    and own[0].in_interview == (if first is none { not_listed } else { listed })
    and own[0].in_callback
      == (if not own[0].is_repeated {
        none
      } else if second is none {
        some(not_listed)
      } else {
        some(listed)
      })
    and every at, question in questionnaire.person {
      own[at + 1].question == question
        and is_moved(own[at + 1].rule, question.rule, questionnaire.household.size, start)
        and holds(own[at + 1], written_for(first, at), written_for(second, at))
    }
}

// Whether `own` is the household's steps.
pub spec fn are_household_steps(
  own: [Step],
  questions: [Question],
  interview: Visit,
  callback: Visit,
) -> Bool {
  own.size == questions.size
    and own.size <= min(interview.answers.size, callback.answers.size)
    and every at, question in questions {
      own[at].member is none
        and own[at].spot == Spot { question: question.name }
        and own[at].question == question
        and own[at].rule == question.rule
        and own[at].is_repeated == repeats(callback.form, question.name)
        and holds(own[at], interview.answers[at], callback.answers[at])
    }
}

// Whether the steps are the household's and then each member's, with nothing else.
pub spec fn is_laid_out(
  steps: [Step],
  questionnaire: Questionnaire,
  interview: Visit,
  callback: Visit,
  members: [Member],
) -> Bool {
  household_size = questionnaire.household.size
  size = questionnaire.person.size + 1
  steps.size == household_size + members.size * size
    and are_household_steps(steps[..household_size], questionnaire.household, interview, callback)
    and every at, member in members {
      start = household_size + at * size
      are_steps_of(
        steps[start..start + size],
        start,
        questionnaire,
        at,
        found_in(interview, member.in_interview),
        found_in(callback, member.in_callback),
        callback.form,
      )
    }
}

// The steps stay laid out when the last member's are put after the others'.
pub proof fn one_more_member(
  steps: [Step],
  own: [Step],
  questionnaire: Questionnaire,
  interview: Visit,
  callback: Visit,
  members: [Member],
) {
  require members.size > 0

  spec last = members.size - 1

  require is_laid_out(steps, questionnaire, interview, callback, members[..last])
  require are_steps_of(
    own,
    steps.size,
    questionnaire,
    last,
    found_in(interview, members[last].in_interview),
    found_in(callback, members[last].in_callback),
    callback.form,
  )

  claim is_laid_out(steps + own, questionnaire, interview, callback, members)
}
