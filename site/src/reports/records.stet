// The settled records, as rows to show and as a sheet like those that were read.
import fields
import ../rules/answers { Entry }
import ../rules/audit { Audit }
import ../rules/fixed_columns { fixed_columns }
import ../rules/questions { Questionnaire }
import ../rules/reviews { Review }
import ../rules/steps { not_listed }
import ../rules/wording { show_answer, show_entry }
import ./files { write_csv }

pub data RecordRow {
  at: Size,
  who: Text,
  question: Text,
  interview: Text,
  callback: Text,
  settled: Text,
  basis: Text,
}

pub RecordRow is fields.Fields

pub fn record_rows(review: Review) -> List<RecordRow> {
  List.filled_by(review.steps.size, at => RecordRow {
    at,
    who: review.who(at),
    question: review.steps[at].question.wording,
    interview: show_entry(review.audit.interview[at]),
    callback: show_entry(review.audit.callback[at]),
    settled: show_entry(review.audit.settled[at]),
    basis: basis_at(review.audit, at),
  })
}

fn basis_at(audit: Audit, at: Size) -> Text {
  if audit.is_close(at) and audit.settled[at].is_on_path() { return "Close enough" }
  basis(audit.interview[at], audit.callback[at], audit.settled[at])
}

// Where a settled entry came from.
table basis(interview: Entry, callback: Entry, settled: Entry) -> Text {
  _                    | _                    | :skipped              => "Off the path"
  _                    | _                    | :unasked              => "Still to ask"
  _                    | _                    | :disputed or :waiting => "Not yet settled"
  :answered(_)         | :unchecked           | _                     => "Not checked"
  _                    | :unchecked           | _                     => "Asked since"
  :answered(_)         | :skipped             | _                     => "Interview only"
  :skipped             | :answered(_)         | _                     => "Callback only"
  :skipped or :unasked | :skipped or :unasked | _                     => "Asked since"
  _                    | _                    | _                     => if interview == callback { "Both calls" } else { "Your ruling" }
}

// Has a row for each member, which repeats their household's answers. Someone who was settled as
// not belonging is left out.
pub fn records_csv(questionnaire: Questionnaire, reviews: [Review]) -> Text {
  header =
    fixed_columns + questionnaire.all().map(question => copy question.name) + ["in household"]
  write_csv(header, reviews.flat_map(review => sheet_rows(review, questionnaire.person.size)))
}

fn sheet_rows(review: Review, person_size: Size) -> List<List<Text>> {
  // A member who's disputed or in doubt never looks settled.
  claim every row in result {
    if row.last() == "yes" {
      any at in 0..review.steps.size { is_settled_member(review, at) and row[2] == review.who(at) }
    }
  }

  start: List<Text> = [review.household(), review.interview.interviewer]
  household = cells(review, none)
  var rows = List<List<Text>>()
  for at, step in review.steps {
    if step.is_membership() and review.audit.settled[at] != Entry.answered(not_listed) {
      own = cells(review, step.member)
      rows.push(start + [review.who(at)] + household + own + [in_household(review, at)])
    }
  }

  if rows.is_empty() {
    rows.push(start + [""] + household + List.filled(person_size + 1, Text("")))
  }

  rows
}

// Whether this step is a member's listing, and nothing is open about who they are.
spec fn is_settled_member(review: Review, at: Int) -> Bool {
  member = review.steps[at].member else return false
  review.steps[at].is_membership()
    and review.audit.settled[at] is :answered(answer)
    and answer != not_listed
    and every pair in review.doubtful_pairs { review.members.get(member) != pair }
}

// `at` is the step of a member's listing.
fn in_household(review: Review, at: Size) -> Text {
  member = review.members[review.steps[at].member else panic("a listing is a member's")]
  is_open = review.audit.settled[at] is not :answered(_) or review.doubtful_pairs.has(member)
  if is_open { "unsettled" } else { "yes" }
}

fn cells(review: Review, member: Size?) -> List<Text> {
  // A row has the settled entries, and not either call's, of that member and nobody else.
  claim result
    == range_list(0, review.steps.size)
      .filter(at => review.steps[at].member == member and not review.steps[at].is_membership())
      .map(at => cell(review.audit.settled[at]))

  var found = List<Text>()
  for at, step in review.steps {
    if step.member == member and not step.is_membership() {
      found.push(cell(review.audit.settled[at]))
    }
  }

  found
}

// No answer in words can be spelled like the rest, since the questionnaire reserves them.
fn cell(entry: Entry) -> Text {
  claim if entry is :answered(:words(words)) { result == words }

  // Each kind of gap, a refusal and an unknown have a word of their own.
  claim if entry is not :answered(:words(_) | :number(_)) {
    (result == "refused") == (entry is :answered(:refused))
      and (result == "unknown") == (entry is :answered(:unknown))
      and (result == "skipped") == (entry is :skipped)
      and (result == "unasked") == (entry is :unasked)
      and (result == "unsettled") == (entry is :disputed | :waiting)
  }

  match entry {
    :answered(:refused) => "refused"
    :answered(:unknown) => "unknown"
    :answered(answer) => show_answer(answer)
    :skipped => "skipped"
    :unasked => "unasked"
    :disputed | :waiting => "unsettled"
    :unchecked => panic("only a callback's record has unchecked questions")
  }
}
