// Counts each interviewer's slips.
import fields
import ../rules/questions { plain }
import ../rules/reviews { Review }
import ../rules/wording { show_entry }
import ./files { write_csv }

pub data Tally {
  interviewer: Text,
  households: Int = 0,
  differences: Int = 0,
  open_causes: Int = 0,
  slips: Int = 0,
  shortening_slips: Int = 0,
  // This is for the slips that shortened a call, so no other slip offsets it.
  questions_cut: Int = 0,
}

pub Tally is fields.Fields

pub data SlipRow {
  id: Text,
  household_id: Text,
  household: Text,
  interviewer: Text,
  who: Text,
  question: Text,
  written: Text,
  settled: Text,
  questions_cut: Int,
}

pub SlipRow is fields.Fields

// Has the interviewers with the most shortening slips first.
pub fn tally(reviews: [Review]) -> List<Tally> {
  var by_name = Map<Text, Tally>()
  for review in reviews {
    interviewer = review.interview.interviewer
    by_name.get_or_insert(plain(interviewer), Tally { interviewer }).add(review)
  }

  by_name.values().sorted_by(it => (-it.shortening_slips, -it.questions_cut))
}

fn Tally.add(edit self, review: Review) {
  slips = review.slips()
  shortening = slips.filter(slip => slip.shortened_the_call())
  @households += 1
  @differences += review.audit.difference_count()
  @open_causes += review.open_causes().size
  @slips += slips.size
  @shortening_slips += shortening.size
  @questions_cut += shortening.sum(slip => slip.questions_cut())
}

// Has the slips that cut the most questions first.
pub fn slip_rows(reviews: [Review]) -> List<SlipRow> {
  rows = reviews.flat_map(review => review.slips().map(slip => SlipRow {
    id: "{slip.at} {review.id()}",
    household_id: review.id(),
    household: review.household(),
    interviewer: review.interview.interviewer,
    who: review.steps[slip.at].who(),
    question: review.steps[slip.at].question.name,
    written: show_entry(review.audit.interview[slip.at]),
    settled: show_entry(review.audit.settled[slip.at]),
    questions_cut: slip.questions_cut(),
  }))

  rows.sorted_by(row => -row.questions_cut)
}

pub fn tallies_csv(tallies: [Tally]) -> Text {
  header = fields.values(Tally { interviewer: "" }).map(field => copy field.name)
  write_csv(header, tallies.map(it => fields.values(it).map(field => copy field.text)))
}
