// Counts each interviewer's slips.
import fields
import ../rules/reviews { Review }
import ../rules/slips { Slip }
import ../rules/spelling { plain }
import ../rules/wording { show_entry }
import ./files { write_csv }

pub type Percentage = Decimal(1)

// The figures of one household, or their sums over an interviewer's households.
data Tally {
  interviewer: Text,
  households: Int = 0,
  differences: Int = 0,
  open_causes: Int = 0,
  slips: Int = 0,
  shortening_slips: Int = 0,
  // This is for the slips that shortened a call, so no other slip offsets it.
  questions_cut: Int = 0,
  checked: Int = 0,
  checked_slips: Int = 0,  // The checked answers that are slips.
}

// An interviewer's totals as they're shown. The download's columns are these fields, in this order.
pub data TallyRow {
  interviewer: Text,
  households: Int,
  differences: Int,
  open_causes: Int,
  slips: Int,
  shortening_slips: Int,
  questions_cut: Int,
  checked: Int,
  slip_rate: Percentage?,
}

pub TallyRow is fields.Fields { writes_null = true }

// Whether `rate` is the nearest tenth to `part` as a percentage of `whole`, with halves rounded up.
spec fn is_rate_of(rate: Percentage?, part: Int, whole: Int) -> Bool {
  tenths = rate?.units else return whole <= 0
  whole > 0 and (2 * tenths - 1) * whole <= 2000 * part < (2 * tenths + 1) * whole
}

fn rate_of(part: Int, whole: Int) -> Percentage? {
  claim is_rate_of(result, part, whole)

  if whole <= 0 { return none }
  Percentage.units((2000 * part + whole).floor_div(2 * whole))
}

pub data SlipRow {
  id: Text,
  household_id: Text,
  household: Text,
  interviewer: Text,
  who: Text,
  question: Text,
  written: Text,
  settled: Text,
  questions_cut: Int,
}

pub SlipRow is fields.Fields

fn tally_of(review: Review) -> Tally {
  claim result.interviewer == review.interview.interviewer and result.households == 1
  claim result.differences == review.audit.difference_count()
  claim result.open_causes == review.open_causes().size
  claim result.slips == review.slips().size
  claim result.shortening_slips == review.slips().count(slip => slip.missed > slip.needless)
  claim result.questions_cut == review.slips().sum(slip => max(slip.missed - slip.needless, 0))
  claim result.checked == review.audit.checked_count()
  claim result.checked_slips == review.checked_slip_count()

  slips = review.slips()
  shortening = slips.filter(slip => slip.shortened_the_call())
  Tally {
    interviewer: review.interview.interviewer,
    households: 1,
    differences: review.audit.difference_count(),
    open_causes: review.open_causes().size,
    slips: slips.size,
    shortening_slips: shortening.size,
    questions_cut: shortening.sum(slip => slip.questions_cut()),
    checked: review.audit.checked_count(),
    checked_slips: review.checked_slip_count(),
  }
}

// Whether each figure is the sum over these households.
spec fn is_sum_of(total: Tally, households: [Tally]) -> Bool {
  total.households == households.sum(it => it.households)
    and total.differences == households.sum(it => it.differences)
    and total.open_causes == households.sum(it => it.open_causes)
    and total.slips == households.sum(it => it.slips)
    and total.shortening_slips == households.sum(it => it.shortening_slips)
    and total.questions_cut == households.sum(it => it.questions_cut)
    and total.checked == households.sum(it => it.checked)
    and total.checked_slips == households.sum(it => it.checked_slips)
}

// The households that someone interviewed, however their name was typed.
spec fn interviewed_by(name: Str, households: [Tally]) -> [Tally] {
  households.filter(it => plain(it.interviewer) == name)
}

// Whether every interviewer has one total, which is of their own households and nobody else's.
spec fn adds_up(totals: [Tally], households: [Tally]) -> Bool {
  (every total in totals {
    is_sum_of(total, interviewed_by(plain(total.interviewer), households))
  })
    and (every household in households {
      any total in totals { plain(total.interviewer) == plain(household.interviewer) }
    })
    and every later in 0..totals.size {
      every earlier in 0..later {
        plain(totals[earlier].interviewer) != plain(totals[later].interviewer)
      }
    }
}

// Whether the row has the total's own figures, and their rate.
spec fn shows(row: TallyRow, total: Tally) -> Bool {
  row.interviewer == total.interviewer
    and row.households == total.households
    and row.differences == total.differences
    and row.open_causes == total.open_causes
    and row.slips == total.slips
    and row.shortening_slips == total.shortening_slips
    and row.questions_cut == total.questions_cut
    and row.checked == total.checked
    and is_rate_of(row.slip_rate, total.checked_slips, total.checked)
}

// Has the interviewers with the most shortening slips first.
pub fn tally(reviews: [Review]) -> List<TallyRow> {
  spec totals = add_up(reviews.map(tally_of))
  claim adds_up(totals, reviews.map(tally_of))
  claim result.size == totals.size and every at, row in result { shows(row, totals[at]) }

  add_up(reviews.map(tally_of)).map(tally_row)
}

fn tally_row(total: Tally) -> TallyRow {
  TallyRow {
    interviewer: total.interviewer,
    households: total.households,
    differences: total.differences,
    open_causes: total.open_causes,
    slips: total.slips,
    shortening_slips: total.shortening_slips,
    questions_cut: total.questions_cut,
    checked: total.checked,
    slip_rate: rate_of(total.checked_slips, total.checked),
  }
}

fn add_up(households: [Tally]) -> List<Tally> {
  claim adds_up(result, households)
  claim every at in 1..result.size {
    result[at - 1].shortening_slips >= result[at].shortening_slips
  }

  var by_name = Map<Text, Tally>()
  for at, household in households {
    invariant every name, total in by_name { name == plain(total.interviewer) }
    invariant every name, total in by_name {
      is_sum_of(total, interviewed_by(name, households[..at]))
    }

    invariant every done in households[..at] { by_name.has(plain(done.interviewer)) }

    interviewer = household.interviewer
    spec name = plain(interviewer)
    spec was = by_name.get(name) else Tally { interviewer }
    spec own = interviewed_by(name, households[..at])
    prove if not by_name.has(name) { own.size == 0 }
    prove is_sum_of(was, own)
    prove every other, _ in by_name {
      other == name
        or identical(
          interviewed_by(other, households[..at + 1]),
          interviewed_by(other, households[..at]),
        )
    }

    prove identical(interviewed_by(name, households[..at + 1]), own + [household])
    by_name.get_or_insert(plain(interviewer), Tally { interviewer }).add(household)
    prove is_sum_of(by_name[name], own + [household])
  }

  by_name.values().sorted_by(it => (-it.shortening_slips, -it.questions_cut))
}

fn Tally.add(edit self, other: Tally) {
  @households += other.households
  @differences += other.differences
  @open_causes += other.open_causes
  @slips += other.slips
  @shortening_slips += other.shortening_slips
  @questions_cut += other.questions_cut
  @checked += other.checked
  @checked_slips += other.checked_slips
}

// Has the slips that cut the most questions first.
pub fn slip_rows(reviews: [Review]) -> List<SlipRow> {
  // There's a row for each slip that counts, and none for one that's excused.
  claim is_permutation(
    result,
    reviews.flat_map(review => review.slips().map(slip => slip_row(review, slip))),
  )

  rows = reviews.flat_map(review => review.slips().map(slip => slip_row(review, slip)))
  rows.sorted_by(row => -row.questions_cut)
}

fn slip_row(review: Review, slip: Slip) -> SlipRow {
  claim result.interviewer == review.interview.interviewer
  claim result.questions_cut == slip.missed - slip.needless

  SlipRow {
    id: "{slip.at} {review.id()}",
    household_id: review.id(),
    household: review.household(),
    interviewer: review.interview.interviewer,
    who: review.who(slip.at),
    question: review.steps[slip.at].question.name,
    written: show_entry(review.audit.interview[slip.at]),
    settled: show_entry(review.audit.settled[slip.at]),
    questions_cut: slip.questions_cut(),
  }
}

pub fn tallies_csv(rows: [TallyRow]) -> Text {
  header = fields.values(tally_row(Tally { interviewer: "" })).map(field => copy field.name)
  write_csv(header, rows.map(row => fields.values(row).map(field => copy field.text)))
}
