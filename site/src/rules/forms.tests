// Households that were called back on a form, from their sheets to their settled records.
import ../reading/survey { Sources, read_survey }
import ../reports/records { records_csv }
import ../sample/sample
import ../sample/variants {
  home_and_roster, short_and_roster, short_callbacks, short_questions, with_forms,
}
import ../testing/surveys { labels, review_in, row_for, rule_on }
import ./reviews { Review }
import ./saved { Saved }

fn to_ask(review: Review) -> List<Text> { labels(review, review.audit.unasked()) }

fn cuts(review: Review) -> List<Int> { review.slips().map(slip => slip.questions_cut()) }

test "only the questions of a short callback can be causes" {
  reviews = read_survey(short_callbacks()).reviews(Map())
  expect reviews.sum(it => it.audit.causes().size) == 11
  expect reviews.flat_map(to_ask) == []

  [okafor, _, lindqvist, .., mensah] = reviews else panic("the sample has eight households")
  causes = okafor.audit.causes()
  expect okafor.audit.difference_count() == 11 and okafor.audit.checked_count() == 22
  expect labels(okafor, causes)
    == ["Household farms", "Household loan", "Ngozi works", "Chidi person"]
  expect causes.map(at => okafor.audit.effects_of(at).size + 1) == [1, 1, 2, 7]
  expect labels(lindqvist, lindqvist.audit.causes()) == ["Maja hours"]
  expect row_for(lindqvist, "Erik pay") == "Not checked | Refused | Not checked"
  expect mensah.progress() == :agreed and mensah.audit.checked_count() == 15
}

test "unchecked questions that a slip hid are to ask, and it stays one slip as they're answered" {
  sources = short_callbacks()
  var decisions: Saved = Map()
  _ = rule_on(sources, edit decisions, "Okafor", "Household farms", "Yes")
  okafor = rule_on(sources, edit decisions, "Okafor", "Household loan", "Yes")
  expect to_ask(okafor) == ["hectares", "crop", "sold", "farm_loan"].map(it => "Household {it}")
  expect cuts(okafor) == [4]
    and row_for(okafor, "Household sold") == "Not checked | Unasked | Still to ask"

  later = rule_on(sources, edit decisions, "Okafor", "Household sold", "Yes")
  expect to_ask(later) == ["hectares", "crop", "sales", "farm_loan"].map(it => "Household {it}")
  expect cuts(later) == [5]
    and row_for(later, "Household sold") == "Not checked | Yes | Asked since"
}

test "unchecked answers leave the record with their branch, and come back with it" {
  sources = short_callbacks()
  var decisions: Saved = Map()
  idle = rule_on(sources, edit decisions, "Petrov", "Ivan works", "No")
  for question in ["job", "hours", "employer", "pay", "side_job"] {
    expect row_for(idle, "Ivan {question}").ends_with("| Skipped | Off the path")
  }

  expect to_ask(idle) == ["Ivan looking"] and cuts(idle) == [-4]

  working = rule_on(sources, edit decisions, "Petrov", "Ivan works", "Yes")
  expect row_for(working, "Ivan job") == "Not checked | Carpenter | Not checked"
  expect cuts(working) == [] and working.progress() == :settled
}

test "the interview's members stand if the form doesn't compare them" {
  sources = home_and_roster()
  var decisions: Saved = Map()
  tran = review_in(sources, decisions, "Tran")
  expect tran.audit.causes() == [] and tran.audit.checked_count() == 1
  expect to_ask(tran) == ["Bao ill"]
    and row_for(tran, "Linh person") == "Not checked | Listed | Not checked"

  asked = rule_on(sources, edit decisions, "Tran", "Bao ill", "No")
  expect cuts(asked) == [1] and asked.progress().is_finished()

  // It's the record that a whole callback with no differences would have given.
  interviews = sample.sources.interviews.replace("350,No,,,,,", "350,No,,,No,,")
  whole = Sources { ..sample.sources, interviews, callbacks: interviews }
  questionnaire = read_survey(sources).questionnaire
  expect records_csv(questionnaire, [asked])
    == records_csv(questionnaire, [review_in(whole, Map(), "Tran")])
}

test "a roster compares who is listed, and nothing that they said" {
  sources = home_and_roster()
  var decisions: Saved = Map()
  okafor = review_in(sources, decisions, "Okafor")
  expect okafor.audit.checked_count() == 4 and okafor.audit.difference_count() == 1
  expect labels(okafor, okafor.audit.causes()) == ["Chidi person"] and okafor.doubtful_pairs == []

  listed = rule_on(sources, edit decisions, "Okafor", "Chidi person", "Listed")
  expect to_ask(listed) == ["relation", "sex", "age", "ill"].map(it => "Chidi {it}")
}

// The sample's callbacks with a form column. Given a form, Lindqvist is blank outside `short`.
fn with_lindqvist_on(form: Str) -> Sources {
  rows = sample.sources.callbacks.lines().map(line => line.split(',').list())
  names = "household, person, {short_questions}".split(',').list().map(name => name.trim())
  lines = rows[1..].map(row => {
    if row[0] != "Lindqvist" or form.is_empty() { return ",{row.join(",")}" }
    cells = List.filled_by(row.size, at => Text(if names.has(rows[0][at]) { row[at] } else { "" }))
    "{form},{cells.join(",")}"
  })

  with_forms(short_and_roster, "form,{rows[0].join(",")}\n{lines.join("\n")}")
}

test "a ruling lapses when its question leaves the form, and is back when that's reversed" {
  var decisions = sample.first_decisions
  _ = rule_on(sample.sources, edit decisions, "Lindqvist", "Erik pay", "unknown")
  before = read_survey(sample.sources).reviews(decisions)
  expect read_survey(with_lindqvist_on("")).reviews(decisions) == before

  short = review_in(with_lindqvist_on("short"), decisions, "Lindqvist")
  expect row_for(short, "Erik pay") == "Not checked | Refused | Not checked"
  expect short.lapsed_count == 1 and short.slips() == []
  expect review_in(with_lindqvist_on("short"), decisions, "Okafor").audit.difference_count() == 27

  reversed = review_in(with_lindqvist_on(""), decisions, "Lindqvist")
  expect row_for(reversed, "Erik pay") == "Unknown | Unknown | Your ruling"
    and reversed.lapsed_count == 0
}

test "a blank within the form is a cause" {
  var sources = with_lindqvist_on("short")
  sources.callbacks = sources.callbacks.replace("52,,,Yes,,40", "52,,,Yes,,")
  review = review_in(sources, Map(), "Lindqvist")
  expect labels(review, review.audit.causes()) == ["Erik hours", "Maja hours"]
}

fn small(forms: Str, interviews: Str, callbacks: Str) -> Sources {
  Sources {
    questionnaire: "a: A?\nnumber\n[Each person]\nx: X?\nnumber\ny: Y?\nnumber\nz: Z?\nnumber\n[Callbacks]\n{forms}",
    interviews: "household,interviewer,a,person,x,y,z\n{interviews}",
    callbacks: "household,a,person,x,y,z\n{callbacks}",
  }
}

test "a ruling on a blank or a missing member doesn't overrule an interview that's now unchecked" {
  interviews = "H,Kim,1,Ana,5,5,5"
  var decisions: Saved = Map()
  _ = rule_on(small("f: a, person", interviews, "H"), edit decisions, "H", "Household a", "2")
  _ = rule_on(
    small("f: a, person", interviews, "H"),
    edit decisions,
    "H",
    "Ana person",
    "Not listed",
  )
  for (form, wanted, kept) in [("person", "Household a", "1"), ("a", "Ana person", "Listed")] {
    review = review_in(small("f: {form}", interviews, "H"), decisions, "H")
    expect row_for(review, wanted) == "Not checked | {kept} | Not checked"
      and review.lapsed_count == 1
  }
}

test "answers outside the form neither break a tie between namesakes nor put a pair in doubt" {
  sources = small("f: x", "H,Kim,1,Ana,5,1,1\nH,Kim,,Ana,5", "H,,Ana,5")
  expect review_in(sources, Map(), "H").pairing.partners == [0, none]

  review = review_in(small("f: x", "H,Kim,1,Ana,5,1,1", "H,,Ana,9"), Map(), "H")
  expect review.pairing.partners == [0] and review.doubtful_pairs == []
}

test "with no questions for each person, a form still decides whether members are compared" {
  sources = Sources {
    questionnaire: "a: A?\nnumber\n[Callbacks]\nhome: a\nroster: person",
    interviews: "household,interviewer,a,person\nA,Kim,1,Ana\nB,Kim,1,Bo\nC,Kim,1,Cy",
    callbacks: "household,form,a,person\nA,home,1\nB,roster\nC,,1",
  }

  reviews = read_survey(sources).reviews(Map())
  expect reviews.map(it => (it.members.size, it.progress()))
    == [(1, :agreed), (1, :to_settle(1)), (0, :agreed)]
}
