// Households whose questions have tolerances, from their sheets to their settled records.
import ../reading/survey { Sources, read_survey }
import ../reports/records { record_rows }
import ../reports/tallies { TallyRow, tally }
import ../sample/sample
import ../sample/variants { short_callbacks, with_kind }
import ../testing/surveys { label, labels, one_household, review_in, review_of, row_for, rule_on }
import ./reviews { Review }
import ./saved { Saved }

fn causes_in(review: Review) -> List<Text> { labels(review, review.audit.causes()) }

fn close_in(review: Review) -> List<Text> {
  record_rows(review).filter(it => review.audit.is_close(it.at)).map(it => label(review, it.at))
}

fn tally_for(sources: Sources, decisions: Saved, interviewer: Str) -> TallyRow {
  tally(read_survey(sources).reviews(decisions)).first_where(it => it.interviewer == interviewer)
    else panic("they interviewed nobody")
}

fn hours_within_2() -> Sources { with_kind(sample.sources, "hours", "number within 2") }

test "numbers that are close enough are checked, and no difference, and equal ones only agree" {
  review = review_in(hours_within_2(), Map(), "Lindqvist")
  expect review.audit.difference_count() == 1 and causes_in(review) == ["Erik pay"]
  expect review.audit.checked_count() == 28 and close_in(review) == ["Maja hours"]
  expect row_for(review, "Maja hours") == "38 | 36 | Close enough"
  expect row_for(review, "Erik hours") == "40 | 40 | Both calls"

  priya = tally_for(hours_within_2(), Map(), "Priya Nair")
  expect (priya.differences, priya.open_causes, priya.checked) == (3, 2, 57)
}

test "36 and 38 are a cause unless the tolerance reaches that far" {
  (kind, is_close) = each(
    ("number within 1.5", false),
    ("number within 0", false),
    ("number within 5%", false),
    ("Number Within 6 %", true),
  )
  review = review_in(with_kind(sample.sources, "hours", kind), Map(), "Lindqvist")
  expect close_in(review).has("Maja hours") == is_close
  expect causes_in(review).has("Maja hours") != is_close
}

test "a percentage is of the interview's number, and only numbers are ever close" {
  (interview, callback, is_close) = each(
    ("310", "341", true),
    ("310", "279", true),
    ("310", "341.01", false),
    ("310", "278.99", false),
    ("310", "refused", false),
    ("310", "", false),
    ("", "0", false),
    ("-200", "-180", true),
    ("0", "1", false),
  )
  var sources = with_kind(sample.sources, "pay", "number within 10%")
  sources.interviews = sources.interviews.replace(",310,", ",{interview},")
  sources.callbacks = sources.callbacks.replace(",310,", ",{callback},")
  okafor = review_in(sources, Map(), "Okafor")
  expect close_in(okafor).has("Emeka pay") == is_close
  expect causes_in(okafor).has("Emeka pay") != is_close
  expect causes_in(review_in(sources, Map(), "Lindqvist")).has("Erik pay")
}

fn with_kofi_aged(age: Int) -> Sources {
  sources = with_kind(sample.sources, "age", "number within 1")
  Sources { ..sources, callbacks: sources.callbacks.replace("Male,40,", "Male,{age},") }
}

test "a birthday leaves a household complete" {
  mensah = review_in(with_kofi_aged(41), Map(), "Mensah")
  expect mensah.progress() == :agreed and causes_in(mensah) == []
  expect mensah.audit.checked_count() == 24 and mensah.audit.close_count() == 1
  expect row_for(mensah, "Kofi age") == "41 | 40 | Close enough"
}

test "a cause that's settled within the tolerance is still a slip" {
  sources = with_kofi_aged(42)
  var decisions: Saved = Map()
  expect causes_in(review_in(sources, decisions, "Mensah")) == ["Kofi age"]
  mensah = rule_on(sources, edit decisions, "Mensah", "Kofi age", "41")
  expect row_for(mensah, "Kofi age") == "42 | 41 | Your ruling" and close_in(mensah) == []
  expect tally_for(sources, decisions, "Tomás Silva").slips == 1
}

test "a ruling on an accepted pair lapses unless it's for the interview, and is back without it" {
  (ruled, slips) = each(("38", 1), ("37", 1), ("36", 0))
  var decisions: Saved = Map()
  _ = rule_on(sample.sources, edit decisions, "Lindqvist", "Maja hours", ruled)

  tolerant = review_in(hours_within_2(), decisions, "Lindqvist")
  expect row_for(tolerant, "Maja hours") == "38 | 36 | Close enough"
    and tolerant.lapsed_count == slips
  expect tally_for(hours_within_2(), decisions, "Priya Nair").slips == 0

  exact = review_in(sample.sources, decisions, "Lindqvist")
  expect row_for(exact, "Maja hours") == "38 | {ruled} | Your ruling" and exact.lapsed_count == 0
  expect tally_for(sample.sources, decisions, "Priya Nair").slips == slips
}

test "a question outside the form isn't close enough, but not checked" {
  sources = with_kind(short_callbacks(), "hours", "number within 2")
  review = review_in(with_kind(sources, "pay", "number within 10%"), Map(), "Lindqvist")
  expect review.progress() == :agreed and review.audit.checked_count() == 17
  expect close_in(review) == ["Maja hours"]
    and row_for(review, "Maja pay") == "Not checked | 510 | Not checked"
}

test "ages on either side of a rule's limit are one cause, as they are with no tolerance" {
  sources = each(sample.sources, short_callbacks())
  var decisions: Saved = Map()
  exact = rule_on(sources, edit decisions, "Navarro", "Mateo age", "16")
  tolerant = review_in(with_kind(sources, "age", "number within 2"), decisions, "Navarro")
  expect causes_in(tolerant) == ["Mateo age"] and tolerant.audit == exact.audit
  expect tolerant.slips().map(slip => slip.shortened_the_call()) == [true]
}

// One person, whose last question has this rule. Each call gives the rent, sex, age and works.
fn close_under(rule: Str, interview: Str, callback: Str, forms: Str = "") -> List<Text> {
  questionnaire = """
    rent: Rent?
      number within 10
    [Each person]
    sex: Sex?
      choose F, M
    age: Age?
      number within 1
    works: Works?
      choose Yes, No
      if age >= 15
    last: Last?
      text
      if {rule}
    {forms}
    """
  close_in(review_of(one_household(questionnaire, ["Jo,{interview}"], ["Jo,{callback}"])))
}

test "numbers that a rule tells apart are accepted only if agreed answers decide it anyway" {
  (rule, interview, callback, expected) = each(
    ("age = 49, 50", "400,F,49,No", "400,F,50,No", "Jo age"),
    ("age = 49 or age = 50", "400,F,49,No", "400,F,50,No", "Jo age"),
    ("age != 50", "400,F,49,No", "400,F,50,No", ""),
    ("rent > 400", "400,F,49,No", "405,F,50,No", "Jo age"),
    ("sex = F and age <= 49", "400,M,49,No", "400,M,50,No", "Jo age"),
    ("sex = F and age <= 49", "400,F,49,No", "400,F,50,No", ""),
    ("sex = F or age <= 49", "400,F,49,No", "400,F,50,No", "Jo age"),
    ("sex = F or age <= 49", "400,M,49,No", "400,M,50,No", ""),
    ("works = No and age >= 60", "400,M,59,Yes", "400,M,60,Yes", "Jo age"),
    ("works = No and rent > 400", "400,M,9,", "405,M,9,", "Household rent"),
    // Neither call reached the last question, but a ruling or an answer to come may.
    ("sex = F and age <= 49", "400,M,49,No", "400,F,50,No", ""),
    ("sex = F and age <= 49", "400,,49,No", "400,,50,No", ""),
    // Neither pair may hide behind the other.
    ("rent > 400 and age >= 50", "400,F,49,No", "405,F,50,No", ""),
    ("works = No and rent > 400", "400,M,14,", "405,M,15,No", ""),
  )
  expect close_under(rule, interview, callback).join(", ") == expected
}

test "numbers aren't accepted if they could lead to a question that the form leaves out" {
  form = "[Callbacks]\nshort: rent, age"
  expect close_under("works = No and rent > 400", "400,M,14,", "405,,15,", forms: form) == []
  expect close_under("works = No and rent > 400", "400,M,13,", "405,,14,", forms: form)
    == ["Household rent", "Jo age"]
}

test "a tolerance doesn't change who is guessed to be who, or who is in doubt" {
  exact = Sources {
    questionnaire: "[Each person]\nage: Age?\nnumber\nheight: Height?\nnumber",
    interviews: "household,interviewer,person,age,height\nH,Kim,Ana,30,160\nH,Kim,Bo,9,130",
    callbacks: "household,person,age,height\nH,Ana,33,163\nH,Cy,12,133",
  }

  questionnaire = exact.questionnaire.replace("number", "number within 3")
  review = review_in(Sources { ..exact, questionnaire }, Map(), "H")
  expect review.pairing.partners == [0, none] and review.doubtful_pairs.size == 1
  expect close_in(review) == ["Ana age", "Ana height"] and review.progress() == :to_settle(2)
}

test "an accepted pair is only in the record while the settled path reaches it" {
  sources = Sources {
    questionnaire: "a: A?\nnumber\nb: B?\nnumber within 1\nif a > 0",
    interviews: "household,interviewer,a,b\nH,Kim,1,5",
    callbacks: "household,a,b\nH,2,6",
  }

  var decisions: Saved = Map()
  expect row_for(review_in(sources, decisions, "H"), "Household b")
    == "6 | Waiting | Not yet settled"
  expect row_for(rule_on(sources, edit decisions, "H", "Household a", "2"), "Household b")
    == "6 | 5 | Close enough"
  expect row_for(rule_on(sources, edit decisions, "H", "Household a", "0"), "Household b")
    == "6 | Skipped | Off the path"
}
