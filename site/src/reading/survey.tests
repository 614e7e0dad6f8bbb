import csv
import unicode
import ../reports/records { records_csv }
import ../reports/tallies { tallies_csv, tally }
import ../testing/surveys { decide, review_in, rule_on }

const small = Sources {
  questionnaire: "rooms: Rooms?\nnumber",
  interviews: "household,interviewer,rooms\nA1,Kim,1\nB2,Kim,2\nC3,Kim,3",
  callbacks: "household,rooms\nD4,4\nc3,3\nA1,9",
}

test "only households with both calls are reviewed" {
  survey = read_survey(small)
  expect survey.reviews(Map()).map(review => (Text(review.household()), review.progress()))
    == [("A1", :to_settle(1)), ("C3", :agreed)]
  expect households_only_in(survey.interviews, survey.callbacks) == ["B2"]
  expect households_only_in(survey.callbacks, survey.interviews) == ["D4"]
}

test "nothing is reviewed while a row can't be read" {
  survey = read_survey(Sources { ..small, callbacks: "{small.callbacks}\nB2,two" })
  expect survey.problem_count() == 1 and survey.reviews(Map()).is_empty()
}

test "nothing is reviewed while an interview or the questionnaire has a problem" {
  source = each(Source.interviews, Source.questionnaire)
  var sources = small
  sources.set_text(source, "{small.text(source)}\nE5,Kim,five")
  survey = read_survey(sources)
  expect survey.problems(source).size == 1 and survey.reviews(Map()).is_empty()
}

test "calls are matched however an accent is typed, and decisions stay under the interview's name" {
  survey = read_survey(Sources {
    ..small,
    interviews: "household,interviewer,rooms\nPen\u{303}a,Kim,1",
    callbacks: "household,rooms\nPE\u{d1}A,1",
  })

  expect survey.reviews(Map()).map(review => review.id()) == ["pen\u{303}a"]
  expect households_only_in(survey.callbacks, survey.interviews) == []
}

test "nobody is missing from a sheet that was never meant to list people" {
  survey = read_survey(Sources { ..small, callbacks: "household,person,rooms\nA1,Ana,1" })
  expect survey.reviews(Map()).map(review => review.progress()) == [:agreed]
}

test "a column that a sheet needn't have makes no difference, and is said to be unused" {
  name = each("person", "Person ", "gps", "respondent")
  source = each(Source.interviews, Source.callbacks)
  var sources = small
  lines = small.text(source).lines()
  sources.set_text(source, "{lines[0]},{name}\n{lines[1..].map(it => "{it},Ana").join("\n")}")

  survey = read_survey(sources)
  expect survey.reviews(Map()) == read_survey(small).reviews(Map())
  unused = survey.interviews.ignored_columns + survey.callbacks.ignored_columns
  expect unused.map(plain) == [plain(name)]
}

test "people are compared if both sheets list them, even with no questions for them" {
  survey = read_survey(Sources {
    ..small,
    interviews: "household,interviewer,person,rooms\nA1,Kim,Ana,1\nB2,Kim,,2",
    callbacks: "household,person,rooms\nA1,Ana,1\nB2,Bo,2",
  })

  expect survey.reviews(Map()).map(review => review.progress()) == [:agreed, :to_settle(1)]
}

const accented = Sources {
  questionnaire: """
    crop: Crop?
      choose Café, Maïs
    [Each person]
    job: Job?
      text
    drink: Drink?
      choose Thé, Café
    """,
  interviews: "household,interviewer,person,crop,job,drink\nPeña,Kim,Mémé,Café,Pêcheuse",
  callbacks: "household,person,crop,job,drink\nPeña,Inés María,Maïs,Café cook",
}

// Pairs the two names by hand, and then settles a choice, some free text and a follow-up.
fn decide_on_accented() -> Saved {
  var decisions: Saved = Map()
  unpaired = review_in(accented, decisions, "Peña")
  decide(accented, edit decisions, unpaired, unpaired.pair_by_hand(0, 0))
  for (wanted, typed) in [
    ("Household crop", "Maïs"), ("Mémé job", "Pêcheuse"), ("Mémé drink", "Thé"),
  ] {
    _ = rule_on(accented, edit decisions, "Peña", wanted, typed)
  }

  decisions
}

type Spelling = unchanged | lower | upper | decomposed | spaced

fn Spelling.apply(self, text: Str) -> Text {
  match self {
    :unchanged => text
    :lower => unicode.lower(text)
    :upper => unicode.upper(text)
    :decomposed => unicode.nfd(text)
    :spaced => text.replace(" ", "  ")
  }
}

test "no decision is lost, however each of the three texts is spelled afterward" {
  var sources = accented
  for source in Source.all {
    sources.set_text(source, Spelling.all[each(0..Spelling.all.size)].apply(accented.text(source)))
  }

  survey = read_survey(sources)
  reviews = survey.reviews(decide_on_accented())
  expect reviews.map(review => review.progress()) == [:settled]
  expect plain(records_csv(survey.questionnaire, reviews).lines()[1])
    == "peña,kim,mémé,maïs,pêcheuse,thé,yes"
  expect plain(tallies_csv(tally(reviews)).lines()[1]) == "kim,1,2,0,2,1,1,4,50.0"
}

test "a pasted cell that goes on after its closing quote reaches the record as it's written" {
  rows = "A1\tKim\t\"Boda\" driver\nB2\tKim\t\"bus driver\""
  sheet = "household\tinterviewer\tjob\n{rows}"
  survey =
    read_survey(Sources { questionnaire: "job: Job?\ntext", interviews: sheet, callbacks: sheet })
  reviews = survey.reviews(Map())
  expect reviews.map(review => review.progress()) == [:agreed, :agreed]
  expect csv.rows(records_csv(survey.questionnaire, reviews), ',').map(row => copy row[3])
    == ["job", `"Boda" driver`, "bus driver"]
}

fn with_choices(choices: Str, answer: Str) -> Survey {
  sheet = "household,interviewer,a\nH,Kim,{answer}"
  read_survey(Sources {
    questionnaire: "a: A?\nchoose {choices}",
    interviews: sheet,
    callbacks: sheet,
  })
}

test "what follows choose is never a tolerance, so a cell that leaves it off is the problem" {
  last = each("No within 1", "No WITHIN 10 %")
  survey = read_survey(Sources {
    questionnaire: "a: A?\nchoose Yes, {last}",
    interviews: "household,interviewer,a\nH,Kim,No",
    callbacks: "household,a\nH,Yes",
  })

  expect all_problems(survey)
    == ["interviews 2: “No” isn't an answer to a, which takes Yes, {last}, refused or unknown."]
}

test "a choice with “within” in its name is still a choice" {
  survey = with_choices("Late, Paid within 30", each("Late", "paid within 30"))
  expect survey.reviews(Map()).map(review => review.progress()) == [:agreed]

  choices = each("Late, Paid within 30 days", "Within 5%, Within 10%", "Paid within 30, Late")
  expect with_choices(choices, "a typo").problems(:questionnaire) == []
}

test "Turkish words and names match their own capitals, and are shown as they were written" {
  survey = read_survey(Sources {
    questionnaire: "job: Job?\ntext",
    interviews: "household,interviewer,job\nH1,Ali,İŞÇİ\nH2,ALİ,Cook\nYılmaz,Ali,Cook",
    callbacks: "household,job\nH1,İşçi\nH2,Cook\nYILMAZ,Cook",
  })

  reviews = survey.reviews(Map())
  expect reviews.map(review => review.progress()) == [:agreed, :agreed, :agreed]
  expect tally(reviews).map(it => (copy it.interviewer, it.households)) == [("Ali", 3)]
  expect records_csv(survey.questionnaire, reviews).lines()[1..]
    == ["H1,Ali,,İŞÇİ,", "H2,ALİ,,Cook,", "Yılmaz,Ali,,Cook,"]
}

test "a Turkish choice is read in capitals" {
  expect with_choices("Evet, Hayır", "HAYIR").interviews.visits.map(it => copy it.answers[0])
    == [some(:words("Hayır"))]
}

test "other accents still count" {
  (first, second) = each(("Tomas", "Tomás"), ("İşçi", "Isci"), ("Iris", "Íris"), ("Zal", "Żal"))
  expect plain(first) != plain(second) and plain(first) != plain(unicode.nfd(second))
}

// Each list is the ways to write one letter.
const alphabet: List<List<Text>> = [
  ["i", "I", "ı", "İ", "I\u{307}", "i\u{307}"],
  ["î", "Î", "i\u{302}"],
  ["ị", "İ\u{323}", "ı\u{323}"],
  ["s", "S"],
  ["ş", "Ş", "S\u{327}"],
  ["z", "Z"],
  ["ż", "Z\u{307}"],
]

type Letter = Size where it < 7
type Word = List<(Letter, u8, u8)> where 1 <= it.size <= 4

fn write_letter(letter: Letter, way: u8) -> Text { alphabet[letter][way % alphabet[letter].size] }

// One word, written in two ways.
fn both_ways(word: Word) -> (Text, Text) {
  (
    word.map(((letter, way, _)) => write_letter(letter, way)).join(""),
    word.map(((letter, _, way)) => write_letter(letter, way)).join(""),
  )
}

test "two words are the same just when they have the same letters" (word: Word, other: Word) {
  (first, second) = both_ways(word)
  expect plain(first) == plain(second)
  expect (plain(first) == plain(both_ways(other).0))
    == (word.map(it => it.0) == other.map(it => it.0))
}

test "however a word is written, it's one household, interviewer, person, form and answer" (
  word: Word,
) {
  (one, two) = both_ways(word)
  survey = read_survey(Sources {
    questionnaire: "a: A?\nchoose {one}, No\n[Each person]\nb: B?\ntext\nif a = {two}\n[Callbacks]\n{one}: a, b",
    interviews: "household,interviewer,person,a,b\n{one},{one},{one},{one},{one}\nH,{two},,No",
    callbacks: "household,form,person,a,b\n{two},{two},{two},{two},{two}\nH,,,No",
  })

  reviews = survey.reviews(Map())
  expect reviews.map(review => review.progress()) == [:agreed, :agreed]
  expect tally(reviews).map(it => (copy it.interviewer, it.households)) == [(one, 2)]
}

fn all_problems(survey: Survey) -> List<Text> {
  Source.all.flat_map(
    source => survey.problems(source).map(it => "{source.name} {it.line}: {it.message}")
  )
}

test "a choice that ends like a tolerance isn't blamed for a mistake in a sheet" {
  survey = read_survey(Sources {
    questionnaire: "a: A?\nchoose Late, Paid within 30\nb: B?\nnumber",
    interviews: "household,interviewer,a,b\nH,Kim,Late,x",
    callbacks: "household,a,b\nH,Paid within 30,1",
  })

  problems = all_problems(survey)
  expect problems.size == 1 and problems[0].starts_with("interviews 2: “x” isn't an answer to b")
  expect survey.has_questionnaire()
}
