import csv
import ../reading/sheets { Sheet }
import ../reading/survey { Sources, Survey, read_survey }
import ../rules/answers { Amount, Answer }
import ../rules/decisions { Decisions, HandPair }
import ../rules/questions { Kind }
import ../rules/saved { Saved }
import ../rules/steps { listed }
import ../sample/sample
import ../testing/surveys { decide, one_household, review_in, rule_on, saved_under }

const small = Sources {
  questionnaire: "a: A?\nnumber\nb: B?\ntext\nif a > 1\nc: C?\ntext\n[Each person]\nd: D?\ntext",
  interviews: "household,interviewer,person,a,b,c,d\nH1,Kim,,1,stray,unknown\nH2,Kim,Al,2,refused,,=1+1",
  callbacks: "household,person,a,b,c,d\nH1,,1,,refused\nH2,Al,2,refused,,=1+1\nH2,Bo,,,,\"x, y\"",
}

fn lines_for(ruling: Answer?) -> List<Text> {
  survey = read_survey(small)
  step = copy survey.reviews(Map())[1].steps[5]
  var chosen = Decisions {}
  if ruling is some(answer) { chosen.rulings[step.spot] = step.ruling_for(answer) }

  reviews = survey.reviews(saved_under("h2", chosen))
  text = records_csv(survey.questionnaire, reviews)
  expect text.starts_with("\u{feff}")
  csv.rows(text, ',').map(row => row.join(","))
}

test "the sheet keeps each kind of gap apart, and leaves out answers that are off the path" {
  expect lines_for(none) == [
    "household,interviewer,person,a,b,c,d,in household",
    "H1,Kim,,1,skipped,unsettled,,",
    "H2,Kim,Al,2,refused,unasked,'=1+1,yes",
    "H2,Kim,Bo,2,refused,unasked,unsettled,unsettled",
  ]
}

// A download's last column is no question's.
fn as_read_back(sheet: Sheet) -> Sheet { Sheet { ..sheet, ignored_columns: ["in household"] } }

test "refused, unknown, skipped and unasked are written apart, and read back as they were" {
  sheet = "household,interviewer,a,b,c\nH1,Kim,unknown,,refused\nH2,Kim,refused,,Don't know\nH3,Kim,2.50,,Cook"
  sources = Sources {
    questionnaire: "a: A?\nnumber\nb: B?\ntext\nif a > 1\nc: C?\ntext",
    interviews: sheet,
    callbacks: sheet,
  }

  survey = read_survey(sources)
  text = records_csv(survey.questionnaire, survey.reviews(Map()))
  expect text.lines()[1..] == [
    "H1,Kim,,unknown,skipped,refused,",
    "H2,Kim,,refused,skipped,unknown,",
    "H3,Kim,,2.5,unasked,Cook,",
  ]
  expect read_survey(Sources { ..sources, interviews: text }).interviews
    == as_read_back(survey.interviews)
}

test "nothing that's typed is written as a gap, or as another answer" (
  typed: Text,
  amount: Amount,
) {
  padded = each("", " Skipped", "UNASKED\u{a0}", "unsettled", "refused ", "Unknown")
  for words in [typed, padded, "{padded}{typed}"] {
    answer = Kind.text.read(words) else continue
    expect Kind.text.read(cell(:answered(answer))) == answer
  }

  expect Kind.number.read(cell(:answered(:number(amount)))) == Answer.number(amount)
}

test "a member has a row unless they're settled as not belonging" {
  expect lines_for(listed)[3..] == ["H2,Kim,Bo,2,refused,unasked,x, y,yes"]
  expect lines_for(not_listed).size == 3
}

test "settled records read back as interviews that agree with the callbacks they sided with" {
  survey = read_survey(sample.sources)
  settled = survey.reviews(sample.first_decisions).filter(review => review.progress() is :settled)
  again = read_survey(Sources {
    ..sample.sources,
    interviews: records_csv(survey.questionnaire, settled),
  })

  expect again.reviews(Map()).map(review => review.progress()) == [:agreed, :agreed, :agreed]
}

test "an answer's basis says who gave it" {
  said = Entry.answered(:number(1))
  expect basis(said, :skipped, said) == "Interview only"
    and basis(:skipped, said, said) == "Callback only"
  expect basis(:unasked, :skipped, said) == "Asked since"
    and basis(:unasked, said, said) == "Your ruling"
  expect basis(said, said, said) == "Both calls"
    and basis(said, :answered(:refused), said) == "Your ruling"
}

// A survey whose two calls both have these words for the household, its member and their answer.
fn survey_of(words: Str) -> Sources {
  var writer = csv.Writer.for_programs(',')
  writer.write_row(["household", "interviewer", "person", "a"])
  writer.write_row([words, words, words, words])
  sheet = writer.take_text()
  Sources { questionnaire: "[Each person]\na: A?\ntext", interviews: sheet, callbacks: sheet }
}

fn read_back(sources: Sources) -> Sources {
  survey = read_survey(sources)
  Sources { ..sources, interviews: records_csv(survey.questionnaire, survey.reviews(Map())) }
}

test "a record with cells that look like formulas still agrees with its callback when read back" {
  again = read_back(survey_of(each("-", "- none", "@home", "=1+1")))
  expect read_survey(again).reviews(Map()).map(review => review.progress()) == [:agreed]
}

type Piece = equals | minus | at_sign | apostrophe | quote | comma | space | digits | letter

const pieces: List<Text> = ["=", "-", "@", "'", "\"", ",", " ", "07", "x"]

test "whatever was read, its settled record reads back the same" (drawn: List<Piece>, rest: Text) {
  sources = survey_of("{drawn.map(piece => copy pieces[Int(piece)]).join("")}{rest}.")
  expect read_survey(read_back(sources)).interviews == as_read_back(read_survey(sources).interviews)
}

const ages = "[Each person]\nage: Age?\nnumber"

// The names in the person column of the settled records.
fn names_in(survey: Survey, decisions: Decisions) -> List<Text> {
  reviews = survey.reviews(saved_under("h", decisions))
  csv.rows(records_csv(survey.questionnaire, reviews), ',')[1..].map(row => copy row[2])
}

test "a namesake whom only the callback lists can be told from the other" {
  survey = read_survey(one_household(ages, ["Ana,60"], ["Ana,6", "Ana,60"]))
  expect names_in(survey, Decisions {}) == ["Ana", "Ana (callback)"]
}

type Name = ana | capitals | numbered | marked
type Roster = List<(Name, u8, Bool)> where 1 <= it.size <= 4

test "each member has a name of their own, however they're paired" (first: Roster, second: Roster) {
  names: List<Text> = ["Ana", "ANA", "Ana (2)", "Ana (callback)"]
  rows = [first, second].map(roster => roster.map(((name, age, _)) => "{names[Int(name)]},{age}"))
  survey = read_survey(one_household(ages, rows[0], rows[1]))
  var decisions = Decisions {}
  for at, (_, _, is_split) in first {
    if is_split {
      decisions.pairs.push(HandPair {
        person: survey.interviews.visits[0].people[at].row,
        partner: none,
      })
    }
  }

  listed_names = names_in(survey, decisions)
  expect listed_names.size >= max(first.size, second.size)
  expect Set.of(listed_names.map(name => name.lower_ascii())).size == listed_names.size
}

fn download_of(sources: Sources, decisions: Saved) -> List<Text> {
  survey = read_survey(sources)
  csv.rows(records_csv(survey.questionnaire, survey.reviews(decisions)), ',')
    .map(row => row.join(","))
}

test "with no questions for each person, a member whom one call lists is unsettled until ruled on" {
  sources = Sources {
    questionnaire: "tenure: Tenure?\nchoose Owned, Rented\n[Callbacks]\nroster: person",
    interviews: "household,interviewer,person,tenure\nH,Kim,Ana,Owned\nH,Kim,Ghost,",
    callbacks: "household,person\nH,Ana\nH,Chidi",
  }

  var decisions: Saved = Map()
  expect download_of(sources, decisions) == [
    "household,interviewer,person,tenure,in household",
    "H,Kim,Ana,Owned,yes",
    "H,Kim,Ghost,Owned,unsettled",
    "H,Kim,Chidi,Owned,unsettled",
  ]

  _ = rule_on(sources, edit decisions, "H", "Ghost person", "Not listed")
  _ = rule_on(sources, edit decisions, "H", "Chidi person", "Listed")
  expect download_of(sources, decisions)[1..] == ["H,Kim,Ana,Owned,yes", "H,Kim,Chidi,Owned,yes"]
}

test "a disputed member is unsettled though the household's answer skips all their questions" {
  sources = Sources {
    questionnaire: "farms: Farms?\nchoose Yes, No\n[Each person]\nhours: Hours?\nnumber\nif farms = Yes",
    interviews: "household,interviewer,person,farms,hours\nH,Kim,Ana,No,\nH,Kim,Ghost,,",
    callbacks: "household,person,farms,hours\nH,Ana,No,",
  }

  expect download_of(sources, Map())[1..]
    == ["H,Kim,Ana,No,skipped,yes", "H,Kim,Ghost,No,skipped,unsettled"]
}

// The names in the sample's download whose last cell is this word.
fn sample_members(word: Str, decisions: Saved) -> List<Text> {
  rows = download_of(sample.sources, decisions).filter(row => row.ends_with(",{word}"))
  rows.map(row => Text(row.split(',').list()[2]))
}

test "in the sample, only Chidi and Abuela are unsettled, and she only until she's confirmed" {
  var decisions: Saved = Map()
  expect sample_members("unsettled", decisions) == ["Chidi", "Abuela"]
  expect sample_members("yes", decisions).size == 16

  navarro = review_in(sample.sources, decisions, "Navarro")
  decide(sample.sources, edit decisions, navarro, navarro.pair_by_hand(2, 1))
  expect sample_members("unsettled", decisions) == ["Chidi"]
  expect sample_members("yes", decisions).has("Abuela")
}

// How the two calls have someone. With other answers, or under another name, they're in doubt.
type Listing = in_both | interview_only | callback_only | other_answers | other_name
type Listings = List<(Listing, Bool?)> where it.size <= 4

const given_names: List<Text> = ["Ana", "Bo", "Cy", "Di"]
const other_names: List<Text> = ["Eve", "Flo", "Gus", "Hal"]

// Each person's Bool is the decision about them, which is that they belong or are one person.
test "a member says yes just when nothing is open about who they are" (listings: Listings) {
  sheet = "household,interviewer,person,a,b\nH,Kim"
  var sources = Sources {
    questionnaire: "[Each person]\na: A?\nnumber\nb: B?\nnumber",
    interviews: sheet,
    callbacks: sheet,
  }

  for at, (listing, _) in listings {
    name = if listing is :other_name { other_names[at] } else { given_names[at] }
    answer = at * 10 + if listing is :other_answers { 5 } else { 0 }
    if listing is not :callback_only {
      sources.interviews.add("\nH,Kim,{given_names[at]},{at * 10},{at * 10}")
    }

    if listing is not :interview_only { sources.callbacks.add("\nH,Kim,{name},{answer},{answer}") }
  }

  var decisions: Saved = Map(), expected = List<(Text, Text)>()
  for at, (listing, decision) in listings {
    name = given_names[at]
    is_disputed = listing is :interview_only | :callback_only
    is_decided = if is_disputed { decision is not none } else { decision == true }
    if is_decided and is_disputed {
      ruling = if decision == true { "Listed" } else { "Not listed" }
      _ = rule_on(sources, edit decisions, "H", "{name} person", ruling)
      if decision == false { continue }
    } else if is_decided {
      review = review_in(sources, decisions, "H")
      person = review.interview.people.find_where(it => it.name == name) else panic("it's listed")
      confirmation = review.pair_by_hand(person, review.pairing.partners[person])
      decide(sources, edit decisions, review, confirmation)
    }

    expected.push((name, if is_decided or listing is :in_both { "yes" } else { "unsettled" }))
  }

  if expected.is_empty() { expected.push(("", "")) }
  rows = download_of(sources, decisions)[1..].map(row => row.split(',').list().map(it => Text(it)))
  expect rows.map(row => (copy row[2], copy row[row.size - 1])).sorted() == expected
}
