import ../reading/survey { Sources, read_survey }
import ../testing/surveys { decide, one_household, review_in, rule_on }
import ./answers { Answer }
import ./decisions { Ruling }
import ./saved { Saved }

const two_numbers = "[Each person]\nage: Age?\nnumber\nyear: Year?\nnumber"

fn saved_by_name(pairs: [(Str, Str?)]) -> Saved {
  partners = Map.of(pairs, ((name, partner)) => (Text(name), partner.map(it => Text(it))))
  Map.of([partners], it => (Text("h"), SavedHousehold { partners: it }))
}

fn nana_and(callback: Text) -> Sources { one_household(two_numbers, ["Nana,9,4"], [callback]) }

test "a pairing by name replaces the guess until its partner leaves, and confirms no other" {
  saved = saved_by_name([each(("Nana", some("Rosa")), ("NANA", some("rosa")))])
  rows: List<Text> = ["Rosa,9,4", "Rosa,30,7", "Nana,9,4", "Ines,9,4"]
  expect rows.map(row => review_in(nana_and(row), saved, "H").progress())
    == [:agreed, :to_settle(2), :agreed, :to_pair]
  expect review_in(nana_and("Rosa,30,7"), saved, "H").pairing.partners == [0]
  expect review_in(nana_and("Nana,9,4"), saved_by_name([("Nana", none)]), "H").pairing.partners
    == [none]
}

test "a pairing by name outlasts a ruling, and goes when its person is paired again" {
  var saved = saved_by_name([("nana", some("Rosa")), ("Bo", none)])
  sources = nana_and("Ines,10,4")
  review = rule_on(sources, edit saved, "H", "Nana age", "10")
  expect saved["h"].partners.keys() == ["nana", "Bo"]

  decide(sources, edit saved, review, review.pair_by_hand(0, 0))
  expect saved["h"].partners.keys() == ["Bo"]
}

// These were three names and two jobs while ı and İ were letters of their own.
const dotted_names: List<Text> = ["Kır", "Kir", "KİR", "Işık"]
const dotted_jobs: List<Text> = ["Aşçı", "Aşçi", "Terzi"]

type DottedName = Size where it < 4
type DottedJob = Size where it < 3
type DottedFamily = List<(DottedName, DottedJob)> where 1 <= it.size <= 4

// Someone's numbered name and their row, as the page saved them then.
fn as_saved_with_dots(family: DottedFamily, at: Size) -> (Text, Row) {
  (name, job) = (dotted_names[family[at].0], dotted_jobs[family[at].1])
  above = family[..at].count(it => it.0 == family[at].0)
  row = Row {
    name: unicode.lower(name),
    answers: "job={unicode.lower(job)}",
    has_namesake: family.count(it => it.0 == family[at].0) > 1,
    identical_above: family[..at].count(it => it == family[at]),
  }

  (if above == 0 { name } else { "{name} ({above + 1})" }, row)
}

// Each person is paired by hand with the callback's next, and has a note.
test "decisions that were saved while ı and İ were letters of their own keep their people" (
  family: DottedFamily,
  has_rows: Bool,
) {
  var saved = SavedHousehold {}
  for at, _ in family {
    (name, row) = as_saved_with_dots(family, at)
    (other_name, other_row) = as_saved_with_dots(family, (at + 1) % family.size)
    var spot = Spot { question: "note", interview_name: name, callback_name: other_name }
    if has_rows {
      (spot.interview_row, spot.callback_row) = (row, other_row)
      saved.partner_rows[row] = other_row
    } else {
      saved.partners[name] = other_name
    }

    saved.rulings[spot] = Ruling {
      answer: :words("note {at}"),
      in_interview: none,
      in_callback: none,
    }
  }

  rows = family.map(((name, job)) => "\nİnce,Kim,{dotted_names[name]},{dotted_jobs[job]}")
  sheet = "household,interviewer,person,job,note{rows.join("")}"
  questionnaire = "[Each person]\njob: Job?\ntext\nnote: Note?\ntext"
  survey = read_survey(Sources { questionnaire, interviews: sheet, callbacks: sheet })
  review = copy survey.reviews(Map.of([saved], it => (Text("i\u{307}nce"), it)))[0]
  expect review.pairing.partners
    == List.filled_by(family.size, at => Size.of((at + 1) % family.size))
  expect List.filled_by(review.members.size, member => copy review.rulings[member * 3 + 2]?.answer)
    == List.filled_by(family.size, at => some(Answer.words("note {at}")))
  expect review.lapsed_count == 0
}
