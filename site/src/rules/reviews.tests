import ../reading/survey { Sources }
import ../testing/surveys { label, labels, one_household, review_of }
import ./answers { Answer }
import ./steps { listed, not_listed }

const questions_text = """
  farm: Do you farm?
    choose yes, no
  [Each person]
  age: Age?
    number
  job: Job?
    text
    if age >= 15
  helps: Do you help on the farm?
    choose yes, no
    if farm = yes and age >= 15
  """

// Each row has a person, farm, age, job and helps.
fn farm(interview: [Text], callback: [Text], decisions: Decisions = Decisions {}) -> Review {
  review_of(one_household(questions_text, interview, callback), decisions)
}

fn groups(review: Review) -> List<Text> {
  review.audit.causes().map(
    cause => "{label(review, cause)}: {labels(review, review.audit.effects_of(cause)).join(", ")}"
  )
}

fn ruling(review: Review, at: Size, answer: Answer) -> Decisions {
  var decisions = Decisions {}
  decisions.rulings[review.steps[at].spot] = review.steps[at].ruling_for(answer)
  decisions
}

test "each member's rules read their own answers, in whatever order the calls list them" {
  review = farm(["Ana,no,40,Cook", "Bo,,14"], ["Bo,no,15,Porter", "Ana,,40, cook"])
  expect groups(review) == ["Bo age: Bo job"]
}

test "a household's answer can cause differences for every member" {
  review = farm(["Ana,no,40,Cook", "Bo,,20,Cook"], ["Ana,yes,40,Cook,no", "Bo,,20,Cook,yes"])
  expect groups(review) == ["Household farm: Ana helps, Bo helps"]
}

test "a member who was left out is one cause and one slip" {
  interview: List<Text> = ["Ana,no,40,Cook"]
  callback: List<Text> = ["Ana,no,40,Cook", "Bo,,20,Porter"]
  open = farm(interview, callback)
  expect groups(open) == ["Bo person: Bo age, Bo job"] and open.progress() == :to_settle(1)

  added = farm(interview, callback, ruling(open, 5, listed))
  expect added.slips() == [Slip { at: 5, missed: 2, needless: 0 }] and added.progress() == :settled

  dropped = farm(interview, callback, ruling(open, 5, not_listed))
  expect dropped.slips() == [] and dropped.audit.settled[6..] == [:skipped, :skipped, :skipped]
}

test "a third answer can reach questions that neither call asked" {
  decisions = ruling(farm(["Bo,no,13"], ["Bo,no,14"]), 2, :number(15))
  expect farm(["Bo,no,13"], ["Bo,no,14"], decisions).progress() == :to_ask(1)
}

test "a cause that's waiting is still to settle, until it's ruled on or left behind" {
  (interview, callback) = ([Text("Bo,no,20,Cook,no")], [Text("Bo,no,21,Chef,no")])
  open = farm(interview, callback)
  expect open.audit.settled[2..4] == [:disputed, :waiting]
  expect open.open_causes() == [2, 3] and open.progress() == :to_settle(2)

  expect farm(interview, callback, ruling(open, 3, :words("Chef"))).open_causes() == [2]
  expect farm(interview, callback, ruling(open, 2, :number(21))).open_causes() == [3]
  expect farm(interview, callback, ruling(open, 2, :number(12))).progress() == :settled
}

test "calls that agree in leaving a question blank aren't complete" {
  review = farm(["Bo,no,"], ["Bo,no,"])
  expect review.audit.settled[2..4] == [:unasked, :waiting] and review.progress() == :to_ask(1)
}

test "a ruling lapses when an answer that it was about is changed" {
  decisions = ruling(farm(["Bo,no,13"], ["Bo,no,14"]), 2, :number(14))
  expect farm(["Bo,no,13"], ["Bo,no,14"], decisions).progress() == :settled
  expect farm(["Bo,no,13"], ["Bo,no,12"], decisions).progress() == :to_settle(1)
  expect farm(["Bo,no,12"], ["Bo,no,14"], decisions).progress() == :to_settle(1)
}

test "a ruling lapses when the question no longer takes its answer" {
  decisions = ruling(farm(["Bo,no,13"], ["Bo,yes,13"]), 0, :words("sometimes"))
  expect farm(["Bo,no,13"], ["Bo,yes,13"], decisions).progress() == :to_settle(1)
}

test "typing the interview's answer in another case upholds it" {
  decisions = ruling(farm(["Bo,no,20,Cook"], ["Bo,no,20,Chef"]), 3, :words("COOK"))
  expect farm(["Bo,no,20,Cook"], ["Bo,no,20,Chef"], decisions).slips() == []
}

test "typing the callback's answer in another case takes its spelling" {
  decisions = ruling(farm(["Bo,no,20,Cook"], ["Bo,no,20,Chef"]), 3, :words("CHEF"))
  expect farm(["Bo,no,20,Cook"], ["Bo,no,20,Chef"], decisions).audit.settled[3]
    == :answered(:words("Chef"))
}

test "a ruling about one member isn't used for another who said the same" {
  (interview, callback) = ([Text("Al,no,9"), "Bo,,9"], [Text("Al,no,10"), "Bo,,10"])
  decisions = ruling(farm(interview, callback), 6, :number(10))
  expect farm(interview, callback, decisions).open_causes() == [2]
}

test "words agree whether an accent is typed as one character or two" {
  expect farm(["Bo,no,20,Caf\u{e9} cook"], ["Bo,no,20,cafe\u{301} cook"]).progress() == :agreed
  expect farm(["Bo,no,20,Caf\u{e9} cook"], ["Bo,no,20,cafe cook"]).progress() == :to_settle(1)
}

test "of rulings that were saved under two spellings, the one for today's is used" {
  (lower, upper) = ([Text("bo,no,13")], [Text("Bo,no,13")])
  var decisions = ruling(farm(lower, ["Bo,no,14"]), 2, :number(13))
  step = copy farm(upper, ["Bo,no,14"]).steps[2]
  decisions.rulings[step.spot] = step.ruling_for(:number(14))
  expect farm(upper, ["Bo,no,14"], decisions).audit.settled[2] == :answered(:number(14))

  decisions.set_ruling(step.spot, step.ruling_for(:refused))
  expect farm(lower, ["Bo,no,14"], decisions).audit.settled[2] == :answered(:refused)
}

test "a pairing by hand replaces one that was saved under another spelling" {
  var decisions = Decisions {}
  decisions.apply(farm(["nana,no,9"], ["Rosa,no,9"]).pair_by_hand(0, 0))
  decisions.apply(farm(["Nana,no,9"], ["Rosa,no,9"], decisions).pair_by_hand(0, none))
  expect farm(["nana,no,9"], ["Rosa,no,9"], decisions).pairing.partners == [none]
}

fn nana_is_rosa() -> Decisions {
  var decisions = Decisions {}
  decisions.apply(farm(["Nana,no,9"], ["Rosa,no,9"]).pair_by_hand(0, 0))
  decisions
}

test "a chosen pairing replaces the guess, until its partner leaves the sheet" {
  decisions = nana_is_rosa()
  expect farm(["Nana,no,9"], ["Rosa,no,9"]).progress() == :to_settle(2)
  expect farm(["Nana,no,9"], ["Rosa,no,9"], decisions).progress() == :agreed
  expect farm(["Nana,no,9"], ["Nana,no,9"], decisions).progress() == :agreed
}

test "confirming one partner doesn't confirm the next guess, once that partner has left the sheet" {
  decisions = nana_is_rosa()
  questionnaire = "[Each person]\nage: Age?\nnumber\nyear: Year?\nnumber"
  progress = ["Rosa", "Ines"].map(name => {
    sources = one_household(questionnaire, ["Nana,9,4"], ["{name},9,4"])
    review_of(sources, decisions).progress()
  })

  expect progress == [:agreed, :to_pair]
}

type Position = Size where it < 3

test "each pairing by hand is read back from the decisions" (choices: List<(Position, Position?)>) {
  interview: List<Text> = ["Al,no,9", "Bo,,9", "Cy,,9"]
  callback: List<Text> = ["Cy,no,9", "Di,,9", "Al,,9"]
  var decisions = Decisions {}
  var expected: List<Size?> = [2, none, 0]
  for (person, choice) in choices {
    partner: Size? = choice.map(it => Size(it))
    decisions.apply(farm(interview, callback, decisions).pair_by_hand(person, partner))
    expected = expected.map(other => if other == partner { none } else { other })
    expected[person] = partner
    expect farm(interview, callback, decisions).pairing.partners == expected
  }
}

test "pairing by hand makes no ruling lapse, whichever pairings were ruled on" (
  choices: List<(Position, Position?)>,
) {
  interview: List<Text> = ["Al,no,9", "Bo,,9", "Al,,20"]
  callback: List<Text> = ["Al,yes,21", "Di,,9", "Al,,10"]
  var decisions = Decisions {}
  for (person, choice) in choices {
    review = farm(interview, callback, decisions)
    for cause in review.audit.causes() {
      decisions.set_ruling(review.steps[cause].spot, review.steps[cause].ruling_for(:refused))
    }

    decisions.apply(review.pair_by_hand(person, choice.map(it => Size(it))))
    expect farm(interview, callback, decisions).lapsed_count == 0
  }
}

test "a ruling that a pairing by hand set aside lapses when its answer or its person changes" {
  var decisions = ruling(farm(["Bo,no,13"], ["Bo,no,14"]), 2, :number(14))
  decisions.apply(farm(["Bo,no,13"], ["Bo,no,14"], decisions).pair_by_hand(0, none))
  callbacks: List<Text> = ["Bo,no,14", "Bo,no,12", "Cy,no,14"]
  expect callbacks.map(row => farm(["Bo,no,13"], [row], decisions).lapsed_count) == [0, 1, 1]
}

// Each row has a person, age and job. Everyone gives the same answer to ten more questions.
fn with_ten_more(interview: [Text], callback: [Text]) -> Sources {
  more = List.filled_by(10, at => "q{at}: More?\nnumber\n").join("")
  rows = [interview, callback].map(call => call.map(row => "{row}{",0".repeat(10)}"))
  questionnaire = "[Each person]\nage: Age?\nnumber\njob: Job?\ntext\nif age > 0\n{more}"
  one_household(questionnaire, rows[0], rows[1])
}

test "namesakes are paired by their answers, and not by which is listed first" {
  review = review_of(with_ten_more(["Ana,60,Cook", "Ana,16,Maid"], ["Ana,16,Maid", "Ana,60,Cook"]))
  expect review.pairing.partners == [1, 0] and review.progress() == :agreed
}

type Name = ana | ana_maria | maria_ana | anna
type Age = Int where 15 <= it <= 18
data Relative { name: Name, age: Age, is_cook: Bool, place_in_callback: u8 }
type Family = List<Relative> where 1 <= it.size <= 6

fn Relative.row(self) -> Text {
  "{@name.name.replace("_", " ")},{@age},{if @is_cook { "Cook" } else { "Maid" }}"
}

test "calls that have the same people agree, in whatever order they list them" (family: Family) {
  reordered = family.sorted_by(it => it.place_in_callback)
  review = review_of(with_ten_more(family.map(it => it.row()), reordered.map(it => it.row())))
  expect review.progress() == :agreed
}

type Figure = zero | one | two | blank | refused | unknown
type Word = cook | shouted | maid | blank | refused
data Details { a: Figure, b: Figure, c: Word, d: Word, follow_up: Figure }

fn Details.row(self) -> Text {
  figures: List<Text> = ["0", "1", "2", "", "refused", "unknown"]
  words: List<Text> = ["cook", "COOK", "maid", "", "refused"]
  "{figures[Int(@a)]},{figures[Int(@b)]},{words[Int(@c)]},{words[Int(@d)]},{figures[Int(@follow_up)]}"
}

test "a pair of like names is in doubt just when two of everyone's questions disagree" (
  first: Details,
  second: Details,
) {
  questionnaire = "[Each person]\na: A?\nnumber\nb: B?\nnumber\nc: C?\ntext\nd: D?\nchoose cook, maid\ne: E?\nnumber\nif a >= 0"
  sources = one_household(questionnaire, ["Ana,{first.row()}"], ["Ana,{second.row()}"])
  review = review_of(sources)

  figures =
    [(first.a, second.a), (first.b, second.b)].count(it => it is (:zero, :two) | (:two, :zero))
  words = [(first.c, second.c), (first.d, second.d)].count(
    it => it is (:cook | :shouted, :maid) | (:maid, :cook | :shouted)
  )
  expect review.pairing.partners == [0]
  expect review.doubtful_pairs == if figures + words >= 2 { review.members } else { [] }

  var confirmed = Decisions {}
  confirmed.apply(review.pair_by_hand(0, 0))
  expect review_of(sources, confirmed).doubtful_pairs == []
}

test "a ruling about two people who are no longer paired lapses, and goes to neither" {
  interview: List<Text> = ["Mariana,no,4", "Mariama,,9"]
  callback: List<Text> = ["Mariana,no,9", "Mariama,,5"]
  var crosswise = Decisions {}
  crosswise.apply(farm(interview, callback).pair_by_hand(0, 1))
  decisions = ruling(farm(interview, callback, crosswise), 2, :number(5))

  review = farm(interview, callback, decisions)
  expect review.pairing.partners == [0, 1]
  expect review.lapsed_count == 1 and review.progress() == :to_settle(2)
}
