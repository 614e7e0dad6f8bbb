// Guesses who is who, from people's names and from the answers that everyone is asked for.
import text_search
import ./answers { Answer }
import ./forms { Form, repeats }
import ./pairing { Member, Pairing }
import ./questions { Question }
import ./spelling { is_same_answer, plain }
import ./visits { Person }

// Names and answers each score up to this. A pair needs as much from the two together.
const full_marks = 100

// Names that have less than this in common are simply different names.
const least_name_score = 60

data Candidate { person: Size, partner: Size, score: Int, differences: Int }

// Whether each name that both calls list exactly once is paired with itself, unless a pairing by
// hand is about either of the two.
pub spec fn keeps_names_together(
  partners: [Size?],
  interview: [Person],
  callback: [Person],
  by_hand: [Member],
) -> Bool {
  partners.size == interview.size and every person, first in interview {
    every partner, _ in callback {
      name = plain(first.written_name)
      if is_only_one_called(name, interview, person)
          and is_only_one_called(name, callback, partner)
          and not any pair in by_hand {
            pair.in_interview == person or pair.in_callback == partner
          } {
        partners[person] == partner
      }
    }
  }
}

spec fn is_only_one_called(name: Str, people: [Person], position: Int) -> Bool {
  every at, person in people { (plain(person.written_name) == name) == (at == position) }
}

// Pairs each name that both calls list once, and then the most alike of those who are left. A tie
// goes to those with the fewest differences, and then to those who were listed first. `form` is the
// callback's.
pub fn guess_pairing(
  interview: [Person],
  callback: [Person],
  questions: [Question],
  form: read Form? = none,
) -> Pairing {
  claim keeps_names_together(result.partners, interview, callback, [])

  repeated = questions.map(question => repeats(form, question.name))
  var candidates = List<Candidate>()
  for person, first in interview {
    for partner, second in callback {
      score =
        name_score(first.written_name, second.written_name) + answer_score(first, second, questions)
      if score < full_marks { continue }
      differences = count_differences(first, second, repeated)
      candidates.push(Candidate { person, partner, score, differences })
    }
  }

  var pairing = pair_by_name(interview, callback)
  for Candidate { person, partner, .. } in candidates.sorted_by(it => (-it.score, it.differences)) {
    invariant keeps_names_together(pairing.partners, interview, callback, [])

    if pairing.partners[person] is none and not pairing.partners.has(partner) {
      pairing.set(person, partner)
    }
  }

  pairing
}

// Answers have no say here, or two people whose answers were exchanged would seem to agree.
fn pair_by_name(interview: [Person], callback: [Person]) -> Pairing {
  claim keeps_names_together(result.partners, interview, callback, [])

  (names, others) = (plain_names(interview), plain_names(callback))
  var pairing = Pairing(interview.size, callback.size)
  for person, name in names {
    invariant every done in 0..person {
      if only_position(names, names[done]) == done {
        pairing.partners[done] == only_position(others, names[done])
      }
    }

    if only_position(names, name) == person { pairing.set(person, only_position(others, name)) }
  }

  pairing
}

fn plain_names(people: [Person]) -> List<Text> { people.map(it => plain(it.written_name)) }

// Is none unless the name is there exactly once.
fn only_position(names: [Text], name: Str) -> Size? {
  first = try names.find(name)
  if names[first + 1..].has(name) { none } else { first }
}

// Whether a pair needs confirming. One answer that disagrees may be just a slip.
pub fn may_be_two_people(first: Person, second: Person, questions: [Question]) -> Bool {
  name_score(first.written_name, second.written_name) == 0
    or disagreements(first, second, questions).size >= 2
}

pub data Disagreement { question: Text, first: Answer, second: Answer }

// Goes by the questions that every person is asked.
pub fn disagreements(first: Person, second: Person, questions: [Question]) -> List<Disagreement> {
  var found = List<Disagreement>()
  for at, question in questions {
    if not question.is_always_asked() { continue }
    (some(left), some(right)) = (first.answers[at], second.answers[at]) else continue
    if are_alike(left, right) == false {
      found.push(Disagreement { question: question.name, first: left, second: right })
    }
  }

  found
}

fn count_differences(first: Person, second: Person, repeated: [Bool]) -> Int {
  var count = if plain(first.written_name) == plain(second.written_name) { 0 } else { 1 }
  for at, answer in first.answers {
    if repeated[at] and not is_same_answer(answer, second.answers[at]) { count += 1 }
  }

  count
}

// Relatives share a family name, so only the words that aren't in both names are compared.
fn name_score(first: Str, second: Str) -> Int {
  (left, right) = (words_not_in(first, second), words_not_in(second, first))
  if left.is_empty() and right.is_empty() { return full_marks }
  if left.is_empty() or right.is_empty() { return 90 }
  if is_short_for(left, right) or is_short_for(right, left) { return 75 }

  longest = max(left.char_count(), right.char_count())
  score = full_marks * (longest - edit_distance(left, right)) / longest
  if score >= least_name_score { score } else { 0 }
}

fn words_not_in(name: Str, other: Str) -> Text {
  others = words_of(other)
  words_of(name).filter(word => not others.has(word)).join(" ")
}

fn words_of(name: Str) -> List<Text> {
  text_search.fold(name).replace(",", " ").words().list().map(word => Text(word))
}

fn is_short_for(short: Str, long: Str) -> Bool {
  short.char_count() >= 3 and long.starts_with(short)
}

// The fewest letters to add, drop or change, to turn one text into the other.
fn edit_distance(from: Str, to: Str) -> Int {
  letters = to.chars.list()
  var row = List.filled_by(letters.size + 1, at => Int(at))
  for letter in from.chars {
    var diagonal = row[0]
    row[0] += 1
    for at, other in letters {
      changed = if letter == other { diagonal } else { diagonal + 1 }
      diagonal = row[at + 1]
      row[at + 1] = min(changed, min(row[at], row[at + 1]) + 1)
    }
  }

  row[letters.size]
}

// Only questions with no rule count, since one slip can change all the rest.
fn answer_score(first: Person, second: Person, questions: [Question]) -> Int {
  var compared = 0, alike = 0
  for at, question in questions {
    if not question.is_always_asked() { continue }
    is_alike = are_alike(first.answers[at], second.answers[at]) else continue
    compared += 1
    if is_alike { alike += 1 }
  }

  // One shared answer, such as a sex, is too little to pair two people by.
  if compared == 0 { full_marks / 2 } else { full_marks * alike / max(compared, 2) }
}

// Is none unless both people gave an answer that says something about them.
fn are_alike(first: Answer?, second: Answer?) -> Bool? {
  match (try first, try second) {
    (:words(left), :words(right)) => plain(left) == plain(right)
    // Someone may have had a birthday between the calls.
    (:number(left), :number(right)) => left.checked_sub(right) is some(gap) and -1 <= gap <= 1
    else => none
  }
}
