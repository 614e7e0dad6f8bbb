// Earlier versions of the page saved decisions in two other forms, which saved.stet reads by this.
//
// At first they had no rows, and knew people by their numbered names, such as "Ana (2)". Those stay
// as they are until they're replaced, since today's rows may not be the ones that were meant. A
// ruling needs no help, as a Spot with no rows goes by its names. The pairings are in `partners`.
//
// Until `has_one_i` was saved, ı and İ were letters of their own. Those decisions are rewritten
// whenever they're read.
import unicode
import ./decisions { Decisions, HandPair, Spot }
import ./questions { Question }
import ./saved { SavedHousehold }
import ./spelling { in_lower_case, plain, with_one_i }
import ./visits { Person, Row }
import ./wording { show_answer }

// The pairings by name whose people are in the sheets now, in the interview's order.
pub fn pairs_by_name(
  partners: Map<Text, Text?>,
  interview: [Person],
  callback: [Person],
) -> List<HandPair> {
  interview.filter_map(person => {
    chosen = try partner_named(partners, person.name)
    name = chosen else return HandPair { person: person.row, partner: none }
    partner = try callback.first_where(it => plain(it.name) == plain(name))
    HandPair { person: person.row, partner: partner.row }
  })
}

// The outer none says that nothing is saved for this name, and the inner that it has no partner.
fn partner_named(partners: Map<Text, Text?>, name: Str) -> Text?? {
  if partners.has(name) { return partners.get(name) }
  partners.get(try partners.keys().first_where(saved => plain(saved) == plain(name)))
}

// Drops the pairings by name of those in the interview who have just been paired again.
pub fn forget_names(edit partners: Map<Text, Text?>, pairs: [HandPair], interview: [Person]) {
  for person in interview {
    if pairs.any(pair => pair.person == person.row) {
      partners.retain((saved, _) => plain(saved) != plain(person.name))
    }
  }
}

// Rewrites decisions that were saved while ı and İ were letters of their own.
pub fn with_one_letter_i(
  saved: SavedHousehold,
  in_interview: [Person],
  in_callback: [Person],
  questions: [Question],
) -> SavedHousehold {
  (interview, callback) = (Renaming(in_interview, questions), Renaming(in_callback, questions))
  var updated = SavedHousehold(Decisions {})
  for spot, ruling in saved.rulings {
    updated.rulings[
      Spot {
        question: spot.question,
        interview_name: interview.name(spot.interview_name),
        callback_name: callback.name(spot.callback_name),
        interview_row: spot.interview_row.map(it => interview.row(it)),
        callback_row: spot.callback_row.map(it => callback.row(it)),
      }
    ] = ruling
  }

  for row, partner in saved.partner_rows {
    updated.partner_rows[interview.row(row)] = partner.map(it => callback.row(it))
  }

  for name, partner in saved.partners {
    updated.partners[interview.name(name)] = partner.map(it => callback.name(it))
  }

  updated
}

// One call's people, as they were known then and as they are now. Kır and Kir have since become
// namesakes, which changes their numbered names and their rows. With no namesakes, all are empty.
type Renaming { names_then: List<Text> = [], rows_then: List<Row> = [], now: List<Person> = [] }

fn Renaming.new(people: [Person], questions: [Question]) -> Renaming {
  if not people.any(it => it.row.has_namesake) { return Renaming {} }

  Renaming {
    names_then: names_with_dots(people),
    rows_then: rows_with_dots(people, questions),
    now: people,
  }
}

fn Renaming.name(self, saved: Str) -> Text {
  at = @names_then.find_where(it => plain_with_dots(it) == plain_with_dots(saved)) else return saved
  if @now[at].name == @names_then[at] { saved } else { @now[at].name }
}

fn Renaming.row(self, saved: Row) -> Row {
  if @rows_then.find_where(it => it.is_same_as(saved)) is some(at) and @now[at].row.has_namesake {
    return Row { ..@now[at].row, has_namesake: saved.has_namesake }
  }

  Row { ..saved, name: with_one_i(saved.name), answers: with_one_i(saved.answers) }
}

// This and the next two repeat what `plain`, `list_person` and `Row.new` did then. They describe
// what's in people's browsers, so they have to stay as they are when those change.
fn plain_with_dots(typed: Str) -> Text { unicode.nfc(in_lower_case(typed)) }

fn names_with_dots(people: [Person]) -> List<Text> {
  var names = List<Text>(), taken = Set<Text>()
  for person in people {
    var name = copy person.written_name, number = 1
    while taken.has(plain_with_dots(name)) {
      number += 1
      name = "{person.written_name} ({number})"
    }

    taken.add(plain_with_dots(name))
    names.push(name)
  }

  names
}

fn rows_with_dots(people: [Person], questions: [Question]) -> List<Row> {
  rows = people.map(person => {
    var lines = List<Text>()
    for at, question in questions {
      answer = person.answers[at] else continue
      lines.push("{plain_with_dots(question.name)}={plain_with_dots(show_answer(answer))}")
    }

    Row { name: plain_with_dots(person.written_name), answers: lines.sorted().join("\n") }
  })

  List.filled_by(rows.size, at => Row {
    ..rows[at],
    has_namesake: rows.count(it => it.name == rows[at].name) > 1,
    identical_above: rows[..at].count(it => it == rows[at]),
  })
}
