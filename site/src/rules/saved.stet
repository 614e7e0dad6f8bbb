// Finds a household's decisions among all that are saved, however it was spelled when they were.
import unicode
import ./decisions { Decisions, Spot }
import ./questions { Question }
import ./spelling { in_lower_case, plain, with_one_i }
import ./visits { Person, Row, Visit, list_person }

// The ids that decisions are saved under, by their households' plain names.
pub fn saved_ids(all: Map<Text, Decisions>) -> Map<Text, List<Text>> {
  var ids = Map<Text, List<Text>>()
  for id, _ in all { ids.get_or_insert(plain(id), []).push(id) }

  ids
}

// Gathers the decisions under the household's `ids`. Where they clash, those under today's stand.
// `questions` are each person's.
pub fn gather(
  all: Map<Text, Decisions>,
  ids: [Text],
  interview: Visit,
  callback: Visit,
  questions: [Question],
) -> Decisions {
  var found = Decisions { has_one_i: true }
  for id in ids.sorted_by(it => it == interview.id()) {
    saved = all[id]
    later = if saved.has_one_i {
      saved
    } else {
      update(saved, Renaming(interview.people, questions), Renaming(callback.people, questions))
    }

    for spot, _ in later.rulings { found.remove_ruling(spot) }

    for spot, ruling in later.rulings { found.rulings[spot] = ruling }

    for row, partner in later.partner_rows { found.partner_rows[row] = partner }

    for name, partner in later.partners { found.partners[name] = partner }
  }

  found
}

// Rewrites decisions that were saved while ı and İ were letters of their own.
fn update(saved: Decisions, interview: Renaming, callback: Renaming) -> Decisions {
  var updated = Decisions { has_one_i: true }
  for spot, ruling in saved.rulings {
    updated.rulings[
      Spot {
        question: spot.question,
        interview_name: interview.name(spot.interview_name),
        callback_name: callback.name(spot.callback_name),
        interview_row: spot.interview_row.map(it => interview.row(it)),
        callback_row: spot.callback_row.map(it => callback.row(it)),
      }
    ] = ruling
  }

  for row, partner in saved.partner_rows {
    updated.partner_rows[interview.row(row)] = partner.map(it => callback.row(it))
  }

  for name, partner in saved.partners {
    updated.partners[interview.name(name)] = partner.map(it => callback.name(it))
  }

  updated
}

// What `plain` gave while ı and İ were letters of their own.
fn plain_with_dots(typed: Str) -> Text { unicode.nfc(in_lower_case(typed)) }

// One call's people, as they were known then and as they are now. Kır and Kir have since become
// namesakes, which changes their numbered names and their rows. With no namesakes, both are empty.
type Renaming { then: List<Person> = [], now: List<Person> = [] }

fn Renaming.new(people: [Person], questions: [Question]) -> Renaming {
  if not people.any(it => it.row.has_namesake) { return Renaming {} }

  var then = List<Person>()
  for person in people {
    list_person(edit then, person.written_name, person.answers, questions, spell: plain_with_dots)
  }

  Renaming { then, now: people }
}

fn Renaming.name(self, saved: Str) -> Text {
  at = @then.find_where(it => plain_with_dots(it.name) == plain_with_dots(saved)) else return saved
  if @now[at].name == @then[at].name { saved } else { @now[at].name }
}

fn Renaming.row(self, saved: Row) -> Row {
  if @then.find_where(it => it.row.is_same_as(saved)) is some(at) and @now[at].row.has_namesake {
    return Row { ..@now[at].row, has_namesake: saved.has_namesake }
  }

  Row { ..saved, name: with_one_i(saved.name), answers: with_one_i(saved.answers) }
}
