// Finds a household's decisions among all that are saved, however it was spelled when they were.
import ./decisions { Decisions }
import ./older_decisions { with_one_letter_i }
import ./questions { Question }
import ./spelling { plain }
import ./visits { Visit }

// The ids that decisions are saved under, by their households' plain names.
pub fn saved_ids(all: Map<Text, Decisions>) -> Map<Text, List<Text>> {
  var ids = Map<Text, List<Text>>()
  for id, _ in all { ids.get_or_insert(plain(id), []).push(id) }

  ids
}

// Gathers the decisions under the household's `ids`. Where they clash, those under today's stand.
// `questions` are each person's.
pub fn gather(
  all: Map<Text, Decisions>,
  ids: [Text],
  interview: Visit,
  callback: Visit,
  questions: [Question],
) -> Decisions {
  var found = Decisions { has_one_i: true }
  for id in ids.sorted_by(it => it == interview.id()) {
    saved = all[id]
    later = if saved.has_one_i {
      saved
    } else {
      with_one_letter_i(saved, interview.people, callback.people, questions)
    }

    for spot, _ in later.rulings { found.remove_ruling(spot) }

    for spot, ruling in later.rulings { found.rulings[spot] = ruling }

    for row, partner in later.partner_rows { found.partner_rows[row] = partner }

    for name, partner in later.partners { found.partners[name] = partner }
  }

  found
}
