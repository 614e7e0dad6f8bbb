// Saves each household's decisions, and finds them again. Other files only see today's Decisions,
// whichever version of the page saved them.
import json { Json }
import ./decisions { Change, Decisions, HandPair, Ruling, Spot }
import ./older_decisions { forget_names, pairs_by_name, with_one_letter_i }
import ./questions { Question }
import ./reviews { Review }
import ./spelling { plain }
import ./visits { Person, Row, Visit }

// All that's saved, by the id that each household had at the time.
pub type Saved = Map<Text, SavedHousehold>

// The defaults are for reading what earlier versions saved. To make one, call `new`.
pub data SavedHousehold {
  rulings: Map<Spot, Ruling> = Map(),
  partner_rows: Map<Row, Row?> = Map(),
  // older_decisions.stet explains these two.
  partners: Map<Text, Text?> = Map(),
  has_one_i: Bool = false,
}

pub SavedHousehold is Json

pub fn SavedHousehold.new(take decisions: Decisions) -> SavedHousehold {
  SavedHousehold {
    partner_rows: Map.of(decisions.pairs, pair => (copy pair.person, copy pair.partner)),
    rulings: decisions.rulings,
    has_one_i: true,
  }
}

fn SavedHousehold.pairs_by_row(self) -> List<HandPair> {
  @partner_rows.map((person, partner) => HandPair { person, partner })
}

// Finds a household's decisions under any of its ids.
pub type Index { saved: read Saved, ids_by_name: Map<Text, List<Text>> }

pub fn Index.new(saved: Saved) -> Index {
  var ids_by_name = Map<Text, List<Text>>()
  for id, _ in saved { ids_by_name.get_or_insert(plain(id), []).push(id) }

  Index { saved, ids_by_name }
}

// `questions` are each person's.
pub fn Index.decisions_for(
  self,
  interview: Visit,
  callback: Visit,
  questions: [Question],
) -> Decisions {
  found = @gather(interview, callback, questions)
  pairs = pairs_by_name(found.partners, interview.people, callback.people) + found.pairs_by_row()
  Decisions { rulings: found.rulings, pairs }
}

// Merges what's under each of the household's ids. Where they clash, today's id wins.
fn Index.gather(self, interview: Visit, callback: Visit, questions: [Question]) -> SavedHousehold {
  var found = SavedHousehold(Decisions {})
  ids = @ids_by_name.get(plain(interview.household)) else return found
  for id in ids.sorted_by(it => it == interview.id()) {
    saved = @saved[id]
    later = if saved.has_one_i {
      saved
    } else {
      with_one_letter_i(saved, interview.people, callback.people, questions)
    }

    for spot, _ in later.rulings {
      found.rulings.retain((earlier, _) => not earlier.is_same_as(spot))
    }

    for spot, ruling in later.rulings { found.rulings[spot] = ruling }

    for row, partner in later.partner_rows { found.partner_rows[row] = partner }

    for name, partner in later.partners { found.partners[name] = partner }
  }

  found
}

// Makes a change to the decisions about the review's household. `questions` are each person's.
pub fn save_change(edit saved: Saved, change: Change, review: Review, questions: [Question]) {
  var household = Index(saved).gather(review.interview, review.callback, questions)
  household.apply(change, review.interview.people)

  // They're kept under one id, or a ruling that's been reopened would come back from another.
  name = plain(review.household())
  saved.retain((id, _) => plain(id) != name)
  saved[review.id()] = household
}

// `people` are the interview's.
fn SavedHousehold.apply(edit self, change: Change, people: [Person]) {
  claim if change is not :set_pairs(_) {
    @partners == old @partners and @partner_rows == old @partner_rows
  }

  var decisions = Decisions { rulings: @rulings, pairs: @pairs_by_row() }
  decisions.apply(change)
  if change is :set_pairs(pairs) { forget_names(edit @partners, pairs, people) }
  self = SavedHousehold { ..SavedHousehold(decisions), partners: @partners }
}
