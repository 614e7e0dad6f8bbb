// What the supervisor has decided about one household. It's saved apart from the answers, and goes
// by names, so that it outlasts a new export of the sheets or a new order of the questions.
// Names are saved as they were spelled then, so each is looked up however it's spelled now.
import json { Json }
import unicode
import ./answers { Answer }
import ./questions { plain }

// One question, as it's put to one member. A name is empty if that call doesn't list the member,
// and both are for the household's own questions.
pub data Spot { question: Text, interview_name: Text = "", callback_name: Text = "" }

pub fn Spot.is_same_as(self, other: Spot) -> Bool {
  @question.equals_no_case_ascii(other.question)
    and plain(@interview_name) == plain(other.interview_name)
    and plain(@callback_name) == plain(other.callback_name)
}

// A ruling records what the calls said, and lapses if either of those is changed.
pub data Ruling {
  answer: Answer,
  in_interview: Answer?,
  in_callback: Answer?,
  is_excused: Bool = false,  // The interview is wrong, but not through the interviewer's fault.
}

pub data Decisions {
  rulings: Map<Spot, Ruling> = Map(),
  // From each name in the interview to its partner's in the callback, once a pairing is confirmed.
  partners: Map<Text, Text?> = Map(),
}

pub Decisions is Json

pub fn Decisions.set_ruling(edit self, spot: Spot, ruling: Ruling) {
  claim @rulings.get(spot) == ruling
  claim @partners == old @partners
  claim every other, kept in old @rulings { other.is_same_as(spot) or @rulings.get(other) == kept }

  @remove_ruling(spot)
  @rulings[spot] = ruling
}

pub fn Decisions.remove_ruling(edit self, spot: Spot) {
  claim every saved, _ in @rulings { not saved.is_same_as(spot) }
  claim @partners == old @partners
  claim every other, kept in old @rulings { other.is_same_as(spot) or @rulings.get(other) == kept }

  @rulings.retain((saved, _) => not saved.is_same_as(spot))
}

// The inner none says that the person was settled as having no partner.
pub fn Decisions.partner_of(self, name: Str) -> Text?? {
  if @partners.has(name) { return @partners.get(name) }
  @partners.get(try @partners.keys().first_where(saved => plain(saved) == plain(name)))
}

pub fn Decisions.set_partner(edit self, name: Str, partner: Text?) {
  @partners.retain((saved, _) => plain(saved) != plain(name))
  @partners[name] = partner
}

// The key of a household's decisions. Its id may have had its accents encoded another way when the
// first of them was saved.
pub fn saved_id(all: Map<Text, Decisions>, id: Str) -> Text {
  if all.has(id) { return id }

  composed = unicode.nfc(id)
  for saved, _ in all {
    if unicode.nfc(saved) == composed { return saved }
  }

  id
}
