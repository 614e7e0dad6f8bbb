// What the supervisor has decided about one household. It's saved apart from the answers, and goes
// by names and rows, so that it outlasts a new export or a new order of the questions.
// Names are saved as they were spelled then, so each is looked up however it's spelled now.
import json { Json }
import ./answers { Answer }
import ./pairing { Member }
import ./spelling { plain }
import ./visits { Person, Row }

// One question, as it's put to one member. A name is empty if that call doesn't list the member,
// and both are for the household's own questions. There's a row for each name, except in a spot
// that was saved before rows were.
pub data Spot {
  question: Text,
  interview_name: Text = "",
  callback_name: Text = "",
  interview_row: Row? = none,
  callback_row: Row? = none,
}

pub fn Spot.is_same_as(self, other: Spot) -> Bool {
  @question.equals_no_case_ascii(other.question)
    and is_same_person(@interview_name, @interview_row, other.interview_name, other.interview_row)
    and is_same_person(@callback_name, @callback_row, other.callback_name, other.callback_row)
}

// Where the spot's people are in the sheets now. It's none if either of them is gone.
pub fn Spot.member_in(self, interview: [Person], callback: [Person]) -> Member? {
  member = Member {
    in_interview: interview.find_where(
      it => is_same_person(@interview_name, @interview_row, it.name, it.row)
    ),
    in_callback: callback.find_where(
      it => is_same_person(@callback_name, @callback_row, it.name, it.row)
    ),
  }

  if member.in_interview is none and not @interview_name.is_empty() { return none }
  if member.in_callback is none and not @callback_name.is_empty() { return none }
  member
}

fn is_same_person(name: Str, row: Row?, other_name: Str, other_row: Row?) -> Bool {
  if row is some(first) and other_row is some(second) { return first.is_same_as(second) }
  plain(name) == plain(other_name)
}

// A ruling records what the calls said, and lapses if either of those is changed.
pub data Ruling {
  answer: Answer,
  in_interview: Answer?,
  in_callback: Answer?,
  is_excused: Bool = false,  // The interview is wrong, but not through the interviewer's fault.
}

pub data Decisions {
  rulings: Map<Spot, Ruling> = Map(),
  // From each row in the interview to its partner's in the callback, once a pairing is confirmed.
  partner_rows: Map<Row, Row?> = Map(),
  // The same by names, for the pairings that were saved before rows were.
  partners: Map<Text, Text?> = Map(),
  // This is false in those that were saved while ı and İ were letters of their own.
  has_one_i: Bool = false,
}

pub Decisions is Json

pub fn Decisions.set_ruling(edit self, spot: Spot, ruling: Ruling) {
  claim @rulings.get(spot) == ruling
  claim @partners == old @partners and @partner_rows == old @partner_rows
  claim every other, kept in old @rulings { other.is_same_as(spot) or @rulings.get(other) == kept }

  @remove_ruling(spot)
  @rulings[spot] = ruling
}

pub fn Decisions.remove_ruling(edit self, spot: Spot) {
  claim every saved, _ in @rulings { not saved.is_same_as(spot) }
  claim @partners == old @partners and @partner_rows == old @partner_rows
  claim every other, kept in old @rulings { other.is_same_as(spot) or @rulings.get(other) == kept }

  @rulings.retain((saved, _) => not saved.is_same_as(spot))
}

// The pairings by hand whose people are still in the sheets, with the latest last. One that has
// nobody in the callback says that the person was settled as having no partner.
pub fn Decisions.hand_pairs(self, interview: [Person], callback: [Person]) -> List<Member> {
  var pairs = List<Member>()
  for in_interview, person in interview {
    chosen = @partner_named(person.name) else continue
    in_callback = callback.find_where(it => chosen is some(name) and plain(it.name) == plain(name))
    if chosen is none or in_callback is not none {
      pairs.push(Member { in_interview, in_callback })
    }
  }

  for row, chosen in @partner_rows {
    in_interview = interview.find_where(it => it.row.is_same_as(row)) else continue
    in_callback = callback.find_where(it => chosen is some(other) and it.row.is_same_as(other))
    if chosen is none or in_callback is not none {
      pairs.push(Member { in_interview, in_callback })
    }
  }

  pairs
}

fn Decisions.partner_named(self, name: Str) -> Text?? {
  if @partners.has(name) { return @partners.get(name) }
  @partners.get(try @partners.keys().first_where(saved => plain(saved) == plain(name)))
}

pub fn Decisions.set_partner(edit self, person: Person, partner: Row?) {
  @partners.retain((saved, _) => plain(saved) != plain(person.name))
  @partner_rows.retain((saved, _) => not saved.is_same_as(person.row))
  @partner_rows[person.row] = partner
}
