// What the supervisor has decided about one household. It goes by names and rows, and not by
// positions, so that it outlasts a new export or a new order of the questions. A name is kept as it
// was spelled then, so each is looked up however it's spelled now.
import ./answers { Answer }
import ./pairing { Member }
import ./spelling { plain }
import ./visits { Person, Row }

// One question, as it's put to one member. A call that doesn't list the member has an empty name
// and no row, and so do both for the household's own questions.
pub data Spot {
  question: Text,
  interview_name: Text = "",
  callback_name: Text = "",
  interview_row: Row? = none,
  callback_row: Row? = none,
}

pub fn Spot.is_same_as(self, other: Spot) -> Bool {
  @question.equals_no_case_ascii(other.question)
    and is_same_person(@interview_name, @interview_row, other.interview_name, other.interview_row)
    and is_same_person(@callback_name, @callback_row, other.callback_name, other.callback_row)
}

// Where the spot's people are in the sheets now. It's none if either of them is gone.
pub fn Spot.member_in(self, interview: [Person], callback: [Person]) -> Member? {
  member = Member {
    in_interview: interview.find_where(
      it => is_same_person(@interview_name, @interview_row, it.name, it.row)
    ),
    in_callback: callback.find_where(
      it => is_same_person(@callback_name, @callback_row, it.name, it.row)
    ),
  }

  if member.in_interview is none and not @interview_name.is_empty() { return none }
  if member.in_callback is none and not @callback_name.is_empty() { return none }
  member
}

// The rows decide if there are two, and otherwise the names do.
fn is_same_person(name: Str, row: Row?, other_name: Str, other_row: Row?) -> Bool {
  if row is some(first) and other_row is some(second) { return first.is_same_as(second) }
  plain(name) == plain(other_name)
}

// A ruling records what the calls said, and lapses if either of those is changed.
pub data Ruling {
  answer: Answer,
  in_interview: Answer?,
  in_callback: Answer?,
  is_excused: Bool = false,  // The interview is wrong, but not through the interviewer's fault.
}

// Someone in the interview, and who they were settled to be in the callback, which may be nobody.
pub data HandPair { person: Row, partner: Row? }

pub data Decisions {
  rulings: Map<Spot, Ruling> = Map(),
  pairs: List<HandPair> = [],  // The latest is last.
}

// One decision, which is one step of Undo.
pub type Change = set_ruling(Spot, Ruling) | remove_ruling(Spot) | set_pairs(List<HandPair>)

pub fn Decisions.apply(edit self, change: Change) {
  match change {
    :set_ruling(spot, ruling) => @set_ruling(spot, ruling)
    :remove_ruling(spot) => @remove_ruling(spot)
    :set_pairs(pairs) => for pair in pairs { @set_pair(pair) }
  }
}

pub fn Decisions.set_ruling(edit self, spot: Spot, ruling: Ruling) {
  claim @rulings.get(spot) == ruling
  claim @pairs == old @pairs
  claim every other, kept in old @rulings { other.is_same_as(spot) or @rulings.get(other) == kept }

  @remove_ruling(spot)
  @rulings[spot] = ruling
}

fn Decisions.remove_ruling(edit self, spot: Spot) {
  claim every saved, _ in @rulings { not saved.is_same_as(spot) }
  claim @pairs == old @pairs
  claim every other, kept in old @rulings { other.is_same_as(spot) or @rulings.get(other) == kept }

  @rulings.retain((saved, _) => not saved.is_same_as(spot))
}

fn Decisions.set_pair(edit self, pair: HandPair) {
  @pairs.retain(earlier => not earlier.person.is_same_as(pair.person))
  @pairs.push(pair)
}

// Where each pair is in the sheets now, for those whose people are still there.
pub fn Decisions.hand_pairs(self, interview: [Person], callback: [Person]) -> List<Member> {
  var members = List<Member>()
  for HandPair { person, partner } in @pairs {
    in_interview = interview.find_where(it => it.row.is_same_as(person)) else continue
    in_callback = callback.find_where(it => partner is some(row) and it.row.is_same_as(row))
    if partner is none or in_callback is not none {
      members.push(Member { in_interview, in_callback })
    }
  }

  members
}
