// Tells a saved ruling that has lapsed from one that's in use, or that's only been set aside.
import ./answers { Entry }
import ./decisions { Ruling, Spot }
import ./pairing { Member }
import ./questions { Questionnaire }
import ./steps { Step, lay_out }
import ./visits { Visit }

// Whether the settled record has the ruling's answer, or its path doesn't reach the question.
pub fn still_stands(spot: Spot, saved: Ruling, steps: [Step], settled: [Entry]) -> Bool {
  at = steps.find_where(step => spot.is_same_as(step.spot)) else return false
  ruling = steps[at].admit(saved) else return false
  not settled[at].is_on_path() or settled[at].answer() == ruling.answer
}

// Whether a pairing by hand has parted or joined the ruling's people, and nothing else has changed.
pub fn is_set_aside(
  spot: Spot,
  saved: Ruling,
  questionnaire: Questionnaire,
  interview: Visit,
  callback: Visit,
  members: [Member],
  by_hand: [Member],
) -> Bool {
  member = spot.member_in(interview.people, callback.people) else return false
  if members.has(member) or not by_hand.any(pair => pair.overlaps(member)) { return false }

  lay_out(questionnaire, interview, callback, [member])
    .any(step => spot.is_same_as(step.spot) and step.admit(saved) is not none)
}
