// What the supervisor has decided about one household. It's saved apart from the answers, and goes
// by names, so that it outlasts a new export of the sheets or a new order of the questions.
import json { Json }
import ./answers { Answer }

// One question, as it's put to one member. A name is empty if that call doesn't list the member,
// and both are for the household's own questions.
pub data Spot { question: Text, interview_name: Text = "", callback_name: Text = "" }

// A ruling records what the calls said, and lapses if either of those is changed.
pub data Ruling {
  answer: Answer,
  in_interview: Answer?,
  in_callback: Answer?,
  is_excused: Bool = false,  // The interview is wrong, but not through the interviewer's fault.
}

pub data Decisions {
  rulings: Map<Spot, Ruling> = Map(),
  // From each name in the interview to its partner's in the callback, once a pairing is confirmed.
  partners: Map<Text, Text?> = Map(),
}

pub Decisions is Json
