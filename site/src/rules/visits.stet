// What was written down in one call to a household, whether an interview or a callback.
import ./answers { Answer }
import ./questions { ignore_case_and_spacing }

pub data Person {
  name: Text,  // A namesake's has a number after it, which comes from the order of the rows.
  written_name: Text,  // This is as the sheet has it.
  answers: List<Answer?>,  // There's one for each of the questions that are asked of every person.
}

// `answers` has an item for each of the household's questions. No two people have the same name.
pub data Visit { household: Text, interviewer: Text, answers: List<Answer?>, people: List<Person> }

// What the household's decisions are saved under, so a change to this would lose them.
pub fn Visit.id(self) -> Text { ignore_case_and_spacing(@household) }
