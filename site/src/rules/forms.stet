// A version of the callback, which repeats only some of the questions.
import ./fixed_columns { person_column }

// What a form lists to have the members compared. No question can have this name.
pub const members_name = person_column

// `listed` has each question's name as the questionnaire spells it. It has `members_name` too if
// the form compares members, whether or not its author wrote that.
pub data Form { name: Text, listed: Set<Text> }

// Whether a callback on this form repeats the question. With no form, it repeats them all.
pub fn repeats(form: read Form?, question: Str) -> Bool {
  claim if form is none { result }
  claim if form is some(it) { result == it.listed.has(question) }

  form is not some(it) or it.listed.has(question)
}

pub fn compares_members(form: read Form?) -> Bool { repeats(form, members_name) }
