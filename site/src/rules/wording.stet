// The words in which answers, entries and slips are shown.
import ./answers { Answer, Entry, show_amount }
import ./slips { Slip }

pub fn show_answer(answer: Answer) -> Text {
  match answer {
    :words(words) => words
    :number(amount) => show_amount(amount)
    :refused => "Refused"
    :unknown => "Unknown"
  }
}

pub fn show_entry(entry: Entry) -> Text {
  match entry {
    :answered(answer) => show_answer(answer)
    :skipped => "Skipped"
    :unasked => "Unasked"
    :disputed => "Disputed"
    :waiting => "Waiting"
    :unchecked => "Not checked"
  }
}

pub fn count_questions(count: Int) -> Text { count.with_noun("question", "questions") }

// What a slip did to the length of the call.
pub fn show_effect(slip: Slip) -> Text {
  if slip.shortened_the_call() {
    return "Shortened the call by {count_questions(slip.questions_cut())}"
  }

  if slip.questions_cut() == 0 { return "Left the call the same length" }
  "Lengthened the call by {count_questions(-slip.questions_cut())}"
}
