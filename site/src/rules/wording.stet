// The words in which answers and entries are shown.
import ./answers { Answer, Entry, show_amount }

pub fn show_answer(answer: Answer) -> Text {
  match answer {
    :words(words) => words
    :number(amount) => show_amount(amount)
    :refused => "Refused"
    :unknown => "Unknown"
  }
}

pub fn show_entry(entry: Entry) -> Text {
  match entry {
    :answered(answer) => show_answer(answer)
    :skipped => "Skipped"
    :unasked => "Unasked"
    :disputed => "Disputed"
    :waiting => "Waiting"
  }
}
