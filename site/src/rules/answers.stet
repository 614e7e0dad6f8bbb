// What a respondent can say, and what a record can hold for a question.
import json { Json }

pub type Amount = Decimal(4)

// A refusal and a "don't know" are answers in their own right. Neither is a gap in the record.
pub type Answer = words(Text) | number(Amount) | refused | unknown
pub Answer is Json

pub type Entry =
  | answered(Answer)
  | skipped  // The rules lead past this question.
  | unasked  // The rules lead to it, and nobody has given an answer.
  | disputed  // The rules lead to it, and the two calls disagree. Only a settled record has this.
  | waiting  // Whether they lead to it depends on an open question. Only a settled record has this.
  | unchecked  // The callback's form leaves it out. Only a callback's record has this.

pub fn Entry.answer(self) -> Answer? {
  if self is :answered(answer) { answer } else { none }
}

pub fn Entry.is_on_path(self) -> Bool {
  claim result == (self is not :skipped | :waiting | :unchecked)

  self is :answered(_) | :unasked | :disputed
}

pub fn Entry.is_undecided(self) -> Bool { self is :disputed | :waiting }

// Shows an amount without the zeros that its fixed places leave at the end.
pub fn show_amount(amount: Amount) -> Text {
  var digits = "{amount}"
  while digits.ends_with("0") { digits.truncate(digits.size - 1) }

  digits.strip_suffix(".") else digits
}

expect show_amount(40) == "40" and show_amount(0) == "0" and show_amount(-2.50) == "-2.5"
