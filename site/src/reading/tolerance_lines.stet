// Reads the tolerance that may end a line of a questionnaire, such as `number within 10%`.
import ../rules/answers { Amount }
import ../rules/spelling { plain }
import ../rules/tolerances { Tolerance }
import ./problems { mistake }

// What follows “within”, if that's the text's first word.
pub fn after_within(text: Str) -> Text? {
  words = plain(text)
  (first, rest) = words.cut(' ')
  if first == "within" { Text(rest else "") } else { none }
}

pub fn read_tolerance(typed: Str) -> Tolerance {
  percent = typed.strip_suffix("%")
  limit = Amount.read((percent else typed).trim()) else fail mistake(
    "After “within”, write one number such as 2 or 1.5 (to at most 4 places), or a percentage such as 10%."
  )
  if limit < 0 { fail mistake("A tolerance can't be negative.") }

  if percent is none { :amount(limit) } else { :percentage(limit) }
}
