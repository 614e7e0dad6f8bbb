// Refuses a number whose comma or point may be there to mark thousands, rather than guess.
import ../rules/answers { Amount, show_amount }
import ./problems { mistake }

const digits = ascii_set("0123456789")

// In a rule, 1,200 may be one number or a list of two.
pub fn refuse_thousands_comma(listed: Str) {
  parts = listed.split(',').list()
  var as_one: Text = parts[0], as_list: Text = parts[0]
  for at in 1..parts.size {
    follows_digit = parts[at - 1].bytes.last() is some(byte) and byte.is_digit()
    is_ambiguous = follows_digit and parts[at].bytes.skip(0, digits) == 3
    as_one.add(if is_ambiguous { "{parts[at]}" } else { ",{parts[at]}" })
    as_list.add(if is_ambiguous { ", {parts[at]}" } else { ",{parts[at]}" })
  }

  if as_one != listed {
    fail mistake("“{listed}” can be read in two ways. Write “{as_one}” or “{as_list}”.")
  }
}

// Spreadsheets use semicolons where the decimal mark is a comma, and there 1.200 often means 1200.
// `amount` is what `typed` was read as, and `question` is its question's name.
pub fn refuse_thousands_point(typed: Str, amount: Amount, question: Str) {
  unsigned = typed.strip_prefix("-") else (typed.strip_prefix("+") else typed)
  (whole, some(places)) = unsigned.cut('.') else return
  if not (1 <= whole.size <= 3) or whole.starts_with("0") { return }
  if places.size != 3 or not places.bytes.all(byte => byte.is_digit()) { return }

  // With all three places, the decimal would be refused again.
  decimal = if places.ends_with("0") { show_amount(amount) } else { "{typed}0" }
  fail mistake(
    "“{typed}” can be read in two ways in a sheet with semicolons. For {question}, write “{typed.replace(".", "")}” or “{decimal}”."
  )
}
