// When two things that people typed are the same. Compare words and names by their `plain` forms,
// and answers by `is_same_answer`. Use `tidy` on text that's to be kept or shown.
import unicode
import ./answers { Answer }
import ./layout { means_the_same }

// The text as it was written, but with one space between its words and none around them.
pub fn tidy(typed: Str) -> Text { unicode.words(typed).join(" ") }

// The form in which two things that people typed are compared. It ignores case and spacing, and
// whether an accented letter is one character or two. It takes i, I, ı and İ for one letter, since
// which is whose capital depends on the language.
pub fn plain(typed: Str) -> Text {
  // Most of a sheet's cells are blank or one plain word, and this is many times quicker for those.
  if typed.bytes.all(byte => byte is '!'..='~') { return typed.lower_ascii() }

  with_one_i(unicode.nfc(in_lower_case(typed)))
}

pub fn is_same_answer(first: Answer?, second: Answer?) -> Bool {
  claim result == means_the_same(first, second)

  answer = first else return second is none
  respell(answer, second) == second
}

// Spells the answer as `model` does, if they're the same words.
pub fn respell(answer: Answer, model: Answer?) -> Answer {
  claim means_the_same(result, answer)
  claim (model == result) == means_the_same(answer, model)

  match (answer, model) {
    (:words(typed), some(:words(words))) if typed != words and plain(typed) == plain(words) =>
      :words(words)
    else => answer
  }
}

// This and `with_one_i` are only stages of `plain`, so don't compare by either. They're public
// because ids and older decisions are saved in forms that are made from them.
pub fn in_lower_case(typed: Str) -> Text { unicode.lower(tidy(typed)).replace("’", "'") }

// Takes text in lower case, where İ has become an i and then a dot.
pub fn with_one_i(lowered: Str) -> Text {
  if not lowered.contains("ı") and not lowered.contains("\u{307}") { return lowered }

  var text = "", is_on_i = false
  for letter in unicode.nfd(lowered.replace("ı", "i")).chars {
    if unicode.mark_category(letter) is none { is_on_i = letter == 'i' }
    if not (is_on_i and letter == '\u{307}') { text.push_char(letter) }
  }

  unicode.nfc(text)
}

test "the quick way to make a word plain gives what the slow way does" (typed: Text) {
  expect plain(typed) == with_one_i(unicode.nfc(in_lower_case(typed)))
}
