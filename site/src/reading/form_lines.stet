// Reads a line of a questionnaire's [Callbacks] section, such as `short: tenure, age`.
import unicode
import ../rules/forms { members_name }
import ../rules/questions { Question }
import ../rules/spelling { plain }
import ./problems { mistake }

// Reads what follows a form's colon. The first `household_size` questions are the household's.
pub fn read_listed(text: Str, questions: [Question], household_size: Size) -> Set<Text> {
  names = questions.map(question => plain(question.name))
  var listed = Set<Text>()
  for typed in text.split(',') {
    name = plain(typed)
    if name.is_empty() { continue }
    if name == members_name {
      listed.add(members_name)
      continue
    }

    at = names.find(name) else fail mistake("No question is called {unicode.trim(typed)}.")
    listed.add(questions[at].name)
    if at >= household_size { listed.add(members_name) }
  }

  if listed.size == 0 {
    fail mistake("After the colon, list the questions that this form repeats.")
  }

  refuse_gaps(listed, questions)
  listed
}

// A callback can't tell whether to ask a question without the answers that its rule reads.
fn refuse_gaps(listed: Set<Text>, questions: [Question]) {
  var gaps = List<Text>()
  for at, question in questions {
    if not listed.has(question.name) { continue }

    var left_out = List<Text>()
    for source, earlier in questions[..at] {
      if question.rule.reads(source) and not listed.has(earlier.name) {
        left_out.push(earlier.name)
      }
    }

    if not left_out.is_empty() {
      gaps.push(
        "The rule for {question.name} reads {left_out.join(" and ")}, which this form leaves out."
      )
    }
  }

  if not gaps.is_empty() { fail mistake(gaps.join(" ")) }
}
