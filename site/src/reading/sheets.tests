import ../rules/answers { Amount }
import ../rules/visits { Person, Row }
import ../testing/surveys { complaints }
import ./questionnaire { read_questionnaire }
import ./survey { Sources }

const rooms = Sources { questionnaire: "rooms: Rooms?\nnumber\n[Each person]\nage: Age?\nnumber" }
const header = "household,interviewer,person,rooms,age"

fn read_text(text: Str, side: Side = :interview) -> Sheet {
  read_sheet(text, read_questionnaire(rooms.questionnaire).0, side)
}

fn person(name: Str, age: Answer, row: Row) -> Person {
  Person { name, written_name: name, answers: [age], row }
}

test "a household's rows are gathered, wherever they are" {
  sheet = read_text("{header}\nA1,Kim,Ana,,30\nB2,Lee\n,,,,\na1,,Bo,3,refused\nA1,kim,,3,skipped")
  expect sheet.problems == []
  expect sheet.visits == [
    Visit {
      household: "A1",
      interviewer: "Kim",
      answers: [Answer.number(3)],
      people: [
        person("Ana", :number(30), Row { name: "ana", answers: "age=30" }),
        person("Bo", :refused, Row { name: "bo", answers: "age=refused" }),
      ],
    },
    Visit { household: "B2", interviewer: "Lee", answers: [none], people: [] },
  ]
}

test "cells pasted from a spreadsheet are read by their columns' names" {
  sheet = read_text(
    "\u{feff}AGE\tgps\tPerson\tRooms\tHousehold\r\n7\t1,2\tBo\tunknown\tA1\r\n",
    side: :callback,
  )
  expect sheet.problems == [] and sheet.ignored_columns == ["gps"]
  expect sheet.visits[0].answers == [Answer.unknown]
  expect sheet.visits[0].people == [person("Bo", :number(7), Row { name: "bo", answers: "age=7" })]
}

test "a household's words may be repeated on its rows in another case, but not changed" {
  questionnaire = read_questionnaire("crop: Crop?\ntext").0
  sheet = read_sheet(
    "household,crop\nA1,Sweet potato\nA1,SWEET  potato\nA1,Yam",
    questionnaire,
    :callback,
  )
  expect sheet.visits[0].answers == [Answer.words("Sweet potato")]
  expect sheet.problems.map(problem => problem.line) == [4]
}

test "an apostrophe is kept unless the page's own download would have put it there" {
  sheet = read_text("{header}\n'007,Kim\n't Hart,Kim\n'@1,Kim")
  expect sheet.visits.map(visit => copy visit.household) == ["'007", "'t Hart", "@1"]
}

test "namesakes stay two people" {
  people = read_text("{header}\nA1,Kim,Ana,,60\nA1,Kim,Ana,,6").visits[0].people
  expect people.map(person => person.name) == ["Ana", "Ana (2)"]

  more = read_text("{header}\nA1,Kim,Ana (2)\nA1,Kim,Ana\nA1,Kim,ANA").visits[0].people
  expect more.map(person => person.name) == ["Ana (2)", "Ana", "ANA (3)"]
}

test "an empty sheet has no visits" {
  expect read_text("") == Sheet {} and read_text(header) == Sheet {}
}

test "a faulty first row is explained" {
  expect complaints(:interviews, "household,age", survey: rooms)
    == ["1: The first row has no column for interviewer, person, rooms."]
  expect complaints(:interviews, "{header},Age", survey: rooms)
    == ["1: The first row has two columns for age."]
}

test "each faulty row is reported with its line" {
  rows = [
    "A1,Kim,Ana,3,old", "", "A1,Kim,Bo,4", "A1,Lee", ",Kim", "B2", "A1,Kim,,,9",
    "A1,Kim,Cy,3,1,200",
  ]
  expect complaints(:interviews, "{header}\n{rows.join("\n")}", survey: rooms) == [
    "2: “old” isn't an answer to age, which takes a number such as 1200 or 2.5 (to at most 4 places), refused or unknown.",
    "4: An earlier row for A1 has a different answer to rooms.",
    "5: An earlier row says that Kim interviewed A1.",
    "6: Say which household this row belongs to.",
    "7: Say who interviewed B2.",
    "8: This row has a person's answers, so name them in the person column.",
    "9: This row has more cells than the first. Put quotes round a cell with a comma.",
  ]
}

test "an unclosed quote is reported" {
  expect complaints(:interviews, "{header}\nA1,Kim,\"Ana,3,4", survey: rooms)[0]
    .starts_with("2: This isn't CSV: ")
}

test "the rows above one that isn't CSV are checked, and give no visits" {
  sheet = read_text("{header},gps\nA1,Kim\nB2\nC3,Kim,\"Ana\nD4")
  expect sheet.problems.map(problem => problem.line) == [3, 4]
  expect sheet.visits == [] and sheet.ignored_columns == ["gps"]
  expect read_text("\"{header}").problems.map(problem => problem.line) == [1]
}

test "in CSV, a quote in the middle of a cell is reported" {
  expect complaints(:interviews, "{header}\nA1,Kim,Ana \"A,3,4", survey: rooms)[0]
    .starts_with("2: This isn't CSV: ")
}

test "no text makes the reader panic" (rows: Text) {
  _ = read_text("{header}\n{rows}")
  _ = read_text(rows)
}

test "a cell that's pasted from a spreadsheet may have quotes in it" {
  sheet = read_text("{header.replace(",", "\t")}\nA1\tKim\tRobert \"Bob\" Oti\t3\t40")
  expect sheet.problems == [] and sheet.visits[0].people[0].name == "Robert \"Bob\" Oti"
}

test "semicolons in the answers aren't taken for the separator" {
  questionnaire = read_questionnaire("crops: Crops?\ntext").0
  sheet = read_sheet("household,crops\nA1\nB2,rice; yam\nC3,rice; tea", questionnaire, :callback)
  expect sheet.problems == [] and sheet.visits[1].answers == [Answer.words("rice; yam")]
}

type Layout = commas | semicolons | pasted
type Mark = comma | semicolon | bar | quote | apostrophe

// A spreadsheet puts quotes round a cell only where it has to, and never for a quote that's copied.
fn Layout.write(self, cells: [Text]) -> Text {
  if self is :pasted { return cells.join("\t") }

  separator = if self is :commas { "," } else { ";" }
  cells
    .map(it => if it.contains(separator) or it.has('"') { quoted(it) } else { copy it })
    .join(separator)
}

fn quoted(cell: Str) -> Text { "\"{cell.replace("\"", "\"\"")}\"" }

test "each answer is read as it was, whatever its punctuation and the sheet's layout" (
  layout: Layout,
  drawn: List<List<Mark>?>,
) {
  marks: List<Text> = [",", ";", "|", "\"", "'"]
  answers: List<Text?> = drawn.map(it => "a{(try it).map(mark => "{marks[Int(mark)]}b").join("")}")
  var lines: List<Text> = [layout.write(["household", "note"])]
  for at, answer in answers {
    lines.push(layout.write(if answer is some(words) { ["H{at}", words] } else { ["H{at}"] }))
  }

  sheet = read_sheet(lines.join("\n"), read_questionnaire("note: Note?\ntext").0, :callback)
  expect sheet.problems == []
  expect sheet.visits.map(visit => copy visit.answers[0])
    == answers.map(answer => answer.map(words => Answer.words(words)))
}

test "hundreds of namesakes in one household don't hang the reader" {
  people = read_text("{header}{"\nA1,Kim,Withheld".repeat(600)}").visits[0].people
  expect people.size == 600 and people[599].name == "Withheld (600)"
}

test "a long sheet is read in good time, however its rows share households and names" {
  (households, names) = (each(1, 600), each(1, 2, 600))
  rows = List.filled_by(600, at => "H{at % households},Kim,Person {at % names}")
  visits = read_text("{header}\n{rows.join("\n")}").visits
  expect visits.sum(visit => Set.of(visit.people.map(person => copy person.name)).size) == 600
}

test "between semicolons, a point that may mark thousands is a problem" {
  rows = ["1.200", "-12.500", "1.2", "0.125", "1200.500", "1.234"].map(it => "{it};Kim;;{it}")
  text = "{header.replace(",", ";")}\n{rows.join("\n")}"
  expect complaints(:interviews, text, survey: rooms) == [
    "2: “1.200” can be read in two ways in a sheet with semicolons. For rooms, write “1200” or “1.2”.",
    "3: “-12.500” can be read in two ways in a sheet with semicolons. For rooms, write “-12500” or “-12.5”.",
    "7: “1.234” can be read in two ways in a sheet with semicolons. For rooms, write “1234” or “1.2340”.",
  ]

  expect read_text(text).visits.filter_map(visit => copy visit.answers[0])
    == [:number(1.2), :number(0.125), :number(1200.5)]
  expect read_text("{header}\nA1,Kim,,1.200").visits[0].answers == [Answer.number(1.2)]
}

test "a number is refused just where it may be in thousands, and otherwise keeps its value" {
  (separator, sign) = (each(";", ",", "\t", "|"), each("", "-", "+"))
  (whole, places) = (each("", "0", "01", "1", "12", "120", "1200"), each("25", "250", "2500"))
  typed = "{sign}{whole}.{places}"
  is_ambiguous = separator == ";" and whole is "1" | "12" | "120" and places == "250"
  rows = "{header}\nA1,Kim,, {typed} \nB2,Kim,Ana,,{typed}"
  sheet = read_text(rows.replace(",", separator))
  if is_ambiguous {
    expect sheet.problems.map(problem => problem.line) == [2, 3]
    return
  }

  value = Answer.number(Amount.read("{sign}0{whole}.25") else panic("that's a number"))
  expect sheet.problems == []
  expect sheet.visits[0].answers == [value] and sheet.visits[1].people[0].answers == [value]
}

test "between semicolons, words that look like thousands are read as they are" {
  questionnaire = read_questionnaire("note: Note?\ntext\ncode: Code?\nchoose 1.200, 2").0
  sheet = read_sheet("household;note;code\n1.200;1.200;1.200", questionnaire, :callback)
  expect sheet.problems == []
    and sheet.visits[0].answers == [Answer.words("1.200"), Answer.words("1.200")]
}

test "text after a closing quote is kept between tabs, in any row, and refused elsewhere" {
  typed = each(`"Boda" driver`, `"Boda" or "Piki"`, `"a, b; c" d`, `"" none`, `""Boda"" driver`)
  questionnaire = read_questionnaire("job: Job?\ntext").0
  text = "household\t{typed}\tjob\nA1\tx, y, z\t{typed}\nB2\nC3"
  sheet = read_sheet(text, questionnaire, :callback)
  expect sheet.problems == [] and sheet.ignored_columns == [typed]
  expect sheet.visits[0].answers == [Answer.words(typed)]

  separator = each(",", ";", "|")
  strict = read_sheet("household{separator}job\nA1{separator}{typed}", questionnaire, :callback)
  expect strict.problems.size == 1 and strict.problems[0].message.starts_with("This isn't CSV")
}

test "a pasted quote that's closed in a later cell or row doesn't join them" {
  questionnaire = read_questionnaire("job: Job?\ntext\ntool: Tool?\ntext").0
  rows = each("A1\t\"Boda\t5\" pipe", "A1\t\"Boda\nB2\t5\" pipe")
  expect read_sheet("household\tjob\ttool\n{rows}", questionnaire, :callback).problems.size == 1

  quoted_tab = "household\tjob\ttool\nA1\t\"\"\"Boda\"\"\tdriver\"\tbike"
  expect read_sheet(quoted_tab, questionnaire, :callback).visits[0].answers
    == [Answer.words(`"Boda" driver`), Answer.words("bike")]
}
