import ../rules/paths { Check }
import ../rules/tolerances { Tolerance }
import ../sample/sample
import ../testing/surveys { complaints }

const opening = """
  [Household]
  travel: How do you get to town?
    choose Bus or train, on foot, car
  rooms: How many rooms?
    number

  # These are asked of everyone.
  [Each person]
  job: What is your job?
    text
  last: Anything else?
    text
  """

// The tests of each condition, for a last question that has these lines below it.
fn rule_for(lines: Str) -> List<List<(Size, Check)>> {
  (questionnaire, problems) = read_questionnaire("{opening}\n{lines}")
  expect problems == []
  questionnaire.person[1].rule.conditions.map(it => it.tests.map(test => (test.source, test.check)))
}

test "questions go in their sections, with their kinds" {
  (questionnaire, problems) = read_questionnaire("\u{feff}" + opening.replace("\n", "\r\n"))
  expect problems == []
  expect questionnaire.household.map(it => it.kind)
    == [:choice(["Bus or train", "on foot", "car"]), :number]
  expect questionnaire.person.map(it => it.wording) == ["What is your job?", "Anything else?"]
}

test "each operator is read as itself" {
  expect rule_for("if rooms<1 and rooms <= 2 and rooms > 3 and rooms >= 4 and rooms != 5")
      .flat_map(it => it)
    == [
      (1, :below(1)),
      (1, :at_most(2)),
      (1, :above(3)),
      (1, :at_least(4)),
      (1, :none_of([:number(5)])),
    ]
}

test "“or” joins tests, unless it's part of a choice, and each line is a condition" {
  expect rule_for("if travel = bus or train, car or rooms > 2\nif JOB = refused") == [
    [(0, :one_of([:words("Bus or train"), :words("car")])), (1, :above(2))],
    [(2, :one_of([:refused]))],
  ]
}

test "a faulty condition is explained" {
  case = each(
    ("if last = refused", "No question above this one is called last."),
    ("if rooms", "Write a condition such as"),
    ("if rooms =", "Say which answer to rooms leads here."),
    ("if travel = bike", "“bike” isn't an answer to travel"),
    ("if travel > car", "“>” needs a number question"),
    ("if rooms > 1, 2", "“>” needs a number question"),
    ("if job = nurse", "job is free text"),
    ("if rooms > 1 and rooms < 4 or travel = car", "Don't mix"),
    ("number", "last already has a kind"),
    ("[Household]", "The sections are"),
    ("skip to 4", "Expected"),
  )

  found = complaints(:questionnaire, "{opening}\n{case.0}")
  expect found.size == 1 and found[0].starts_with("13: {case.1}")
}

test "every faulty question is reported, in order" {
  expect complaints(
    :questionnaire,
    "number\na: A?\nA: Again?\nchoose x, X\nperson: Who?\nchoose x, refused",
  )
    == [
      "1: Begin with a question, such as “rooms: How many rooms are there?”",
      "2: Below this question, write “choose yes, no”, “number” or “text”.",
      "3: There's already a question called A.",
      "4: “X” is listed twice.",
      "5: The answer sheets use the name person.",
      "6: Leave out “refused”, which any question can have.",
    ]
}

test "no choice can be spelled like a gap, a refusal or an unknown" {
  choice = each("Skipped", "unasked", "unsettled", "REFUSED", "unknown", "Don't know")
  expect complaints(:questionnaire, "a: A?\nchoose yes, {choice}")
    == ["2: Leave out “{choice}”, which any question can have."]
}

test "a rule below a heading isn't given to the question above that heading" {
  expect complaints(:questionnaire, "a: A?\nnumber\nb: B?\nnumber\n[Each person]\nif a > 1")
    == ["6: Begin with a question, such as “rooms: How many rooms are there?”"]
}

test "no text makes the reader panic" (line: Text) {
  start = each(
    "",
    "if ",
    "if rooms ",
    "choose ",
    "n: N?\nnumber within ",
    "[Callbacks]\n",
    "[Callbacks]\nshort: ",
  )
  _ = read_questionnaire("{opening}\n{start}{line}")
}

test "a comma that may mark thousands is a problem, which offers both meanings" {
  expect complaints(:questionnaire, "{opening}\nif rooms = 1,200\nif rooms != 100,200") == [
    "13: “1,200” can be read in two ways. Write “1200” or “1, 200”.",
    "14: “100,200” can be read in two ways. Write “100200” or “100, 200”.",
  ]

  expect rule_for("if rooms = 1, 200\nif rooms = 1,2")
    == [[(1, :one_of([:number(1), :number(200)]))], [(1, :one_of([:number(1), :number(2)]))]]
}

test "a comma in any test is a problem just when it's between a digit and exactly three" {
  (first, comma) = (each("7", "-7", "1234", "refused"), each(",", ", ", " ,"))
  second = each("5", "50", "500", "050", "5000", "500.5", "-500", "5,500")
  (before, after) =
    each(("rooms =", ""), ("rooms !=", " or rooms < 2"), ("rooms > 1 and rooms =", ""))
  is_ambiguous =
    second == "5,500" or (first != "refused" and comma == "," and second is "500" | "050" | "500.5")

  found = complaints(:questionnaire, "{opening}\nif {before} {first}{comma}{second}{after}")
  expect found.map(it => it.starts_with("13: ") and it.contains("two ways"))
    == if is_ambiguous { [true][..] } else { [] }
}

test "a limit in thousands gets the same advice, and choices that are digits get none" {
  expect complaints(:questionnaire, "{opening}\nif rooms >= 1,200,000")
    == ["13: “1,200,000” can be read in two ways. Write “1200000” or “1, 200, 000”."]
  expect complaints(:questionnaire, "code: Code?\nchoose 1,200\nnext: Next?\ntext\nif code = 1,200")
    == []
}

// Each form's name, and what it lists.
fn forms_in(section: Str) -> List<Text>? {
  (questionnaire, problems) = read_questionnaire("{opening}\n{section}")
  expect problems == []
  (try questionnaire.forms).map(form => {
    names = ["travel", "rooms", "person", "job", "last"].filter(name => form.listed.has(name))
    "{form.name}: {names.join(" ")}"
  })
}

test "a form is read in any capitals and order, and compares members if it asks about them" {
  expect forms_in(
    "[CALLBACKS]\n# Three.\nHome  visit : ROOMS,travel, rooms,\nwork: Job\nroster: Person"
  ) == some(["Home visit: travel rooms", "work: person job", "roster: person"])
  expect forms_in("[Callbacks]") == some([]) and forms_in("") is none
}

test "each faulty form is a problem on its line, for its own reason" {
  (line, message) = each(
    ("work: works, hours", "The rule for works reads age, which this form leaves out."),
    ("extra: salary", "No question is called salary."),
    ("empty:", "After the colon, list the questions that this form repeats."),
    ("empty: ,", "After the colon, list the questions that this form repeats."),
    ("HOME: farms", "There's already a form called HOME."),
    ("debt: farm_loan", "The rule for farm_loan reads farms and loan, which this form leaves out."),
    (": farms", "Name the form before the colon."),
    ("number", "Write a form as its name and its questions, such as “short: rooms, age”."),
    ("[Each person]", "The sections end with [Callbacks]."),
    ("[Callbacks]", "The sections end with [Callbacks]."),
  )

  forms = "[Callbacks]\nhome: tenure\nroster: person"
  expect complaints(:questionnaire, "{sample.sources.questionnaire}{forms}\n{line}")
    == ["118: {message}"]
}

test "a form's gaps are all named, on either side of an “or”, and its name is taken all the same" {
  rules = "if rooms > 1 or job = refused\nmore: More?\ntext\nif travel = car"
  expect complaints(
    :questionnaire,
    "{opening}\n{rules}\n[Callbacks]\na: rooms, last, more\na: rooms",
  )
    == [
      "18: The rule for last reads job, which this form leaves out. The rule for more reads travel, which this form leaves out.",
      "19: There's already a form called a.",
    ]
}

test "a question may only be called form if there's no [Callbacks] section" {
  questions = "a: A?\nnumber\nForm: Which form?\ntext"
  expect complaints(:questionnaire, questions) == []
  expect complaints(:questionnaire, "{questions}\n[Callbacks]{each("", "\nshort: a")}")
    == ["3: With a [Callbacks] section, the callbacks sheet uses the name form."]
}

test "a tolerance is an amount or a percentage, whatever its capitals and spacing" {
  (line, tolerance) = each(
    ("number within 2", some(Tolerance.amount(2))),
    ("number within 0", some(Tolerance.amount(0))),
    ("NUMBER  WITHIN\t1.5", some(Tolerance.amount(1.5))),
    ("number within 10%", some(Tolerance.percentage(10))),
    ("Number Within 6 %", some(Tolerance.percentage(6))),
    ("number within 150.5\u{a0}%", some(Tolerance.percentage(150.5))),
    ("number", none),
  )

  (questionnaire, problems) = read_questionnaire("a: A?\n{line}\nb: B?\nnumber")
  expect problems == [] and questionnaire.household[0].kind == :number
  expect questionnaire.household.map(it => it.tolerance) == [tolerance, none]
}

test "a faulty tolerance is a problem on its line, and on no other" {
  (line, message) = each(
    ("number within", "After “within”, write one number"),
    ("number within -1", "A tolerance can't be negative."),
    ("number within -1%", "A tolerance can't be negative."),
    ("number within two", "After “within”, write one number"),
    ("number within 1,5", "After “within”, write one number"),
    ("number within 1 5", "After “within”, write one number"),
    ("number within %", "After “within”, write one number"),
    ("number within 5%%", "After “within”, write one number"),
    ("number within 0.00001", "After “within”, write one number"),
    ("text within 1", "Only a number question can have a tolerance."),
  )

  found = complaints(:questionnaire, "a: A?\n{line}\nb: B?\ntext\nif a = refused")
  expect found.size == 1 and found[0].starts_with("2: {message}")
}
