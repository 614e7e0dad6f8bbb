// Takes made-up surveys from their text to their downloads, and compares those with a plain model.
// The model goes by names and by the text of each cell, and calls none of the page's code.
import random
import ../reading/survey { Sources, read_survey }
import ../rules/decisions { Decisions, HandPair }
import ../rules/reviews { Review }
import ../testing/surveys { review_of }
import ./call_sheet { call_sheet_csv }
import ./records { record_rows, records_csv }
import ./tallies { slip_rows, tallies_csv, tally }

const household_questions: List<Text> = ["a", "b", "c"]
const person_questions: List<Text> = ["x", "y", "z"]
const people: List<Text> = ["Ana", "Bo", "Cy"]

data Comparison { question: Text, operator: Text, operand: Text }

// One comparison on each line has to be true.
type Lines = List<List<Comparison>>

// One question, as it's put to someone. `who` is empty for the household, and so is a blank cell.
data Item {
  who: Text,
  question: Text,
  lines: Lines,
  interview: Text,
  callback: Text,
  ruling: Text,
  is_excused: Bool,
  is_repeated: Bool = true,
  tolerance: Text = "",
}

// What a record holds for each person and question.
type Record = Map<(Text, Text), Text>

fn Item.key(self) -> (Text, Text) { (@who, @question) }

fn Item.source(self, comparison: Comparison) -> (Text, Text) {
  (if household_questions.has(comparison.question) { "" } else { @who }, comparison.question)
}

fn Item.passes(self, comparison: Comparison, record: Record) -> Bool {
  cell = record[@source(comparison)]
  if comparison.operator == "=" { return cell == comparison.operand }

  (some(number), some(limit)) = (cell.to_int(), comparison.operand.to_int()) else return false
  match comparison.operator {
    "!=" => number != limit
    "<" => number < limit
    "<=" => number <= limit
    ">" => number > limit
    else => number >= limit
  }
}

fn Item.is_reached(self, record: Record) -> Bool {
  @lines.all(line => line.any(it => @passes(it, record)))
}

fn Item.may_be_reached(self, record: Record) -> Bool {
  @lines.all(line => line.any(it => @passes(it, record) or is_open(record[@source(it)])))
}

fn is_open(cell: Str) -> Bool { cell is "unasked" | "disputed" | "waiting" }

fn is_answer(cell: Str) -> Bool { not is_open(cell) and was_put(cell) }

fn was_put(cell: Str) -> Bool { cell != "skipped" and cell != "not checked" }

fn record_of(items: [Item], written: fn(Item) -> Text) -> Record {
  var record: Record = Map()
  for item in items {
    cell = if written(item).is_empty() { Text("unasked") } else { written(item) }
    record[item.key()] = if item.is_reached(record) { cell } else { "skipped" }
  }

  record
}

fn is_in_dispute(first: Str, second: Str) -> Bool {
  first != second and was_put(first) and was_put(second)
}

fn settled_record(items: [Item], interview: Record, callback: Record) -> Record {
  var record: Record = Map()
  for item in items {
    (first, second) = (interview[item.key()], callback[item.key()])
    offers = if is_in_dispute(first, second) {
      [item.ruling, "disputed"]
    } else {
      [[first, second].first_where(is_answer) else "", item.ruling]
    }

    record[item.key()] = if item.is_reached(record) {
      offers.first_where(offer => not offer.is_empty()) else "unasked"
    } else if item.may_be_reached(record) {
      "waiting"
    } else {
      "skipped"
    }
  }

  record
}

fn is_within_tolerance(tolerance: Str, interview: Str, callback: Str) -> Bool {
  (some(first), some(second)) = (interview.to_int(), callback.to_int()) else return false
  limit = tolerance.replace("%", "").to_int() else return false
  hundredths = if tolerance.ends_with("%") { limit * first.abs() } else { limit * 100 }
  0 < (first - second).abs() * 100 <= hundredths
}

// A record, with another's cells for some questions.
fn borrowing(record: Record, other: Record, keys: [(Text, Text)]) -> Record {
  var mixed = copy record
  for key in keys { mixed[key] = other[key] }

  mixed
}

// Starts from the pairs that are within their tolerance, and takes out one at a time that could
// decide whether a question is asked.
fn close_enough(items: [Item], interview: Record, callback: Record) -> List<(Text, Text)> {
  var close = items
    .filter(it => is_within_tolerance(it.tolerance, interview[it.key()], callback[it.key()]))
    .map(it => it.key())
  unruled = items.map(item => Item { ..item, ruling: "" })
  loop {
    var sure = settled_record(unruled, interview, borrowing(callback, interview, close))
    for key in close { sure[key] = "disputed" }

    forking = close.find_where(key => {
      (first, second) = (borrowing(sure, interview, [key]), borrowing(sure, callback, [key]))
      items
        .filter(it => it.may_be_reached(sure))
        .any(
          item => item.lines.any(
            line => line.any(it => item.passes(it, first))
              != line.any(it => item.passes(it, second))
          )
        )
    }) else return close

    _ = close.remove(forking)
  }
}

// The position of the first slip to blame, for each question that the interview has wrong.
fn blame(items: [Item], interview: Record, settled: Record) -> Map<(Text, Text), Int> {
  var blamed = Map<(Text, Text), Int>()
  for at, item in items {
    (was, now) = (interview[item.key()], settled[item.key()])
    if was == now or now is "disputed" | "waiting" { continue }

    (taken, missed) = if was == "skipped" { (settled, interview) } else { (interview, settled) }
    barriers = item.lines.filter(
      line => line.all(
        it => not item.passes(it, missed) and missed[item.source(it)] is not "disputed" | "waiting"
      )
    )
    culprits = barriers.flat_map(line => line.filter(it => item.passes(it, taken)))
    blamed[item.key()] = culprits.map(it => blamed[item.source(it)]).min() else at
  }

  blamed
}

// Each slip that counts, with the questions that it cut.
fn slips_of(items: [Item], interview: Record, settled: Record) -> List<(Item, Int)> {
  blamed = blame(items, interview, settled)
  var slips = List<(Item, Int)>()
  for at, item in items {
    if blamed.get(item.key()) != at or item.is_excused { continue }
    under = items.filter(it => blamed.get(it.key()) == at)
    should_have_asked = under.count(it => settled[it.key()] != "skipped")
    slips.push((item, should_have_asked - under.count(it => not it.interview.is_empty())))
  }

  slips
}

// Works the digits out by long division, and rounds on the second place.
fn percentage(part: Int, whole: Int) -> Text {
  if whole == 0 { return "" }
  hundredths = part * 10_000 / whole
  tenths = hundredths / 10 + if hundredths % 10 >= 5 { 1 } else { 0 }
  "{tenths / 10}.{tenths % 10}"
}

fn record_lines(settled: Record) -> List<Text> {
  members = people.filter(who => settled.get((who, "person")) is some(it) and it != "Not listed")
  if members.is_empty() {
    return ["H,Kim,,{cells(settled, "", household_questions)},,,,"]
  }

  household = cells(settled, "", household_questions)
  members.map(who => {
    belongs = if settled[(who, "person")] == "Listed" { "yes" } else { "unsettled" }
    "H,Kim,{who},{household},{cells(settled, who, person_questions)},{belongs}"
  })
}

fn cells(record: Record, who: Text, questions: [Text]) -> Text {
  row = questions.map(question => copy record[(who, question)]).join(",")
  row.replace("disputed", "unsettled").replace("waiting", "unsettled")
}

// Making up a survey.

fn pick(edit rng: random.Rng, choices: [Text]) -> Text { choices[rng.below(choices.size)] }

fn make_lines(edit rng: random.Rng, earlier: [Text]) -> Lines {
  var lines: Lines = []
  for _ in 0..rng.below(min(earlier.size, 2) + 1) {
    var line = List<Comparison>()
    for _ in 0..=rng.below(2) {
      operator = pick(edit rng, ["=", "!=", "<", "<=", ">", ">="])
      operands: List<Text> = if operator == "=" { ["1", "refused", "unknown"] } else { ["1", "2"] }
      question = pick(edit rng, earlier)
      line.push(Comparison { question, operator, operand: pick(edit rng, operands) })
    }

    lines.push(line)
  }

  lines
}

fn make_item(edit rng: random.Rng, who: Text, question: Text, lines: Lines) -> Item {
  answers: List<Text> = ["0", "1", "1", "2", "2", "3", "refused", "unknown", ""]
  interview = pick(edit rng, answers)
  callback = if rng.below(2) == 0 { interview } else { pick(edit rng, answers) }
  ruling = pick(edit rng, [interview, callback, callback, pick(edit rng, answers), ""])
  Item { who, question, lines, interview, callback, ruling, is_excused: rng.below(4) == 0 }
}

fn make_member(edit rng: random.Rng, who: Text, rules: Map<Text, Lines>) -> List<Item> {
  listings: List<Text> = ["Listed", "Listed", "Listed", "Not listed"]
  var listing = make_item(edit rng, who, "person", [])
  listing.interview = pick(edit rng, listings)
  listing.callback = pick(edit rng, listings)
  listing.ruling = pick(edit rng, ["Listed", "Not listed", ""])
  if listing.interview != "Listed" and listing.callback != "Listed" { return [] }

  is_listed = Comparison { question: "person", operator: "=", operand: "Listed" }
  var items: List<Item> = [listing]
  for question in person_questions {
    var item = make_item(edit rng, who, question, rules[question] + [[is_listed]])
    if listing.interview != "Listed" { item.interview = "" }
    if listing.callback != "Listed" { item.callback = "" }
    items.push(item)
  }

  items
}

// Picks some questions, and adds those that their rules read.
fn make_form(edit rng: random.Rng, rules: Map<Text, Lines>) -> List<Text> {
  var form = List<Text>()
  for _ in 0..=rng.below(3) { form.push(pick(edit rng, rules.keys() + ["person"])) }

  for question in rules.keys().reversed() {
    if not form.has(question) { continue }
    for line in rules[question] { form.append(line.map(it => copy it.question)) }
  }

  form
}

// Blanks what the callback didn't repeat. If it listed nobody, there are only the interview's
// people.
fn shorten(items: [Item], form: [Text]) -> List<Item> {
  has_members = form.any(name => name == "person" or person_questions.has(name))
  interviewed = items.filter(it => it.interview == "Listed").map(it => copy it.who)
  items.filter(it => has_members or it.who.is_empty() or interviewed.has(it.who)).map(item => {
    is_repeated = if item.question == "person" { has_members } else { form.has(item.question) }
    Item { ..item, is_repeated, callback: if is_repeated { item.callback } else { "" } }
  })
}

fn questionnaire_text(rules: Map<Text, Lines>, tolerances: Map<Text, Text>) -> Text {
  var text = ""
  for question, lines in rules {
    if question == person_questions[0] { text.add("[Each person]\n") }
    within = if tolerances.get(question) is some(it) { " within {it}" } else { "" }
    text.add("{question}: {question}?\nnumber{within}\n")
    for line in lines {
      text.add("if {line.map(it => "{it.question} {it.operator} {it.operand}").join(" or ")}\n")
    }
  }

  text
}

fn sheet_text(items: [Item], order: [Text], written: fn(Item) -> Text) -> Text {
  record = Map.of(items, item => (item.key(), written(item)))
  var text = "household,interviewer,person,a,b,c,x,y,z\n"
  text.add("H,Kim,,{cells(record, "", household_questions)}\n")
  for who in order {
    if record.get((who, "person")) != "Listed" { continue }
    text.add("H,Kim,{who},,,,{cells(record, who, person_questions)}\n")
  }

  text
}

fn key_at(review: Review, at: Size) -> (Text, Text) {
  step = review.steps[at]
  (if step.member is none { "" } else { review.who(at) }, step.question.name)
}

// Pairs namesakes and nobody else, and then makes the rulings, as the page would.
fn decide_on(sources: Sources, items: [Item]) -> Review {
  var decisions = Decisions {}
  guessed = review_of(sources)
  for person in guessed.interview.people {
    partner = guessed.callback.people.first_where(it => it.name == person.name)?.row
    decisions.pairs.push(HandPair { person: person.row, partner })
  }

  paired = review_of(sources, decisions)
  for at, step in paired.steps {
    item = items.first_where(it => it.key() == key_at(paired, at)) else panic("no such item")
    answer = step.question.kind.read(item.ruling) else continue
    var ruling = step.ruling_for(answer)
    ruling.is_excused = item.is_excused
    decisions.rulings[step.spot] = ruling
  }

  review_of(sources, decisions)
}

fn rows_of(sheet: Str) -> List<Text> { sheet.lines()[1..].map(line => Text(line)).sorted() }

test "the downloads agree with a plain model of the brief" (seed: u32) {
  (has_form, has_tolerances) = (each(false, true), each(false, true))
  var rng = random.new(Int(seed))
  questions = household_questions + person_questions
  var rules = Map<Text, Lines>()
  for at, question in questions { rules[question] = make_lines(edit rng, questions[..at]) }

  var items = List<Item>()
  for question in household_questions {
    items.push(make_item(edit rng, "", question, rules[question]))
  }

  for who in people[..rng.below(people.size + 1)] {
    items.append(make_member(edit rng, who, rules))
  }

  form = if has_form { make_form(edit rng, rules) } else { [] }
  if has_form { items = shorten(items, form) }
  var tolerances = Map<Text, Text>()
  for question in questions {
    if has_tolerances {
      tolerances[question] = pick(edit rng, ["0", "1", "2", "3", "50%", "100%"])
    }
  }

  for edit item in items { item.tolerance = tolerances.get(item.question) else "" }

  section = if has_form { "[Callbacks]\nshort: {form.join(", ")}" } else { "" }
  sources = Sources {
    questionnaire: "{questionnaire_text(rules, tolerances)}{section}",
    interviews: sheet_text(items, people, it => copy it.interview),
    callbacks: sheet_text(items, people.reversed(), it => copy it.callback),
  }

  review = decide_on(sources, items)
  interview = record_of(items, it => copy it.interview)
  var callback = record_of(items, it => copy it.callback)
  for item in items.filter(it => not it.is_repeated) { callback[item.key()] = "not checked" }

  close = close_enough(items, interview, callback)
  expect record_rows(review)
      .filter(it => review.audit.is_close(it.at))
      .map(it => key_at(review, it.at))
      .sorted()
    == close.sorted()

  // Whatever is ruled, the callback's numbers would have led the record along the same path.
  the_other_way = settled_record(items, borrowing(interview, callback, close), callback)
  callback = borrowing(callback, interview, close)
  settled = settled_record(items, interview, callback)
  expect settled.all(
    (key, cell) => cell == the_other_way[key]
      or (close.has(key) and is_answer(cell) and is_answer(the_other_way[key]))
  )

  expect rows_of(records_csv(read_survey(sources).questionnaire, [review])) == record_lines(settled)
  expect review.progress().is_finished() == not settled.any((_, cell) => is_open(cell))

  unasked = items.filter(it => settled[it.key()] == "unasked")
  expect rows_of(call_sheet_csv([review]))
    == unasked.map(it => "H,{it.who},{it.question},{it.question}?").sorted()

  slips = slips_of(items, interview, settled)
  expect slip_rows([review])
      .map(row => (row.who.replace("Household", ""), copy row.question, row.questions_cut))
      .sorted()
    == slips.map(((item, cut)) => (copy item.who, copy item.question, cut)).sorted()

  // Each unchecked answer that the record drops is under the slip that's to blame for that.
  blamed = blame(items, interview, settled)
  dropped = items.filter(
    it => not it.is_repeated and is_answer(interview[it.key()]) and settled[it.key()] == "skipped"
  )
  expect review.audit.drops().map(it => (key_at(review, it.at), key_at(review, it.cause))).sorted()
    == dropped.map(it => (it.key(), items[blamed[it.key()]].key())).sorted()

  differences = items.count(it => it.is_repeated and interview[it.key()] != callback[it.key()])
  open = items.count(
    it => is_in_dispute(interview[it.key()], callback[it.key()])
      and it.ruling.is_empty()
      and settled[it.key()] != "skipped"
  )
  cuts = slips.map(slip => slip.1).filter(cut => cut > 0)
  checked = items.filter(it => was_put(interview[it.key()]) and was_put(callback[it.key()]))
  rate = percentage(slips.count(slip => checked.has(slip.0)), checked.size)
  expect rows_of(tallies_csv(tally([review])))
    == ["Kim,1,{differences},{open},{slips.size},{cuts.size},{cuts.sum()},{checked.size},{rate}"]
}
