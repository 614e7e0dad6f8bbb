import test_tabs { BrowserTab, css, open_tab, wait }
import ../sample/sample
import ../testing/pages { badges, fill, reading }

with test_tabs

const pets =
  "pet: Do you have a pet?\n  choose Yes, No\nname: What's its name?\n  text\n  if pet = Yes"

fn start_blank() -> BrowserTab {
  tab = open_tab("/?screen=survey")
  tab.click("Start blank")
  tab.click("Start over")
  tab
}

test "the sample is summed up" {
  set_time_limit(120s)
  tab = open_tab("/?screen=survey")
  expect reading(tab) == ["Read 12 questions for the household, and 17 for each person."]
  tab.click(css("[role=tab]", text: "Interviews"))
  expect reading(tab) == ["Read 9 households and 18 people.", "Not called back: Castillo."]
}

test "a survey of one's own is typed in, compared and kept" {
  set_time_limit(120s)
  tab = start_blank()
  expect tab.value("Text of the questionnaire") == ""
  fill(tab, :questionnaire, pets)
  fill(tab, :interviews, "household,interviewer,pet,name\nFlat 4 & 5,Kim,no")
  fill(tab, :callbacks, "household,pet,name,gps\nFlat 4 & 5,yes,Rex\nFlat 9,no")
  expect reading(tab) == [
    "Read 2 households and 0 people.",
    "No interview to compare with: Flat 9.",
    "Columns that aren't used: gps.",
  ]

  tab.reload()
  tab.click("Households")
  expect tab.texts(css("h1")) == ["2 differences, 1 cause"]
}

test "a mistake is pointed out, and holds up the comparison until it's fixed" {
  set_time_limit(120s)
  tab = open_tab("/?screen=survey")
  original = tab.value("Text of the questionnaire")
  fill(tab, :questionnaire, original.replace("if sold = Yes", "if sould = Yes"))
  expect reading(tab) == ["Line 37: No question above this one is called sould."]
  tab.click("Interviewers")
  expect tab.is_visible("The survey has 1 problem to fix first.")
  tab.click("Open the survey")
  fill(tab, :questionnaire, original)
  tab.click("Interviewers")
  expect tab.texts(css("h1")) == ["3 slips shortened a call"]
}

test "the sheets wait for a questionnaire whose wording or choices are missing" {
  set_time_limit(120s)
  tab = start_blank()
  fill(tab, :questionnaire, "rooms:\n  number\npets: Any pets?\n  choose Yes,,No")
  expect reading(tab) == [
    "Line 1: Write the question after the colon.",
    "Line 4: List the choices, with a comma between each two.",
  ]

  tab.click(css("[role=tab]", text: "Interviews"))
  expect reading(tab) == ["This will be read once the questionnaire is ready."]
}

test "only the first few of many problems are listed" {
  set_time_limit(120s)
  tab = start_blank()
  fill(tab, :questionnaire, "oops\n".repeat(8))
  expect reading(tab).size == 6 and reading(tab)[5] == "And 3 more."
}

test "an opened file replaces the text, until it's put back" {
  set_time_limit(120s)
  tab = start_blank()
  fill(tab, :questionnaire, "# Mine")
  tab.add_file("pets.txt", "text/plain", pets.bytes)
  tab.drop_files(css(".editor"), ["pets.txt"])
  expect tab.value("Text of the questionnaire") == pets
  tab.click("Put back")
  expect tab.value("Text of the questionnaire") == "# Mine"
}

fn open_text(tab: BrowserTab, name: Str, text: Str) {
  tab.add_file(name, "text/plain", text.bytes)
  tab.drop_files(css(".editor"), [name])
}

test "a questionnaire that the wrong file replaced can still be put back a minute later" {
  set_time_limit(120s)
  tab = start_blank()
  fill(tab, :questionnaire, pets)
  open_text(tab, "interviews.csv", "household,pet")
  wait(1m)
  tab.click("Put back")
  expect tab.value("Text of the questionnaire") == pets
}

test "putting a text back doesn't silently erase what has been typed since" {
  set_time_limit(120s)
  tab = start_blank()
  fill(tab, :questionnaire, "# Mine")
  open_text(tab, "pets.txt", pets)
  fill(tab, :questionnaire, "# Newer")
  tab.click("Put back")
  tab.press("escape")
  expect tab.value("Text of the questionnaire") == "# Newer"
}

type Meanwhile = typing | second_file | starting_over | other_tab

test "whatever changed the text since a file was opened, both texts last until one is chosen" {
  set_time_limit(120s)
  tab = start_blank()
  fill(tab, :questionnaire, "# Mine")
  open_text(tab, "pets.txt", pets)
  match Meanwhile.all[each(0..Meanwhile.all.size)] {
    :typing => fill(tab, :questionnaire, "# Newer")
    :second_file => {
      open_text(tab, "newer.txt", "# Newer")
      tab.click(css(".toast:first-child button", text: "×"))
    }
    :starting_over => {
      tab.click("Load the sample")
      tab.click("Start over")
    }
    :other_tab => tab.store(:local, "sources", `{"questionnaire":"# Newer"}`)
  }

  newer = tab.value("Text of the questionnaire")
  for (answer, text) in [("Cancel", newer), ("Replace it", "# Mine")] {
    wait(1m)
    tab.click("Put back")
    tab.click(answer)
    expect tab.value("Text of the questionnaire") == text
  }
}

test "a file that isn't text changes nothing" {
  set_time_limit(120s)
  tab = open_tab("/?screen=survey")
  tab.add_file("book.xlsx", "application/zip", [0x50, 0x4b, 0xff, 0xfe])
  tab.drop_files(css(".editor"), ["book.xlsx"])
  expect tab.has_text(css(".toast"), "book.xlsx isn't UTF-8 text.")
  expect reading(tab) == ["Read 12 questions for the household, and 17 for each person."]
}

test "starting over asks first, and forgets the decisions" {
  set_time_limit(120s)
  tab = open_tab("/")
  tab.click(css("#cause-1 .callback button"))
  tab.click("Survey")
  tab.click("Start blank")
  tab.press("escape")
  expect not tab.is_disabled("Undo")
  tab.click("Load the sample")
  tab.click("Start over")
  tab.click("Households")
  expect tab.is_disabled("Undo") and badges(tab)[0] == "4 to settle"
}

test "a blank survey keeps no decision for a household of the same name" {
  set_time_limit(120s)
  tab = start_blank()
  for source in Source.all { fill(tab, source, sample.sources.text(source)) }

  tab.click("Households")
  expect tab.texts(css(".done")) == ["1 of 8 finished"]
}

fn finished(tab: BrowserTab) -> List<Text> {
  tab.click("Households")
  tab.texts(css(".done"))
}

test "opening a sheet keeps the decisions, as the screen says" {
  set_time_limit(120s)
  tab = open_tab("/?screen=survey")
  expect tab.is_visible("Opening new sheets keeps your decisions. For a new round, clear them.")
  tab.click(css("[role=tab]", text: "Callbacks"))
  open_text(tab, "callbacks.csv", "{sample.sources.callbacks}\n")
  expect finished(tab) == ["4 of 8 finished"]
}

test "clearing the decisions asks first, removes them all with their history, and keeps the texts" {
  set_time_limit(120s)
  tab = open_tab("/?household=navarro")
  tab.click("Same person")
  tab.click("Survey")
  tab.click("Clear decisions")
  tab.click("Cancel")
  expect finished(tab) == ["4 of 8 finished"] and not tab.is_disabled("Undo")

  tab.click("Survey")
  tab.click("Clear decisions")
  tab.click("Clear them")
  expect finished(tab) == ["1 of 8 finished"] and tab.is_disabled("Undo")

  tab.visit("/?household=navarro")
  tab.reload()
  expect tab.is_visible("Same person") and finished(tab) == ["1 of 8 finished"]
  expect badges(tab)[7] == "Calls agree"
  tab.click("Survey")
  for source in Source.all {
    tab.click(css("[role=tab]", text: source.title))
    expect tab.value("Text of the {source.name}") == sample.sources.text(source)
  }
}

test "clearing the decisions keeps a questionnaire of one's own, and stops another tab's Undo" {
  set_time_limit(120s)
  other = open_tab("/")
  other.click(css("#cause-1 .callback button"))
  tab = open_tab("/?screen=survey")
  fill(tab, :questionnaire, pets)
  tab.click("Clear decisions")
  tab.click("Clear them")
  tab.reload()
  tab.click(css("[role=tab]", text: "Questionnaire"))
  expect tab.value("Text of the questionnaire") == pets and other.is_disabled("Undo")
}

test "the blank sheet has the columns that the questionnaire needs" {
  set_time_limit(120s)
  tab = start_blank()
  fill(tab, :questionnaire, pets)
  tab.click(css("[role=tab]", text: "Interviews"))
  tab.click("Blank sheet")
  expect tab.downloads()[0].text().lines() == ["household,interviewer,pet,name"]
}

test "an edit that's made by a key of the editor is saved too" {
  set_time_limit(120s)
  tab = start_blank()
  fill(tab, :questionnaire, "  a")
  tab.press("enter")
  tab.press("tab")
  typed = tab.value("Text of the questionnaire")
  tab.reload()
  expect typed.size > 4 and tab.value("Text of the questionnaire") == typed
}

test "a browser with no room says so, and keeps what was typed on the screen" {
  set_time_limit(120s)
  tab = start_blank()
  tab.set_storage_full(true)
  fill(tab, :questionnaire, pets)
  expect tab.value("Text of the questionnaire") == pets
  expect reading(tab) == ["Read 2 questions for the household, and 0 for each person."]
  expect tab.screen().contains("saved")
}

test "Undo says what it did, even while the survey can't be compared" {
  set_time_limit(120s)
  tab = open_tab("/")
  tab.click(css("#cause-1 .callback button"))
  tab.click("Survey")
  fill(tab, :questionnaire, "oops")
  tab.click("Undo")
  expect tab.has_text(css(".toast"), "Undid a decision about okafor.")
}

test "forms are explained, read back, and given their columns in the blank sheets" {
  set_time_limit(120s)
  tab = start_blank()
  expect tab.is_visible("Shorter callbacks")
  fill(tab, :questionnaire, "{pets}\n[Callbacks]\nshort: name\nroster: person")
  expect reading(tab) == ["Line 7: The rule for name reads pet, which this form leaves out."]
  fill(tab, :questionnaire, "{pets}\n[Callbacks]\nshort: pet\nroster: person")
  expect reading(tab)[1..] == ["Callback forms: short, roster."]

  for title in ["Interviews", "Callbacks"] {
    tab.click(css("[role=tab]", text: title))
    tab.click("Blank sheet")
  }

  expect tab.has_text(css("aside"), "Without that column, every household has the first form.")
  expect tab.downloads().map(file => Text(file.text().lines()[0]))
    == ["household,interviewer,person,pet,name", "household,form,person,pet,name"]
}

test "tolerances are explained, and a faulty one is shown on its line" {
  set_time_limit(120s)
  tab = start_blank()
  expect tab.is_visible("Numbers that are close enough")
  fill(tab, :questionnaire, "pay: Pay?\nnumber within -10%")
  expect reading(tab) == ["Line 2: A tolerance can't be negative."]
  fill(tab, :questionnaire, "pay: Pay?\nnumber within 10%")
  expect reading(tab) == ["Read 1 question for the household, and 0 for each person."]
}
