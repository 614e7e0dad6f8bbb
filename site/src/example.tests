// The survey that README.md goes through, and some changes to it.
import test_tabs { BrowserTab, css, open_tab }
import ./reading/survey { Source, Sources }
import ./testing/pages { fill, go_to, open_with, reading, totals }

with test_tabs

const example = Sources {
  questionnaire: """
    tenure: Owned or rented?
      choose Owned, Rented
    rent: What is the rent?
      number
      if tenure = Rented
    arrears: Is any overdue?
      choose Yes, No
      if tenure = Rented
    """,
  interviews: """
    household,interviewer,tenure,rent,arrears
    A,Kim,Owned,,
    B,Kim,Rented,300,No
    """,
  callbacks: """
    household,tenure,rent,arrears
    A,Rented,450,refused
    B,Owned,,
    """,
}

test "the example is typed in, settled and downloaded, with commas or with bars" {
  set_time_limit(120s)
  separator = each(",", "|")
  tab = open_tab("/")
  go_to(tab, "survey")
  tab.click("Start blank")
  tab.click("Start over")
  fill(tab, :questionnaire, example.questionnaire)
  for sheet in [Source.interviews, :callbacks] {
    fill(tab, sheet, example.text(sheet).replace(",", separator))
  }

  go_to(tab, "households")
  expect tab.texts(css("h1")) == ["3 differences, 1 cause"]
  tab.click(css(".callback .choice"))
  expect tab.texts(css(".verdict p")) == ["One slip by Kim. Shortened the call by 2 questions."]
  go_to(tab, "interviewers")
  expect tab.has_text(css("hgroup"), "These counts may change, with 1 cause still to settle.")

  go_to(tab, "households")
  tab.click("Next household")
  tab.click(css(".callback .choice"))
  expect tab.texts(css(".verdict p")) == ["One slip by Kim. Lengthened the call by 2 questions."]
  go_to(tab, "interviewers")
  expect not tab.has_text(css("hgroup"), "These counts may change")
  expect totals(tab) == ["Kim | 2 | 6 | 0 | 2 | 1 | 2 | 2 | 100.0%"]

  go_to(tab, "households")
  tab.click("Settled record")
  tab.click("All settled records")
  expect tab.downloads()[0].text().lines() == [
    "household,interviewer,person,tenure,rent,arrears,in household",
    "A,Kim,,Rented,450,refused,",
    "B,Kim,,Owned,skipped,skipped,",
  ]
}

test "an interviewer in the callbacks isn't used" {
  set_time_limit(120s)
  callbacks = "household,interviewer,tenure,rent,arrears\nA,Lee,Rented,450,refused\nB,Lee,Owned,,"
  tab = open_with(Sources { ..example, callbacks }, "/?screen=survey")
  tab.click(css("[role=tab]", text: "Callbacks"))
  expect reading(tab)[1..] == ["Columns that aren't used: interviewer."]
  go_to(tab, "interviewers")
  expect totals(tab) == ["Kim | 2 | 6 | 2 | 0 | 0 | 0 | 2 | 0.0%"]
}

test "an address that names no household opens the first, where nobody is listed" {
  tab = open_with(example, "/?household=nowhere")
  expect tab.texts(css(".household > header .eyebrow")) == ["A · interviewed by Kim"]
  tab.click("People")
  expect tab.is_visible("Neither call lists anyone in this household.")
}

test "there's nothing to compare unless some household has both calls" {
  tab = open_with(Sources { ..example, callbacks: "household,tenure,rent,arrears\nC,Owned,," })
  expect tab.texts(css("h1")) == ["Nothing to compare yet"]
  expect tab.is_visible(
    "Add a questionnaire, and at least one household that has both an interview and a callback."
  )
}

fn is_unsaved(tab: BrowserTab, what: Str) -> Bool {
  tab.texts(css(".unsaved")) is [notice] and notice.starts_with("Your latest {what} aren't saved.")
}

test "the notice says whether it's decisions, edits or both that are unsaved" {
  set_time_limit(120s)
  tab = open_with(example)
  tab.set_storage_full(true)
  tab.click(css(".callback .choice"))
  expect is_unsaved(tab, "decisions")

  go_to(tab, "survey")
  fill(tab, :questionnaire, "# A comment.\n{example.questionnaire}")
  expect is_unsaved(tab, "decisions and edits to the survey")

  tab.set_storage_full(false)
  go_to(tab, "households")
  tab.click(css(".interview .choice"))
  expect is_unsaved(tab, "edits to the survey")
}
