import test_tabs { BrowserTab, css, open_tab, wait }
import ../reading/survey { Sources }
import ../sample/variants { short_callbacks, with_kind }
import ../sample/sample
import ../testing/pages { open_with }

with test_tabs

// The cells of each row that the search finds, without the question.
fn rows_about(tab: BrowserTab, words: Str) -> List<Text> {
  tab.type(css("input[type=search]"), words)
  wait(1s)
  tab.texts(css("tbody td")).chunks(6).map(row => [row[0]] + row[2..]).map(row => row.join(" | "))
}

test "the record shows each call beside what was settled, and why" {
  set_time_limit(120s)
  tab = open_tab("/")
  tab.click(css("#cause-1 .callback button"))
  tab.click(css("#cause-2 .interview button"))
  tab.click(css("#cause-3 .callback button"))
  tab.click("Settled record")
  expect rows_about(tab, "Household farm") == [
    "Household | No | Yes | Yes | Your ruling",
    "Household | Skipped | Skipped | Unasked | Still to ask",
  ]
  expect rows_about(tab, "looking") == ["Ngozi | No | Skipped | Skipped | Off the path"]
  expect rows_about(tab, "kind of work") == [
    "Emeka | Bus driver | Bus driver | Bus driver | Both calls",
    "Ngozi | Skipped | Cook | Cook | Callback only",
    "Chidi | Skipped | Phone repairs | Waiting | Not yet settled",
  ]

  tab.click("Show what every path skips")
  expect rows_about(tab, "looking").size == 4
}

test "the download has the settled answers of every household" {
  set_time_limit(120s)
  tab = open_tab("/?household=haddad")
  tab.click(css(".callback .choice"))
  tab.click("Settled record")
  tab.click("All settled records")
  file = tab.downloads()[0]
  expect file.name == "settled-records.csv" and file.text().lines().size == 1 + 18
  expect file.text().contains("Haddad,Tomás Silva,Omar,Owned,skipped,skipped,No,No,skipped,")
}

test "the record follows an Undo that takes a member away" {
  set_time_limit(120s)
  tab = open_tab("/?household=navarro")
  tab.click("Two people")
  tab.click("Settled record")
  expect rows_about(tab, "How old are they?").size == 4
  tab.click("Undo")
  expect rows_about(tab, "How old are they?") == [
    "Lucía | 44 | 44 | 44 | Both calls",
    "Mateo | 14 | 16 | Disputed | Not yet settled",
    "Abuela | 71 | 71 | 71 | Both calls",
  ]
}

test "an answer that's off its call's path is shown beside that call, and isn't used" {
  set_time_limit(120s)
  tab = open_with(Sources {
    questionnaire: "a: A?\nnumber\nb: Stray?\nnumber\nif a > 1",
    interviews: "household,interviewer,a,b\nH1,Kim,1,77",
    callbacks: "household,a,b\nH1,1",
  })

  tab.click("Settled record")
  expect rows_about(tab, "Stray")
    == ["Household | Skipped (but has “77”) | Skipped | Skipped | Off the path"]
}

test "a question outside the form is not checked, whether the interview answered it or not" {
  set_time_limit(120s)
  tab = open_with(short_callbacks(), "/?household=lindqvist")
  tab.click("Settled record")
  expect rows_about(tab, "Erik earn") == ["Erik | Refused | Not checked | Refused | Not checked"]
  expect tab.count(css("td .callback .entry.unchecked")) == 1 and tab.count(css(".differs")) == 0

  tab.click("Show what every path skips")
  expect rows_about(tab, "Erik looking")
    == ["Erik | Skipped | Not checked | Skipped | Off the path"]
}

test "a number that's close enough is the interview's in the record and its download" {
  set_time_limit(120s)
  tab = open_with(with_kind(sample.sources, "hours", "number within 2"), "/?household=lindqvist")
  tab.click("Settled record")
  expect rows_about(tab, "For how many hours?")
    == ["Erik | 40 | 40 | 40 | Both calls", "Maja | 36 | 38 | 36 | Close enough"]
  expect tab.count(css(".differs")) == 0

  tab.click("All settled records")
  expect tab.downloads()[0].text().contains("Yes,Teacher,36,Employer")
}
