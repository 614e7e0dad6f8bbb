import json
import test_tabs { BrowserTab, css, open_tab }
import ../reading/survey { Sources }

with test_tabs

fn rows_of(tab: BrowserTab, cells: Str) -> List<Text> {
  tab.texts(cells).chunks(7).map(row => row.join(" | "))
}

test "each interviewer's slips are counted, and only the shortening ones add to the bar" {
  set_time_limit(120s)
  tab = open_tab("/?screen=interviewers")
  expect tab.texts(css("h1")) == ["3 slips shortened a call"]
  expect tab.has_text(css("hgroup"), "with 8 causes still to settle")
  expect rows_of(tab, css(".tallies tbody td")) == [
    "Dana Reyes | 3 | 43 | 5 | 2 | 2 | 6",
    "Priya Nair | 2 | 4 | 2 | 1 | 1 | 2",
    "Tomás Silva | 3 | 11 | 1 | 1 | 0 | 0",
  ]
  expect rows_of(tab, css(".slips tbody td")) == [
    "Dana Reyes | Mwangi | Household | farms | Unknown | Yes | 4 shorter",
    "Dana Reyes | Mwangi | Peter | ill | No | Yes | 2 shorter",
    "Priya Nair | Tran | Bao | ill | Unasked | Yes | 2 shorter",
    "Tomás Silva | Petrov | Ivan | works | Yes | No | 4 longer",
  ]

  pieces = tab.texts(css(".bar span")).size
  first = tab.bounding_box(css(".bar span[data-tip^='Mwangi, Household']")).width
  second = tab.bounding_box(css(".bar span[data-tip^='Tran']")).width
  expect pieces == 3 and (first - 2.0 * second).abs() < 1.0
}

test "twelve differences from one missing person are one slip, until it's excused" {
  set_time_limit(120s)
  tab = open_tab("/")
  tab.click(css("#cause-4 .callback button"))
  tab.click("Interviewers")
  expect rows_of(tab, css(".tallies tbody td"))[0] == "Dana Reyes | 3 | 43 | 4 | 3 | 3 | 17"
  expect tab.texts(css("h1")) == ["4 slips shortened a call"]
  tab.click("Okafor")
  tab.click("Not the interviewer's fault")
  tab.click("Interviewers")
  expect rows_of(tab, css(".tallies tbody td"))[0] == "Dana Reyes | 3 | 43 | 4 | 2 | 2 | 6"
  expect not tab.texts(css(".slips tbody td")).has("Okafor")
}

test "an interviewer's bar has all their slips, however their name was typed" {
  set_time_limit(120s)
  tab = open_tab("/")
  tab.store(:local, "sources", json.encode(Sources {
    questionnaire: "a: A?\nnumber",
    interviews: "household,interviewer,a\nH1,Dana Reyes\nH2,dana reyes",
    callbacks: "household,a\nH1,1\nH2,1",
  }))

  tab.click(css(".callback .choice"))
  tab.click("Next household")
  tab.click(css(".callback .choice"))
  tab.click("Interviewers")
  expect rows_of(tab, css(".tallies tbody td")) == ["Dana Reyes | 2 | 2 | 0 | 2 | 2 | 2"]
  expect tab.count(css(".bar span")) == 2
}

test "the counts can be downloaded" {
  set_time_limit(120s)
  tab = open_tab("/?screen=interviewers")
  tab.click("Download counts")
  expect tab.downloads()[0].text().lines()[..2] == [
    "interviewer,households,differences,open_causes,slips,shortening_slips,questions_cut",
    "Dana Reyes,3,43,5,2,2,6",
  ]
}
