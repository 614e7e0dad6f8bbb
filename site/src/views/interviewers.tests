import test_tabs { css, open_tab }
import ../reading/survey { Sources }
import ../testing/pages { open_with, rows_of, totals }

with test_tabs

test "each interviewer's slips are counted, and only the shortening ones add to the bar" {
  set_time_limit(120s)
  tab = open_tab("/?screen=interviewers")
  expect tab.texts(css("h1")) == ["3 slips shortened a call"]
  expect tab.has_text(css("hgroup"), "with 8 causes still to settle")
  expect totals(tab) == [
    "Dana Reyes | 3 | 43 | 5 | 2 | 2 | 6 | 82 | 2.4%",
    "Priya Nair | 2 | 4 | 2 | 1 | 1 | 2 | 57 | 1.8%",
    "Tomás Silva | 3 | 11 | 1 | 1 | 0 | 0 | 55 | 1.8%",
  ]
  expect rows_of(tab, css(".slips tbody td"), 7) == [
    "Dana Reyes | Mwangi | Household | farms | Unknown | Yes | 4 shorter",
    "Dana Reyes | Mwangi | Peter | ill | No | Yes | 2 shorter",
    "Priya Nair | Tran | Bao | ill | Unasked | Yes | 2 shorter",
    "Tomás Silva | Petrov | Ivan | works | Yes | No | 4 longer",
  ]

  pieces = tab.texts(css(".bar span")).size
  first = tab.bounding_box(css(".bar span[data-tip^='Mwangi, Household']")).width
  second = tab.bounding_box(css(".bar span[data-tip^='Tran']")).width
  expect pieces == 3 and (first - 2.0 * second).abs() < 1.0
}

test "twelve differences from one missing person are one slip, until it's excused" {
  set_time_limit(120s)
  tab = open_tab("/")
  tab.click(css("#cause-4 .callback button"))
  tab.click("Interviewers")
  expect totals(tab)[0] == "Dana Reyes | 3 | 43 | 4 | 3 | 3 | 17 | 82 | 3.7%"
  expect tab.texts(css("h1")) == ["4 slips shortened a call"]
  tab.click("Okafor")
  tab.click("Not the interviewer's fault")
  tab.click("Interviewers")
  expect totals(tab)[0] == "Dana Reyes | 3 | 43 | 4 | 2 | 2 | 6 | 82 | 2.4%"
  expect not tab.texts(css(".slips tbody td")).has("Okafor")
}

test "an interviewer's bar has all their slips, however their name was typed" {
  set_time_limit(120s)
  tab = open_with(Sources {
    questionnaire: "a: A?\nnumber",
    interviews: "household,interviewer,a\nH1,Dana Reyes\nH2,dana reyes",
    callbacks: "household,a\nH1,1\nH2,1",
  })

  tab.click(css(".callback .choice"))
  tab.click("Next household")
  tab.click(css(".callback .choice"))
  tab.click("Interviewers")
  expect totals(tab) == ["Dana Reyes | 2 | 2 | 0 | 2 | 2 | 2 | 2 | 100.0%"]
  expect tab.count(css(".bar span")) == 2
}

test "the counts can be downloaded" {
  set_time_limit(120s)
  tab = open_tab("/?screen=interviewers")
  tab.click("Download counts")
  expect tab.downloads()[0].text().lines()[..2] == [
    "interviewer,households,differences,open_causes,slips,shortening_slips,questions_cut,checked,slip_rate",
    "Dana Reyes,3,43,5,2,2,6,82,2.4",
  ]
}

test "rates sort as numbers, and with nothing checked there's a dash, which downloads as a blank" {
  set_time_limit(120s)

  // Al has one slip in 11 answers, Bo one in 1 and Cy one in 4. Di's roster has nobody on it.
  rosters = [("A", "Al", 10), ("B", "Bo", 0), ("C", "Cy", 3)]
  rows = rosters.flat_map(
    ((household, name, size)) => List.filled_by(
      size + 1,
      at => "{household},{name},{if at < size { "P{at}" } else { "" }}",
    )
  )
  tab = open_with(Sources {
    questionnaire: "a: A?\nnumber\n[Callbacks]\nfull: a, person\nroster: person",
    interviews: "household,interviewer,person,a\nD,Di\n{rows.map(row => "{row},1").join("\n")}",
    callbacks: "household,interviewer,person,a,form\nD,,,,roster\n{rows.map(row => "{row},2,full").join("\n")}",
  })

  for household in ["a", "b", "c"] {
    tab.visit("/?household={household}")
    tab.click(css(".callback .choice"))
  }

  tab.click("Interviewers")
  tab.click(css(".tallies th button", showing: "Slip rate"))
  cells = tab.texts(css(".tallies tbody td")).chunks(9).map(row => "{row[0]} {row[7]} {row[8]}")
  expect cells == ["Al 11 9.1%", "Cy 4 25.0%", "Bo 1 100.0%", "Di 0 —"]

  tab.click("Download counts")
  expect tab.downloads()[0].text().lines().has("Di,1,0,0,0,0,0,0,")
}

test "the last column is in view on a laptop's screen" {
  set_time_limit(120s)
  tab = open_tab("/?screen=interviewers")
  tab.resize(1280, 800)
  (frame, last) =
    (tab.bounding_box(css(".tallies")), tab.bounding_box(css(".tallies th:last-child")))
  expect last.x + last.width <= frame.x + frame.width + 1.0
}
