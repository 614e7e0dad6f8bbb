import test_tabs { BrowserTab, css, open_tab }
import ../reading/survey { Sources }
import ../testing/pages { open_with }

with test_tabs

// Opens a survey of 20 households, of which Kim interviewed the even ones and Lee the odd.
fn open_long_list() -> BrowserTab {
  rows = List.filled_by(20, at => "Flat {at} & co,{if at % 2 == 0 { "Kim" } else { "Lee" }},{at}")
  sheet = "household,interviewer,rooms\n{rows.join("\n")}"
  open_with(Sources { questionnaire: "rooms: Rooms?\nnumber", interviews: sheet, callbacks: sheet })
}

test "the finished households are counted" {
  tab = open_tab("/?household=haddad")
  expect tab.texts(css(".done")) == ["4 of 8 finished"]
  tab.click(css(".callback .choice"))
  expect tab.texts(css(".done")) == ["5 of 8 finished"]
}

test "a long list can be searched by household or interviewer" {
  tab = open_long_list()
  tab.type("Find a household or an interviewer", "lee")
  expect tab.count(css(".households nav li")) == 10
  tab.click(css("nav strong", text: "Flat 7 & co"))
  expect tab.texts(css(".household > header p"))
    == ["Flat 7 & co · interviewed by Lee", "Whole questionnaire · 1 answer checked"]
  tab.type("Find a household or an interviewer", "zed")
  expect tab.is_visible("No household matches.")
}

test "the next household opens at its top" {
  set_time_limit(120s)
  tab = open_tab("/")
  tab.resize(1280, 600)
  for number in 1..=4 { tab.click(css("#cause-{number} .callback button")) }

  tab.click("Next household")
  expect tab.texts(css("h1")) == ["8 differences, 1 cause"]
  expect tab.bounding_box(css("h1")).y > 50.0
}
