import test_tabs { css, open_tab }

with test_tabs

test "the map has a stop for each question that a call reached" {
  tab = open_tab("/")
  expect tab.texts(css(".route .who")) == ["Household", "Emeka", "Ngozi", "Adaeze", "Chidi"]
  expect tab.texts(css(".pin")) == ["1", "2", "3", "4"]
  expect tab.count(css("circle.callback")) == 4 + 7 + 11
  expect tab.count(css("circle.agreed")) == 2 + 12 + 5 + 7

  // Only the interview asked if Ngozi is looking for work, which is the 15th of her stops.
  expect tab.attribute(css("circle.interview"), "cx") == "638"
  expect tab.attribute(css("circle.interview"), "cy") == "-12"
  expect tab.attribute("Go to cause 3", "data-tip")
    == "Did they do any paid work last week? Interview: No. Callback: Yes. Settled: Disputed."
}

test "settling shows which stops were dropped, and which are newly reached" {
  tab = open_tab("/")
  expect tab.count(css(".pin.closed")) == 0 and tab.count(css("circle.new")) == 0
  tab.click(css("#cause-1 .callback button"))
  tab.click(css("#cause-2 .interview button"))
  tab.click(css("#cause-3 .interview button"))
  expect tab.texts(css(".pin.closed")) == ["1", "2", "3"]
  expect tab.count(css(".dropped circle")) == 7 and tab.count(css(".unasked circle.new")) == 1
}

test "a cause on the map leads to its card" {
  tab = open_tab("/")
  tab.click("Go to cause 3")
  expect tab.is_focused(css("#cause-3"))
}
