import test_tabs { css, open_tab }
import ../sample/variants { short_callbacks, with_kind }
import ../sample/sample
import ../testing/pages { open_with }

with test_tabs

test "the map has a stop for each question that a call reached" {
  tab = open_tab("/")
  expect tab.texts(css(".route .who")) == ["Household", "Emeka", "Ngozi", "Adaeze", "Chidi"]
  expect tab.texts(css(".pin")) == ["1", "2", "3", "4"]
  expect tab.count(css("circle.callback")) == 4 + 7 + 11
  expect tab.count(css("circle.agreed")) == 2 + 12 + 5 + 7

  // Only the interview asked if Ngozi is looking for work, which is the 15th of her stops.
  expect tab.attribute(css("circle.interview"), "cx") == "638"
  expect tab.attribute(css("circle.interview"), "cy") == "-12"
  expect tab.attribute("Go to cause 3", "data-tip")
    == "Did they do any paid work last week? Interview: No. Callback: Yes. Settled: Disputed."
}

// The Haddads' lines part at the first question. The interview goes on to the rent and the arrears,
// and the callback to the mortgage.
test "each call's line is solid through its own questions, and broken past the other's" {
  tab = open_tab("/?household=haddad")
  solid =
    tab.attribute(css(".names:first-child + .route .line.interview:not(.skipping)"), "d") else ""
  broken = tab.attribute(css(".names:first-child + .route .line.interview.skipping"), "d")
  expect solid.starts_with("M22 -2C44 -2 44 -12 66 -12M66 -12C88 -12 88 -12 110 -12M198 -2")
  expect broken == "M110 -12C132 -12 132 -12 154 -12M154 -12C176 -12 176 -2 198 -2"
}

test "settling shows which stops were dropped, and which are newly reached" {
  tab = open_tab("/")
  expect tab.count(css(".pin.closed")) == 0 and tab.count(css("circle.new")) == 0
  tab.click(css("#cause-1 .callback button"))
  tab.click(css("#cause-2 .interview button"))
  tab.click(css("#cause-3 .interview button"))
  expect tab.texts(css(".pin.closed")) == ["1", "2", "3"]
  expect tab.count(css(".dropped circle")) == 7 and tab.count(css(".unasked circle.new")) == 1
}

test "a cause on the map leads to its card" {
  tab = open_tab("/")
  tab.click("Go to cause 3")
  expect tab.is_focused(css("#cause-3"))
}

test "the map shades each question outside the form, and shows none of them as agreed" {
  expect not open_tab("/").is_visible("Not checked")

  tab = open_with(short_callbacks(), "/?household=petrov")
  expect tab.is_visible("Not checked") and tab.count(css("rect.unchecked")) == 29 - 9
  expect tab.count(css("circle.agreed")) == 3 + 5 and tab.texts(css(".pin")) == ["1"]
  expect tab.attribute(css("rect[data-tip^='What kind of work']"), "data-tip")
    == "What kind of work was it? Interview: Carpenter. Callback: Not checked. Settled: Waiting."

  // Only the interview has the mortgage, and the five questions about Ivan's work.
  expect tab.count(css("circle.interview")) == 1 + 5
  tab.click(css(".callback .choice"))
  expect tab.count(css(".dropped circle")) == 5 and tab.count(css(".unasked circle.new")) == 1
}

test "the map tells a pair that's close enough from those that are the same" {
  expect not open_tab("/?household=lindqvist").is_visible("Close enough")

  tab = open_with(with_kind(sample.sources, "hours", "number within 2"), "/?household=lindqvist")
  expect tab.is_visible("Close enough") and tab.texts(css(".pin")) == ["1"]
  expect tab.count(css("path.close")) == 1 and tab.count(css("circle.agreed")) == 28 - 2
  expect tab.attribute(css("g[data-tip*='Close enough']"), "data-tip")
    == "For how many hours? Interview: 36. Callback: 38. Close enough. Settled: 36."
}
