import test_tabs { css, open_tab }

with test_tabs

// The figures in the page tests are counted by hand from the sample's sheets.
test "the first household's differences are grouped under their causes" {
  tab = open_tab("/")
  expect tab.texts(css("h1")) == ["27 differences, 4 causes"]
  expect tab.texts(css(".cause hgroup p")) == ["Household", "Household", "Ngozi", "Chidi"]
  expect tab.texts(css(".cause .size"))
    == ["5 differences", "1 difference", "9 differences", "12 differences"]
  expect tab.texts(css("#cause-3 .choice strong")) == ["No", "Yes"]
  expect tab.texts(css("#cause-3 .interview li")) == ["Are they looking for work? No"]
  expect tab.texts(css("#cause-1 .callback li")) == [
    "How many hectares? 1.5",
    "What is the main crop? Cassava",
    "Was any of the last harvest sold? Yes",
    "How much did it bring in? 420",
  ]
}

test "a household is opened from the list, and Back returns" {
  tab = open_tab("/")
  tab.click(css("nav strong", text: "Mensah"))
  expect tab.texts(css("h1")) == ["The two calls agree"]
  tab.back()
  expect tab.texts(css("h1")) == ["27 differences, 4 causes"]
}

test "refused and unknown differ, but the case of free text doesn't" {
  tab = open_tab("/?household=lindqvist")
  expect tab.texts(css("h1")) == ["2 differences, 2 causes"]
  expect tab.texts(css(".choice strong")) == ["Refused", "Unknown", "36", "38"]
}
