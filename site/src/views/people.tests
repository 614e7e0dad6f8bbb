import test_tabs { BrowserTab, css, open_tab }

with test_tabs

fn partners(tab: BrowserTab) -> List<Text> { tab.texts(css(".people .callback small")) }

test "people are paired across nicknames and a different order" {
  tab = open_tab("/")
  tab.click("People")
  expect tab.texts(css(".people .interview strong")) == ["Emeka", "Ngozi", "Adaeze"]
  expect tab.texts(css(".people .callback strong")) == ["Chidi"]
  expect partners(tab) == [
    "relation Head · sex Male · age 47 · ill No",
    "relation Partner · sex Female · age 43 · ill No",
    "relation Child · sex Female · age 11 · ill No",
    "relation Child · sex Male · age 19 · ill No",
  ]
}

test "pairing by hand takes a partner from someone else, and can be put back" {
  tab = open_tab("/?household=mensah")
  tab.click("People")
  tab.type("Kofi in the callback", "Sam")
  expect tab.value("Samuel in the callback") == ""
  expect tab.texts(css(".people .callback strong")) == ["Kofi"]
  tab.type("Samuel in the callback", "Sam")
  tab.type("Kofi in the callback", "Kofi")
  expect tab.texts(css("h1")) == ["The two calls agree"]
}

test "the latest pairing by hand wins over an earlier one" {
  tab = open_tab("/?household=mensah")
  tab.click("People")
  tab.type("Samuel in the callback", "Kofi")
  tab.type("Kofi in the callback", "Kofi")
  expect tab.value("Kofi in the callback") == "1" and tab.value("Samuel in the callback") == ""
}

test "a household isn't finished until a doubtful pair is confirmed" {
  tab = open_tab("/?household=navarro")
  tab.click(css(".callback .choice"))
  expect tab.texts(css(".households nav [aria-current] .badge")) == ["Check people"]
  expect not tab.is_visible("Next household")
  tab.click("Same person")
  expect tab.texts(css(".households nav [aria-current] .badge")) == ["Settled"]
  tab.click("Next household")
  expect tab.texts(css(".households nav [aria-current] strong")) == ["Lindqvist"]
}

test "splitting a doubtful pair makes each of them a cause" {
  tab = open_tab("/?household=navarro")
  tab.click("Two people")
  expect tab.texts(css(".cause hgroup p")) == ["Mateo", "Abuela", "Rosa"]
  expect tab.count(css(".doubt")) == 0
}

test "a cause on the map is reached from another tab" {
  tab = open_tab("/")
  tab.click("People")
  tab.click("Go to cause 2")
  expect tab.is_focused(css("#cause-2"))
}
