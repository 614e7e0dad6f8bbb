import test_tabs { BrowserTab, css, open_tab, role }
import ../testing/pages { open_with }
import ../testing/surveys { family, one_household }

with test_tabs

fn partners(tab: BrowserTab) -> List<Text> { tab.texts(css(".people .callback small")) }

fn pair(tab: BrowserTab, person: Str, partner: Str) {
  tab.click("{person} in the callback")
  tab.click(role(:option, partner))
}

fn partner_of(tab: BrowserTab, person: Str) -> Text {
  tab.texts("{person} in the callback").join(", ")
}

test "people are paired across nicknames and a different order" {
  tab = open_tab("/")
  tab.click("People")
  expect tab.texts(css(".people .interview strong")) == ["Emeka", "Ngozi", "Adaeze"]
  expect tab.texts(css(".people .callback strong")) == ["Chidi"]
  expect partners(tab) == [
    "relation Head · sex Male · age 47 · ill No",
    "relation Partner · sex Female · age 43 · ill No",
    "relation Child · sex Female · age 11 · ill No",
    "relation Child · sex Male · age 19 · ill No",
  ]
}

test "pairing by hand takes a partner from someone else, and can be put back" {
  tab = open_tab("/?household=mensah")
  tab.click("People")
  pair(tab, "Kofi", "Sam")
  expect partner_of(tab, "Samuel") == "Not listed"
  expect tab.texts(css(".people .callback strong")) == ["Kofi"]
  pair(tab, "Samuel", "Sam")
  pair(tab, "Kofi", "Kofi")
  expect tab.texts(css("h1")) == ["The two calls agree"]
}

test "the latest pairing by hand wins over an earlier one" {
  tab = open_tab("/?household=mensah")
  tab.click("People")
  pair(tab, "Samuel", "Kofi")
  pair(tab, "Kofi", "Kofi")
  expect partner_of(tab, "Kofi") == "Kofi" and partner_of(tab, "Samuel") == "Not listed"
}

test "a household isn't finished until a doubtful pair is confirmed" {
  tab = open_tab("/?household=navarro")
  tab.click(css(".callback .choice"))
  expect tab.texts(css(".households nav [aria-current] .badge")) == ["Check people"]
  expect not tab.is_visible("Next household")
  tab.click("Same person")
  expect tab.texts(css(".households nav [aria-current] .badge")) == ["Settled"]
  tab.click("Next household")
  expect tab.texts(css(".households nav [aria-current] strong")) == ["Lindqvist"]
}

test "splitting a doubtful pair makes each of them a cause" {
  tab = open_tab("/?household=navarro")
  tab.click("Two people")
  expect tab.texts(css(".cause hgroup p")) == ["Mateo", "Abuela", "Rosa"]
  expect tab.count(css(".doubt")) == 0
}

test "a cause on the map is reached from another tab" {
  tab = open_tab("/")
  tab.click("People")
  tab.click("Go to cause 2")
  expect tab.is_focused(css("#cause-2"))
}

fn doubts(tab: BrowserTab) -> List<Text> { tab.texts(css(".doubt p")) }

test "like names are in doubt if two details disagree, and the notice shows those" {
  tab = open_with(one_household(family, ["Mario,Child,Male,30"], ["Maria,Child,Female,6"]))
  expect doubts(tab) == [
    "Is “Mario” in the interview the same person as “Maria” in the callback? They disagree on sex (Male against Female) and age (30 against 6).",
  ]

  tab.click("Two people")
  expect tab.texts(css(".cause hgroup p")) == ["Mario", "Maria"] and doubts(tab) == []
  tab.click("Undo")
  tab.click("Same person")
  expect tab.texts(css(".cause hgroup p")) == ["Mario", "Mario"] and doubts(tab) == []
}

test "a birthday or a refusal is no second disagreement" {
  tab = open_with(
    one_household(family, ["Mario,Child,Male,30"], ["Maria,Child,Female,{each("31", "refused")}"])
  )
  expect tab.texts(css(".cause hgroup p")) == ["Mario", "Mario"] and doubts(tab) == []
}

test "people who are listed by number are in doubt when their answers are exchanged" {
  tab = open_with(
    one_household(
      family,
      ["1,Head,Male,40", "2,Child,Female,7", "3,Child,Male,12"],
      ["1,Head,Male,40", "2,Child,Male,12", "3,Child,Female,7"],
    )
  )
  expect doubts(tab) == [
    "Is “2” in the interview the same person as “2” in the callback? They disagree on sex (Female against Male) and age (7 against 12).",
    "Is “3” in the interview the same person as “3” in the callback? They disagree on sex (Male against Female) and age (12 against 7).",
  ]
}

test "Abuela and Rosa are the sample's only pair in doubt" {
  tab = open_tab("/")
  found = tab.texts(css(".households nav strong")).flat_map(household => {
    tab.click(css(".households nav strong", text: household))
    doubts(tab)
  })

  expect found == [
    "Is “Abuela” in the interview the same person as “Rosa” in the callback? Their details match.",
  ]
}

fn open_people() -> BrowserTab {
  tab = open_tab("/")
  tab.click("People")
  tab.focus("Emeka in the callback")
  tab
}

fn is_untouched(tab: BrowserTab) -> Bool {
  tab.texts(css("h1")) == ["27 differences, 4 causes"]
    and tab.texts(css(".people .callback strong")) == ["Chidi"]
    and tab.is_disabled("Undo")
}

test "going up and down someone's possible partners unpairs nobody" {
  set_time_limit(120s)
  tab = open_people()
  tab.press("up")
  tab.press("down")
  expect is_untouched(tab)
}

test "no way of moving through the partners changes anything, nor does leaving them" {
  set_time_limit(120s)
  keys: List<Text> = ["up", "down", "home", "end", "n"]
  tab = open_people()
  for key in [keys[each(0..keys.size)]] + keys {
    tab.press(key)
    expect is_untouched(tab)
  }

  tab.press(each("escape", "tab"))
  expect is_untouched(tab)
}

test "a partner is picked by the keyboard alone, as one step of Undo" {
  set_time_limit(120s)
  tab = open_people()
  for key in ["enter", "down", "up", "up", "enter"] { tab.press(key) }

  expect partner_of(tab, "Emeka") == "Ngozi" and partner_of(tab, "Ngozi") == "Not listed"
  expect tab.is_focused("Emeka in the callback")
  tab.press("control+z")
  expect is_untouched(tab)
}

test "picking the partner that someone already has is no decision" {
  set_time_limit(120s)
  tab = open_people()
  pair(tab, "Emeka", "Emeka")
  expect is_untouched(tab)
}

test "a partner's long name fits a phone" {
  set_time_limit(120s)
  row: Text = "María de la Santísima Trinidad Ruiz y Picasso,Head,Female,44"
  tab = open_with(one_household(family, [row], [row]))
  tab.resize(360, 740)
  tab.click("People")
  expect not tab.overflows_horizontally(css("html"))
}

const school = "[Each person]\nsex: Sex?\nchoose M, F\nage: Age?\nnumber\nschool: School?\nchoose Yes, No\nif age >= 5"

test "two like names whose answers are exchanged aren't paired crosswise, except by hand" {
  (first, second) = each(("1001-03", "1001-04"), ("Mariana", "Mariama"))
  callback: List<Text> = ["{first},F,9,Yes", "{second},F,4,"]
  tab = open_with(
    one_household(school, ["{first},F,4,", "{second},F,9,Yes"], each(callback, callback.reversed()))
  )
  tab.click("People")
  expect partner_of(tab, first) == first and partner_of(tab, second) == second
  expect tab.texts(css("h1")) == ["4 differences, 2 causes"] and doubts(tab) == []
  expect tab.texts(css(".coverage")) == ["Whole questionnaire · 6 answers checked"]

  tab.click("Causes")
  expect tab.texts(css(".cause h2")) == ["Age?", "Age?"]

  tab.click("People")
  pair(tab, first, second)
  pair(tab, second, first)
  expect tab.texts(css("h1")) == ["The two calls agree"]
}

test "two unlike names whose answers are exchanged are each paired with itself, in doubt" {
  tab = open_with(one_household(school, ["Ana,F,4,", "Bob,M,9,Yes"], ["Ana,M,9,Yes", "Bob,F,4,"]))
  tab.click("People")
  expect partner_of(tab, "Ana") == "Ana" and partner_of(tab, "Bob") == "Bob"
  expect tab.texts(css("h1")) == ["6 differences, 4 causes"] and doubts(tab).size == 2
}

test "a name that one call lists twice is paired by the answers" {
  tab = open_with(one_household(school, ["Ana,F,70,No", "Ana,F,9,Yes"], ["Ana,F,9,Yes"]))
  tab.click("People")
  expect partner_of(tab, "Ana") == "Not listed" and partner_of(tab, "Ana (2)") == "Ana"
}
