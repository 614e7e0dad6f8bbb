import test_tabs { BrowserTab, css, open_tab }
import ../reading/survey { Source, Sources }
import ../sample/variants { home_and_roster, short_callbacks, with_kind }
import ../sample/sample
import ../testing/pages { open_with, set_sources }

with test_tabs

const farm = Sources {
  questionnaire: """
    land: Whose land?
      choose Own, Rented, Shared
    partners: How many share it?
      number
      if land = Shared
    [Each person]
    age: Age?
      number
    """,
  interviews: "household,interviewer,land,plot,partners,person,age\nH,Kim,Own,Own,7,Ana,40",
  callbacks: "household,land,plot,partners,person,age\nH,Rented,Rented,,Ana,44\nH,,,,Bo,9",
}

// Makes four rulings: a third answer, the question that it reaches, Ana's age, and that Bo belongs.
fn settle_farm() -> BrowserTab {
  tab = open_with(farm)
  tab.click(css("#cause-1 button", text: "Another answer"))
  tab.click("Shared")
  tab.type("Answer", "3")
  tab.press("enter")
  tab.click(css("#cause-2 .callback button"))
  tab.click(css("#cause-3 .callback button"))
  expect tab.is_visible("This household's record is complete.")
  tab
}

fn lapsed_count(tab: BrowserTab) -> Int {
  [notice] = tab.texts(css(".lapsed")) else return 0
  notice.cut(' ').0.to_int() else panic("the notice begins with its count")
}

test "each way that a text can take a ruling away is counted, and no other change is" {
  set_time_limit(120s)
  (source, from, to, expected) = each(
    (Source.questionnaire, "land", "plot", 1),
    (Source.questionnaire, "age: Age?\n  number", "", 1),
    (Source.questionnaire, "Age?\n  number", "Age?\n  text", 1),
    (Source.questionnaire, "Shared", "Common", 1),
    // The interview's 7 is now on its path, and an undisputed answer outranks a ruling.
    (Source.questionnaire, "= Shared", "!= Rented", 1),
    (Source.interviews, "Kim,Own", "Kim,Rented", 1),
    (Source.interviews, "Ana", "Zoe", 1),
    (Source.interviews, "Ana,40", "Ana,40\nH,Kim,,,,Bo,9", 1),
    (Source.callbacks, "44", "45", 1),
    (Source.callbacks, "Ana,44\nH,,,,Bo,9", "Cy,2", 2),
    // The settled path only leads past this ruling.
    (Source.questionnaire, "if land = Shared", "if land = refused", 0),
    (Source.questionnaire, "Age?", "How old?", 0),
    (Source.interviews, "Ana", "ANA", 0),
    (Source.callbacks, "Bo,9", "Bo,10", 0),
  )

  tab = settle_farm()
  var edited = farm
  edited.set_text(source, farm.text(source).replace(from, to))
  expect edited != farm
  set_sources(tab, edited)
  expect tab.count(css(".household")) == 1 and lapsed_count(tab) == expected

  set_sources(tab, farm)
  expect lapsed_count(tab) == 0
}

test "a ruling that another ruling's path leads past hasn't lapsed" {
  tab = settle_farm()
  tab.click(css("#cause-1 .interview button"))
  expect tab.count(css(".follow-ups")) == 0 and lapsed_count(tab) == 0
}

fn heading(tab: BrowserTab) -> List<Text> { tab.texts(css("h1")) + tab.texts(css(".coverage")) }

test "a household shows its form and the answers checked, and only agrees on those" {
  tab = open_with(short_callbacks())
  expect heading(tab) == ["11 differences, 4 causes", "Form: short · 22 answers checked"]
  tab.visit("/?household=mensah")
  expect heading(tab)
    == ["The two calls agree on the 15 answers checked", "Form: short · 15 answers checked"]
  expect tab.is_visible("This household's record is complete.")

  set_sources(tab, home_and_roster())
  tab.visit("/?household=tran")
  expect heading(tab)
    == ["The two calls agree on the 1 answer checked", "Form: home · 1 answer checked"]
}

test "a household with no form says that everything was repeated" {
  expect heading(open_tab("/?household=mensah"))
    == ["The two calls agree", "Whole questionnaire · 24 answers checked"]
}

test "nobody is shown as missing, or can be paired, if the form doesn't compare members" {
  tab = open_with(home_and_roster(), "/?household=tran")
  tab.click("People")
  expect tab.texts(css(".people .interview strong")) == ["Linh", "Bao"]
  expect tab.texts(css(".people .callback .muted")) == ["Not checked", "Not checked"]
  expect tab.count(css(".people .partner .chosen")) == 0

  tab.visit("/?household=okafor")
  tab.click("People")
  expect tab.texts(css(".people .partner .chosen")) == ["Emeka", "Ngozi", "Ada"]
}

test "a card lists the unchecked answers that its ruling dropped, until that's changed" {
  tab = open_with(short_callbacks(), "/?household=petrov")
  expect tab.count(css(".unchecked-answers")) == 0
  tab.click(css(".callback .choice"))
  expect tab.texts(css("#cause-1 .unchecked-answers li")) == [
    "What kind of work was it? Carpenter",
    "Who did they work for? Own business",
    "What did they earn that week? 80",
    "Did they have a second job? No",
  ]
  expect tab.texts(css(".cause .size")) == ["2 differences"]
  expect tab.texts(css(".verdict p"))
    == ["One slip by Tomás Silva. Lengthened the call by 4 questions."]
  expect tab.texts(css(".question strong")) == ["Are they looking for work?"]

  tab.click(css(".interview .choice"))
  expect tab.count(css(".unchecked-answers")) == 0
  expect tab.is_visible("This household's record is complete.")
}

test "a dropped answer is on no other card" {
  tab = open_with(short_callbacks())
  for number in 1..=4 { tab.click(css("#cause-{number} .callback .choice")) }

  expect tab.texts(css(".unchecked-answers li")) == ["Are they looking for work? No"]
  expect tab.count(css("#cause-3 .unchecked-answers")) == 1
}

test "a household says how many of its answers checked are close enough" {
  tab = open_with(with_kind(short_callbacks(), "hours", "number within 2"), "/?household=lindqvist")
  expect heading(tab)[1] == "Form: short · 17 answers checked · 1 close enough"
  expect tab.is_visible("This household's record is complete.")

  set_sources(tab, with_kind(sample.sources, "hours", "number within 2"))
  expect heading(tab)
    == ["1 difference, 1 cause", "Whole questionnaire · 28 answers checked · 1 close enough"]
}

test "a tolerance puts a ruling for the callback out of use, until it's taken off" {
  tab = open_with(sample.sources, "/?household=lindqvist")
  tab.click(css("#cause-2 .callback .choice"))
  set_sources(tab, with_kind(sample.sources, "hours", "number within 2"))
  expect lapsed_count(tab) == 1 and tab.count(css(".cause")) == 1

  set_sources(tab, sample.sources)
  expect lapsed_count(tab) == 0 and tab.has_text(css("#cause-2 .verdict"), "One slip by Priya Nair")
}
