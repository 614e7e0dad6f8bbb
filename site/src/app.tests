import test_tabs { css, open_tab }
import ./reading/survey { Sources }
import ./sample/sample
import ./testing/pages { badges, open_with, set_sources }

with test_tabs

// The figures in the page tests are counted by hand from the sample's sheets.
test "the first household's differences are grouped under their causes" {
  tab = open_tab("/")
  expect tab.texts(css("h1")) == ["27 differences, 4 causes"]
  expect tab.texts(css(".cause hgroup p")) == ["Household", "Household", "Ngozi", "Chidi"]
  expect tab.texts(css(".cause .size"))
    == ["5 differences", "1 difference", "9 differences", "12 differences"]
  expect tab.texts(css("#cause-3 .choice strong")) == ["No", "Yes"]
  expect tab.texts(css("#cause-3 .interview li")) == ["Are they looking for work? No"]
  expect tab.texts(css("#cause-1 .callback li")) == [
    "How many hectares? 1.5",
    "What is the main crop? Cassava",
    "Was any of the last harvest sold? Yes",
    "How much did it bring in? 420",
  ]
}

test "a household is opened from the list, and Back returns" {
  tab = open_tab("/")
  tab.click(css(".households nav strong", text: "Mensah"))
  expect tab.texts(css("h1")) == ["The two calls agree"]
  tab.back()
  expect tab.texts(css("h1")) == ["27 differences, 4 causes"]
}

test "refused and unknown differ, but the case of free text doesn't" {
  tab = open_tab("/?household=lindqvist")
  expect tab.texts(css("h1")) == ["2 differences, 2 causes"]
  expect tab.texts(css(".choice strong")) == ["Refused", "Unknown", "36", "38"]
}

test "siding with the callback counts one slip, and strikes out the other branch" {
  tab = open_tab("/")
  tab.click(css("#cause-3 .callback button"))
  expect tab.texts(css("#cause-3 .verdict p"))
    == ["One slip by Dana Reyes. Shortened the call by 6 questions."]
  expect tab.texts(css("li.dropped")) == ["Are they looking for work? No"]
  expect tab.texts(css(".households nav [aria-current] .badge")) == ["3 to settle"]

  tab.click(css("#cause-3 .interview button"))
  expect tab.texts(css("#cause-3 .verdict p")) == ["The interview stands, so there's no slip."]
  expect tab.count(css("li.dropped")) == 7

  tab.click("Reopen")
  expect tab.count(css("li.dropped")) == 0
  expect tab.texts(css(".households nav [aria-current] .badge")) == ["4 to settle"]
}

test "another answer is checked before it's taken" {
  tab = open_tab("/?household=navarro")
  tab.click("Another answer")
  tab.click("Save")
  expect tab.is_visible("Type an answer first.")
  tab.type("Answer", "fifteen")
  tab.press("enter")
  expect tab.has_text(css(".answer-form [role=alert]"), "“fifteen” isn't an answer to age")
  tab.type("Answer", "13")
  tab.press("enter")
  expect tab.texts(css(".third")) == ["Settled as 13"] and tab.count(css(".answer-form")) == 0
  expect tab.texts(css(".verdict p")) == ["One slip by Dana Reyes. Left the call the same length."]
}

test "a half-typed answer doesn't follow to another household" {
  tab = open_tab("/?household=navarro")
  tab.click("Another answer")
  tab.type("Answer", "13")
  tab.click(css(".households nav strong", text: "Haddad"))
  expect tab.count(css(".answer-form")) == 0
}

test "a question that the interview left unasked can't be settled in its favor" {
  tab = open_tab("/?household=tran")
  expect tab.texts(css(".choice strong")) == ["Unasked", "Yes"]
  expect tab.is_disabled(css(".interview .choice"))
}

test "an excused slip stays excused after a second click and a reload" {
  tab = open_tab("/?household=haddad")
  tab.click(css(".callback .choice"))
  expect tab.texts(css(".verdict p"))
    == ["One slip by Tomás Silva. Lengthened the call by 1 question."]
  tab.click("Not the interviewer's fault")
  tab.click(css(".callback .choice"))
  tab.reload()
  expect tab.texts(css(".verdict p")) == ["Corrected, and not counted against Tomás Silva."]
}

test "an excuse can be taken back, and doesn't carry over to another answer" {
  tab = open_tab("/?household=haddad")
  tab.click(css(".callback .choice"))
  tab.click("Not the interviewer's fault")
  tab.click("Not the interviewer's fault")
  expect tab.has_text(css(".verdict p"), "One slip by Tomás Silva.")

  tab.click("Not the interviewer's fault")
  tab.click("Another answer")
  tab.click("Rent-free")
  expect tab.texts(css(".verdict p"))
    == ["One slip by Tomás Silva. Lengthened the call by 2 questions."]
}

test "a refusal and an unknown are each settled, and drawn, as themselves" {
  tab = open_tab("/?household=haddad")
  for (label, look) in [("Unknown", "entry unknown"), ("Refused", "entry refused")] {
    tab.click("Another answer")
    tab.click(label)
    expect tab.texts(css(".third")) == ["Settled as {label}"]
    expect tab.attribute(css(".third .entry"), "class") == look
  }
}

test "a difference under a household's answer says which member it's about" {
  tab = open_with(Sources {
    questionnaire: "cows: Cows?\nnumber\n[Each person]\nmilks: Milks?\ntext\nif cows > 0",
    interviews: "household,interviewer,person,cows,milks\nH1,Kim,Al,0\nH1,Kim,Bo",
    callbacks: "household,person,cows,milks\nH1,Bo,2,daily\nH1,Al,,never",
  })

  expect tab.texts(css(".cause .callback li")) == ["Al: Milks? never", "Bo: Milks? daily"]
}

test "a double click is one step of Undo, which names its household" {
  tab = open_tab("/")
  tab.double_click(css("#cause-1 .callback button"))
  tab.click(css(".households nav strong", text: "Haddad"))
  tab.click("Undo")
  expect tab.is_visible("Undid a decision about Okafor.") and tab.is_disabled("Undo")
  expect badges(tab)[0] == "4 to settle"
  tab.press("control+shift+z")
  expect badges(tab)[0] == "3 to settle"
}

test "each Undo and Redo names its household, whatever has become of the survey" {
  sources = each(
    sample.sources,
    Sources {},
    Sources { ..sample.sources, questionnaire: "oops" },
    Sources { ..sample.sources, callbacks: sample.sources.callbacks.replace("Okafor", "Obi") },
  )

  tab = open_tab("/")
  tab.click(css("#cause-1 .callback button"))
  set_sources(tab, sources)
  for (button, verb) in [("Undo", "undid"), ("Redo", "redid")] {
    tab.click(button)
    expect tab.screen().lower_ascii().contains("{verb} a decision about okafor.")
  }
}

test "two tabs keep each other's decisions, and Undo stops at the other tab's" {
  (first, second) = (open_tab("/"), open_tab("/"))
  first.click(css("#cause-1 .callback button"))
  second.click(css("#cause-2 .callback button"))
  expect badges(first)[0] == "2 to settle"
  expect badges(second)[0] == "2 to settle"
  expect first.is_disabled("Undo") and not second.is_disabled("Undo")
}

test "every screen fits a phone" {
  set_time_limit(120s)
  tab = open_tab("/")
  tab.resize(360, 740)
  tab.click(css("#cause-1 .callback button"))
  tab.click(css("#cause-2 .interview button"))
  for label in ["People", "Settled record", "Interviewers", "Survey"] {
    expect not tab.overflows_horizontally(css("html"))
    tab.click(label)
  }

  expect not tab.overflows_horizontally(css("html"))
  tab.visit("/?screen=ask")
  expect not tab.overflows_horizontally(css("html"))
}

test "random clicks and typing never break the page" {
  set_time_limit(300s)
  open_tab("/").run_random_steps(80)
}

test "a cause that the settled path leaves behind needs no ruling, and is no slip" {
  tab = open_with(Sources {
    questionnaire: "age: Age?\nnumber\njob: Job?\ntext\nif age >= 15",
    interviews: "household,interviewer,age,job\nH1,Kim,41,Cook",
    callbacks: "household,age,job\nH1,44,Nurse",
  })

  expect tab.has_text(css("#cause-2 .verdict"), "This only counts if the path reaches it")
  tab.click(css("#cause-2 .callback button"))
  expect tab.has_text(css("#cause-2 .verdict"), "This only counts if the path reaches it")
  tab.click("Undo")

  tab.click(css("#cause-1 button", text: "Another answer"))
  tab.click("Refused")
  expect tab.has_text(css("#cause-2 .verdict"), "there's nothing to settle")
  expect tab.is_disabled(css("#cause-2 .callback button"))
  expect badges(tab) == ["Settled"]
  expect tab.is_visible("This household's record is complete.")
    and not tab.is_visible("Next household")
}

test "the next household is the next that's unfinished, round from the top" {
  tab = open_tab("/?household=mwangi")
  tab.click("Next household")
  expect tab.texts(css(".households nav [aria-current] strong")) == ["Okafor"]
}

test "decisions outlast a new export that only tidies the names, and can still be changed" {
  tab = open_tab("/")
  exports = [("Pen\u{303}a", "ana"), ("Pe\u{f1}a", "Ana")].map(((household, person)) => Sources {
    questionnaire: "[Each person]\nage: Age?\nnumber",
    interviews: "household,interviewer,person,age\n{household},Kim,{person},3",
    callbacks: "household,person,age\n{household},{person},4",
  })

  set_sources(tab, exports[0])
  tab.click(css(".callback .choice"))
  set_sources(tab, exports[1])
  expect badges(tab) == ["Settled"]

  tab.click("Not the interviewer's fault")
  expect tab.texts(css(".verdict p")) == ["Corrected, and not counted against Kim."]
  tab.click("Reopen")
  expect badges(tab) == ["1 to settle"]
  set_sources(tab, exports[0])
  expect badges(tab) == ["1 to settle"]
}
