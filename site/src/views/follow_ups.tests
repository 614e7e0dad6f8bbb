import test_tabs { BrowserTab, css, open_tab }
import ../reading/survey { Sources }
import ../testing/pages { badges, open_with }

with test_tabs

// The Okafors farm, by the callback, and have a loan, by the interview. Neither call had both.
fn reach_farm_loan() -> BrowserTab {
  tab = open_tab("/")
  tab.click(css("#cause-1 .callback button"))
  tab.click(css("#cause-2 .interview button"))
  tab
}

fn questions(tab: BrowserTab) -> List<Text> { tab.texts(css(".question strong")) }

test "there's nothing to ask until a settled path reaches something new" {
  tab = open_tab("/?screen=ask")
  expect tab.texts(css("h1")) == ["0 questions still to ask"] and tab.count(css(".empty")) == 1
}

test "a newly reached question is listed, and its answer can reach another" {
  tab = reach_farm_loan()
  expect questions(tab) == ["Was any of the loan for the farm?"]
  expect tab.texts(css(".question small"))
    == ["Newly reached. Asked if farms = Yes and loan = Yes. More questions may follow."]

  tab.click(css("header nav a", showing: "Still to ask"))
  expect tab.texts(css("h1")) == ["1 question still to ask"]
  expect tab.texts(css("header nav .badge")) == ["1"]
  tab.click("Yes")
  expect questions(tab) == ["Was any of the loan for the farm?", "Who lent the money for the farm?"]
  tab.click("Refused")
  expect tab.texts(css("h1")) == ["0 questions still to ask"]
  expect tab.texts(css(".follow-ups .entry")) == ["Yes", "Refused"]

  tab.click("Clear farm_loan for Household")
  expect questions(tab) == ["Was any of the loan for the farm?"]
}

test "the questions that were newly reached count toward the slip that hid them" {
  tab = reach_farm_loan()
  tab.click(css(".follow-ups button", text: "Yes"))
  expect tab.texts(css("#cause-1 .verdict small"))
    == ["The interview missed 6 questions on the settled path, and asked 0 off it."]
}

test "settling the other way takes the question off the list, along with its answer" {
  tab = reach_farm_loan()
  tab.click(css(".follow-ups button", text: "Yes"))
  tab.click(css("#cause-2 .callback button"))
  expect questions(tab) == [] and tab.count(css("header nav .badge")) == 0
}

test "the download lists just the questions that have no answer yet" {
  tab = reach_farm_loan()
  tab.click(css(".follow-ups button", text: "Yes"))
  tab.visit("/?screen=ask")
  tab.click("Download the list")
  expect tab.downloads()[0].text().lines()
    == ["household,person,question,wording", "Okafor,,lender,Who lent the money for the farm?"]
}

test "an answer that's off its call's path is only a hint, and a blank is a slip once it's filled" {
  tab = open_with(Sources {
    questionnaire: "a: A?\nnumber\nb: B?\nnumber\nif a > 2\nc: C?\nnumber",
    interviews: "household,interviewer,a,b,c\nH1,Kim,1,77,skipped",
    callbacks: "household,a,b,c\nH1,2",
  })

  tab.click("Another answer")
  tab.type(css(".cause input"), "3")
  tab.press("enter")
  expect tab.texts(css(".question small"))
    == ["Newly reached. Asked if a > 2. The interview has “77”, off its own path.", "Left blank."]

  expect tab.count(css(".follow-ups .verdict")) == 0
  tab.type(css("form[aria-label='C?'] input"), "5")
  tab.press("enter")
  expect tab.texts(css(".follow-ups .verdict p"))
    == ["One slip by Kim. Shortened the call by 1 question."]
}

test "a household isn't shown as complete until its last question is asked" {
  tab = open_with(Sources {
    questionnaire: "a: A?\ntext\nb: B?\ntext\nc: C?\ntext\nif b = refused",
    interviews: "household,interviewer,a,b,c\nH1,Kim",
    callbacks: "household,a,b,c\nH1",
  })

  expect tab.texts(css(".question small"))
    == ["Left blank.", "Left blank. More questions may follow."]
  for (wording, left) in [("A?", 2), ("B?", 1), ("C?", 1)] {
    expect badges(tab) == ["{left} to ask"]
    expect tab.texts(css("header nav .badge")) == ["{left}"]
    expect tab.texts(css(".done")) == ["0 of 1 finished"]
    expect not tab.is_visible("This household's record is complete.")
    tab.click(css("form[aria-label='{wording}'] button", text: "Refused"))
  }

  expect tab.texts(css(".done")) == ["1 of 1 finished"]
  expect tab.is_visible("This household's record is complete.")
}

test "a question that one call left blank, and the other was led past, isn't called new" {
  tab = open_with(Sources {
    questionnaire: "a: A?\nnumber\nb: B?\nnumber\nif a > 1",
    interviews: "household,interviewer,a,b\nH1,Kim,1",
    callbacks: "household,a,b\nH1,2",
  })

  tab.click(css(".callback .choice"))
  expect tab.texts(css(".question small")) == ["Left blank. Asked if a > 1."]
}
