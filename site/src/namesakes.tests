// Decisions stay with their people, or lapse, as new exports of the sheets are opened.
import test_tabs { BrowserTab, css }
import ./testing/pages { enter_job, export, jobs, lapses, open_with, set_sources }
import ./testing/surveys { elder, family, one_household, younger }

with test_tabs

// Both calls list these rows, and the first person turns out to be a nurse.
fn with_nurse(rows: [Text]) -> BrowserTab {
  tab = open_with(one_household(family, rows, rows))
  enter_job(tab, 1, "nurse")
  tab
}

const one_lapsed: Text = "1 ruling has lapsed, because the questionnaire or a sheet has changed."

test "an answer stays with its namesake, wherever either sheet lists her" {
  tab = with_nurse([elder, younger])
  export(tab, [younger, elder], [younger, elder])
  expect jobs(tab) == ["unasked", "nurse"] and lapses(tab) == []
  export(tab, [younger, elder], [elder, younger])
  expect jobs(tab) == ["unasked", "nurse"] and lapses(tab) == []
  export(tab, [elder, younger], [younger, elder])
  expect jobs(tab) == ["nurse", "unasked"] and lapses(tab) == []
}

test "an answer doesn't pass to the namesake who's left" {
  tab = with_nurse([elder, younger])
  export(tab, [younger], [younger])
  expect jobs(tab) == ["unasked"] and lapses(tab) == [one_lapsed]
}

test "an answer doesn't pass to a namesake who's added above" {
  tab = with_nurse([elder])
  export(tab, [younger, elder], [younger, elder])
  expect jobs(tab) == ["unasked", "nurse"]
}

test "someone with no namesake keeps an answer when another of theirs changes" {
  tab = with_nurse([elder])
  export(tab, ["Ana,Head,Female,45"], ["Ana,Head,Female,45"])
  expect jobs(tab) == ["nurse"]
}

test "a ruling that lapses with a new name is noticed, until the name is put back" {
  tab = with_nurse([elder])
  export(tab, ["Anna,Head,Female,44"], [elder])
  expect jobs(tab) == ["unasked"] and lapses(tab) == [one_lapsed]
  export(tab, [elder], [elder])
  expect jobs(tab) == ["nurse"] and lapses(tab) == []
}

test "a household with lapsed rulings can be complete" {
  tab = with_nurse([elder, younger])
  enter_job(tab, 2, "cook")
  export(tab, ["{elder},nurse"], ["{elder},nurse"])
  expect lapses(tab) == ["2 rulings have lapsed, because the questionnaire or a sheet has changed."]
  expect tab.is_visible("This household's record is complete.")
}

test "a namesake keeps an answer when her row is respelled, or the questions are reordered" {
  tab = with_nurse([elder, younger])
  rows: List<Text> = [younger, "ANA,head,female,44.0"]
  var edited = one_household(family, rows, rows)
  edited.questionnaire = """
    [Each person]
    AGE: Age?
      number
    job: Job?
      text
    sex: Sex?
      choose FEMALE, MALE
    relation: Relation?
      choose Child, Head
    """
  set_sources(tab, edited)
  expect jobs(tab) == ["unasked", "nurse"]
}

test "of two answers that have come to be about one person, the later stands" {
  tab = with_nurse([elder])
  older: Text = "Ana,Head,Female,45"
  export(tab, [older, younger], [older, younger])
  enter_job(tab, 1, "doctor")
  export(tab, [older], [older])
  expect jobs(tab) == ["doctor"]
}

test "names that differ only in their i's are namesakes, and an answer stays with its row" {
  tab = with_nurse(["Kır,Head,Female,44", "Kir,Head,Female,44"])
  tab.reload()
  expect jobs(tab) == ["nurse", "unasked"]
  expect tab.texts(css(".follow-ups .eyebrow")) == ["Kır", "Kir (2)"]
}
