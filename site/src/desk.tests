import test_tabs { BrowserTab, css, open_tab }
import ./helpers { export }

with test_tabs

const elder: Text = "Ana,Head,Female,44"
const younger: Text = "Ana,Child,Female,19"

// Both calls list these rows, and the first person turns out to be a nurse.
fn with_nurse(rows: [Text]) -> BrowserTab {
  tab = open_tab("/")
  export(tab, rows, rows)
  enter_job(tab, 1, "nurse")
  tab
}

fn enter_job(tab: BrowserTab, row: Int, job: Str) {
  tab.type(css(".follow-ups li:nth-child({row}) input"), job)
  tab.press("enter")
}

// Each member's job, in the interview's order.
fn jobs(tab: BrowserTab) -> List<Text> {
  List.filled_by(tab.count(css(".follow-ups li")), at => {
    entries = tab.texts(css(".follow-ups li:nth-child({at + 1}) .entry"))
    if entries is [job] { copy job } else { Text("unasked") }
  })
}

test "an answer stays with its namesake, wherever either sheet lists her" {
  tab = with_nurse([elder, younger])
  export(tab, [younger, elder], [younger, elder])
  expect jobs(tab) == ["unasked", "nurse"]
  export(tab, [younger, elder], [elder, younger])
  expect jobs(tab) == ["unasked", "nurse"]
  export(tab, [elder, younger], [younger, elder])
  expect jobs(tab) == ["nurse", "unasked"]
}

test "an answer doesn't pass to the namesake who's left" {
  tab = with_nurse([elder, younger])
  export(tab, [younger], [younger])
  expect jobs(tab) == ["unasked"]
}

test "an answer doesn't pass to a namesake who's added above" {
  tab = with_nurse([elder])
  export(tab, [younger, elder], [younger, elder])
  expect jobs(tab) == ["unasked", "nurse"]
}

test "someone with no namesake keeps an answer when another of theirs changes" {
  tab = with_nurse([elder])
  export(tab, ["Ana,Head,Female,45"], ["Ana,Head,Female,45"])
  expect jobs(tab) == ["nurse"]
}
