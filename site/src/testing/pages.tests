// Ways to open the page, work on it and read it back, for all the page tests.
import json
import test_tabs { BrowserTab, css, open_tab }
import ../reading/survey { Source, Sources }
import ./surveys { family, one_household }

// Opens the page on a survey, with no decisions.
pub fn open_with(sources: Sources, address: Str = "/") -> BrowserTab {
  tab = open_tab(address)
  set_sources(tab, sources)
  tab.store(:local, "decisions", "\{}")
  tab
}

// Replaces all three texts, as another tab would, and keeps the decisions.
pub fn set_sources(tab: BrowserTab, sources: Sources) {
  tab.store(:local, "sources", json.encode(sources))
}

// Replaces the sheets with a new export of one household.
pub fn export(tab: BrowserTab, interview: [Text], callback: [Text]) {
  set_sources(tab, one_household(family, interview, callback))
}

pub fn go_to(tab: BrowserTab, screen: Str) {
  tab.click(css(`header nav a[href$="` + screen + `"]`))
}

// Replaces one text in the editor of the Survey screen.
pub fn fill(tab: BrowserTab, source: Source, text: Str) {
  tab.click(css("[role=tab]", showing: source.title))
  tab.type("Text of the {source.name}", "")
  tab.paste("Text of the {source.name}", text)
}

// How far each household in the list has got.
pub fn badges(tab: BrowserTab) -> List<Text> { tab.texts(css(".households nav .badge")) }

// Answers one of the questions still to ask. Rows count from 1.
pub fn enter_job(tab: BrowserTab, row: Int, job: Str) {
  tab.type(css(".follow-ups li:nth-child({row}) input"), job)
  tab.press("enter")
}

// Each member's job, in the interview's order.
pub fn jobs(tab: BrowserTab) -> List<Text> {
  List.filled_by(tab.count(css(".follow-ups li")), at => {
    entries = tab.texts(css(".follow-ups li:nth-child({at + 1}) .entry"))
    if entries is [job] { copy job } else { Text("unasked") }
  })
}

pub fn lapses(tab: BrowserTab) -> List<Text> { tab.texts(css(".lapsed")) }

// What the Survey screen says of the text that's open.
pub fn reading(tab: BrowserTab) -> List<Text> { tab.texts(css(".reading p")) }

pub fn rows_of(tab: BrowserTab, cells: Str, columns: Size) -> List<Text> {
  tab.texts(cells).chunks(columns).map(row => row.join(" | "))
}

// Each interviewer's row of totals.
pub fn totals(tab: BrowserTab) -> List<Text> { rows_of(tab, css(".tallies tbody td"), 9) }
