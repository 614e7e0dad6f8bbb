import random
import test_tabs { BrowserTab, css, open_tab, wait }
import unicode
import ./sample/sample
import ./testing/pages { badges, export, fill, open_with, set_sources }
import ./testing/surveys { family, one_household }

with test_tabs

const elder: Text = "Ana,Head,Female,44"
const younger: Text = "Ana,Child,Female,19"

// Both calls list these rows, and the first person turns out to be a nurse.
fn with_nurse(rows: [Text]) -> BrowserTab {
  tab = open_with(one_household(family, rows, rows))
  enter_job(tab, 1, "nurse")
  tab
}

fn enter_job(tab: BrowserTab, row: Int, job: Str) {
  tab.type(css(".follow-ups li:nth-child({row}) input"), job)
  tab.press("enter")
}

// Each member's job, in the interview's order.
fn jobs(tab: BrowserTab) -> List<Text> {
  List.filled_by(tab.count(css(".follow-ups li")), at => {
    entries = tab.texts(css(".follow-ups li:nth-child({at + 1}) .entry"))
    if entries is [job] { copy job } else { Text("unasked") }
  })
}

fn lapses(tab: BrowserTab) -> List<Text> { tab.texts(css(".lapsed")) }

const one_lapsed: Text = "1 ruling has lapsed, because the questionnaire or a sheet has changed."

test "an answer stays with its namesake, wherever either sheet lists her" {
  tab = with_nurse([elder, younger])
  export(tab, [younger, elder], [younger, elder])
  expect jobs(tab) == ["unasked", "nurse"] and lapses(tab) == []
  export(tab, [younger, elder], [elder, younger])
  expect jobs(tab) == ["unasked", "nurse"] and lapses(tab) == []
  export(tab, [elder, younger], [younger, elder])
  expect jobs(tab) == ["nurse", "unasked"] and lapses(tab) == []
}

test "an answer doesn't pass to the namesake who's left" {
  tab = with_nurse([elder, younger])
  export(tab, [younger], [younger])
  expect jobs(tab) == ["unasked"] and lapses(tab) == [one_lapsed]
}

test "an answer doesn't pass to a namesake who's added above" {
  tab = with_nurse([elder])
  export(tab, [younger, elder], [younger, elder])
  expect jobs(tab) == ["unasked", "nurse"]
}

test "someone with no namesake keeps an answer when another of theirs changes" {
  tab = with_nurse([elder])
  export(tab, ["Ana,Head,Female,45"], ["Ana,Head,Female,45"])
  expect jobs(tab) == ["nurse"]
}

test "a ruling that lapses with a new name is noticed, until the name is put back" {
  tab = with_nurse([elder])
  export(tab, ["Anna,Head,Female,44"], [elder])
  expect jobs(tab) == ["unasked"] and lapses(tab) == [one_lapsed]
  export(tab, [elder], [elder])
  expect jobs(tab) == ["nurse"] and lapses(tab) == []
}

test "a household with lapsed rulings can be complete" {
  tab = with_nurse([elder, younger])
  enter_job(tab, 2, "cook")
  export(tab, ["{elder},nurse"], ["{elder},nurse"])
  expect lapses(tab) == ["2 rulings have lapsed, because the questionnaire or a sheet has changed."]
  expect tab.is_visible("This household's record is complete.")
}

test "a namesake keeps an answer when her row is respelled, or the questions are reordered" {
  tab = with_nurse([elder, younger])
  rows: List<Text> = [younger, "ANA,head,female,44.0"]
  var edited = one_household(family, rows, rows)
  edited.questionnaire = """
    [Each person]
    AGE: Age?
      number
    job: Job?
      text
    sex: Sex?
      choose FEMALE, MALE
    relation: Relation?
      choose Child, Head
    """
  set_sources(tab, edited)
  expect jobs(tab) == ["unasked", "nurse"]
}

test "of two answers that have come to be about one person, the later stands" {
  tab = with_nurse([elder])
  older: Text = "Ana,Head,Female,45"
  export(tab, [older, younger], [older, younger])
  enter_job(tab, 1, "doctor")
  export(tab, [older], [older])
  expect jobs(tab) == ["doctor"]
}

// The page saved this before it kept rows: the second Ana is a nurse, and Nana is Rosa.
const saved_by_names = `{"h":{"rulings":[[{"question":"job","interview_name":"Ana (2)","callback_name":"Ana (2)"},{"answer":{"words":"nurse"},"is_excused":false}]],"partners":{"Nana":"Rosa"}}}`

test "decisions that were saved without rows go by row order, and can be changed" {
  tab = open_tab("/")
  tab.store(:local, "decisions", saved_by_names)
  for rows in [[elder, younger], [younger, elder]] {
    export(
      tab,
      [rows[0], rows[1], "Nana,Child,Female,7"],
      [rows[0], rows[1], "Rosa,Child,Female,7"],
    )
    expect jobs(tab) == ["unasked", "nurse"] and tab.count(css(".doubt")) == 0
  }

  enter_job(tab, 1, "cook")
  tab.click("Clear job for Ana (2)")
  export(tab, [elder, younger], [elder, younger])
  expect jobs(tab) == ["unasked", "cook"]
}

fn says_unreadable(tab: BrowserTab) -> Bool {
  tab.texts(css("[role=alert]")).any(it => it.contains("Your saved decisions can't be read."))
}

test "decisions that can't be read are left alone until clearing them is confirmed" {
  tab = open_tab("/")
  tab.store(:local, "decisions", "broken")
  tab.reload()
  tab.click(css("#cause-1 .callback button"))
  expect tab.stored(:local, "decisions") == "broken" and says_unreadable(tab)
  expect badges(tab)[4] == "2 to settle"
  expect tab.texts(css(".done")) == ["1 of 8 finished"]

  tab.click("Clear decisions")
  tab.click("Cancel")
  expect tab.stored(:local, "decisions") == "broken" and says_unreadable(tab)

  tab.click("Clear decisions")
  tab.click("Clear them")
  tab.click(css("#cause-1 .callback button"))
  tab.reload()
  expect not says_unreadable(tab) and badges(tab)[0] == "3 to settle"
}

test "no control overwrites decisions that can't be read, however they were damaged" {
  set_time_limit(120s)
  damaged = each("broken", "", "[]", saved_by_names[..100], `{"h":{"rulings":7}}`)
  tab = open_with(
    one_household(
      family,
      [elder, "Nana,Child,Female,7"],
      ["Ana,Head,Female,45", "Rosa,Child,Female,7"],
    )
  )
  tab.click(css(".callback .choice"))
  tab.click(css(".interview .choice"))
  tab.click("Undo")
  wait(10s)  // Undo's toast goes.
  tab.store(:local, "decisions", damaged)

  tab.press("control+z")
  tab.press("control+shift+z")
  for target in [
    css(".callback .choice"), "Same person", "Two people", "Another answer", "Unknown",
  ] {
    tab.click(target)
  }

  expect badges(tab) == ["1 to settle"]
  expect tab.count(css(".toast")) == 1 and tab.has_text(css(".toast"), "That wasn't saved")
  export(tab, [elder], [elder])
  enter_job(tab, 1, "nurse")
  expect jobs(tab) == ["unasked"]
  expect says_unreadable(tab) and tab.stored(:local, "decisions") == damaged
}

test "every screen says that the decisions can't be read, even with nothing to compare" {
  set_time_limit(120s)
  tab = open_tab("/")
  tab.store(:local, "decisions", "broken")
  for rows in [[elder][..], []] {
    export(tab, rows, rows)
    for screen in ["households", "ask", "interviewers", "survey"] {
      tab.visit("/?screen={screen}")
      expect says_unreadable(tab) and tab.is_visible("Clear decisions")
    }
  }

  expect tab.stored(:local, "decisions") == "broken"
}

test "starting over replaces unreadable decisions once it's confirmed" {
  set_time_limit(120s)
  button = each("Start blank", "Load the sample")
  tab = open_tab("/?screen=survey")
  tab.store(:local, "decisions", "broken")
  tab.click(button)
  tab.click("Cancel")
  expect says_unreadable(tab) and tab.stored(:local, "decisions") == "broken"
  tab.click(button)
  tab.click("Start over")
  expect not says_unreadable(tab) and tab.stored(:local, "decisions") != "broken"
}

// The slot reports no change here, since its value is the sample's decisions before and after.
test "Redo doesn't overwrite decisions that were damaged after everything was undone" {
  tab = open_tab("/")
  tab.click(css("#cause-1 .callback button"))
  tab.click("Undo")
  tab.store(:local, "decisions", "broken")
  tab.press("control+shift+z")
  expect tab.is_disabled("Redo") and tab.stored(:local, "decisions") == "broken"
}

fn says_unsaved(tab: BrowserTab) -> Bool {
  tab.texts(css("[role=alert]")).any(it => it.contains("A reload will lose"))
}

fn go_to(tab: BrowserTab, screen: Str) { tab.click(css(`header nav a[href$="` + screen + `"]`)) }

test "every screen says that rulings are unsaved, until there's room and they're saved" {
  set_time_limit(120s)
  tab = open_tab("/")
  tab.click(css("#cause-1 .callback button"))
  expect not says_unsaved(tab)

  tab.set_storage_full(true)
  for number in 2..=4 {
    tab.click(css("#cause-{number} .callback button"))
    expect says_unsaved(tab)
  }

  for screen in ["ask", "interviewers", "survey", "households"] {
    go_to(tab, screen)
    expect says_unsaved(tab)
    expect tab.count(css("[role=alert] button")) == 0 and not tab.is_visible("Dismiss")
  }

  tab.click("Settled record")
  tab.click("All settled records")
  okafor = tab.downloads()[0].text().lines().filter(line => line.starts_with("Okafor"))
  expect okafor.size == 4 and okafor.all(line => not line.contains("unsettled"))

  tab.set_storage_full(false)
  tab.click(css(".households nav strong", text: "Haddad"))
  expect says_unsaved(tab)
  tab.click(css(".callback .choice"))
  expect not says_unsaved(tab)
  tab.reload()
  expect badges(tab)[0] == "Settled" and badges(tab)[3] == "Settled"
}

test "an edit that's unsaved keeps the notice, even if a ruling is saved meanwhile" {
  set_time_limit(120s)
  edited = sample.sources.callbacks.replace("Nurse", "Midwife")
  tab = open_tab("/?screen=survey")
  tab.set_storage_full(true)
  fill(tab, :callbacks, edited)
  expect says_unsaved(tab)

  tab.set_storage_full(false)
  go_to(tab, "households")
  tab.click(css("#cause-1 .callback button"))
  expect tab.stored(:local, "decisions") is not none and tab.stored(:local, "sources") is none
  expect says_unsaved(tab)

  go_to(tab, "survey")
  fill(tab, :callbacks, edited)
  expect not says_unsaved(tab)
  tab.reload()
  tab.click(css("[role=tab]", showing: "Callbacks"))
  expect tab.value("Text of the callbacks") == edited
}

table Move | target: Str {
  rule     | "#cause-1 .callback button"
  overrule | "#cause-1 .interview button"
  reopen   | "#cause-1 footer button:last-child:not([aria-expanded])"
  excuse   | "#cause-1 .verdict input"
  pair     | ".doubt button:first-of-type"
  undo     | "[aria-label=Undo]:enabled"
  redo     | "[aria-label=Redo]:enabled"
}

fn shown(tab: BrowserTab) -> List<Text> { tab.texts(css("main")) }

// The onlooker decides nothing, so it shows what's saved, as a reload would.
test "whenever a reload would lose a decision, the page says so" {
  set_time_limit(120s)
  var rng = random.new(each(0..12)), was_ever_full = false
  (tabs, onlooker) = ([open_tab("/"), open_tab("/")], open_tab("/"))
  export(onlooker, ["Nana,Child,Female,7"], ["Rosa,Child,Female,8"])
  for _ in 0..12 {
    is_full = rng.below(3) == 0
    if is_full { was_ever_full = true }
    active = tabs[if rng.below(4) == 0 { 1 } else { 0 }]
    active.set_storage_full(is_full)
    moves = Move.all.filter(it => active.count(css(it.target)) > 0)
    active.click(css(moves[rng.below(moves.size)].target))

    for tab in tabs {
      if shown(tab) != shown(onlooker) { expect says_unsaved(tab) }
      if not was_ever_full { expect not says_unsaved(tab) }
    }
  }
}

test "each way of changing the survey says so when it can't be saved" {
  set_time_limit(120s)
  way = each("edit", "open", "Clear decisions", "Start blank", "Load the sample")
  tab = open_tab("/?screen=survey")
  export(tab, [elder], [elder])
  tab.set_storage_full(true)
  expect not says_unsaved(tab)
  match way {
    "edit" => fill(tab, Source.all[each(0..Source.all.size)], "changed")
    "open" => {
      tab.add_file("new.txt", "text/plain", "changed".bytes)
      tab.drop_files(css(".editor"), ["new.txt"])
    }
    else => {
      tab.click(way)
      tab.click(if way == "Clear decisions" { "Clear them" } else { "Start over" })
    }
  }

  wait(1m)
  expect says_unsaved(tab)
}

test "the notice of unsaved work is in view from the last cause, on a phone too" {
  set_time_limit(120s)
  tab = open_tab("/")
  tab.resize(each(1280, 360), 740)
  tab.set_storage_full(true)
  tab.click(css("#cause-4 .callback button"))
  (bar, notice) = (tab.bounding_box(css(".shell > header")), tab.bounding_box(css(".unsaved")))
  expect tab.bounding_box(css("h1")).y < 0.0 and (notice.y - bar.height).abs() <= 1.0
  expect not tab.overflows_horizontally(css("html"))
}

const turkish = Sources {
  questionnaire: "[Each person]\nage: Age?\nnumber\njob: Job?\ntext",
  interviews: """
    household,interviewer,person,age,job
    Yılmaz,Ali,Işık,30,İşçi
    İnce,Ali,İpek,60,Aşçı
    İnce,Ali,İpek,20,Terzi
    İnce,Ali,Kızı,9,Yok
    """,
  callbacks: """
    household,person,age,job
    Yılmaz,Işık,31,Balıkçı
    İnce,İpek,61,Aşçı
    İnce,İpek,20,Terzi
    İnce,Şirin,9,Yok
    """,
}

// The page saved this while ı and İ were letters of their own. It has rulings on Işık's age and
// job, and on the elder İpek's age, and that Kızı is Şirin.
const saved_with_dots = `{"yılmaz":{"rulings":[[{"question":"age","interview_name":"Işık","callback_name":"Işık","interview_row":{"name":"işık","answers":"age=30\njob=i\u0307şçi","has_namesake":false,"identical_above":0},"callback_row":{"name":"işık","answers":"age=31\njob=balıkçı","has_namesake":false,"identical_above":0}},{"answer":{"number":31.0000},"in_interview":{"number":30.0000},"in_callback":{"number":31.0000},"is_excused":false}],[{"question":"job","interview_name":"Işık","callback_name":"Işık","interview_row":{"name":"işık","answers":"age=30\njob=i\u0307şçi","has_namesake":false,"identical_above":0},"callback_row":{"name":"işık","answers":"age=31\njob=balıkçı","has_namesake":false,"identical_above":0}},{"answer":{"words":"Balıkçı"},"in_interview":{"words":"İşçi"},"in_callback":{"words":"Balıkçı"},"is_excused":false}]],"partner_rows":[],"partners":{}},"i\u0307nce":{"rulings":[[{"question":"age","interview_name":"İpek","callback_name":"İpek","interview_row":{"name":"i\u0307pek","answers":"age=60\njob=aşçı","has_namesake":true,"identical_above":0},"callback_row":{"name":"i\u0307pek","answers":"age=61\njob=aşçı","has_namesake":true,"identical_above":0}},{"answer":{"number":61.0000},"in_interview":{"number":60.0000},"in_callback":{"number":61.0000},"is_excused":false}]],"partner_rows":[[{"name":"kızı","answers":"age=9\njob=yok","has_namesake":false,"identical_above":0},{"name":"şirin","answers":"age=9\njob=yok","has_namesake":false,"identical_above":0}]],"partners":{}}}`

fn open_turkish(sources: Sources) -> BrowserTab {
  tab = open_with(sources)
  tab.store(:local, "decisions", saved_with_dots)
  tab
}

test "decisions that were saved about Turkish names still apply, and can be changed" {
  tab = open_turkish(turkish)
  expect badges(tab) == ["Settled", "Settled"] and lapses(tab) == []
  tab.click(css(".households nav strong", text: "İnce"))
  expect lapses(tab) == [] and tab.texts(css(".choice[aria-pressed=true] strong")) == ["61"]

  tab.click("Reopen")
  expect badges(tab) == ["Settled", "1 to settle"]
  tab.click(css(".interview .choice"))
  tab.reload()
  expect badges(tab) == ["Settled", "Settled"] and lapses(tab) == []
}

test "those decisions outlast an export in capitals, and can still be changed" {
  tab = open_turkish(Sources {
    ..turkish,
    interviews: unicode.upper(turkish.interviews.replace("i", "İ")),
  })

  expect badges(tab) == ["Settled", "Settled"] and lapses(tab) == []
  tab.click(css("#cause-1 button", text: "Reopen"))
  set_sources(tab, turkish)
  expect badges(tab) == ["1 to settle", "Settled"] and lapses(tab) == []
}

test "names that differ only in their i's are namesakes, and an answer stays with its row" {
  tab = with_nurse(["Kır,Head,Female,44", "Kir,Head,Female,44"])
  tab.reload()
  expect jobs(tab) == ["nurse", "unasked"]
  expect tab.texts(css(".follow-ups .eyebrow")) == ["Kır", "Kir (2)"]
}

// A household was ruled on as YILMAZ, and then again as Yılmaz, when those were two.
const saved_twice = `{"yılmaz":{"rulings":[[{"question":"a"},{"answer":{"words":"new"}}]]},"yilmaz":{"rulings":[[{"question":"a"},{"answer":{"words":"old"}}],[{"question":"b"},{"answer":{"words":"only"}}]]}}`

test "decisions under two spellings of a household all apply, and one that's cleared stays so" {
  sheet = "household,interviewer,a,b\nYılmaz,Kim"
  blank = Sources { questionnaire: "a: A?\ntext\nb: B?\ntext", interviews: sheet, callbacks: sheet }
  tab = open_with(blank)
  tab.store(:local, "decisions", saved_twice)
  expect jobs(tab) == ["new", "only"] and lapses(tab) == []
  tab.click("Clear a for Household")
  expect jobs(tab) == ["unasked", "only"]
  tab.click("Undo")
  expect jobs(tab) == ["new", "only"] and tab.is_visible("Undid a decision about Yılmaz.")
}
