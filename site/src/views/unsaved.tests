import random
import test_tabs { BrowserTab, css, open_tab, wait }
import ../reading/survey { Source }
import ../sample/sample
import ../testing/pages { badges, export, fill, go_to }
import ../testing/surveys { elder }

with test_tabs

fn says_unsaved(tab: BrowserTab) -> Bool {
  tab.texts(css("[role=alert]")).any(it => it.contains("A reload will lose"))
}

test "every screen says that rulings are unsaved, until there's room and they're saved" {
  set_time_limit(120s)
  tab = open_tab("/")
  tab.click(css("#cause-1 .callback button"))
  expect not says_unsaved(tab)

  tab.set_storage_full(true)
  for number in 2..=4 {
    tab.click(css("#cause-{number} .callback button"))
    expect says_unsaved(tab)
  }

  for screen in ["ask", "interviewers", "survey", "households"] {
    go_to(tab, screen)
    expect says_unsaved(tab)
    expect tab.count(css("[role=alert] button")) == 0 and not tab.is_visible("Dismiss")
  }

  tab.click("Settled record")
  tab.click("All settled records")
  okafor = tab.downloads()[0].text().lines().filter(line => line.starts_with("Okafor"))
  expect okafor.size == 4 and okafor.all(line => not line.contains("unsettled"))

  tab.set_storage_full(false)
  tab.click(css(".households nav strong", text: "Haddad"))
  expect says_unsaved(tab)
  tab.click(css(".callback .choice"))
  expect not says_unsaved(tab)
  tab.reload()
  expect badges(tab)[0] == "Settled" and badges(tab)[3] == "Settled"
}

test "an edit that's unsaved keeps the notice, even if a ruling is saved meanwhile" {
  set_time_limit(120s)
  edited = sample.sources.callbacks.replace("Nurse", "Midwife")
  tab = open_tab("/?screen=survey")
  tab.set_storage_full(true)
  fill(tab, :callbacks, edited)
  expect says_unsaved(tab)

  tab.set_storage_full(false)
  go_to(tab, "households")
  tab.click(css("#cause-1 .callback button"))
  expect tab.stored(:local, "decisions") is not none and tab.stored(:local, "sources") is none
  expect says_unsaved(tab)

  go_to(tab, "survey")
  fill(tab, :callbacks, edited)
  expect not says_unsaved(tab)
  tab.reload()
  tab.click(css("[role=tab]", showing: "Callbacks"))
  expect tab.value("Text of the callbacks") == edited
}

table Move | target: Str {
  rule     | "#cause-1 .callback button"
  overrule | "#cause-1 .interview button"
  reopen   | "#cause-1 footer button:last-child:not([aria-expanded])"
  excuse   | "#cause-1 .verdict input"
  pair     | ".doubt button:first-of-type"
  undo     | "[aria-label=Undo]:enabled"
  redo     | "[aria-label=Redo]:enabled"
}

fn shown(tab: BrowserTab) -> List<Text> { tab.texts(css("main")) }

// The onlooker decides nothing, so it shows what's saved, as a reload would.
test "whenever a reload would lose a decision, the page says so" {
  set_time_limit(120s)
  var rng = random.new(each(0..12)), was_ever_full = false
  (tabs, onlooker) = ([open_tab("/"), open_tab("/")], open_tab("/"))
  export(onlooker, ["Nana,Child,Female,7"], ["Rosa,Child,Female,8"])
  for _ in 0..12 {
    is_full = rng.below(3) == 0
    if is_full { was_ever_full = true }
    active = tabs[if rng.below(4) == 0 { 1 } else { 0 }]
    active.set_storage_full(is_full)
    moves = Move.all.filter(it => active.count(css(it.target)) > 0)
    active.click(css(moves[rng.below(moves.size)].target))

    for tab in tabs {
      if shown(tab) != shown(onlooker) { expect says_unsaved(tab) }
      if not was_ever_full { expect not says_unsaved(tab) }
    }
  }
}

test "each way of changing the survey says so when it can't be saved" {
  set_time_limit(120s)
  way = each("edit", "open", "Clear decisions", "Start blank", "Load the sample")
  tab = open_tab("/?screen=survey")
  export(tab, [elder], [elder])
  tab.set_storage_full(true)
  expect not says_unsaved(tab)
  match way {
    "edit" => fill(tab, Source.all[each(0..Source.all.size)], "changed")
    "open" => {
      tab.add_file("new.txt", "text/plain", "changed".bytes)
      tab.drop_files(css(".editor"), ["new.txt"])
    }
    else => {
      tab.click(way)
      tab.click(if way == "Clear decisions" { "Clear them" } else { "Start over" })
    }
  }

  wait(1m)
  expect says_unsaved(tab)
}

test "the notice of unsaved work is in view from the last cause, on a phone too" {
  set_time_limit(120s)
  tab = open_tab("/")
  tab.resize(each(1280, 360), 740)
  tab.set_storage_full(true)
  tab.click(css("#cause-4 .callback button"))
  (bar, notice) = (tab.bounding_box(css(".shell > header")), tab.bounding_box(css(".unsaved")))
  expect tab.bounding_box(css("h1")).y < 0.0 and (notice.y - bar.height).abs() <= 1.0
  expect not tab.overflows_horizontally(css("html"))
}
