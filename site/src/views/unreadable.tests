import test_tabs { BrowserTab, css, open_tab, wait }
import ../testing/pages { badges, enter_job, export, jobs, open_with }
import ../testing/surveys { elder, family, one_household }

with test_tabs

fn says_unreadable(tab: BrowserTab) -> Bool {
  tab.texts(css("[role=alert]")).any(it => it.contains("Your saved decisions can't be read."))
}

test "decisions that can't be read are left alone until clearing them is confirmed" {
  tab = open_tab("/")
  tab.store(:local, "decisions", "broken")
  tab.reload()
  tab.click(css("#cause-1 .callback button"))
  expect tab.stored(:local, "decisions") == "broken" and says_unreadable(tab)
  expect badges(tab)[4] == "2 to settle"
  expect tab.texts(css(".done")) == ["1 of 8 finished"]

  tab.click("Clear decisions")
  tab.click("Cancel")
  expect tab.stored(:local, "decisions") == "broken" and says_unreadable(tab)

  tab.click("Clear decisions")
  tab.click("Clear them")
  tab.click(css("#cause-1 .callback button"))
  tab.reload()
  expect not says_unreadable(tab) and badges(tab)[0] == "3 to settle"
}

const cut_short = `{"h":{"rulings":[[{"question":"job","interview_name":"Ana (2)","callback_name":"Ana (2)"},{"answer":`

test "no control overwrites decisions that can't be read, however they were damaged" {
  set_time_limit(120s)
  damaged = each("broken", "", "[]", cut_short, `{"h":{"rulings":7}}`)
  tab = open_with(
    one_household(
      family,
      [elder, "Nana,Child,Female,7"],
      ["Ana,Head,Female,45", "Rosa,Child,Female,7"],
    )
  )
  tab.click(css(".callback .choice"))
  tab.click(css(".interview .choice"))
  tab.click("Undo")
  wait(10s)  // Undo's toast goes.
  tab.store(:local, "decisions", damaged)

  tab.press("control+z")
  tab.press("control+shift+z")
  for target in [
    css(".callback .choice"), "Same person", "Two people", "Another answer", "Unknown",
  ] {
    tab.click(target)
  }

  expect badges(tab) == ["1 to settle"]
  expect tab.count(css(".toast")) == 1 and tab.has_text(css(".toast"), "That wasn't saved")
  export(tab, [elder], [elder])
  enter_job(tab, 1, "nurse")
  expect jobs(tab) == ["unasked"]
  expect says_unreadable(tab) and tab.stored(:local, "decisions") == damaged
}

test "every screen says that the decisions can't be read, even with nothing to compare" {
  set_time_limit(120s)
  tab = open_tab("/")
  tab.store(:local, "decisions", "broken")
  for rows in [[elder][..], []] {
    export(tab, rows, rows)
    for screen in ["households", "ask", "interviewers", "survey"] {
      tab.visit("/?screen={screen}")
      expect says_unreadable(tab) and tab.is_visible("Clear decisions")
    }
  }

  expect tab.stored(:local, "decisions") == "broken"
}

test "starting over replaces unreadable decisions once it's confirmed" {
  set_time_limit(120s)
  button = each("Start blank", "Load the sample")
  tab = open_tab("/?screen=survey")
  tab.store(:local, "decisions", "broken")
  tab.click(button)
  tab.click("Cancel")
  expect says_unreadable(tab) and tab.stored(:local, "decisions") == "broken"
  tab.click(button)
  tab.click("Start over")
  expect not says_unreadable(tab) and tab.stored(:local, "decisions") != "broken"
}

// The slot reports no change here, since its value is the sample's decisions before and after.
test "Redo doesn't overwrite decisions that were damaged after everything was undone" {
  tab = open_tab("/")
  tab.click(css("#cause-1 .callback button"))
  tab.click("Undo")
  tab.store(:local, "decisions", "broken")
  tab.press("control+shift+z")
  expect tab.is_disabled("Redo") and tab.stored(:local, "decisions") == "broken"
}
