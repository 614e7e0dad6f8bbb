// Opens the page on decisions just as its earlier versions saved them.
import test_tabs { BrowserTab, css, open_tab }
import unicode
import ./reading/survey { Sources }
import ./testing/pages { badges, enter_job, export, jobs, lapses, open_with, set_sources }
import ./testing/surveys { elder, younger }

with test_tabs

// The page saved this before it kept rows: the second Ana is a nurse, and Nana is Rosa.
const saved_by_names = `{"h":{"rulings":[[{"question":"job","interview_name":"Ana (2)","callback_name":"Ana (2)"},{"answer":{"words":"nurse"},"is_excused":false}]],"partners":{"Nana":"Rosa"}}}`

test "decisions that were saved without rows go by row order, and can be changed" {
  tab = open_tab("/")
  tab.store(:local, "decisions", saved_by_names)
  for rows in [[elder, younger], [younger, elder]] {
    export(
      tab,
      [rows[0], rows[1], "Nana,Child,Female,7"],
      [rows[0], rows[1], "Rosa,Child,Female,7"],
    )
    expect jobs(tab) == ["unasked", "nurse"] and tab.count(css(".doubt")) == 0
  }

  enter_job(tab, 1, "cook")
  tab.click("Clear job for Ana (2)")
  export(tab, [elder, younger], [elder, younger])
  expect jobs(tab) == ["unasked", "cook"]
}

const turkish = Sources {
  questionnaire: "[Each person]\nage: Age?\nnumber\njob: Job?\ntext",
  interviews: """
    household,interviewer,person,age,job
    Yılmaz,Ali,Işık,30,İşçi
    İnce,Ali,İpek,60,Aşçı
    İnce,Ali,İpek,20,Terzi
    İnce,Ali,Kızı,9,Yok
    """,
  callbacks: """
    household,person,age,job
    Yılmaz,Işık,31,Balıkçı
    İnce,İpek,61,Aşçı
    İnce,İpek,20,Terzi
    İnce,Şirin,9,Yok
    """,
}

// The page saved this while ı and İ were letters of their own. It has rulings on Işık's age and
// job, and on the elder İpek's age, and that Kızı is Şirin.
const saved_with_dots = `{"yılmaz":{"rulings":[[{"question":"age","interview_name":"Işık","callback_name":"Işık","interview_row":{"name":"işık","answers":"age=30\njob=i\u0307şçi","has_namesake":false,"identical_above":0},"callback_row":{"name":"işık","answers":"age=31\njob=balıkçı","has_namesake":false,"identical_above":0}},{"answer":{"number":31.0000},"in_interview":{"number":30.0000},"in_callback":{"number":31.0000},"is_excused":false}],[{"question":"job","interview_name":"Işık","callback_name":"Işık","interview_row":{"name":"işık","answers":"age=30\njob=i\u0307şçi","has_namesake":false,"identical_above":0},"callback_row":{"name":"işık","answers":"age=31\njob=balıkçı","has_namesake":false,"identical_above":0}},{"answer":{"words":"Balıkçı"},"in_interview":{"words":"İşçi"},"in_callback":{"words":"Balıkçı"},"is_excused":false}]],"partner_rows":[],"partners":{}},"i\u0307nce":{"rulings":[[{"question":"age","interview_name":"İpek","callback_name":"İpek","interview_row":{"name":"i\u0307pek","answers":"age=60\njob=aşçı","has_namesake":true,"identical_above":0},"callback_row":{"name":"i\u0307pek","answers":"age=61\njob=aşçı","has_namesake":true,"identical_above":0}},{"answer":{"number":61.0000},"in_interview":{"number":60.0000},"in_callback":{"number":61.0000},"is_excused":false}]],"partner_rows":[[{"name":"kızı","answers":"age=9\njob=yok","has_namesake":false,"identical_above":0},{"name":"şirin","answers":"age=9\njob=yok","has_namesake":false,"identical_above":0}]],"partners":{}}}`

fn open_turkish(sources: Sources) -> BrowserTab {
  tab = open_with(sources)
  tab.store(:local, "decisions", saved_with_dots)
  tab
}

test "decisions that were saved about Turkish names still apply, and can be changed" {
  tab = open_turkish(turkish)
  expect badges(tab) == ["Settled", "Settled"] and lapses(tab) == []
  tab.click(css(".households nav strong", text: "İnce"))
  expect lapses(tab) == [] and tab.texts(css(".choice[aria-pressed=true] strong")) == ["61"]

  tab.click("Reopen")
  expect badges(tab) == ["Settled", "1 to settle"]
  tab.click(css(".interview .choice"))
  tab.reload()
  expect badges(tab) == ["Settled", "Settled"] and lapses(tab) == []
}

test "those decisions outlast an export in capitals, and can still be changed" {
  tab = open_turkish(Sources {
    ..turkish,
    interviews: unicode.upper(turkish.interviews.replace("i", "İ")),
  })

  expect badges(tab) == ["Settled", "Settled"] and lapses(tab) == []
  tab.click(css("#cause-1 button", text: "Reopen"))
  set_sources(tab, turkish)
  expect badges(tab) == ["1 to settle", "Settled"] and lapses(tab) == []
}

// A household was ruled on as YILMAZ, and then again as Yılmaz, when those were two.
const saved_twice = `{"yılmaz":{"rulings":[[{"question":"a"},{"answer":{"words":"new"}}]]},"yilmaz":{"rulings":[[{"question":"a"},{"answer":{"words":"old"}}],[{"question":"b"},{"answer":{"words":"only"}}]]}}`

test "decisions under two spellings of a household all apply, and one that's cleared stays so" {
  sheet = "household,interviewer,a,b\nYılmaz,Kim"
  blank = Sources { questionnaire: "a: A?\ntext\nb: B?\ntext", interviews: sheet, callbacks: sheet }
  tab = open_with(blank)
  tab.store(:local, "decisions", saved_twice)
  expect jobs(tab) == ["new", "only"] and lapses(tab) == []
  tab.click("Clear a for Household")
  expect jobs(tab) == ["unasked", "only"]
  tab.click("Undo")
  expect jobs(tab) == ["new", "only"] and tab.is_visible("Undid a decision about Yılmaz.")
}

// This is from before rows were saved, and from before i and ı were one letter.
const saved_in_both_ways = `{"yılmaz":{"rulings":[[{"question":"age","interview_name":"Kızı","callback_name":"Şirin"},{"answer":{"number":"12"},"in_interview":{"number":"9"},"in_callback":{"number":"12"}}]],"partners":{"Kızı":"Şirin"}}}`

test "a pairing by Turkish names applies, and outlasts reopening its ruling" {
  tab = open_with(Sources {
    questionnaire: "[Each person]\nage: Age?\nnumber",
    interviews: "household,interviewer,person,age\nYılmaz,Ali,Kızı,9",
    callbacks: "household,person,age\nYILMAZ,Şirin,12",
  })

  tab.store(:local, "decisions", saved_in_both_ways)
  expect badges(tab) == ["Settled"] and lapses(tab) == []
  expect tab.texts(css(".verdict p")) == ["One slip by Ali. Left the call the same length."]

  tab.click("Reopen")
  tab.reload()
  expect tab.texts(css("h1")) == ["1 difference, 1 cause"] and tab.count(css(".doubt")) == 0
  expect badges(tab) == ["1 to settle"]
}
