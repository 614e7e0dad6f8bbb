// The supervisor's desk: the survey and the decisions about it, which are saved in the browser.
import storage
import extra/undo
import widgets/toasts
import ./reading/survey { Source, Sources, read_survey }
import ./rules/answers { Answer }
import ./rules/decisions { Change, Ruling }
import ./rules/reviews { Review }
import ./rules/saved { Saved, save_change }
import ./rules/spelling { plain }
import ./sample/sample

var history = undo.History<Saved>.new(max_steps: 100)

live saved_sources = storage.slot("sources", sample.sources, shows_notice: false)

// Undo would erase what another tab has decided, so it stops there.
live saved_decisions = storage.slot(
  "decisions",
  sample.first_decisions,
  shows_notice: false,
  on.outside_change: @history.clear(),
)

pub live sources = @saved_sources.value
pub live is_sample = @sources == sample.sources
pub live loaded = read_survey(@sources)
pub live are_decisions_unreadable = @saved_decisions.is_unreadable

// A slot is saved whole, so its latest save tells whether anything in it is unsaved.
pub live are_sources_unsaved = @saved_sources.has_failed
pub live are_decisions_unsaved = @saved_decisions.has_failed

// The slot gives the sample's decisions in place of any that it can't read.
pub live reviews = if @are_decisions_unreadable {
  @loaded.reviews(Map())
} else {
  @loaded.reviews(@saved_decisions.value)
}

pub live unasked_count = @reviews.sum(review => review.audit.unasked().size)
pub live can_undo = @history.can_undo() and not @are_decisions_unreadable
pub live can_redo = @history.can_redo() and not @are_decisions_unreadable

pub fn set_source(source: Source, text: Str) {
  @saved_sources.change(it => it.set_text(source, text))
}

pub fn start_blank() { start_over(Sources {}, Map()) }

pub fn load_sample() { start_over(sample.sources, sample.first_decisions) }

fn start_over(fresh: Sources, decided: Saved) {
  @saved_sources.set(fresh)

  // Clearing comes first, since setting the slot to its default leaves unreadable text in place.
  clear_decisions()
  @saved_decisions.set(decided)
}

pub fn clear_decisions() {
  @saved_decisions.set(Map())
  @history.clear()
}

// Giving the same answer again changes nothing, so an excused slip stays excused.
pub fn rule(review: Review, at: Size, answer: Answer) {
  step = review.steps[at]
  ruling = step.ruling_for(answer)
  if review.rulings[at]?.answer == ruling.answer { return }
  decide(review, :set_ruling(step.spot, ruling))
}

pub fn reopen(review: Review, at: Size) { decide(review, :remove_ruling(review.steps[at].spot)) }

pub fn excuse(review: Review, at: Size, is_excused: Bool) {
  ruling = review.rulings[at] else panic("a slip has a ruling")
  decide(review, :set_ruling(review.steps[at].spot, Ruling { ..ruling, is_excused }))
}

pub fn pair(review: Review, person: Size, partner: Size?) {
  decide(review, review.pair_by_hand(person, partner))
}

// Any save would overwrite decisions that can't be read. Another tab may have only just left those.
fn may_save() -> Bool {
  @saved_decisions.read_again()
  not @are_decisions_unreadable
}

// One toast at a time is enough, and a pile of them would cover the page's buttons.
action say_not_saved() {
  skip if running

  duration = 5s
  message = "That wasn't saved. First clear the decisions that can't be read."
  toasts.show(message, kind: :error, duration: duration)
  await sleep(duration)
}

// Makes one change to a household's decisions, as one step of Undo.
fn decide(review: Review, change: Change) {
  if not may_save() { return say_not_saved() }

  before = copy @saved_decisions.value
  questions = copy @loaded.questionnaire.person
  @saved_decisions.change(all => save_change(edit all, change, review, questions))
  if @saved_decisions.value != before { @history.record(before) }
}

pub fn step_back() {
  var restored = copy @saved_decisions.value
  if may_save() and @history.undo(edit restored) { restore(restored, "Undid") }
}

pub fn step_forward() {
  var restored = copy @saved_decisions.value
  if may_save() and @history.redo(edit restored) { restore(restored, "Redid") }
}

// The household that changes may not be the one on the screen, so a toast names it.
fn restore(restored: Saved, verb: Str) {
  current = copy @saved_decisions.value
  ids = restored.keys() + current.keys()
  id = ids.first_where(it => restored.get(it) != current.get(it))
    else panic("each step of Undo is a change")

  // If it isn't being compared just now, its id is all that's known of it.
  household = @reviews.first_where(it => plain(it.id()) == plain(id))?.household() else id
  toasts.show("{verb} a decision about {household}.")
  @saved_decisions.set(restored)
}
