// The supervisor's desk: the survey and the decisions about it, which are saved in the browser.
import storage
import extra/undo
import widgets/toasts
import ./reading/survey { Source, Sources, read_survey }
import ./rules/answers { Answer }
import ./rules/decisions { Decisions }
import ./rules/reviews { Review }
import ./sample/sample

var history = undo.History<Map<Text, Decisions>>.new(max_steps: 100)

live saved_sources = storage.slot("sources", sample.sources)

// Undo would erase what another tab has decided, so it stops there.
live saved_decisions =
  storage.slot("decisions", sample.first_decisions, on.outside_change: @history.clear())

pub live sources = @saved_sources.value
pub live is_sample = @sources == sample.sources
pub live loaded = read_survey(@sources)
pub live reviews = @loaded.reviews(@saved_decisions.value)
pub live unasked_count = @reviews.sum(review => review.audit.unasked().size)
pub live can_undo = @history.can_undo()
pub live can_redo = @history.can_redo()

pub fn set_source(source: Source, text: Str) {
  @saved_sources.change(it => it.set_text(source, text))
}

pub fn start_blank() { start_over(Sources {}, Map()) }

pub fn load_sample() { start_over(sample.sources, sample.first_decisions) }

fn start_over(fresh: Sources, decided: Map<Text, Decisions>) {
  @saved_sources.set(fresh)
  @saved_decisions.set(decided)
  @history.clear()
}

// Giving the same answer again changes nothing, so an excused slip stays excused.
pub fn rule(review: Review, at: Size, answer: Answer) {
  step = review.steps[at]
  ruling = step.ruling_for(answer)
  if review.rulings[at]?.answer == ruling.answer { return }
  decide(review, it => it.rulings[step.spot] = copy ruling)
}

pub fn reopen(review: Review, at: Size) {
  decide(review, it => { _ = it.rulings.swap_remove(review.steps[at].spot) })
}

pub fn excuse(review: Review, at: Size, is_excused: Bool) {
  decide(review, it => {
    if edit it.rulings.get(review.steps[at].spot) is some(ruling) { ruling.is_excused = is_excused }
  })
}

pub fn pair(review: Review, person: Size, partner: Size?) {
  decide(review, it => review.record_partner(person, partner, edit it))
}

// Makes one change to a household's decisions, as one step of Undo.
fn decide(review: Review, change: pure fn(edit Decisions)) {
  before = copy @saved_decisions.value
  @saved_decisions.change(all => change(edit all.get_or_insert(review.id(), Decisions {})))
  if @saved_decisions.value != before { @history.record(before) }
}

pub fn step_back() {
  var restored = copy @saved_decisions.value
  if @history.undo(edit restored) { restore(restored, "Undid") }
}

pub fn step_forward() {
  var restored = copy @saved_decisions.value
  if @history.redo(edit restored) { restore(restored, "Redid") }
}

// The household that changes may not be the one on the screen, so a toast names it.
fn restore(restored: Map<Text, Decisions>, verb: Str) {
  current = copy @saved_decisions.value
  if @reviews.first_where(it => restored.get(it.id()) != current.get(it.id())) is some(review) {
    toasts.show("{verb} a decision about {review.household()}.")
  }

  @saved_decisions.set(restored)
}
