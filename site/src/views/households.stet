// The list of households that were called back, beside the one that's open.
import ../desk
import ../rules/reviews { Review }
import ./household { Household }
import ./household_list { HouseholdList }

// `chosen` is a household's id. If it names none, the first is open.
pub view Households(chosen: Str) {
  live position = desk.reviews.find_where(review => review.id() == chosen) else 0

  <main class="households">
    if desk.is_sample {
      <p class="welcome">
        "One wrong answer can send an interview down the wrong path, and look like twenty. "
        "This is a made-up survey: settle its causes, or "
        <a href="/?screen=survey">"load your own"</a> "."
      </p>
    }
    if desk.reviews.get(@position) is some(review) {
      <HouseholdList open={review.id()}/>
      <Household key={review.id()} review={review} next={next_unfinished(desk.reviews, @position)}/>
    }
  </main>
}

// Looks down the list from `position`, and then round from its top.
fn next_unfinished(all: [Review], position: Size) -> Text? {
  for offset in 1..all.size {
    review = all[(position + offset) % all.size]
    if not review.progress().is_finished() { return review.id() }
  }

  none
}
