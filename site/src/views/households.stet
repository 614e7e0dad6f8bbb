// The list of households that were called back, beside the one that's open.
import ../desk
import ../rules/reviews { Progress, Review }
import ./household { Household }

// `chosen` is a household's id. If it names none, the first is open.
pub view Households(chosen: Str) {
  live position = desk.reviews.find_where(review => review.id() == chosen) else 0

  <main class="households">
    <nav aria-label="Households">
      <ul>
        for at, review in desk.reviews key review.id() {
          <li><HouseholdLink review={review} is_open={at == @position}/></li>
        }
      </ul>
    </nav>
    if desk.reviews.get(@position) is some(review) {
      <Household key={review.id()} review={review} next={next_unfinished(desk.reviews, @position)}/>
    }
  </main>
}

// Looks down the list from `position`, and then round from its top.
fn next_unfinished(reviews: [Review], position: Size) -> Text? {
  for offset in 1..reviews.size {
    review = reviews[(position + offset) % reviews.size]
    if not review.progress().is_finished() { return review.id() }
  }

  none
}

view HouseholdLink(review: Review, is_open: Bool) {
  <a href="/?household={review.id()}" aria-current={if is_open { "true" }}>
    <strong>{review.household()}</strong>
    <ProgressBadge progress={review.progress()}/>
    <small>{review.interview.interviewer}</small>
  </a>
}

view ProgressBadge(progress: Progress) {
  match progress {
    :to_settle(count) => <span class="badge warning">"{count} to settle"</span>
    :to_ask(count) => <span class="badge warning">"{count} to ask"</span>
    :to_pair => <span class="badge warning">"Check people"</span>
    :settled => <span class="badge success">"Settled"</span>
    :agreed => <span class="badge">"Calls agree"</span>
  }
}
