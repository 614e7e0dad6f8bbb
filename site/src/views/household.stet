// One household's review.
import ../rules/reviews { Review }
import ./cause_card { CauseCard }
import ./route_map { RouteMap }

pub view Household(review: Review) {
  fn go_to_cause(number: Size) {
    Window.focus("cause-{number}")
    Window.scroll_to("cause-{number}")
  }

  <article class="household">
    <header>
      <p class="eyebrow">"{review.household()} · interviewed by {review.interview.interviewer}"</p>
      <h1>{headline(review)}</h1>
    </header>
    <RouteMap review={review} on.pick={go_to_cause(value)}/>
    <div class="stack">
      for index, cause in review.audit.causes() key review.steps[cause].spot {
        <CauseCard review={review} cause={cause} number={index + 1}/>
      }
    </div>
  </article>
}

fn headline(review: Review) -> Text {
  (differences, causes) = (review.audit.difference_count(), review.audit.causes().size)
  if differences == 0 { return "The two calls agree" }

  "{differences.with_noun("difference", "differences")}, {causes.with_noun("cause", "causes")}"
}
