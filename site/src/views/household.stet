// One household's review.
import icons { Icon }
import widgets/tabs
import ../rules/reviews { Review }
import ./cause_card { CauseCard }
import ./follow_ups { FollowUps }
import ./people { DoubtfulPairs, People }
import ./record { Record }
import ./route_map { RouteMap }

table Part | title: Str {
  causes   | "Causes"
  people   | "People"
  record   | "Settled record"
}

// `next` is the household to go on to, once this one is finished.
pub view Household(review: Review, next: Text?) {
  var part = Part.causes

  action go_to_cause(number: Size) {
    restart if running

    @part = :causes
    await next_draw()
    Window.focus("cause-{number}")
    Window.scroll_to("cause-{number}")
  }

  <article class="household">
    <header>
      <p class="eyebrow">"{review.household()} · interviewed by {review.interview.interviewer}"</p>
      <h1>{headline(review)}</h1>
      <p class="coverage muted">{describe_coverage(review)}</p>
    </header>
    if review.lapsed_count > 0 {
      <p class="lapsed alert warning" role="status">
        "{review.lapsed_count.with_noun("ruling has", "rulings have")} lapsed, because the questionnaire or a sheet has changed."
      </p>
    }
    <RouteMap review={review} on.pick={go_to_cause(value)}/>
    <DoubtfulPairs review={review}/>
    <tabs.Tabs
      id="parts"
      aria-label="Parts of the review"
      items={Part.all}
      selected={@part}
      on.select={@part = value}
    >
      view label(tab) { {tab.title} }
    </tabs.Tabs>
    <tabs.Panel id="parts" class="stack">
      match @part {
        :causes => <Causes review={review} next={next}/>
        :people => <People review={review}/>
        :record => <Record review={review}/>
      }
    </tabs.Panel>
  </article>
}

fn headline(review: Review) -> Text {
  (differences, causes) = (review.audit.difference_count(), review.audit.causes().size)
  if differences == 0 {
    if review.callback.form is none { return "The two calls agree" }
    return "The two calls agree on the {count_checked(review)}"
  }

  "{differences.with_noun("difference", "differences")}, {causes.with_noun("cause", "causes")}"
}

fn describe_coverage(review: Review) -> Text {
  close = review.audit.close_count()
  counts = count_checked(review) + if close > 0 { " · {close} close enough" } else { "" }
  form = review.callback.form else return "Whole questionnaire · {counts}"
  "Form: {form.name} · {counts}"
}

fn count_checked(review: Review) -> Text {
  "{review.audit.checked_count().with_noun("answer", "answers")} checked"
}

view Causes(review: Review, next: Text?) {
  live drops = review.audit.drops()

  for index, cause in review.audit.causes() key review.steps[cause].spot {
    <CauseCard
      review={review}
      cause={cause}
      number={index + 1}
      dropped={@drops.filter(it => it.cause == cause).map(it => it.at)}
    />
  }
  if not review.audit.follow_ups().is_empty() {
    <FollowUps review={review}>"Still to ask"</FollowUps>
  }
  if review.progress().is_finished() {
    <div class="finished panel" role="status">
      <Icon name={icons.circle_check}/>
      <p>"This household's record is complete."</p>
      if next is some(id) {
        <a class="button primary" href="/?household={id}">
          "Next household" <Icon name={icons.arrow_right}/>
        </a>
      }
    </div>
  }
}
