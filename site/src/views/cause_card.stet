// One cause: what each call said, and below each answer, the questions that only it led to.
import ../rules/reviews { Review }
import ../rules/sides { Side }
import ./entries { EntryText }

pub view CauseCard(review: Review, cause: Size, number: Size) {
  live step = review.steps[cause]
  live size = review.audit.effects_of(cause).size + 1

  <section class="cause panel" id="cause-{number}" aria-label="Cause {number}">
    <header>
      <span class="marker">"{number}"</span>
      <hgroup>
        <p class="eyebrow">{@step.who()}</p>
        <h2>{@step.question.wording}</h2>
      </hgroup>
      <span class="size">{@size.with_noun("difference", "differences")}</span>
    </header>
    <div class="fork">
      for side in Side.all { <Branch review={review} cause={cause} side={side}/> }
    </div>
  </section>
}

view Branch(review: Review, cause: Size, side: Side) {
  live record = side.record(review.audit)
  live effects = review.audit.effects_of(cause).filter(at => @record[at].is_on_path())

  <div class="branch {side.name}">
    <div class="choice">
      <span class="eyebrow">{side.title}</span>
      <strong><EntryText entry={@record[cause]}/></strong>
    </div>
    if not @effects.is_empty() {
      <ul aria-label="Reached only in the {side.name}">
        for at in @effects {
          step = review.steps[at]
          <li style.margin-inline-start="{review.audit.depth_of(at) - 1}rem">
            <span class="asked">
              if step.member != review.steps[cause].member { <b>"{step.who()}: "</b> }
              {step.question.wording}
            </span>
            " "
            <EntryText entry={@record[at]}/>
          </li>
        }
      </ul>
    }
  </div>
}
