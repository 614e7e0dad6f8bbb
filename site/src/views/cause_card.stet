// One cause: what each call said, and below each answer, the questions that only it led to.
import icons { Icon }
import ../desk
import ../rules/answers { Answer }
import ../rules/reviews { Review }
import ../rules/sides { Side }
import ../rules/wording { count_questions }
import ./answer_form { AnswerForm }
import ./entries { EntryText }
import ./verdict { Verdict }

// `dropped` has the unchecked answers that the ruling on this cause took out of the record.
pub view CauseCard(review: Review, cause: Size, number: Size, dropped: List<Size>) {
  var is_answering = false

  live step = review.steps[cause]
  live size = review.audit.effects_of(cause).size + 1
  live is_moot = review.audit.settled[cause] is :skipped
  live ruled = if @is_moot { none } else { review.rulings[cause]?.answer }

  fn choose(answer: Answer) {
    desk.rule(review, cause, answer)
    @is_answering = false
  }

  <section class="cause panel" id="cause-{number}" aria-label="Cause {number}" tabindex="-1">
    <header>
      <span class="marker" class.closed={not review.open_causes().has(cause)}>"{number}"</span>
      <hgroup>
        <p class="eyebrow">{review.who(cause)}</p>
        <h2>{@step.question.wording}</h2>
      </hgroup>
      <span class="size">{@size.with_noun("difference", "differences")}</span>
    </header>
    <div class="fork">
      for side in Side.all {
        <div class="branch {side.name}">
          <Choice
            review={review}
            cause={cause}
            side={side}
            ruled={@ruled}
            on.choose={choose(value)}
          />
          <Effects review={review} cause={cause} side={side}/>
          if side is :interview and not dropped.is_empty() {
            <Dropped review={review} cause={cause} positions={dropped}/>
          }
        </div>
      }
    </div>
    if @ruled is some(answer) and answer != @step.in_interview and answer != @step.in_callback {
      <p class="third">
        <Icon name={icons.circle_check}/>
        "Settled as "
        <strong><EntryText entry={:answered(answer)}/></strong>
      </p>
    }
    <footer>
      <Verdict review={review} at={cause}/>
      if not @is_moot and not @step.is_membership() {
        <button
          class="ghost small"
          aria-expanded={@is_answering}
          on.click={@is_answering = not @is_answering}
        >
          "Another answer"
        </button>
      }
      if @ruled is not none {
        <button class="ghost small" on.click={desk.reopen(review, cause)}>"Reopen"</button>
      }
    </footer>
    if @is_answering and not @is_moot {
      <AnswerForm question={@step.question} takes_focus on.answer={choose(value)}/>
    }
  </section>
}

// A call's answer, as a button that settles on it. A call that has no answer can't be chosen.
view Choice(review: Review, cause: Size, side: Side, ruled: Answer?, on.choose: Answer) {
  live entry = side.record(review.audit)[cause]
  live is_chosen = ruled is not none and ruled == @entry.answer()

  <button
    class="choice plain"
    class.passed-over={ruled is not none and not @is_chosen}
    aria-pressed={@is_chosen}
    disabled={@entry is :unasked or review.audit.settled[cause] is :skipped}
    on.click={if @entry.answer() is some(answer) { on.choose(answer) }}
  >
    <span class="eyebrow">{side.title}</span>
    " "
    <strong><EntryText entry={@entry}/></strong>
    <Icon name={if @is_chosen { icons.circle_check } else { icons.circle }}/>
  </button>
}

view Effects(review: Review, cause: Size, side: Side) {
  live record = side.record(review.audit)
  live effects = review.audit.effects_of(cause)
  live reached = @effects.filter(at => @record[at].is_on_path())

  if not @reached.is_empty() {
    <ul aria-label="Reached only in the {side.name}">
      for at in @reached {
        <li class.dropped={review.audit.settled[at] is :skipped}>
          <span class="asked" style.padding-inline-start="{review.audit.depth_of(at) - 1}rem">
            <Wording review={review} cause={cause} at={at}/>
          </span>
          " "
          <EntryText entry={@record[at]}/>
        </li>
      }
    </ul>
  }
  if @reached.size < @effects.size {
    <p class="bypass">"Skipped {count_questions(@effects.size - @reached.size)}"</p>
  }
}

view Dropped(review: Review, cause: Size, positions: [Size]) {
  <p class="unchecked-title">"Not checked, and dropped from the record"</p>
  <ul class="unchecked-answers" aria-label="Not checked, and dropped from the record">
    for at in positions {
      <li class="dropped">
        <span class="asked"><Wording review={review} cause={cause} at={at}/></span>
        " "
        <EntryText entry={review.audit.interview[at]}/>
      </li>
    }
  </ul>
}

// A question under a cause, with whose it is if that's someone else.
view Wording(review: Review, cause: Size, at: Size) {
  if review.steps[at].member != review.steps[cause].member { <b>"{review.who(at)}: "</b> }
  {review.steps[at].question.wording}
}
