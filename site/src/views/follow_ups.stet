// The questions that a settled path reaches and neither call answered.
import icons { Icon }
import ../desk
import ../reports/call_sheet { call_sheet_csv }
import ../rules/reviews { Review }
import ../rules/sides { Side }
import ../rules/wording { count_questions, show_answer }
import ./answer_form { AnswerForm }
import ./download { DownloadButton, download }
import ./entries { EntryText }
import ./verdict { Verdict }

// Every household's follow-ups, to work through by phone.
pub view CallSheet() {
  live due = desk.reviews.filter(review => not review.audit.follow_ups().is_empty())

  <main class="flow">
    <header>
      <hgroup>
        <h1>"{count_questions(desk.unasked_count)} still to ask"</h1>
        <p>"A settled path can reach questions that neither call asked. Enter each answer here."</p>
      </hgroup>
      <DownloadButton
        disabled={desk.unasked_count == 0}
        on.click={download("still-to-ask.csv", call_sheet_csv(desk.reviews))}
      >
        "Download the list"
      </DownloadButton>
    </header>
    if @due.is_empty() {
      <div class="empty">
        <Icon name={icons.phone}/>
        <p>"There's nobody to call for now. Questions may appear as you settle causes."</p>
      </div>
    }
    for review in @due key review.id() {
      <FollowUps review={review}>
        <a href="/?household={review.id()}">{review.household()}</a>
      </FollowUps>
    }
  </main>
}

// `children` is the heading.
pub view FollowUps(review: Review, children: view()) {
  <div class="follow-ups panel">
    <h2>children()</h2>
    <ul>
      for at in review.audit.follow_ups() key review.steps[at].spot {
        <FollowUp review={review} at={at}/>
      }
    </ul>
  </div>
}

view FollowUp(review: Review, at: Size) {
  live step = review.steps[at]
  live entry = review.audit.settled[at]

  <li tabindex="-1">
    <div class="question">
      <span class="eyebrow">{review.who(at)}</span>
      <strong>{@step.question.wording}</strong>
      <small>{explain(review, at)}</small>
    </div>
    if @entry is :unasked {
      <AnswerForm question={@step.question} on.answer={desk.rule(review, at, value)}/>
    } else {
      <div class="row">
        <strong><EntryText entry={@entry}/></strong>
        <button
          class="ghost small"
          aria-label="Clear {@step.question.name} for {review.who(at)}"
          on.click={desk.reopen(review, at)}
        >
          "Clear"
        </button>
      </div>
    }
    if review.audit.slip_at(at) is not none { <Verdict review={review} at={at}/> }
  </li>
}

// Says why a question is on the list, and anything else that's worth knowing before it's asked.
fn explain(review: Review, at: Size) -> Text {
  was_reached = Side.all.any(side => side.record(review.audit)[at].is_on_path())
  var sentences: List<Text> = [if was_reached { "Left blank." } else { "Newly reached." }]
  for condition in review.steps[at].question.asked_if { sentences.push("Asked if {condition}.") }

  for side in Side.all {
    stray = side.stray_answer(review, at) else continue
    sentences.push("The {side.name} has “{show_answer(stray)}”, off its own path.")
  }

  if review.audit.is_awaited(at) { sentences.push("More questions may follow.") }
  sentences.join(" ")
}
