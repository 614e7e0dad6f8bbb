// Says what has come of a cause, or of an answer that the supervisor filled in.
import ../desk
import ../rules/reviews { Review }
import ../rules/slips { Slip }
import ../rules/wording { count_questions, show_effect }

pub view Verdict(review: Review, at: Size) {
  <div class="verdict">
    if review.audit.slip_at(at) is some(slip) {
      is_excused = review.rulings[at]?.is_excused == true
      <div>
        <p>{describe_slip(review, slip, is_excused)}</p>
        if slip.missed + slip.needless > 0 {
          <small>
            "The interview missed {count_questions(slip.missed)} on the settled path, and asked {slip.needless} off it."
          </small>
        }
      </div>
      <label>
        <input type="checkbox" checked={is_excused} on.change={desk.excuse(review, at, checked)}/>
        "Not the interviewer's fault"
      </label>
    } else {
      <p class="muted">{describe_without_slip(review, at)}</p>
    }
  </div>
}

fn describe_slip(review: Review, slip: Slip, is_excused: Bool) -> Text {
  interviewer = review.interview.interviewer
  if is_excused { return "Corrected, and not counted against {interviewer}." }
  "One slip by {interviewer}. {show_effect(slip)}."
}

fn describe_without_slip(review: Review, at: Size) -> Text {
  match review.audit.settled[at] {
    :disputed => "Choose the answer that's right."
    :waiting =>
      "This only counts if the path reaches it, which an earlier answer has yet to decide."
    :skipped => "The settled path leads past this question, so there's nothing to settle."
    else => "The interview stands, so there's no slip."
  }
}
