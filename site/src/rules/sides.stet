// The two calls to a household.
import ./answers { Answer, Entry }
import ./audit { Audit }
import ./reviews { Review }

pub table Side | title: Str {
  interview    | "Interview"
  callback     | "Callback"
}

pub fn Side.record(self, audit: Audit) -> [Entry] {
  match self {
    :interview => audit.interview
    :callback => audit.callback
  }
}

// An answer that this call wrote down though its own path led past the question.
pub fn Side.stray_answer(self, review: Review, at: Size) -> Answer? {
  if @record(review.audit)[at].is_on_path() { return none }

  match self {
    :interview => review.steps[at].in_interview
    :callback => review.steps[at].in_callback
  }
}
