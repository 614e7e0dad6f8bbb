// The made-up survey that a first visit opens with.
import ../reading/survey { Sources, read_survey }
import ../rules/decisions { Decisions }
import ../rules/reviews { Review }
import ../rules/saved { Saved, SavedHousehold }

const questionnaire: Str = embed "questionnaire.txt"
const interviews: Str = embed "interviews.csv"
const callbacks: Str = embed "callbacks.csv"

pub const sources = Sources { questionnaire, interviews, callbacks }

// These begin settled in the callback's favor, so that there are some slips to show.
const settled_households: List<Text> = ["Mwangi", "Tran", "Petrov"]

pub const first_decisions: Saved = settle_some()

fn settle_some() -> Saved {
  var settled: Saved = Map()
  for review in read_survey(sources).reviews(Map()) {
    if settled_households.has(review.household()) {
      settled[review.id()] = SavedHousehold(side_with_callback(review))
    }
  }

  settled
}

fn side_with_callback(review: Review) -> Decisions {
  var chosen = Decisions {}
  for cause in review.audit.causes() {
    step = review.steps[cause]
    chosen.rulings[step.spot] = step.ruling_for(step.in_callback else panic("the sample has a gap"))
  }

  chosen
}

test "the sample reads, and has a household at most stages" {
  expect read_survey(sources).reviews(first_decisions).map(review => review.progress()) == [
    :to_settle(4), :to_settle(1), :to_settle(2), :to_settle(1), :settled, :settled, :settled,
    :agreed,
  ]
}
