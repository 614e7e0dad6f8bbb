// Who in the interview is who in the callback.
import icons { Icon }
import widgets/menus
import ../desk
import ../rules/forms { compares_members }
import ../rules/likeness { disagreements }
import ../rules/questions { Question }
import ../rules/reviews { Review }
import ../rules/visits { Person }
import ../rules/wording { show_answer }

// Asks about each pair that was guessed from their answers alone, or in spite of them.
pub view DoubtfulPairs(review: Review) {
  for member in review.doubtful_pairs key member {
    (some(person), some(partner)) = (member.in_interview, member.in_callback) else continue
    (first, second) = (review.interview.people[person], review.callback.people[partner])
    <div class="doubt panel">
      <p>
        "Is “{first.name}” in the interview the same person as “{second.name}” in the callback? "
        {compare_details(first, second, desk.loaded.questionnaire.person)}
      </p>
      <button on.click={desk.pair(review, person, partner)}>"Same person"</button>
      <button on.click={desk.pair(review, person, none)}>"Two people"</button>
    </div>
  }
}

fn compare_details(first: Person, second: Person, questions: [Question]) -> Text {
  found = disagreements(first, second, questions)
    .map(it => "{it.question} ({show_answer(it.first)} against {show_answer(it.second)})")
  if found.is_empty() { return "Their details match." }
  "They disagree on {found.join(" and ")}."
}

pub view People(review: Review) {
  live is_compared = compares_members(review.callback.form)

  <div class="people panel">
    if not @is_compared {
      <p class="muted">
        "This callback's form doesn't compare members, so the interview's members stand."
      </p>
    } else if review.members.is_empty() {
      <p class="muted">"Neither call lists anyone in this household."</p>
    } else {
      <p class="muted">
        "People are paired by their names and details. A new pairing is compared and settled afresh."
      </p>
    }
    <ul>
      for member in review.members
          key (
            member.in_interview,
            if member.in_interview is none { member.in_callback } else { none },
          ) {
        <li>
          <div class="interview">
            <span class="eyebrow">"Interview"</span>
            if member.in_interview is some(person) {
              <strong>{review.interview.people[person].name}</strong>
              <Details person={review.interview.people[person]}/>
            } else {
              <span class="muted">"Not listed"</span>
            }
          </div>
          <Icon
            name={
              if member.in_interview is none or member.in_callback is none {
                icons.unlink
              } else {
                icons.link
              }
            }
          />
          <div class="callback">
            <span class="eyebrow">"Callback"</span>
            if not @is_compared {
              <span class="muted">"Not checked"</span>
            } else if member.in_interview is some(person) {
              <PartnerChoice review={review} person={person}/>
            } else if member.in_callback is some(partner) {
              <strong>{review.callback.people[partner].name}</strong>
            }
            if member.in_callback is some(partner) {
              <Details person={review.callback.people[partner]}/>
            }
          </div>
        </li>
      }
    </ul>
  </div>
}

// A plain select would pair each person that the arrow keys passed.
view PartnerChoice(review: Review, person: Size) {
  live current = review.pairing.partners[person]

  fn pick(partner: Size?) {
    if partner != @current { desk.pair(review, person, partner) }
  }

  <menus.Select class="partner" aria-label="{review.interview.people[person].name} in the callback">
    view label() {
      <span class="chosen">
        if @current is some(partner) {
          {review.callback.people[partner].name}
        } else {
          "Not listed"
        }
      </span>
    }
    <menus.Option selected={@current is none} on.click={pick(none)}>"Not listed"</menus.Option>
    for at, other in review.callback.people key at {
      <menus.Option selected={@current == at} on.click={pick(at)}>{other.name}</menus.Option>
    }
  </menus.Select>
}

view Details(person: Person) {
  <small>{details_of(person, desk.loaded.questionnaire.person).join(" · ")}</small>
}

// The answers that people are paired by.
fn details_of(person: Person, questions: [Question]) -> List<Text> {
  var details = List<Text>()
  for at, question in questions {
    if question.is_always_asked() and person.answers.get(at) is some(some(answer)) {
      details.push("{question.name} {show_answer(answer)}")
    }
  }

  details
}
