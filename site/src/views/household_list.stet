// The households that were called back, and how far each one has got.
import text_search
import ../desk
import ../rules/reviews { Progress }

// A list that's any longer gets a search field.
const most_without_search = 12

// A row is drawn from this, and not from the whole review, so that a ruling only redraws one.
data Listing { key id: Text, household: Text, interviewer: Text, progress: Progress }

// `open` is the id of the household that's open.
pub view HouseholdList(open: Str) {
  var search = ""

  live listings = desk.reviews.map(review => Listing {
    id: review.id(),
    household: review.household(),
    interviewer: review.interview.interviewer,
    progress: review.progress(),
  })

  live finished = @listings.count(it => it.progress.is_finished())
  live found =
    @listings.filter(it => text_search.contains("{it.household} {it.interviewer}", @search))

  task show_open {
    restart on open

    await next_draw()
    Window.scroll_into_view("open-household")
  }

  <nav aria-label="Households">
    <label class="done">
      "{@finished} of {@listings.size} finished"
      <progress value={@finished} max={@listings.size}></progress>
    </label>
    if @listings.size > most_without_search or not @search.is_empty() {
      <input
        type="search"
        aria-label="Find a household or an interviewer"
        placeholder="Find"
        value={edit @search}
      />
    }
    if @found.is_empty() { <p class="muted">"No household matches."</p> }
    <ul>
      for listing in @found { <Row listing={listing} is_open={listing.id == open}/> }
    </ul>
  </nav>
}

view Row(listing: Listing, is_open: Bool) {
  <li>
    <a
      href="/?household={listing.id}"
      id={if is_open { "open-household" }}
      aria-current={if is_open { "true" }}
    >
      <strong>{listing.household}</strong>
      match listing.progress {
        :to_settle(count) => <span class="badge warning">"{count} to settle"</span>
        :to_ask(count) => <span class="badge warning">"{count} to ask"</span>
        :to_pair => <span class="badge warning">"Check people"</span>
        :settled => <span class="badge success">"Settled"</span>
        :agreed => <span class="badge">"Calls agree"</span>
      }
      <small>{listing.interviewer}</small>
    </a>
  </li>
}
