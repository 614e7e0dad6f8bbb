// The map of both calls' paths through the questionnaire.
import unicode
import ../drawing/routes { Route, Stop, stop_width }
import ../rules/reviews { Review }
import ../rules/sides { Side }
import ../rules/wording { show_entry }

// `on.pick` is given the number of a cause.
pub view RouteMap(review: Review, on.pick: Size) {
  <figure class="map panel">
    <div class="routes">
      for member in [none] + List.filled_by(review.members.size, at => some(at)) key member {
        route = Route(review, member)
        first = route.stops.first() else continue
        if member is none or member == 0 { <Names review={review} route={route}/> }
        <div class="route">
          <span class="who">{review.who(first.at)}</span>
          <Lines review={review} route={route} on.pick={on.pick(value)}/>
        </div>
      }
    </div>
    <figcaption>
      for side in Side.all { <span class="key-line {side.name}">{side.title}</span> }
      <span class="key-line skipping">"Skipped by one call"</span>
      <span class="key-agreed">"The same in both"</span>
      if review.audit.close_count() > 0 { <span class="key-close">"Close enough"</span> }
      <span class="key-cause">"A cause"</span>
      if review.audit.callback.has(:unchecked) { <span class="key-unchecked">"Not checked"</span> }
      if not review.audit.unasked().is_empty() { <span class="key-unasked">"Still to ask"</span> }
    </figcaption>
  </figure>
}

view Names(review: Review, route: Route) {
  <div class="names" aria-hidden="true" style.width="{route.width()}px">
    for stop in route.stops {
      <span style.left="{stop.x}px">
        {unicode.first_graphemes(review.steps[stop.at].question.name, 12)}
      </span>
    }
  </div>
}

view Lines(review: Review, route: Route, on.pick: Size) {
  <div class="lines">
    <svg width={route.width()} height="40" viewBox="0 -20 {route.width()} 40" aria-hidden="true">
      <path class="gap" d={route.gap()}/>
      <Line route={route} side={:callback}/>
      // These cover the callback's line, since it says nothing of where that call would have gone.
      for stop in route.stops {
        if stop.mark is not :unchecked(_) { continue }
        <rect
          class="unchecked"
          x={stop.x - stop_width / 2}
          y="-18"
          width={stop_width}
          height="36"
          data-tip={tip_for(review, stop.at)}
        />
      }
      <Line route={route} side={:interview}/>
      for stop in route.stops { <Dot review={review} stop={stop}/> }
    </svg>
    for stop in route.stops {
      :cause(number) = stop.mark else continue
      <button
        class="pin plain"
        class.closed={not review.open_causes().has(stop.at)}
        style.left="{stop.x}px"
        aria-label="Go to cause {number}"
        data-tip={tip_for(review, stop.at)}
        on.click={on.pick(number)}
      >
        "{number}"
      </button>
    }
  </div>
}

view Line(route: Route, side: Side) {
  <path class="line {side.name}" d={route.line(side, false)}/>
  <path class="line skipping {side.name}" d={route.line(side, true)}/>
}

view Dot(review: Review, stop: Stop) {
  live settled = review.audit.settled[stop.at]

  <g
    class.dropped={@settled is :skipped}
    class.unasked={@settled is :unasked}
    data-tip={tip_for(review, stop.at)}
  >
    match stop.mark {
      :agreed => <circle class="agreed" cx={stop.x} cy="0" r="5.5"/>
      :close => <path class="close" d="M{stop.x} -7l7 7l-7 7l-7 -7z"/>
      :only_in(side) => <circle class="lone {side.name}" cx={stop.x} cy={stop.y(side)} r="5"/>
      :newly_reached => <circle class="new" cx={stop.x} cy="0" r="7"/>
      :unchecked(true) => <circle class="lone interview" cx={stop.x} cy={stop.y(:interview)} r="5"/>
      :unchecked(false) if @settled.is_on_path() => <circle class="new" cx={stop.x} cy="0" r="7"/>
      :cause(_) | :bypassed | :unchecked(false) => {}
    }
  </g>
}

fn tip_for(review: Review, at: Size) -> Text {
  calls = Side.all.map(side => "{side.title}: {show_entry(side.record(review.audit)[at])}.")
  note = if review.audit.is_close(at) { " Close enough." } else { "" }
  "{review.steps[at].question.wording} {calls.join(" ")}{note} Settled: {show_entry(review.audit.settled[at])}."
}
