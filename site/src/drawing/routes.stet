// Lays out the map of a household, on which each call is a line and each question is a stop. The
// lines run together while the calls agree, and part at a cause. Distances are in pixels, and the
// middle of a route is at a height of 0.
import ../rules/audit { Audit }
import ../rules/reviews { Review }
import ../rules/sides { Side }

pub const stop_width = 44
pub const gap_together = 2
pub const gap_apart = 12

pub type Mark =
  | agreed
  | close  // The calls' numbers aren't equal, but are close enough.
  | cause(number: Size)
  | only_in(Side)
  | newly_reached  // Neither call reached it, but the settled path does.
  | bypassed
  | unchecked(is_in_interview: Bool)  // The callback's form leaves it out.

// `lone_side` is the call that's on its own here, if the lines are apart.
pub data Stop { key at: Size, x: Int, mark: Mark, lone_side: Side? = none }

// The household's own questions, or one member's.
pub data Route { stops: List<Stop> }

pub fn Route.new(review: Review, member: Size?) -> Route {
  causes = review.audit.causes()
  var stops = List<Stop>()
  for at, step in review.steps {
    if step.member != member { continue }
    x = stops.size * stop_width + stop_width / 2
    stops.push(Stop { at, x, mark: mark_for(review.audit, causes, at) })
  }

  marks = stops.map(stop => stop.mark)
  for column, edit stop in stops { stop.lone_side = lone_side(marks, column) }

  Route { stops }
}

fn mark_for(audit: Audit, causes: [Size], at: Size) -> Mark {
  if causes.find(at) is some(index) { return :cause(index + 1) }
  if audit.callback[at] is :unchecked { return :unchecked(audit.interview[at].is_on_path()) }

  match (audit.interview[at].is_on_path(), audit.callback[at].is_on_path()) {
    (true, true) => if audit.is_close(at) { :close } else { :agreed }
    (true, false) => :only_in(:interview)
    (false, true) => :only_in(:callback)
    (false, false) => if audit.settled[at].is_on_path() { :newly_reached } else { :bypassed }
  }
}

// The lines stay apart over a question that neither call reached, or that wasn't checked, if
// they're apart on both sides.
fn lone_side(marks: [Mark], column: Size) -> Side? {
  :only_in(side) = try marks[column..].first_where(is_compared) else return none
  if marks[..=column].last_where(is_compared) is some(:only_in(_) | :cause(_)) {
    side
  } else {
    none
  }
}

fn is_compared(mark: Mark) -> Bool { mark is not :bypassed | :newly_reached | :unchecked(_) }

pub fn Route.width(self) -> Int { @stops.size * stop_width }

pub fn Stop.y(self, side: Side) -> Int {
  gap = if @lone_side is none { gap_together } else { gap_apart }
  if side is :interview { -gap } else { gap }
}

fn Stop.is_missed_by(self, side: Side) -> Bool {
  if side is :interview and @mark is :unchecked(true) { return false }
  @lone_side is some(lone) and lone != side
}

// The SVG path of a call's line: the parts where it skipped what the other asked, or else the rest.
pub fn Route.line(self, side: Side, is_skipping: Bool) -> Text {
  var path = ""
  for column in 1..@stops.size {
    (from, to) = (@stops[column - 1], @stops[column])
    if (from.is_missed_by(side) or to.is_missed_by(side)) == is_skipping {
      path.add("M{from.x} {from.y(side)}{curve(from, to, side)}")
    }
  }

  path
}

// The SVG path of the space between the two lines.
pub fn Route.gap(self) -> Text {
  [first, ..] = @stops else return ""
  last = @stops[@stops.size - 1]
  var path = "M{first.x} {first.y(:interview)}"
  for column in 1..@stops.size {
    path.add(curve(@stops[column - 1], @stops[column], :interview))
  }

  path.add("V{last.y(:callback)}")
  for column in reverse 1..@stops.size {
    path.add(curve(@stops[column], @stops[column - 1], :callback))
  }

  "{path}Z"
}

fn curve(from: Stop, to: Stop, side: Side) -> Text {
  middle = (from.x + to.x) / 2
  "C{middle} {from.y(side)} {middle} {to.y(side)} {to.x} {to.y(side)}"
}

test "the lines stay apart across a bypassed question, and meet again after the last difference" {
  marks = [
    Mark.agreed,
    :cause(1),
    :only_in(:callback),
    :bypassed,
    :only_in(:callback),
    :bypassed,
    :agreed,
  ]
  expect List.filled_by(marks.size, column => lone_side(marks, column))
    == [none, none, Side.callback, Side.callback, Side.callback, none, none]
}

test "only the call that skipped a question has a broken line there" {
  route = Route {
    stops: [
      Stop { at: 0, x: 0, mark: :cause(1) },
      Stop { at: 1, x: 40, mark: :only_in(:callback), lone_side: :callback },
    ],
  }

  expect route.line(:interview, true) == "M0 -2C20 -2 20 -12 40 -12"
    and route.line(:interview, false) == ""
  expect route.line(:callback, false) == "M0 2C20 2 20 12 40 12"
    and route.line(:callback, true) == ""
}

test "the interview's line is solid through unchecked questions that it reached" {
  stops =
    List.filled_by(2, at => Stop { at, x: at * 40, mark: :unchecked(true), lone_side: :callback })
  expect Route { stops }.line(:interview, true) == ""
}
