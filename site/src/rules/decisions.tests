// Makes decisions on one export of the sheets, and looks for them in the next. Where each should
// be is worked out by a plain model of the rule that a decision stays with its person, which is in
// README.md under “Decisions, when the texts change”.
import ../reading/survey { Sources }
import ../testing/surveys { one_household, review_of }
import ./reviews { Review }

type Age = Int where 30 <= it <= 32
type Fate = kept | kept_too | has_birthday | removed | added
data Relative { is_second_name: Bool, age: Age, fate: Fate, new_place: u8 }
type Family = List<Relative> where 1 <= it.size <= 4

data Line { name: Text, age: Int }

// One call's rows, in the first export and in the next.
data Exports { then: List<Line>, now: List<Line> }

fn exports_of(family: Family, names: [Text]) -> Exports {
  var exports = Exports { then: [], now: [] }
  for it in family {
    if it.fate is not :added { exports.then.push(it.line(names, it.age)) }
  }

  for it in family.sorted_by(other => other.new_place) {
    age = if it.fate is :has_birthday { it.age + 1 } else { Int(it.age) }
    if it.fate is not :removed { exports.now.push(it.line(names, age)) }
  }

  exports
}

fn Relative.line(self, names: [Text], age: Int) -> Line {
  Line { name: names[if @is_second_name { 1 } else { 0 }], age }
}

// The row that a decision about this one now applies to.
fn Exports.follow(self, at: Size) -> Size? {
  line = @then[at]
  has_namesake = [@then, @now].any(lines => lines.count(it => it.name == line.name) > 1)
  if not has_namesake { return @now.find_where(it => it.name == line.name) }

  var identical = List<Size>()
  for place, other in @now {
    if other == line { identical.push(place) }
  }

  identical.get(@then[..at].count(it => it == line))
}

// The same for one side of a member. The outer none says that there's no such row.
fn Exports.follow_side(self, at: Size?) -> Size?? {
  person = at else return some(none)
  some(some(try @follow(person)))
}

// The first row has no person, so the household is there even if a call lists nobody.
fn exported(interview: [Line], callback: [Line]) -> Sources {
  rows = [interview, callback].map(lines => [Text("")] + lines.map(it => "{it.name},{it.age}"))
  one_household("[Each person]\nage: Age?\nnumber\nnote: Note?\ntext", rows[0], rows[1])
}

// A member's steps are their listing, their age and their note.
fn note_at(member: Size) -> Size { member * 3 + 2 }

fn write_note(review: Review, member: Size, note: Str, edit decisions: Decisions) {
  step = review.steps[note_at(member)]
  decisions.set_ruling(step.spot, step.ruling_for(:words(note)))
}

fn notes(review: Review) -> List<Answer?> {
  List.filled_by(review.members.size, member => copy review.rulings[note_at(member)]?.answer)
}

test "each ruling follows its own rows into the next export, and goes to nobody else" (
  family: Family,
  other_family: Family?,
) {
  first = exports_of(family, ["Ana", "Bo"])
  second = exports_of(other_family else family, ["Ana", "Bo"])
  var decisions = Decisions {}
  before = review_of(exported(first.then, second.then), decisions)
  for at, _ in before.members { write_note(before, at, "note {at}", edit decisions) }

  after = review_of(exported(first.now, second.now), decisions)
  var expected = after.members.map(member => {
    was = try before.members.find_where(
      it => first.follow_side(it.in_interview) == some(member.in_interview)
        and second.follow_side(it.in_callback) == some(member.in_callback)
    )
    some(Answer.words("note {was}"))
  })

  expect notes(after) == expected
  expect after.lapsed_count == before.members.size - expected.count(it => it is not none)

  // A later ruling takes the place of that member's, and nobody else's.
  for at, _ in after.members {
    write_note(after, at, "later {at}", edit decisions)
    expected[at] = Answer.words("later {at}")
    expect notes(review_of(exported(first.now, second.now), decisions)) == expected
  }
}

// The calls share no names, so nobody is paired by a guess.
test "each pairing by hand follows its own rows into the next export, and goes to nobody else" (
  family: Family,
  other_family: Family,
) {
  (first, second) = (exports_of(family, ["Ana", "Bo"]), exports_of(other_family, ["Cy", "Di"]))
  var decisions = Decisions {}
  var expected = List<Size?>.filled(first.now.size, none)
  for at in 0..min(first.then.size, second.then.size) {
    decisions.apply(review_of(exported(first.then, second.then), decisions).pair_by_hand(at, at))
    if first.follow(at) is some(person) { expected[person] = second.follow(at) }
  }

  expect review_of(exported(first.now, second.now), decisions).pairing.partners == expected
}
