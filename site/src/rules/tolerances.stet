// How far apart the two calls' numbers may be.
import ./answers { Amount }

// A percentage is of the interview's number.
pub type Tolerance = amount(Amount) | percentage(Amount)

// The sums are in whole units, and wide enough for any amounts, so nothing is rounded.
pub fn Tolerance.covers(self, interview: Amount, callback: Amount) -> Bool {
  claim result == is_within(self, interview, callback)
  claim never panics

  gap = (i128(interview.units) - callback.units).abs()
  match self {
    :amount(limit) => gap <= limit.units
    :percentage(limit) => gap * Amount(100).units <= i128(interview.units).abs() * limit.units
  }
}

// Whether the callback's number is between the lowest and the highest that the tolerance allows.
// An amount has 10,000 units, so a whole has a million units of a percentage.
pub spec fn is_within(tolerance: Tolerance, interview: Amount, callback: Amount) -> Bool {
  (first, second) = (interview.units, callback.units)
  match tolerance {
    :amount(limit) => first - limit.units <= second <= first + limit.units
    :percentage(limit) => {
      margin = max(first, -first) * limit.units
      1_000_000 * first - margin <= 1_000_000 * second <= 1_000_000 * first + margin
    }
  }
}

test "an amount reaches just so far, either way" {
  callbacks: List<Amount> = [33.9999, 34, 38, 38.0001]
  expect callbacks.map(it => Tolerance.amount(2).covers(36, it)) == [false, true, true, false]
}

test "a percentage is of the interview's number, ignoring its sign, and isn't rounded" {
  tenth = Tolerance.percentage(10)
  expect tenth.covers(100, 90) and not tenth.covers(90, 100)
  expect tenth.covers(-200, -180) and tenth.covers(-200, -220) and not tenth.covers(-200, 200)
  expect not tenth.covers(0, 0.0001) and not tenth.covers(0.0009, 0.001)
}

test "the largest numbers can be compared" {
  (most, least) = (Amount.units(Int.max_value()), Amount.units(Int.min_value()))
  expect not Tolerance.amount(most).covers(most, least)
  expect Tolerance.percentage(200).covers(least, most)
    and not Tolerance.percentage(200).covers(most, least)
  expect Tolerance.percentage(most).covers(least, most)
}
