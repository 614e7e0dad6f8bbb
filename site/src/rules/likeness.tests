import ./answers { Amount }
import ./visits { Row }

const asked_of_all: List<Question> = [
  Question { name: "age", wording: "Age?", kind: :number },
  Question { name: "sex", wording: "Sex?", kind: :choice(["f", "m"]) },
]

fn person(name: Str, age: Amount, sex: Str) -> Person {
  person_with(name, [Answer.number(age), Answer.words(sex)])
}

fn person_with(name: Str, answers: List<Answer?>) -> Person {
  Person { name, written_name: name, answers, row: Row(name, answers, asked_of_all) }
}

fn partners(interview: [Person], callback: [Person]) -> List<Size?> {
  guess_pairing(interview, callback, asked_of_all).partners
}

test "people are found in any order, under short, misspelled or reversed names" {
  interview = [person("Samuel", 9, "m"), person("Zoë Diaz", 40, "f"), person("Mohammed", 44, "m")]
  callback = [person("Muhammad", 41, "m"), person("Sam", 12, "m"), person("DIAZ, Zoe", 4, "m")]
  expect partners(interview, callback) == [1, 2, 0]
}

test "a family name doesn't make two sisters one" {
  expect partners([person("Chen Wei", 9, "f")], [person("Chen Li", 4, "f")]) == [none]
  expect partners([person("Ada Okafor", 9, "f")], [person("Obi Okafor", 4, "f")]) == [none]
}

test "twins are told apart by name, and namesakes by age" {
  twins = [person("Ana", 4, "f"), person("Ann", 4, "f")]
  expect partners(twins, twins.reversed()) == [1, 0]
  expect partners(
    [person("Ana", 60, "f"), Person { ..person("Ana", 6, "f"), name: "Ana (2)" }],
    [person("Ana", 6, "f"), Person { ..person("Ana", 60, "f"), name: "Ana (2)" }],
  ) == [1, 0]
}

test "someone under another name is paired only if all their answers fit" {
  expect partners([person("Grandma", 71, "f")], [person("Rosa", 72, "f")]) == [0]
  expect partners([person("Grandma", 71, "f")], [person("Rosa", 73, "f")]) == [none]
}

test "refusing the same questions is no likeness" {
  shy = [some(Answer.refused), some(Answer.refused)]
  expect partners([person_with("Al", shy)], [person_with("Bo", shy)]) == [none]
}

test "one of two likely people is left over" {
  expect partners([person("Sam", 9, "m"), person("Samuel", 9, "m")], [person("Samuel", 9, "m")])
    == [none, 0]
}

expect edit_distance("kitten", "sitting") == 3 and edit_distance("", "ab") == 2

// The first three are one name, and the fourth is nearly the same.
const spellings: List<Text> = ["Mariana Paz", "MARIANA PAZ", "mariana  paz", "Mariama Paz", "Bo"]

type Spelling = Size where it < 5
type Age = Int where 4 <= it <= 9
data Relative { spelling: Spelling, age: Age, is_girl: Bool }
type Family = List<Relative> where 1 <= it.size <= 4

fn Relative.name(self) -> Int { max(@spelling, 2) }

fn people_in(family: [Relative]) -> List<Person> {
  family.map(
    it => person(spellings[it.spelling], Amount(it.age), if it.is_girl { "f" } else { "m" })
  )
}

test "a name that each call lists once is paired with itself, and the rest among themselves" (
  first: Family,
  second: Family,
) {
  shared = first
    .map(it => it.name())
    .filter(name => [first, second].all(family => family.count(it => it.name() == name) == 1))
  left = [first, second].map(family => family.filter(it => not shared.has(it.name())))
  var guesses = partners(people_in(left[0]), people_in(left[1]))
  expected = first.map(relative => if shared.has(relative.name()) {
    second.first_where(it => it.name() == relative.name())
  } else {
    guesses.remove(0).map(at => left[1][at])
  })

  found = partners(people_in(first), people_in(second))
  expect found.map(partner => partner.map(at => second[at])) == expected
}
