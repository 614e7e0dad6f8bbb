import ./answers { Amount }
import ./visits { Row }

const asked_of_all: List<Question> = [
  Question { name: "age", wording: "Age?", kind: :number },
  Question { name: "sex", wording: "Sex?", kind: :choice(["f", "m"]) },
]

fn person(name: Str, age: Amount, sex: Str) -> Person {
  person_with(name, [Answer.number(age), Answer.words(sex)])
}

fn person_with(name: Str, answers: List<Answer?>) -> Person {
  Person { name, written_name: name, answers, row: Row(name, answers, asked_of_all) }
}

fn partners(interview: [Person], callback: [Person]) -> List<Size?> {
  guess_pairing(interview, callback, asked_of_all).partners
}

test "people are found in any order, under short, misspelled or reversed names" {
  interview = [person("Samuel", 9, "m"), person("Zoë Diaz", 40, "f"), person("Mohammed", 44, "m")]
  callback = [person("Muhammad", 41, "m"), person("Sam", 12, "m"), person("DIAZ, Zoe", 4, "m")]
  expect partners(interview, callback) == [1, 2, 0]
}

test "a family name doesn't make two sisters one" {
  expect partners([person("Chen Wei", 9, "f")], [person("Chen Li", 4, "f")]) == [none]
  expect partners([person("Ada Okafor", 9, "f")], [person("Obi Okafor", 4, "f")]) == [none]
}

test "twins are told apart by name, and namesakes by age" {
  twins = [person("Ana", 4, "f"), person("Ann", 4, "f")]
  expect partners(twins, twins.reversed()) == [1, 0]
  expect partners(
    [person("Ana", 60, "f"), person("Ana (2)", 6, "f")],
    [person("Ana", 6, "f"), person("Ana (2)", 60, "f")],
  ) == [1, 0]
}

test "someone under another name is paired only if all their answers fit" {
  expect partners([person("Grandma", 71, "f")], [person("Rosa", 72, "f")]) == [0]
  expect partners([person("Grandma", 71, "f")], [person("Rosa", 73, "f")]) == [none]
}

test "refusing the same questions is no likeness" {
  shy = [some(Answer.refused), some(Answer.refused)]
  expect partners([person_with("Al", shy)], [person_with("Bo", shy)]) == [none]
}

test "one of two likely people is left over" {
  expect partners([person("Sam", 9, "m"), person("Samuel", 9, "m")], [person("Samuel", 9, "m")])
    == [none, 0]
}

expect edit_distance("kitten", "sitting") == 3 and edit_distance("", "ab") == 2
