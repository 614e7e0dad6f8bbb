// Short ways to write rules and answers in the tests of this folder.
import ./answers { Answer }
import ./paths { Condition, Rule, Test }

pub const yes = Answer.words("yes")
pub const no = Answer.words("no")
pub const always = Rule {}

pub fn is_yes(source: Size) -> Test { Test { source, check: :one_of([yes]) } }

pub fn is_no(source: Size) -> Test { Test { source, check: :one_of([no]) } }

pub fn if_all(tests: [Test]) -> Rule {
  Rule { conditions: tests.map(test => Condition { tests: [test] }) }
}

pub fn if_any(tests: List<Test>) -> Rule { Rule { conditions: [Condition { tests }] } }
