// Short ways to write rules and answers in the tests of this folder.
import ./answers { Answer }
import ./paths { Condition, Rule, Test }

pub const yes = Answer.words("yes")
pub const no = Answer.words("no")
pub const always = Rule {}

pub fn is_yes(source: Size) -> Test { Test { source, check: :one_of([yes]) } }

pub fn is_no(source: Size) -> Test { Test { source, check: :one_of([no]) } }

pub fn if_all(tests: [Test]) -> Rule {
  Rule { conditions: tests.map(test => Condition { tests: [test] }) }
}

pub fn if_any(tests: List<Test>) -> Rule { Rule { conditions: [Condition { tests }] } }

// A generated question. It has few answers and looks only a little way back, so that generated
// questionnaires branch a lot.
pub data Sketch {
  conditions: List<(Lookback, Lookback?)>,
  interview: Pick?,
  callback: Pick?,
  ruling: Pick?,
}

pub type Distance = Int where 1 <= it <= 3
pub data Lookback { distance: Distance, wants_yes: Bool }
pub type Pick = said_yes | said_no | refused

pub fn answer_for(pick: Pick?) -> Answer? {
  match try pick {
    :said_yes => yes
    :said_no => no
    :refused => Answer.refused
  }
}

pub fn rules_for(sketches: [Sketch]) -> List<Rule> {
  var rules = List<Rule>()
  for at, sketch in sketches {
    var conditions = List<Condition>()
    for (first, second) in sketch.conditions[..min(sketch.conditions.size, 2)] {
      tests = [some(first), second].filter_map(lookback => test_for(try lookback, at))
      if not tests.is_empty() { conditions.push(Condition { tests }) }
    }

    rules.push(Rule { conditions })
  }

  rules
}

fn test_for(lookback: Lookback, at: Size) -> Test? {
  source = try Size.of(at - lookback.distance)
  if lookback.wants_yes { is_yes(source) } else { is_no(source) }
}
