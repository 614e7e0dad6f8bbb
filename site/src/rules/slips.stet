// Finds the interviewer's slips, by tracing the interview against the settled record.
import ./answers { Answer, Entry }
import ./causes { Link, trace }
import ./paths { Rule, follows }

// One wrong or missing answer, with all that followed from it.
pub data Slip {
  key at: Size,
  missed: Size,    // Questions on the settled path that the interview has no answer to.
  needless: Size,  // Questions that the interview answers, and the settled path leads past.
}

// This is negative if the slip made the call longer.
pub fn Slip.questions_cut(self) -> Int { @missed - @needless }

pub fn Slip.shortened_the_call(self) -> Bool { @questions_cut() > 0 }

// The interview reached the question, and doesn't have the answer that was settled on.
pub fn is_slip(interview: Entry, settled: Entry) -> Bool {
  interview.is_on_path() and settled is :answered(_) and interview != settled
}

// `written` is all that the interviewer wrote down, on the interview's path or off it. A question
// that they asked anyway saved them no time, so it doesn't count as missed.
pub fn find_slips(
  rules: [Rule],
  written: [Answer?],
  interview: [Entry],
  settled: [Entry],
) -> List<Slip> {
  proved require follows(rules, interview) and follows(rules, settled)
  require written.size == rules.size

  // There's one slip for each wrong answer, however many differences came from it.
  claim result.map(slip => Int(slip.at))
    == range_list(0, rules.size).filter(at => is_slip(interview[at], settled[at]))

  // Nobody is blamed for an answer that was upheld, or for a question that they were led past.
  claim every slip in result {
    interview[slip.at] != settled[slip.at] and interview[slip.at] is not :skipped
  }

  links = trace(rules, interview, settled)
  var slips = List<Slip>()
  for at in 0..rules.size {
    // The prover can find this by itself, but takes many times longer.
    invariant slips.map(slip => Int(slip.at))
      == range_list(0, at).filter(done => is_slip(interview[done], settled[done]))

    if is_slip(interview[at], settled[at]) { slips.push(measure(at, links, written, settled)) }
  }

  slips
}

fn measure(cause: Size, links: [Link?], written: [Answer?], settled: [Entry]) -> Slip {
  var slip = Slip { at: cause, missed: 0, needless: 0 }
  for at, link in links {
    if link?.cause != cause { continue }
    if settled[at].is_on_path() and written[at] is none { slip.missed += 1 }
    if settled[at] is :skipped and written[at] is not none { slip.needless += 1 }
  }

  slip
}
