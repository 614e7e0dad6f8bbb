// Finds the interviewer's slips, by tracing the interview against the settled record.
import ./answers { Answer, Entry }
import ./causes { Link, differ, trace }
import ./paths { Rule, follows }

// One wrong or missing answer, with all that followed from it.
pub data Slip {
  key at: Size,
  missed: Size,    // Questions on the settled path that the interview has no answer to.
  needless: Size,  // Questions that the interview answers, and the settled path leads past.
}

// This is negative if the slip made the call longer.
pub fn Slip.questions_cut(self) -> Int {
  claim @needless + result == @missed

  @missed - @needless
}

pub fn Slip.shortened_the_call(self) -> Bool {
  claim result == (@missed > @needless)

  @questions_cut() > 0
}

// The interview reached the question, and doesn't have the answer that was settled on.
pub fn is_slip(interview: Entry, settled: Entry) -> Bool {
  // A blank is a slip too, once there's an answer. Nothing is a slip while it's open.
  claim if interview is :answered(_) | :unasked {
    result == (settled is :answered(answer) and interview != :answered(answer))
  }

  interview.is_on_path() and settled is :answered(_) and interview != settled
}

// The settled path reaches the question, and the interviewer wrote nothing for it.
pub spec fn is_missed(written: Answer?, settled: Entry) -> Bool {
  written is none and settled is :answered(_) | :unasked | :disputed
}

// The interviewer wrote an answer to a question that the settled path leads past.
pub spec fn is_needless(written: Answer?, settled: Entry) -> Bool {
  written is not none and settled is :skipped
}

pub spec fn is_under(link: Link?, cause: Int) -> Bool { link is some(it) and it.cause == cause }

// Whether a slip's figures count just the questions that `links` puts under it.
pub spec fn is_measured(slip: Slip, links: [Link?], written: [Answer?], settled: [Entry]) -> Bool {
  all = range_list(0, links.size)
  slip.missed
      == all.count(at => is_under(links[at], slip.at) and is_missed(written[at], settled[at]))
    and slip.needless
      == all.count(at => is_under(links[at], slip.at) and is_needless(written[at], settled[at]))
}

// `written` is all that the interviewer wrote down, on the interview's path or off it. A question
// that they asked anyway saved them no time, so it doesn't count as missed.
pub fn find_slips(
  rules: [Rule],
  written: [Answer?],
  interview: [Entry],
  settled: [Entry],
) -> List<Slip> {
  proved require follows(rules, interview) and follows(rules, settled)
  proved require every at, entry in settled {
    if entry is :unasked { interview[at] is not :answered(_) }
  }

  require written.size == rules.size

  // There's one slip for each wrong answer, however many differences came from it.
  claim result.map(slip => Int(slip.at))
    == range_list(0, rules.size).filter(at => is_slip(interview[at], settled[at]))

  // Nobody is blamed for an answer that was upheld, or for a question that they were led past.
  claim every slip in result {
    interview[slip.at] != settled[slip.at] and interview[slip.at] is not :skipped
  }

  claim every slip in result {
    is_measured(slip, trace(rules, interview, settled), written, settled)
  }

  // No question counts against an interviewer twice, and none is lost between the slips.
  spec all = range_list(0, rules.size)
  claim result.sum(slip => slip.missed)
    == all.count(at => differ(interview[at], settled[at]) and is_missed(written[at], settled[at]))
  claim result.sum(slip => slip.needless)
    == all.count(at => differ(interview[at], settled[at]) and is_needless(written[at], settled[at]))

  links = trace(rules, interview, settled)
  var slips = List<Slip>()
  for at in 0..rules.size {
    // The prover can find this by itself, but takes many times longer.
    invariant slips.map(slip => Int(slip.at))
      == range_list(0, at).filter(done => is_slip(interview[done], settled[done]))
    invariant slips.sum(slip => slip.missed)
      == all.count(it => is_before(links[it], at) and is_missed(written[it], settled[it]))
    invariant slips.sum(slip => slip.needless)
      == all.count(it => is_before(links[it], at) and is_needless(written[it], settled[it]))

    proof count_next_cause(links, written, settled, at)
    if is_slip(interview[at], settled[at]) { slips.push(measure(at, links, written, settled)) }
  }

  slips
}

fn measure(cause: Size, links: [Link?], written: [Answer?], settled: [Entry]) -> Slip {
  require written.size == links.size and settled.size == links.size
  claim result.at == cause and is_measured(result, links, written, settled)

  var slip = Slip { at: cause, missed: 0, needless: 0 }
  for at, link in links {
    if link?.cause != cause { continue }
    if settled[at].is_on_path() and written[at] is none { slip.missed += 1 }
    if settled[at] is :skipped and written[at] is not none { slip.needless += 1 }
  }

  slip
}

spec fn is_before(link: Link?, cause: Int) -> Bool { link is some(it) and it.cause < cause }

// The questions under the causes so far are those under the earlier ones, and under the latest.
proof fn count_next_cause(links: [Link?], written: [Answer?], settled: [Entry], cause: Int) {
  require written.size == links.size and settled.size == links.size

  spec all = range_list(0, links.size)
  claim all.count(at => is_before(links[at], cause + 1) and is_missed(written[at], settled[at]))
    == all.count(at => is_before(links[at], cause) and is_missed(written[at], settled[at]))
      + all.count(at => is_under(links[at], cause) and is_missed(written[at], settled[at]))
  claim all.count(at => is_before(links[at], cause + 1) and is_needless(written[at], settled[at]))
    == all.count(at => is_before(links[at], cause) and is_needless(written[at], settled[at]))
      + all.count(at => is_under(links[at], cause) and is_needless(written[at], settled[at]))
}
