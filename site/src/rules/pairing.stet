// Says which person in the interview is which in the callback. People are known by their positions.

// `partners` has an item for each person in the interview.
pub type Pairing { pub readonly partners: List<Size?>, pub readonly callback_size: Size }
  claim every partner in @partners {
    if partner is some(it) { it < @callback_size }
  }
  // Nobody in the callback is taken for two people.
  claim every later in 0..@partners.size {
    every earlier in 0..later {
      @partners[later] is none or @partners[earlier] != @partners[later]
    }
  }

// One member of the household, as each call knows them.
pub data Member { in_interview: Size?, in_callback: Size? }

// Whether the two have a person in common.
pub fn Member.overlaps(self, other: Member) -> Bool {
  (@in_interview is not none and @in_interview == other.in_interview)
    or (@in_callback is not none and @in_callback == other.in_callback)
}

pub fn Pairing.new(interview_size: Size, callback_size: Size) -> Pairing {
  Pairing { partners: List<Size?>.filled(interview_size, none), callback_size }
}

// Whoever had that partner before is left without one.
pub fn Pairing.set(edit self, person: Size, partner: Size?) {
  require person < @partners.size
  require partner is not some(it) or it < @callback_size
  claim @partners.size == old @partners.size and @partners[person] == partner
  claim every other, was in old @partners {
    other == person or @partners[other] == if was == partner { none } else { was }
  }

  @partners = @partners.map(other => if other == partner { none } else { other })
  @partners[person] = partner
}

// Lists the interview's people in order, and then those that only the callback has.
pub fn Pairing.members(self) -> List<Member> {
  // Nobody is lost, and nobody is listed twice.
  claim every person: Size {
    if person < @partners.size {
      any member in result { member.in_interview == person }
    }
  }

  claim every person: Size {
    if person < @callback_size {
      any member in result { member.in_callback == person }
    }
  }

  claim has_no_repeats(result)

  // Nobody is made up.
  claim every member in result[@partners.size..] {
    member.in_interview is none and member.in_callback is some(it) and it < @callback_size
  }

  // Each is listed with their own partner.
  claim every at, partner in @partners {
    at < result.size and result[at].in_interview == at and result[at].in_callback == partner
  }

  var members =
    List.filled_by(@partners.size, at => Member { in_interview: at, in_callback: @partners[at] })
  for person in 0..@callback_size {
    invariant every at, member in members {
      if at < @partners.size {
        member == Member { in_interview: at, in_callback: @partners[at] }
      } else {
        member.in_interview is none
          and member.in_callback is some(it)
          and it < person
          and not @partners.has(it)
      }
    }

    if not @partners.has(person) {
      members.push(Member { in_interview: none, in_callback: person })
    }
  }

  members
}

spec fn has_no_repeats(members: [Member]) -> Bool {
  every later in 0..members.size {
    every earlier in 0..later { are_different_people(members[earlier], members[later]) }
  }
}

spec fn are_different_people(first: Member, second: Member) -> Bool {
  (first.in_interview is none or first.in_interview != second.in_interview)
    and (first.in_callback is none or first.in_callback != second.in_callback)
}

test "taking someone's partner leaves them alone, and everyone is still listed" {
  var pairing = Pairing(2, 2)
  pairing.set(0, 1)
  pairing.set(1, 1)
  expect pairing.members().map(member => (member.in_interview, member.in_callback))
    == [(0, none), (1, 1), (none, 0)]
}
