// Why a credit's spelling makes no difference to its artists.
// - `split_key` isn't proved to return or to shorten a key, so no spec function can recurse on it.
//   A working lists the steps instead, and sees only the credits' keys.
part of credits

data Answer { credit: Text, artists: List<Frozen<Name>> }

spec data Working { answers: List<Answer> }

// The answer is right for a credit that doesn't split.
spec fn Answer.is_direct(self, rows: Aliases) -> Bool {
  if @credit.size == 0 { return @artists.size == 0 }
  if rows.has_rows(@credit) { return @artists == rows.ends_of(@credit) }
  splits.split_key(@credit, rows) returns _
    and splits.split_key(@credit, rows) is none
    and @artists is [only]
    and only.key == @credit
}

// The credit splits, and the answer puts together those for its two sides.
spec fn Answer.joins(self, left: Answer, right: Answer, rows: Aliases) -> Bool {
  @credit.size > 0
    and not rows.has_rows(@credit)
    and splits.split_key(@credit, rows) returns _
    and splits.split_key(@credit, rows) is some((host, guest))
    and left.credit == host.key
    and right.credit == guest.key
    and are_alike(@artists, left.artists + right.artists)
}

spec fn Working.supports(self, answer: Answer, rows: Aliases) -> Bool {
  answer.is_direct(rows) or any left in @answers {
    any right in @answers { answer.joins(left, right, rows) }
  }
}

spec fn Working.shows(self, answer: Answer, rows: Aliases) -> Bool {
  @answers.has(answer) and every each in @answers { @supports(each, rows) }
}

spec fn has_working(answer: Answer, rows: Aliases) -> Bool {
  any working: Working { working.shows(answer, rows) }
}

spec fn has_no_rival(answer: Answer, rows: Aliases) -> Bool {
  every working: Working, rival: Answer {
    if working.shows(rival, rows) and rival.credit == answer.credit {
      are_alike(answer.artists, rival.artists)
    }
  }
}

// The answer can be worked out from the credit's key alone, and no working gives another.
spec fn is_settled(answer: Answer, rows: Aliases) -> Bool {
  opaque
  has_working(answer, rows) and has_no_rival(answer, rows)
}

proof fn direct_is_settled(answer: Answer, rows: Aliases) {
  about is_settled(answer, rows)
  claim if answer.is_direct(rows) { is_settled(answer, rows) }

  if answer.is_direct(rows) { prove Working { answers: [answer] }.shows(answer, rows) }
}

proof fn joined_is_settled(answer: Answer, left: Answer, right: Answer, rows: Aliases) {
  require answer.joins(left, right, rows), is_settled(left, rows), is_settled(right, rows)
  claim is_settled(answer, rows)

  // The sides' workings together show the answer.
  prove every one: Working, other: Working {
    if one.shows(left, rows) and other.shows(right, rows) { has_working(answer, rows) }
  } by {
    spec both = Working { answers: one.answers + other.answers + [answer] }
    prove every each in one.answers { both.supports(each, rows) }
    prove every each in other.answers { both.supports(each, rows) }
    prove both.answers.has(left) and both.answers.has(right)
    prove both.supports(answer, rows)
    prove both.shows(answer, rows)
  }

  prove has_working(answer, rows)

  joined_has_no_rival(answer, left, right, rows)
}

// A rival would join answers for the same two sides, which have no rivals.
proof fn joined_has_no_rival(answer: Answer, left: Answer, right: Answer, rows: Aliases) {
  require answer.joins(left, right, rows), has_no_rival(left, rows), has_no_rival(right, rows)
  claim has_no_rival(answer, rows)

  prove every working: Working, rival: Answer, host: Answer, guest: Answer {
    if working.shows(host, rows)
        and working.shows(guest, rows)
        and rival.joins(host, guest, rows)
        and rival.credit == answer.credit {
      are_alike(answer.artists, rival.artists)
    }
  } by {
    prove are_alike(left.artists + right.artists, host.artists + guest.artists)
  }

  prove every working: Working, rival: Answer {
    if working.shows(rival, rows) and rival.credit == answer.credit {
      are_alike(answer.artists, rival.artists)
    }
  } by {
    prove every each in working.answers { working.shows(each, rows) }
  }
}
