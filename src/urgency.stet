// Which store is closest to overflowing, and so gets the link next.

pub data Urgency {
  // When the backlog would outgrow the store if it sent nothing more, or none if it never would.
  overflows_at: Int?,

  // The slots from its oldest waiting packet to its newest, out of all that it has.
  backlog: Int,
  slots: Int,
} where 0 <= backlog <= slots and slots >= 1

fn Urgency.is_ahead_of(self, other: Urgency) -> Bool {
  if @overflows_at == other.overflows_at {
    return i128(@backlog) * other.slots > i128(other.backlog) * @slots
  }

  mine = @overflows_at else return false
  theirs = other.overflows_at else return true
  mine < theirs
}

// A store that has something to send, by its place in the plan.
pub data Turn { index: Int, urgency: Urgency }

// Puts the store that overflows first at the front. A tie goes to the fuller one, and then to the
// one that was first.
pub fn put_in_order(edit turns: [Turn]) {
  claim is_permutation(turns, old turns)

  // No store is passed over for one that would overflow later, or never.
  claim every i in 0..turns.size {
    every j in i..turns.size { no_later(turns[i].urgency, turns[j].urgency) }
  }

  turns.sort_with((a, b) => a.urgency.is_ahead_of(b.urgency))
}

spec fn no_later(chosen: Urgency, other: Urgency) -> Bool {
  theirs = other.overflows_at else return true
  chosen.overflows_at is some(mine) and mine <= theirs
}
