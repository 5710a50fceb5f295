// Which store is closest to overflowing, and so gets the link next.

pub data Urgency {
  // When the backlog would outgrow the store if it sent nothing more, or none if it never would.
  overflows_at: Int?,

  // The slots from its oldest waiting packet to its newest, out of all that it has.
  backlog: Int,
  slots: Int,
} where 0 <= backlog <= slots and slots >= 1

fn Urgency.is_ahead_of(self, other: Urgency) -> Bool {
  if @overflows_at == other.overflows_at {
    return i128(@backlog) * other.slots > i128(other.backlog) * @slots
  }

  mine = @overflows_at else return false
  theirs = other.overflows_at else return true
  mine < theirs
}

// Returns the store that overflows first. A tie goes to the fuller one, and then to the one that's
// first in the plan. A store that has nothing it could send has no urgency.
pub fn most_urgent(urgencies: [Urgency?]) -> Int? {
  claim (result is none) == urgencies.all(each => each is none)
  claim if result is some(index) { 0 <= index < urgencies.size and urgencies[index] is not none }

  // No store is passed over for one that would overflow later, or never.
  claim if result is some(index) and urgencies[index] is some(chosen) {
    every each in urgencies { no_later(chosen, each) }
  }

  var best: (Int, Urgency)? = none
  for index, each in urgencies {
    invariant (best is none) == urgencies[..index].all(earlier => earlier is none)
    invariant if best is some((at, chosen)) {
      0 <= at < index
        and urgencies[at] == chosen
        and every earlier in urgencies[..index] { no_later(chosen, earlier) }
    }

    urgency = each else continue
    if best is some((_, leader)) and not urgency.is_ahead_of(leader) { continue }
    best = (index, urgency)
  }

  best.map(((index, _)) => index)
}

spec fn no_later(chosen: Urgency, other: Urgency?) -> Bool {
  theirs = other?.overflows_at else return true
  chosen.overflows_at is some(mine) and mine <= theirs
}
