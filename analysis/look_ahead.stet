// Suggests lengths for the search in windows.stet to look at, out of their turn.
//
// That search skips nothing while each window is tighter than the last, as when fast jobs lead down
// to a slow one's deadline. So on finding a tighter window, it looks ahead for the bottom of that
// slope, by a stride that halves. A suggestion can only let it skip more, so a poor one never
// changes the figures.

// While it's under way, it has the stride that's to be halved next.
pub type LookAhead = idle | under_way(Int)

// A tighter window has been found at this length. A look that's under way carries on as it was.
pub fn LookAhead.start(edit self, from: Int, tightest: Int) {
  proved require 0 <= from <= tightest

  if self is :idle { self = :under_way(tightest - from) }
}

// The next length to look at, which is a stride short of the tightest so far. It's none if that
// isn't above `from`, or if no look is under way.
pub fn LookAhead.next_length(edit self, from: Int, tightest: Int) -> Int? {
  proved require 0 <= from <= tightest
  claim if result is some(length) { from < length < tightest }

  :under_way(last_stride) = self else return none
  stride = last_stride / 2
  self = if stride > 0 { :under_way(stride) } else { :idle }
  if 0 < stride < tightest - from { tightest - stride } else { none }
}
