// One job's releases that have been accepted and haven't finished.

// A job's releases finish in the order in which they came, which is that of their deadlines.
pub type Backlog { deadlines: Deque<Int> = Deque() }
  claim every i, later in @deadlines.items() {
    every j in 0..i { @deadlines.items()[j] <= later }
  }

pub fn Backlog.new() -> Backlog { Backlog {} }

pub fn Backlog.add(edit self, deadline: Int) {
  require @deadlines.is_empty() or @deadlines[@deadlines.size - 1] <= deadline

  @deadlines.push_back(deadline)
}

pub fn Backlog.remove_oldest(edit self) { @deadlines.pop_front() }

// An overloaded job's backlog grows without limit, and a caller may ask for a report after every
// run. So this takes logarithmic time.
pub fn Backlog.due_before(self, now: Int) -> Int {
  claim 0 <= result <= @deadlines.size
  claim every i in 0..@deadlines.size { (i < result) == (@deadlines[i] < now) }

  var low = 0, high = @deadlines.size
  while low < high {
    middle = (low + high) / 2
    if @deadlines[middle] < now { low = middle + 1 } else { high = middle }
  }

  low
}
