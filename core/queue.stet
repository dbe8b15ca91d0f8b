// The releases that haven't started yet, earliest deadline first.

import ./declarations { JobId }
import ./ticks { Ticks }

// One release of a job. Its deadline is absolute, and `order` counts the releases before it.
// `blocker_ran` is how long the one job that could block it had run when it was released.
pub data Request { job: JobId, deadline: Int, order: Int, blocker_ran: Ticks = 0 }

// Removing a heap's first item takes logarithmic time, which a start can't afford. So `take_first`
// only marks that item as gone, and the next `add` or `settle` does the work. The kernel loses
// nothing by that, since no other job can be due to start until one is released or finishes.
pub type Queue { heap: Heap<Request>, pub readonly is_first_taken: Bool = false }

// The queue only allocates once it has more than `capacity` requests.
pub fn Queue.new(capacity: Size) -> Queue {
  var heap = Heap<Request>()
  heap.reserve(capacity)
  Queue { heap }
}

// The request that comes first. After `take_first`, it's none until the next `add` or `settle`.
pub fn Queue.first(self) -> Request? {
  if @is_first_taken { none } else { try @heap.peek() }
}

pub fn Queue.take_first(edit self) {
  require not @is_first_taken, not @heap.is_empty()

  @is_first_taken = true
}

pub fn Queue.add(edit self, request: Request) {
  if @is_first_taken {
    @heap.replace_first(request, comes_before)
  } else {
    @heap.push(request, comes_before)
  }

  @is_first_taken = false
}

// Finishes removing the request that was taken, so that `first` shows the next.
pub fn Queue.settle(edit self) {
  if @is_first_taken { @heap.pop(comes_before) }
  @is_first_taken = false
}

fn comes_before(a: Request, b: Request) -> Bool {
  a.deadline < b.deadline or (a.deadline == b.deadline and a.order < b.order)
}
