// The releases that haven't started yet, earliest deadline first.

import ./declarations { Declarations, JobId }
import ./ticks { Ticks }

// One release of a job. Its deadline is absolute, and `order` counts the releases before it.
// `blocker_ran` is how long the unmarked job that could block it had run when it was released. A
// marked job can block it too, and blocking.stet explains both.
pub data Request { job: JobId, deadline: Int, order: Int, blocker_ran: Ticks = 0 }

// Removing a heap's first item takes logarithmic time, which a start can't afford. So `take_first`
// only marks that item as gone, and the next `add` or `settle` does the work. The kernel loses
// nothing by that, since no other job can be due to start until one is released or finishes.
pub type Queue { heap: Heap<Request>, pub readonly is_first_taken: Bool = false }
  claim is_heap(@heap.items(), comes_before)
  claim if @is_first_taken { @heap.size > 0 }

// The queue only allocates once it has more than `capacity` requests.
pub fn Queue.new(capacity: Size) -> Queue {
  claim result.waiting().size == 0 and not result.is_first_taken

  var heap = Heap<Request>()
  heap.reserve(capacity)
  Queue { heap }
}

// The request that comes first. After `take_first`, it's none until the next `add` or `settle`.
pub fn Queue.first(self) -> Request? {
  claim (result is none) == (@is_first_taken or @waiting().size == 0)
  claim if result is some(first) {
    first == @waiting()[0] and every request in @waiting() { not comes_before(request, first) }
  }

  if @is_first_taken { none } else { try @heap.peek() }
}

pub fn Queue.take_first(edit self) {
  require not @is_first_taken, not @heap.is_empty()
  claim @is_first_taken and @waiting() == (old self).waiting()[1..]

  @is_first_taken = true
}

pub fn Queue.add(edit self, request: Request) {
  claim not @is_first_taken and is_permutation(@waiting(), (old self).waiting() + [request])

  if @is_first_taken {
    @heap.replace_first(request, comes_before)
  } else {
    @heap.push(request, comes_before)
  }

  @is_first_taken = false
}

// Finishes removing the request that was taken, so that `first` shows the next.
pub fn Queue.settle(edit self) {
  claim not @is_first_taken and is_permutation(@waiting(), (old self).waiting())

  if @is_first_taken { @heap.pop(comes_before) }
  @is_first_taken = false
}

fn comes_before(a: Request, b: Request) -> Bool {
  a.deadline < b.deadline or (a.deadline == b.deadline and a.order < b.order)
}

// The tick of a request's release.
pub spec fn released_at(request: Request, declared: Declarations) -> Int {
  request.deadline - declared.deadline_of(request.job)
}

// The requests that haven't been taken, in no particular order.
pub spec fn Queue.waiting(self) -> [Request] {
  if @is_first_taken { @heap.items()[1..] } else { @heap.items() }
}
