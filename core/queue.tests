type Deadline = Int where 0 <= it < 6
type Step = add(Deadline) | take_first | settle

test "requests come out by deadline, and then in order of release" (steps: List<Step>) {
  var queue = Queue.new(2), waiting = List<Request>()
  for order, step in steps {
    match step {
      :add(deadline) => {
        request = Request { job: JobId(0), deadline, order }
        queue.add(request)
        waiting.push(request)
        waiting.sort_by(each_one => each_one.deadline)  // The sort is stable.
      }
      :take_first => {
        if queue.first() is not none {
          queue.take_first()
          waiting.remove(0)
        }

        expect queue.first() is none
        continue
      }
      :settle => queue.settle()
    }

    expect queue.first() == waiting.first()
  }
}
