// A motor controller with four jobs, which share a bus and a pool of buffers.

import onestack { Action, Arrival, Declarations, Need, Simulation }

fn main() {
  var declared = Declarations.new()
  bus = declared.add_resource("bus")
  buffers = declared.add_resource("buffers", units: 3)

  the_bus = Need { resource: bus }
  one_buffer = Need { resource: buffers }
  two_buffers = Need { resource: buffers, units: 2 }
  motor = declared.add_job("motor", deadline: 10, frame_size: 32, needs: [the_bus])
  sensor = declared.add_job("sensor", deadline: 40, frame_size: 48, needs: [the_bus, one_buffer])
  radio = declared.add_job("radio", deadline: 40, frame_size: 96, needs: [two_buffers])
  log = declared.add_job("log", deadline: 200, frame_size: 160, needs: [the_bus, two_buffers])

  // What each job does in one run, in the order of their declarations.
  scripts: List<List<Action>> = [
    [:compute(1), :lock(bus, 1), :compute(1), :unlock],
    [:lock(buffers, 1), :lock(bus, 1), :compute(2), :unlock, :compute(3), :unlock],
    [:compute(4), :lock(buffers, 2), :compute(5), :unlock],
    [:compute(25), :lock(buffers, 2), :compute(8), :lock(bus, 1), :compute(4), :unlock, :unlock],
  ]

  until = 10_000
  var simulation = Simulation.new(declared, [
    Arrival.periodic(motor, 10, until),
    Arrival.periodic(sensor, 43, until),
    Arrival.periodic(radio, 70, until, first: 5),
    Arrival.periodic(log, 200, until),
  ])

  report = simulation.run((job, step, edit _) => scripts[Int(job)].get(step) else :finish)
  Console.print("{report}")
  Console.print("a stack for each job would take {declared.jobs.sum(job => job.frame_size)} bytes")
}
