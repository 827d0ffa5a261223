fn mesh(size: WireCount, policy: Policy = Policy {}) -> Network {
  var network = Network(policy)
  for link in 0..link_count { network.set_size(link, size) }
  network
}

fn held_count(network: Network) -> Int {
  network.trunks.sum(bundle => bundle.holders.count(holder => holder is not none))
}

test "a call goes direct while it can, and then detours over two wires" {
  var network = mesh(1)
  expect network.connect(1, 0, 1) and network.connect(2, 1, 0)
  expect network.calls.get(1)?.route == :direct(0)
  expect network.calls.get(2)?.route == :detour(2, 0, 0)
  expect held_count(network) == 3

  network.hang_up(2)
  expect held_count(network) == 1 and network.free_between(0, 1) == 0
}

test "a detour goes by the exchange with the most room" {
  var network = mesh(1)
  network.set_size(link_between(0, 1), 0)
  network.set_size(link_between(0, 3), 9)
  network.set_size(link_between(0, 5), 2)
  network.set_size(link_between(5, 1), 2)
  expect network.connect(1, 0, 1)
  expect network.calls.get(1)?.route == :detour(5, 0, 0)
}

test "half a detour takes no wire" {
  var network = mesh(0)
  network.set_size(link_between(0, 2), 5)
  expect not network.connect(1, 0, 1)
  expect held_count(network) == 0
}

test "the reserve is closed to detours, and open to direct calls" {
  var network = mesh(0, policy: Policy { reserve: 2 })
  network.set_size(link_between(0, 2), 3)
  network.set_size(link_between(2, 1), 9)
  expect network.connect(1, 0, 1)
  expect not network.connect(2, 0, 1) and not network.connect(3, 1, 0)
  expect network.connect(4, 0, 2) and network.connect(5, 2, 0)
  expect not network.connect(6, 0, 2)
}

test "without detours, a full link turns a call away" {
  var network = mesh(1, policy: Policy { allows_detours: false })
  expect network.connect(1, 0, 1) and not network.connect(2, 0, 1)
}

test "a wire that's taken out finishes its call, and gets no other" {
  var network = mesh(1, policy: Policy { allows_detours: false })
  expect network.connect(1, 0, 1)
  network.set_size(link_between(0, 1), 0)
  expect held_count(network) == 1
  network.hang_up(1)
  expect not network.connect(2, 0, 1)
}

test "the reserve still stands after a wire is added or taken out" {
  var network = mesh(0, policy: Policy { reserve: 2 })
  network.set_size(link_between(2, 1), 9)
  network.set_size(link_between(0, 2), each(1, 3))
  network.set_size(link_between(0, 2), 2)
  expect not network.connect(1, 0, 1)
}

// With few exchanges and few wires, the steps often compete.
type Few = Int where 0 <= it <= 3
type Step = dial(Few, Few) | end(Few) | resize(Few, Few) | reserve(Few)

test "when everyone has hung up, every wire is back" (steps: List<Step>) {
  var network = mesh(1)
  for id, step in steps {
    match step {
      :dial(from, to) => if from != to { _ = network.connect(id, from, to) }
      :end(ago) => network.hang_up(id - ago)
      :resize(link, size) => network.set_size(link, size)
      :reserve(reserve) => network.set_policy(Policy { reserve })
    }

    detours = network.calls.count((_, call) => call.route is :detour(_, _, _))
    expect held_count(network) == network.calls.size + detours
  }

  for id in 0..steps.size { network.hang_up(id) }
  expect held_count(network) == 0
}
