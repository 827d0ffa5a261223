// What a visitor sees of each wire.
import ./exchanges { Exchange, Link }
import ./network { Network }
import ./trunk { CallId, Wire, most_wires }

pub type WireState = absent | idle | reserved | direct(id: CallId, from: Exchange) | detour

spec fn is_true_of(state: WireState, lines: Network, link: Link, wire: Wire) -> Bool {
  id = lines.trunks[link].holders[wire] else {
    return if wire < lines.trunks[link].size {
      state is :idle | :reserved
    } else {
      state is :absent
    }
  }

  call = lines.calls.get(id) else return false
  match call.route {
    :direct(_) => state == :direct(id, call.from)
    :detour(_, _, _) => state is :detour
  }
}

// The reserve is a number of wires and not any particular ones. It's shown on the free wires that
// would be the last to go.
pub fn of(lines: Network, link: Link) -> List<WireState> {
  claim result.size == most_wires
  claim every wire: Wire { is_true_of(result[wire], lines, link, wire) }
  claim result.count(state => state == :reserved)
    == min(lines.policy.reserve, lines.trunks[link].free_count())

  cable = lines.trunks[link]
  var states = List.filled(most_wires, WireState.absent), free = 0
  for wire in reverse 0..most_wires {
    invariant states.size == most_wires and every k in 0..wire { states[k] == :absent }
    invariant free
      == cable.holders[min(wire, cable.size)..cable.size].count(holder => holder is none)
    invariant states.count(state => state == :reserved) == min(lines.policy.reserve, free)

    if cable.holders[wire] is some(id) {
      call = lines.calls[id]
      states[wire] = if call.route is :direct(_) { :direct(id, call.from) } else { :detour }
    } else if cable.is_free(wire) {
      free += 1
      states[wire] = if free <= lines.policy.reserve { :reserved } else { :idle }
    }
  }

  states
}

test "each wire shows what holds it, and the last free ones show the reserve" {
  var lines = Network(network.Policy { reserve: 2 })
  lines.set_size(exchanges.link_between(0, 1), 5)
  lines.set_size(exchanges.link_between(1, 2), 5)
  expect lines.connect(7, 1, 0) and lines.connect(8, 0, 2)
  expect of(lines, 0)[..6] == [:direct(7, 1), :detour, :idle, :reserved, :reserved, :absent]
}

test "a wire that's taken out still shows its call, until that ends" {
  var lines = Network(network.Policy { reserve: 2 })
  lines.set_size(0, 2)
  expect lines.connect(7, 1, 0) and lines.connect(8, 0, 1)
  lines.set_size(0, 0)
  lines.hang_up(7)
  expect of(lines, 0)[..3] == [:absent, :direct(8, 0), :absent]
}
