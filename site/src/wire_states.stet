// What a visitor sees of each wire.
import ./exchanges { Exchange, Link }
import ./network { Network }
import ./trunk { CallId, most_wires }

pub type WireState = absent | idle | reserved | direct(id: CallId, from: Exchange) | detour

// The reserve is a number of wires and not any particular ones. It's shown on the free wires that
// would be the last to go.
pub fn of(lines: Network, link: Link) -> List<WireState> {
  cable = lines.trunks[link]
  var states = List.filled(most_wires, WireState.absent), free = 0
  for wire in reverse 0..most_wires {
    if cable.holders[wire] is some(id) {
      call = lines.calls[id]
      states[wire] = if call.route is :direct(_) { :direct(id, call.from) } else { :detour }
    } else if cable.is_free(wire) {
      free += 1
      states[wire] = if free <= lines.policy.reserve { :reserved } else { :idle }
    }
  }

  states
}

test "each wire shows what holds it, and the last free ones show the reserve" {
  var lines = Network(network.Policy { reserve: 2 })
  lines.set_size(exchanges.link_between(0, 1), 5)
  lines.set_size(exchanges.link_between(1, 2), 5)
  expect lines.connect(7, 1, 0) and lines.connect(8, 0, 2)
  expect of(lines, 0)[..6] == [:direct(7, 1), :detour, :idle, :reserved, :reserved, :absent]
}
