// A shift's drum of spare wire. It has whatever the visitor's network doesn't, so a wire can't be
// lost or counted twice.
import ./exchanges { Link, link_count }
import ./experiment { standard_size }
import ./network { Network }
import ./trunk { WireCount, most_wires }

const first_spares = 24
const all_wires = link_count * standard_size + first_spares

// How many wires are on the drum.
pub fn spare(lines: Network) -> Int {
  claim lines.trunks.sum(cable => cable.size) + waiting(lines) + result == 360

  all_wires - lines.trunks.sum(cable => cable.laid_count())
}

// How many wires have been taken out, but still have a call to finish.
pub fn waiting(lines: Network) -> Int { lines.trunks.sum(cable => cable.waiting_count()) }

// How many of a trunk's next wires can be had, of those that are wanted. One that's waiting is
// still in its place, and costs nothing.
pub fn supply(lines: Network, link: Link, wanted: Int) -> WireCount {
  cable = lines.trunks[link]
  var size = cable.size, left = spare(lines)
  while size - cable.size < wanted and size < most_wires {
    if cable.holders[size] is none {
      if left <= 0 { break }
      left -= 1
    }

    size += 1
  }

  size - cable.size
}

test "a waiting wire can be had for nothing, but only once the places before it are filled" {
  var lines = Network(network.Policy {})
  lines.set_size(0, 3)
  for id in 0..3 { expect lines.connect(id, 0, 1) }
  lines.hang_up(1)
  lines.set_size(0, 0)
  for link in 1..=15 {
    lines.set_size(link, if link == 15 { 22 } else { 24 })
  }

  expect waiting(lines) == 2 and spare(lines) == 0
  expect supply(lines, 0, 16) == 1 and supply(lines, 15, 4) == 0

  lines.set_size(15, 21)
  expect supply(lines, 0, 16) == 3 and supply(lines, 0, 2) == 2 and supply(lines, 15, 4) == 1
  expect supply(lines, 1, 4) == 0
}
