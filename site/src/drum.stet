// A shift's drum of spare wire. It has whatever the visitor's network doesn't, so a wire can't be
// lost or counted twice.
import ./exchanges { Link, link_count }
import ./experiment { standard_size }
import ./network { Network }
import ./trunk { Trunk, WireCount, most_wires }

const first_spares = 24
const all_wires = link_count * standard_size + first_spares

// How many wires are on the drum.
pub fn spare(lines: Network) -> Int {
  claim lines.trunks.sum(cable => cable.size) + waiting(lines) + result == 360

  all_wires - lines.trunks.sum(cable => cable.laid_count())
}

// How many wires have been taken out, but still have a call to finish.
pub fn waiting(lines: Network) -> Int { lines.trunks.sum(cable => cable.waiting_count()) }

// How many wires have to come off the drum to add this many to a trunk.
pub spec fn cost(cable: Trunk, count: Int) -> Int {
  cable.holders[cable.size..cable.size + count].count(holder => holder is none)
}

// How many of a trunk's next wires can be had, of those that are wanted. One that's waiting is
// still in its place, and costs nothing.
pub fn supply(lines: Network, link: Link, wanted: Int) -> WireCount {
  spec before = lines.trunks[link]
  claim result <= max(wanted, 0) and before.size + result <= 24
  claim cost(before, result) <= max(spare(lines), 0)
  claim result >= wanted or before.size + result == 24 or cost(before, result + 1) > spare(lines)

  cable = lines.trunks[link]
  var size = cable.size, left = spare(lines)
  while size - cable.size < wanted and size < most_wires {
    if cable.holders[size] is none {
      if left <= 0 { break }
      left -= 1
    }

    size += 1
  }

  size - cable.size
}

// Adding wires takes just their cost off the drum. Taking wires out gives it the idle ones, and
// leaves the busy ones waiting.
pub proof fn follows_resizing(before: Network, after: Network, link: Link) {
  require every other: Link {
    after.trunks[other].holders == before.trunks[other].holders
      and (other == link or after.trunks[other].size == before.trunks[other].size)
  }

  spec (was, now) = (before.trunks[link], after.trunks[link])
  claim spare(after)
    == if now.size >= was.size {
      spare(before) - cost(was, now.size - was.size)
    } else {
      spare(before) + cost(now, was.size - now.size)
    }

  prove after.trunks[..] == before.trunks[..].with_item_at(link, now)
  if now.size >= was.size { growing_costs(was, now) } else { growing_costs(now, was) }
}

proof fn growing_costs(smaller: Trunk, larger: Trunk) {
  require smaller.holders == larger.holders and smaller.size <= larger.size
  claim larger.laid_count() == smaller.laid_count() + cost(smaller, larger.size - smaller.size)
  decreases larger.size - smaller.size

  if smaller.size < larger.size {
    growing_costs(smaller, Trunk { ..larger, size: larger.size - 1 })
  }
}

test "a waiting wire can be had for nothing, but only once the places before it are filled" {
  var lines = Network(network.Policy {})
  lines.set_size(0, 3)
  for id in 0..3 { expect lines.connect(id, 0, 1) }
  lines.hang_up(1)
  lines.set_size(0, 0)
  for link in 1..=15 {
    lines.set_size(link, if link == 15 { 22 } else { 24 })
  }

  expect waiting(lines) == 2 and spare(lines) == 0
  expect supply(lines, 0, 16) == 1 and supply(lines, 15, 4) == 0

  lines.set_size(15, 21)
  expect supply(lines, 0, 16) == 3 and supply(lines, 0, 2) == 2 and supply(lines, 15, 4) == 1
  expect supply(lines, 1, 4) == 0
}
