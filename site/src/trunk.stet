// A trunk is the bundle of wires on one link.

pub const most_wires = 24

pub type CallId = Int
pub type Wire = Int where 0 <= it < most_wires
pub type WireCount = Int where 0 <= it <= most_wires

// The first `size` wires are in service. One beyond those may still be finishing its last call.
pub data Trunk { size: WireCount = 0, holders: [CallId?; most_wires] = [none; most_wires] }

pub fn Trunk.is_free(self, wire: Wire) -> Bool { wire < @size and @holders[wire] is none }

pub fn Trunk.free_count(self) -> Int {
  claim result == range_list(0, @size).count(wire => @holders[wire] is none)
  claim (result == 0) == (every wire: Wire { not @is_free(wire) })

  @holders[..@size].count(holder => holder is none)
}

// The wires that have been taken out, but still have a call to finish.
pub fn Trunk.waiting_count(self) -> Int { @holders[@size..].count(holder => holder is not none) }

pub fn Trunk.laid_count(self) -> Int { @size + @waiting_count() }

pub fn Trunk.first_free(self) -> Wire? {
  claim if result is some(wire) { @is_free(wire) } else { @free_count() == 0 }

  Wire.of(try @holders[..@size].find_where(holder => holder is none))
}

pub fn Trunk.seize(edit self, wire: Wire, id: CallId) {
  proved require @is_free(wire)
  claim @free_count() == old @free_count() - 1

  @holders[wire] = id
}

test "a wire is free if it's in service and nobody holds it" {
  var trunk = Trunk { size: 3 }
  trunk.holders[0] = 7
  expect trunk.free_count() == 2 and trunk.first_free() == 1
  trunk.size = 1
  expect trunk.free_count() == 0 and trunk.first_free() is none
}
