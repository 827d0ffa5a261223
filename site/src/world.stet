// The experiment, as it's laid out on the map.
import shading { mix }
import ./bundle { Bundle }
import ./exchanges { Link, link_count }
import ./experiment { Experiment }
import ./layout { Layout }

// A shape moves this much of the way to its goal at each tick.
const easing = 0.12

// `widths` follow the trunks' sizes smoothly.
pub type World { pub experiment: Experiment, pub map: Layout = Layout(1.3), widths: List<F32> }

pub fn World.new(seed: Int) -> World {
  running = Experiment(seed)
  World {
    experiment: running,
    widths: List.filled_by(link_count, link => F32(running.size_of(link))),
  }
}

// Moves the world on by one tick.
pub fn World.step(edit self) {
  @experiment.step()
  for link in 0..link_count {
    @widths[link] = mix(@widths[link], F32(@experiment.size_of(link)), easing)
  }
}

pub fn World.bundle(self, link: Link) -> Bundle {
  (from, to) = exchanges.ends(link)
  Bundle { from: @map.place(from), to: @map.place(to), wires: @widths[link] }
}

// The links in the order that they lie on the map. The longest are at the bottom, but an empty one
// is on top, where it can be seen.
pub fn World.links_from_bottom(self) -> List<Link> {
  var links = List<Link>()
  for link in 0..link_count { links.push(link) }
  links.sorted_by(link => (@experiment.size_of(link) == 0, -exchanges.span(link)))
}
