// What moves smoothly on the map: the trunks' shapes, and the red light of an overload.
import shading { mix, smoothstep }
import ./bundle { Bundle }
import ./exchanges { Link, link_count }
import ./experiment { Experiment }
import ./layout { Layout }

// A shape moves this much of the way to its goal at each tick.
const easing = 0.1

// A trunk swells this much under the pointer, to show that it can be opened.
const swell = 0.12

pub type Animation {
  // For each link, these follow its size and its openness smoothly.
  widths: List<F32>,
  pub readonly openings: List<F32> = List.filled(link_count, F32(0)),
  // This goes from 0 to 1 as the network tips over, and turns the map red.
  pub readonly overload: F32 = 0,
}

pub fn Animation.new(running: Experiment) -> Animation {
  Animation { widths: List.filled_by(link_count, link => F32(running.size_of(link))) }
}

pub fn Animation.step(edit self, running: Experiment, opened: Link?, hovered: Link?) {
  yours = F32(running.yours.tally.percent_blocked())
  @overload = mix(@overload, smoothstep(11, 23, yours), easing / 5)

  for link in 0..link_count {
    opening: F32 = if link == opened { 1 } else if link == hovered { swell } else { 0 }
    @openings[link] = mix(@openings[link], opening, easing)
    @widths[link] = mix(@widths[link], F32(running.size_of(link)), easing)
  }
}

// The trunk springs open for a moment, to show its new size.
pub fn Animation.spring_open(edit self, link: Link) { @openings[link] = 1 }

// A trunk that's fanned out is lifted above everything else.
pub fn Animation.is_lifted(self, link: Link) -> Bool { @openings[link] > 2 * swell }

pub fn Animation.bundle(self, link: Link, map: Layout) -> Bundle {
  (from, to) = exchanges.ends(link)
  Bundle { from: map.place(from), to: map.place(to), wires: @widths[link], opened: @openings[link] }
}
