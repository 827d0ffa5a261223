// The experiment, as it's laid out on the map.
import ./experiment { Experiment }
import ./layout { Layout }

pub type World { pub experiment: Experiment, pub map: Layout = Layout(1.3) }

pub fn World.new(seed: Int) -> World { World { experiment: Experiment(seed) } }

// Moves the world on by one tick.
pub fn World.step(edit self) { @experiment.step() }
