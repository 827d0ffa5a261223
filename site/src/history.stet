// The visitor's changes of wires that are left to undo.
import ./exchanges { Link }
import ./trunk { WireCount }

// Undo reaches back through this many changes.
const most_changes = 20

// One drag or one press, which gave a trunk another size.
pub data Change { link: Link, size_before: WireCount }

// The latest change is first.
pub type History { pub readonly changes: List<Change> = [] }
  claim @changes.size <= 20

pub fn History.new() -> History { History {} }

pub fn History.record(edit self, change: Change) {
  @changes.insert(0, change)
  @changes.truncate(most_changes)
}

pub fn History.take_latest(edit self) -> Change {
  require not @changes.is_empty()

  @changes.remove(0)
}
