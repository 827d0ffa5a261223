// What the guide suggests in a shift. It's never held over as a remark is, so it always fits the
// drum.
import ./clock { Tick }
import ./drum
import ./evening { harbor }
import ./exchanges { Link, link_count }
import ./network { Network }

// None of these needs a control that a shift locks.
pub type Advice = allow_detours | patch_gap | wire_harbor | reserve | wire_anywhere | hold_steady

spec fn can_grow(lines: Network, link: Link) -> Bool {
  cable = lines.trunks[link]
  cable.size < 24 and (drum.spare(lines) > 0 or cable.holders[cable.size] is not none)
}

// `time` is counted from the start of the shift.
pub fn of(lines: Network, time: Tick) -> Advice {
  // It never asks for wire that can't be had, or for a control to be put where it already is.
  claim match result {
    :patch_gap => any link: Link { lines.trunks[link].size == 0 and can_grow(lines, link) }
    :wire_harbor => drum.spare(lines) > 0
      and any link: Link { is_harbors(link) and can_grow(lines, link) }
    :wire_anywhere => drum.spare(lines) > 0 and any link: Link { can_grow(lines, link) }
    :allow_detours => not lines.policy.allows_detours
    :reserve => not 2 <= lines.policy.reserve <= 3
    :hold_steady => lines.policy.allows_detours and 2 <= lines.policy.reserve <= 3
  }

  if not lines.policy.allows_detours { return :allow_detours }
  if can_wire(lines, link => lines.trunks[link].size == 0) { return :patch_gap }

  // Until the news breaks there's room for detours, so the wire comes first.
  has_spare = drum.spare(lines) > 0
  helps_harbor = has_spare and time < evening.news_ends and can_wire(lines, is_harbors)
  if helps_harbor and time < evening.news_starts { return :wire_harbor }
  if not 2 <= lines.policy.reserve <= 3 { return :reserve }
  if helps_harbor { return :wire_harbor }
  if has_spare and can_wire(lines, _ => true) { :wire_anywhere } else { :hold_steady }
}

fn can_wire(lines: Network, is_wanted: fn(Link) -> Bool) -> Bool {
  for link in 0..link_count {
    if is_wanted(link) and drum.supply(lines, link, 1) == 1 { return true }
  }

  false
}

fn is_harbors(link: Link) -> Bool {
  (from, to) = exchanges.ends(link)
  from == harbor or to == harbor
}
