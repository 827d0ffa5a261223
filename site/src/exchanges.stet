// The seven exchanges, and the link between each pair of them.

pub const exchange_count = 7
pub const link_count = exchange_count * (exchange_count - 1) / 2

pub type Exchange = Int where 0 <= it < exchange_count
pub type Link = Int where 0 <= it < link_count

const names: [Str; exchange_count] = [
  "Klondike", "Juniper", "Butterfield", "Harbor", "Mayfair", "Orchard", "Evergreen",
]

pub fn name(exchange: Exchange) -> Str { names[exchange] }

// Links are numbered in the order 0-1, 0-2, 1-2, 0-3 and so on.
pub fn link_between(a: Exchange, b: Exchange) -> Link {
  require a != b

  (low, high) = (min(a, b), max(a, b))
  high * (high - 1) / 2 + low
}

pub fn ends(link: Link) -> (Exchange, Exchange) {
  claim result.0 < result.1 and link_between(result.0, result.1) == link

  high = higher_end(link)
  (link - link_between(0, high), high)
}

table higher_end(link: Link) -> Exchange {
  0       => 1
  1..=2   => 2
  3..=5   => 3
  6..=9   => 4
  10..=14 => 5
  else    => 6
}

// How many places apart a link's ends are, the short way around the ring.
pub fn span(link: Link) -> Int {
  (low, high) = ends(link)
  min(high - low, exchange_count - (high - low))
}

// Calls in both directions share a link, and no other pair of exchanges has that one.
pub proof fn each_pair_has_its_own_link(a: Exchange, b: Exchange) {
  require a != b
  claim ends(link_between(a, b)) == (min(a, b), max(a, b))
}

expect ends(0) == (0, 1) and ends(20) == (5, 6)
expect link_between(4, 1) == 7
