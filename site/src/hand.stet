// The visitor's hand on the map: where its mouse or finger is, and the cord that it holds.
import shading { Vec2 }
import ./exchanges { Exchange, Link }
import ./layout { Layout }

// Where the pointer is on the map, and the exchange whose name it's on.
data Pointer { at: Vec2, named: Exchange? }

// A press on an exchange is a tap, unless a cord is pulled out of it.
data Grip { exchange: Exchange, is_pulling: Bool = false }

pub type Gesture = tap(Exchange) | drag(Link)

pub type Hand { pointer: Pointer? = none, grip: Grip? = none }

// It's off the map, and holds nothing.
pub fn Hand.new() -> Hand { Hand {} }

pub fn Hand.move_to(edit self, at: Vec2, named: Exchange?, map: Layout) {
  @pointer = Pointer { at, named }
  under = @exchange_under(map)
  if edit @grip is some(grip) and under != grip.exchange { grip.is_pulling = true }
}

pub fn Hand.grab(edit self, map: Layout) {
  @grip = @exchange_under(map).map(exchange => Grip { exchange })
}

// A cord that's dropped, or put back where it came from, makes no gesture.
pub fn Hand.let_go(edit self, map: Layout) -> Gesture? {
  grip = try @grip.take()
  target = try @exchange_under(map)
  if target != grip.exchange { return :drag(exchanges.link_between(grip.exchange, target)) }
  if grip.is_pulling { none } else { :tap(target) }
}

pub fn Hand.exchange_under(self, map: Layout) -> Exchange? {
  pointer = try @pointer
  map.exchange_at(pointer.at, pointer.named)
}

// Where it is, unless it's holding a cord or is over an exchange.
pub fn Hand.hovering_at(self, map: Layout) -> Vec2? {
  if @grip is not none or @exchange_under(map) is not none { return none }
  @pointer?.at
}

// The ends of the cord that it's pulling. The plug snaps to an exchange that it's over.
pub fn Hand.cord(self, map: Layout) -> (Vec2, Vec2)? {
  grip = try @grip
  if not grip.is_pulling { return none }
  plug = @exchange_under(map).map(town => map.place(town)) else (try @pointer).at
  (map.place(grip.exchange), plug)
}
