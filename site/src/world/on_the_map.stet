// Where the trunks lie on the map, and what a tap or a drag there does.
part of world

// An open trunk hides the other trunks' detours, so it closes by itself.
const open_ticks = 10 * ticks_a_second

// ## The trunks

pub fn World.open(edit self, link: Link) {
  (@chosen, @open_until) = (link, @experiment.now + open_ticks)
}

fn World.open_link(self) -> Link? {
  if @experiment.now < @open_until { @chosen } else { none }
}

// The trunk's size has changed, and the strip and the map both show that.
fn World.show_resized(edit self, link: Link) {
  @chosen = link
  @animation.spring_open(link)
}

fn World.animate(edit self) {
  (opened, hovered) = (@open_link(), @link_under_pointer())
  @animation.step(@experiment, opened, hovered)
}

pub fn World.bundle(self, link: Link) -> Bundle { @animation.bundle(link, @map) }

// The links in the order that they lie on the map. The longest are at the bottom, but an empty one
// is on top, where it can be seen.
pub fn World.links_from_bottom(self) -> List<Link> {
  var links = List<Link>()
  for link in 0..link_count { links.push(link) }
  links.sorted_by(
    link => (@animation.is_lifted(link), @experiment.size_of(link) == 0, -exchanges.span(link))
  )
}

// ## The pointer

// `at` runs from (0, 0) to (1, 1) across the canvas. `named` is the exchange whose name is there.
pub fn World.point(edit self, at: Vec2, named: Exchange? = none) {
  @hand.move_to(at * @map.size, named, @map)
}

pub fn World.press(edit self) {
  if @link_under_pointer() is some(link) and link != @open_link() {
    @open(link)
  } else {
    @open_until = 0
    @hand.grab(@map)
  }
}

pub fn World.release(edit self) {
  claim @experiment.policy() == old @experiment.policy()
  claim @is_at_most_one_change_from(old self)

  gesture = @hand.let_go(@map) else return
  match gesture {
    :tap(town) => @break_news(town)
    :drag(link) => @patch(link)
  }
}

// The pointer has gone, and drops whatever it held.
pub fn World.withdraw(edit self) { @hand = Hand() }

pub fn World.exchange_under_pointer(self) -> Exchange? { @hand.exchange_under(@map) }

pub fn World.link_under_pointer(self) -> Link? {
  at = try @hand.hovering_at(@map)
  @links_from_bottom().last_where(link => @bundle(link).covers(at))
}

// The ends of the cord that the visitor or the demonstration is pulling.
pub fn World.pulled_cord(self) -> (Vec2, Vec2)? {
  progress = @attendance.demonstration?.pull() else return @hand.cord(@map)
  gap = @bundle(missing_link)
  (gap.to, gap.to.mix(gap.from, smoothstep(-0.15, 0.9, progress)))
}
