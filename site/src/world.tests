import sim
import ./network
import ./remark { Remark, Topic }

fn point_between(edit world: World, a: Exchange, b: Exchange) {
  world.point(world.map.place(a).mix(world.map.place(b), 0.5) / world.map.size)
}

// Presses on the first exchange, passes over the others, and lets go on the last.
fn drag_through(edit world: World, stops: [Exchange]) {
  for k, stop in stops {
    point_between(edit world, stop, stop)
    if k == 0 { world.press() }
  }

  world.release()
}

fn wire_count(world: World) -> Int {
  world.experiment.yours.network.trunks.sum(cable => cable.size)
}

test "a cord from one exchange to another patches that link alone, on any shape of screen" {
  var world = World(1)
  world.map = Layout(each(0.6, 2.5))
  drag_through(edit world, [4, 0, 1])
  expect world.chosen == exchanges.link_between(1, 4)
  expect world.experiment.size_of(world.chosen) == 20 and wire_count(world) == 324
}

test "patching lays a trunk, and then adds to it until it's full" {
  var world = World(1)
  for size in [0, 16, 20, 24, 24] {
    expect world.experiment.size_of(missing_link) == size
    drag_through(edit world, [5, 2])
  }
}

test "a tap on an exchange breaks news there, but a cord that's put back doesn't" {
  var world = World(1)
  drag_through(edit world, [3])
  drag_through(edit world, [4, 0, 4])
  expect world.experiment.has_news(3) and not world.experiment.has_news(4)
  expect wire_count(world) == 320
}

type Move = point(Exchange) | press | release | tick | start_shift

// Here every name lies on the trunk between Harbor and Mayfair.
test "an exchange's name does whatever its dial does" (moves: List<Move>) {
  var by_dial = World(1), by_name = World(1)
  on_a_trunk = by_name.map.place(3).mix(by_name.map.place(4), 0.5) / by_name.map.size
  for move in moves {
    match move {
      :point(town) => {
        point_between(edit by_dial, town, town)
        by_name.point(on_a_trunk, named: town)
      }
      :press => {
        by_dial.press()
        by_name.press()
      }
      :release => {
        by_dial.release()
        by_name.release()
      }
      :tick => {
        by_dial.step()
        by_name.step()
      }
      :start_shift => {
        by_dial.start_shift()
        by_name.start_shift()
      }
    }

    expect by_name.experiment.yours == by_dial.experiment.yours
    expect towns_with_news(by_name) == towns_with_news(by_dial)
    expect (by_name.chosen, by_name.animation.openings)
      == (by_dial.chosen, by_dial.animation.openings)
    expect by_name.pulled_cord() == by_dial.pulled_cord()
  }
}

test "a name gives way to another exchange's dial, but not to the ground beside it" {
  var world = World(1)
  for (distance, found) in [(30, 0), (32, 1)] {
    world.point((world.map.place(0) + shading.vec2(F32(distance), 0)) / world.map.size, named: 1)
    expect world.exchange_under_pointer() == found
  }
}

test "a cord that's dropped or interrupted patches nothing" {
  var world = World(1)
  point_between(edit world, 0, 0)
  world.press()
  if each(true, false) {
    point_between(edit world, 0, 3)
  } else {
    world.withdraw()
    point_between(edit world, 3, 3)
  }

  world.release()
  expect wire_count(world) == 320 and world.pulled_cord() is none
}

test "a tap opens a trunk, and another closes it" {
  var world = World(1)
  point_between(edit world, 3, 4)
  for is_open in [true, false] {
    world.press()
    world.release()
    for _ in 0..60 { world.step() }
    expect world.animation.is_lifted(exchanges.link_between(3, 4)) == is_open
  }
}

test "an open trunk closes by itself" {
  var world = World(1)
  world.open(3)
  for _ in 0..open_ticks - 1 { world.step() }
  expect world.animation.is_lifted(3)
  for _ in 0..ticks_a_second { world.step() }
  expect not world.animation.is_lifted(3)
}

// The topic of each remark in turn.
fn topics_over(edit world: World, seconds: Int) -> List<Topic> {
  var remarks: List<Remark> = [world.guide.remark]
  for _ in 0..seconds * 60 {
    world.step()
    if remarks.last() != world.guide.remark { remarks.push(world.guide.remark) }
  }

  remarks.map(said => said.topic)
}

test "the first visit in README.md goes as it says, however quick the visitor is" {
  var world = World(1)
  run_for(edit world, each(1, 6, 14))
  expect world.guide.remark.topic == :missing_trunk
  drag_through(edit world, [5, 2])
  run_for(edit world, each(3, 10, 40))
  expect world.experiment.size_of(missing_link) == 16 and world.guide.remark.topic == :calm

  world.set_demand(callers.rush)
  expect topics_over(edit world, 30).has(:jammed)
  (yours, generous, direct_only) = figures(world)
  expect yours == generous and yours > direct_only

  world.set_reserve(3)
  expect topics_over(edit world, 30)[1..3] == [:holding_back, :cleared]
  expect figures(world).0 < figures(world).1
}

fn figures(world: World) -> (F64, F64, F64) {
  running = world.experiment
  (
    running.yours.tally.percent_blocked(),
    running.generous.tally.percent_blocked(),
    running.direct_only.tally.percent_blocked(),
  )
}

test "left alone, the exhibit tells its story, and then tells it again" {
  var world = World(1)
  story: List<Topic> = [
    :calm, :filling, :jammed, :holding_back, :cleared, :spare_reserve, :calm, :news,
  ]
  expect topics_over(edit world, 300) == [Topic.missing_trunk] + story + story
}

test "the demonstration's reserve leaves violet to watch" {
  var world = World(1)
  for _ in 0..300 * 60 {
    world.step()
    expect world.guide.remark.topic != :holding_back
      or world.guide.remark.suggestion == :watch_violet
  }
}

test "each time that the demonstration tells its story, the next town has the news" {
  var world = World(1)
  for (second, towns) in [
    (150, ["Klondike"]),
    (160, []),
    (300, ["Juniper"]),
    (450, ["Butterfield"]),
  ] {
    while world.experiment.now < (20 + second) * 60 { world.step() }
    expect towns_with_news(world).map(town => exchanges.name(Exchange(town))) == towns
  }
}

test "as detours come and go, each suggestion about the reserve stays up for three seconds" {
  var world = World(1), age = 0, changes = 0
  drag_through(edit world, [5, 2])
  world.set_demand(36)
  world.set_reserve(each(3, 4))
  for _ in 0..100 * 60 {
    before = world.guide.remark
    world.step()
    age += 1
    if world.guide.remark == before { continue }
    expect changes == 0 or age >= 3 * 60
    (age, changes) = (0, changes + 1)
  }

  expect changes > 5
}

test "while a visitor is there, the controls stay where they're put" {
  var world = World(1)
  world.take_over()
  for _ in 0..2 {
    expect topics_over(edit world, 100) == [:missing_trunk]
    world.touch()
  }
}

fn run_for(edit world: World, seconds: Int) {
  for _ in 0..seconds * 60 { world.step() }
}

test "120 seconds after the last touch, and not a tick sooner, the world is as good as new" {
  var world = World(7)
  run_for(edit world, 5)
  world.take_over()
  drag_through(edit world, [5, 2])
  world.experiment.set_demand(43)
  world.experiment.set_reserve(3)
  world.experiment.allow_detours(false)
  run_for(edit world, 115)
  if each(true, false) { world.touch() } else { world.take_over() }
  drag_through(edit world, [3])
  world.open(3)

  for _ in 0..120 * 60 - 1 { world.step() }
  expect world.experiment.demand == 43 and world.experiment.policy().reserve == 3
  expect wire_count(world) == 336 and not world.attendance.is_demonstrating()
  world.step()
  new = World(7)
  expect world.attendance.is_demonstrating()
    and world.chosen == missing_link
    and world.hand == Hand()
  expect world.experiment.demand == 27 and not world.experiment.has_news(3)
  expect world.experiment.yours == new.experiment.yours and world.guide == new.guide
}

test "each of the last ten seconds is counted down for one second" {
  var world = World(1)
  world.take_over()
  var shown = List<Int?>()
  for _ in 0..121 * 60 {
    shown.push(world.attendance.countdown())
    world.step()
  }

  expect shown.filter_map(seconds => seconds) == List.filled_by(600, tick => 10 - tick / 60)
  expect shown[110 * 60] == 10
}

test "the demonstration never starts over, and a touch alone doesn't stop it" {
  var world = World(1)
  world.touch()
  run_for(edit world, 18)
  for _ in 18 * 60..400 * 60 {
    expect world.attendance.is_demonstrating() and world.attendance.countdown() is none
    expect world.experiment.size_of(missing_link) == 16
    world.step()
  }
}

// A copy has to allocate all that the world holds, so this counts any field that's added later.
fn bytes_held(world: World) -> Int {
  var copies = List<World>()
  sim.bytes_allocated(() => copies.push(copy world))
}

fn most_bytes_over(edit world: World, minutes: Int) -> Int {
  var most = 0
  for _ in 0..minutes * 60 {
    for _ in 0..ticks_a_second { world.step() }
    most = max(most, bytes_held(world))
  }

  most
}

// The busiest of a day's rushes is a little busier than the first two.
test "left on all day, the exhibit holds within a tenth of what it did in its first five minutes" {
  set_time_limit(10m)
  var world = World(1)
  at_first = most_bytes_over(edit world, 5)
  expect at_first > 50_000
  expect most_bytes_over(edit world, 24 * 60) < at_first * 11 / 10
}

// ## A shift

fn in_a_shift() -> World {
  var world = World(1)
  world.start_shift()
  world
}

fn towns_with_news(world: World) -> List<Int> {
  [0, 1, 2, 3, 4, 5, 6].filter(town => world.experiment.has_news(Exchange(town)))
}

// Runs a shift to its end, and gives its calls. `meddle` is called before each tick.
fn calls_of_shift(edit world: World, meddle: fn(edit World)) -> List<callers.Attempt> {
  var calls = copy world.experiment.attempts
  while world.shift is not none {
    meddle(edit world)
    world.step()
    calls.extend(world.experiment.attempts.filter(call => call.starts == world.experiment.now))
  }

  calls
}

fn make_a_mess(edit world: World) {
  world.take_over()
  world.add_wires(0, 8)
  world.allow_detours(false)
  world.set_reserve(5)
  world.set_demand(60)
  drag_through(edit world, [1])
}

test "a shift begins afresh, whatever was going on" {
  var world = World(7)
  run_for(edit world, 70)
  if each(true, false) { make_a_mess(edit world) }
  world.open(3)
  world.start_shift()
  expect not world.attendance.is_demonstrating()
    and world.open_link() is none
    and world.guide.remark.topic == :calm
  for trial in [world.experiment.yours, world.experiment.generous, world.experiment.direct_only] {
    expect trial.network.trunks.all(cable => cable.size == 16) and trial.network.calls.size > 150
  }

  expect world.experiment.policy() == network.Policy { allows_detours: true, reserve: 0 }
  expect topics_over(edit world, 16) == [:calm, :news]
}

test "at every tick of a shift, the callers and the news are the timetable's" {
  var world = in_a_shift()
  for tick in 0..90 * 60 {
    expect world.shift?.seconds_left() == 90 - tick / 60
    expect world.experiment.demand == if tick < 45 * 60 { 27 } else { 43 }
    expect towns_with_news(world) == if 15 * 60 <= tick < 60 * 60 { [3] } else { [] }
    world.step()
  }

  expect world.shift is none and world.experiment.demand == 27
}

test "every shift has the very same calls, whatever was done before it or during it" {
  var plain = in_a_shift(), messy = World(7)
  make_a_mess(edit messy)
  run_for(edit messy, 3)
  messy.start_shift()
  expect calls_of_shift(edit plain, (edit _) => {})
    == calls_of_shift(edit messy, (edit world) => make_a_mess(edit world))
}

test "leaving a shift leaves the network as it stands, unlocks the callers and frees the wire" {
  var world = in_a_shift()
  world.set_reserve(2)
  world.allow_detours(false)
  drag_from_harbor(edit world, other_towns)
  run_for(edit world, 50)
  before = copy world.experiment.yours
  world.leave_shift()
  expect world.shift is none and world.experiment.yours == before
  for _ in 0..2 {
    expect world.experiment.demand == 27 and towns_with_news(world).is_empty()
    run_for(edit world, 1)
  }

  world.set_demand(50)
  drag_through(edit world, [4])
  expect world.experiment.demand == 50 and towns_with_news(world) == [4]
  drag_through(edit world, [4, 5])
  expect wire_count(world) == 364
}

// ## The drum

const harbor: Exchange = 3
const other_towns: [Exchange; 6] = [0, 1, 2, 4, 5, 6]

// The wires on the drum, and those that are waiting.
fn stock(world: World) -> (Int, Int) {
  lines = world.experiment.yours.network
  (drum.spare(lines), drum.waiting(lines))
}

fn links_that_can_grow(world: World) -> List<Int> {
  List.filled_by(link_count, link => Int(link)).filter(link => world.can_add_wire(Link(link)))
}

fn drag_from_harbor(edit world: World, towns: [Exchange]) {
  for town in towns { drag_through(edit world, [harbor, town]) }
}

test "a drag lays as many wires as the drum has, and then says that it's empty" {
  var world = in_a_shift()
  expect stock(world) == (24, 0)
  world.add_wires(exchanges.link_between(0, 1), 1)
  expect stock(world) == (23, 0)
  drag_from_harbor(edit world, other_towns[..5])
  expect stock(world) == (3, 0)
  drag_from_harbor(edit world, [6])
  expect world.experiment.size_of(exchanges.link_between(harbor, 6)) == 19
  expect stock(world) == (0, 0) and not world.warns_of_empty_drum()

  drag_through(edit world, [4, 5])
  expect wire_count(world) == 360 and world.chosen == exchanges.link_between(harbor, 6)
  expect links_that_can_grow(world).is_empty()
  for _ in 0..3 * 60 {
    expect world.warns_of_empty_drum()
    world.step()
  }

  expect not world.warns_of_empty_drum()
}

test "the drum is said to be empty only while it is" {
  var world = in_a_shift()
  drag_from_harbor(edit world, [0, 0, 0])
  expect stock(world) == (16, 0) and not world.warns_of_empty_drum()
  drag_from_harbor(edit world, [1, 1, 2, 2, 4])
  expect world.warns_of_empty_drum()
  match each("refill", "leave", "begin again") {
    "refill" => world.add_wires(world.chosen, -1)
    "leave" => world.leave_shift()
    else => {
      world.start_shift()
      drag_from_harbor(edit world, other_towns)
    }
  }

  expect not world.warns_of_empty_drum()
}

test "a busy wire that's taken out waits for its call, and is free to put back" {
  var world = in_a_shift()
  drag_from_harbor(edit world, other_towns)
  while not world.experiment.yours.network.trunks.any(is_last_wire_busy) { world.step() }
  link =
    Link(world.experiment.yours.network.trunks.find_where(is_last_wire_busy) else panic("none is"))
  cable = copy world.experiment.yours.network.trunks[link]
  call = world.experiment.attempts.first_where(call => call.id == cable.holders[cable.size - 1])
    else panic("nobody holds it")

  world.add_wires(link, -1)
  expect stock(world) == (0, 1) and links_that_can_grow(world) == [link]
  world.add_wires(link, 1)
  expect stock(world) == (0, 0) and world.experiment.size_of(link) == cable.size

  world.add_wires(link, -1)
  while world.experiment.now < call.ends {
    expect stock(world) == (0, 1) and world.experiment.yours.network.calls.has(call.id)
    world.step()
  }

  expect stock(world) == (1, 0)
}

fn is_last_wire_busy(cable: trunk.Trunk) -> Bool { cable.holders[cable.size - 1] is not none }

test "a whole trunk goes back on the drum within 12 seconds, and a drag lays it again" {
  var world = in_a_shift()
  for _ in 0..16 { world.add_wires(missing_link, -1) }
  (spare, waiting) = stock(world)
  expect spare + waiting == 40 and waiting > 0
  if each(true, false) {
    run_for(edit world, 12)
    expect stock(world) == (40, 0)
  }

  drag_through(edit world, [5, 2])
  expect world.experiment.size_of(missing_link) == 16 and stock(world) == (24, 0)
}

// ## The card

// Works a whole shift. The reserve is set, and Harbor's six trunks are patched, at those ticks.
fn work(
  edit world: World,
  reserve: WireCount,
  reserve_at: Tick = 30,
  drags_at: Tick? = none,
) -> Score {
  world.start_shift()
  for tick in 0..90 * 60 {
    expect world.results.card is none
    if tick == reserve_at { world.set_reserve(reserve) }
    if tick == drags_at { drag_from_harbor(edit world, other_towns) }
    world.step()
  }

  world.results.card else panic("there's no card")
}

test "an untouched shift ties with the generous twin, and its card stays until 120 seconds" {
  var world = World(1)
  run_for(edit world, 40)
  card = work(edit world, 0)
  expect 3300 <= card.dialed <= 3800 and card.yours == card.generous and card.stars() == 0
  expect 14 * card.dialed <= 100 * card.yours <= 25 * card.dialed

  for _ in 0..30 * 60 {
    expect world.results.card == card
      and world.results.best == card.yours
      and world.experiment.demand == 27
    world.step()
  }

  expect world.attendance.is_demonstrating()
    and world.results.card is none
    and world.results.best is none
}

test "a reserve alone earns two stars, and changes neither the calls nor the twins' counts" {
  var world = World(1)
  untouched = work(edit world, 0)
  card = work(edit world, 3, reserve_at: each(0, 60))
  expect card.stars() == 2 and 10 * card.dialed <= 100 * card.yours <= 15 * card.dialed
  expect card == Score { ..untouched, yours: card.yours }
}

test "three stars take both wire and a reserve, and the best lasts until the exhibit starts over" {
  set_time_limit(120s)
  var world = World(1)
  reserve_alone = work(edit world, 3)
  drags_at = each(60, 15 * 60 - 1)
  both = work(edit world, 2, drags_at: drags_at)
  expect both.stars() == 3 and world.results.best == both.yours
  expect work(edit world, 0, drags_at: drags_at).stars() == 0 and world.results.best == both.yours

  world.start_over()
  expect work(edit world, 3) == reserve_alone and world.results.best == reserve_alone.yours
}

test "the card is the same after any free play, and after any try at what's locked" {
  var plain = World(1), messy = World(1)
  make_a_mess(edit messy)
  messy.start_shift()
  _ = calls_of_shift(edit messy, (edit world) => {
    drag_through(edit world, [4])
    world.set_demand(60)
  })

  expect messy.results.card == work(edit plain, 0)
}

test "closing the card keeps the best, and a shift that's left has no card and no score" {
  var world = World(1)
  card = work(edit world, 0)
  if each(true, false) {
    world.close_card()
  } else {
    world.start_shift()
    run_for(edit world, 50)
    world.leave_shift()
    run_for(edit world, 41)
  }

  expect world.results.card is none and world.results.best == card.yours
}

// ## Advice in a shift

test "a visitor who does as the guide suggests, once every two seconds, earns three stars" {
  var world = in_a_shift(), heard = List<Advice>(), drags = 0
  world.allow_detours(false)
  world.set_reserve(each(0, 8))
  while world.advice() is some(given) {
    if heard.last() != given { heard.push(given) }
    match given {
      :allow_detours => world.allow_detours(true)
      :reserve => world.set_reserve(3)
      :wire_harbor => {
        drag_from_harbor(edit world, [other_towns[drags]])
        drags += 1
      }
      else => {}
    }

    run_for(edit world, 2)
  }

  expect heard == [:allow_detours, :wire_harbor, :reserve, :hold_steady]
  expect world.results.card?.stars() == 3
}

test "in a shift, a suggestion that isn't shown doesn't hold up the next headline" {
  var world = in_a_shift()
  world.set_reserve(8)
  run_for(edit world, 50)
  expect world.guide.remark == Remark { topic: :holding_back, suggestion: :lower_reserve }
  world.set_reserve(3)
  world.step()
  expect world.guide.remark == Remark { topic: :holding_back, suggestion: :compare_figures }
  world.allow_detours(false)
  world.step()
  expect world.guide.remark.topic == :no_detours
}

test "wire that's still on the drum is wanted at Harbor until its news is over" {
  var world = in_a_shift()
  run_for(edit world, 15)
  expect world.advice() == :reserve
  world.set_reserve(2)
  run_for(edit world, 44)
  expect world.advice() == :wire_harbor
  run_for(edit world, 1)
  expect world.advice() == :wire_anywhere
}

test "the guide asks for an empty link to be patched only while there's wire for it" {
  var world = in_a_shift()
  world.set_reserve(2)
  world.add_wires(missing_link, -16)
  run_for(edit world, 12)
  expect world.advice() == :patch_gap
  drag_from_harbor(edit world, other_towns[..] + other_towns)
  expect stock(world) == (0, 0) and world.advice() == :hold_steady
}

// ## Undo

const juniper_klondike: Link = exchanges.link_between(0, 1)
const butterfield_klondike: Link = exchanges.link_between(0, 2)

// Undoes all that can be undone, and gives the chosen trunk's size after each press.
fn undo_all(edit world: World) -> List<Int> {
  var sizes = List<Int>()
  while world.can_undo() {
    world.undo()
    sizes.push(world.experiment.size_of(world.chosen))
  }

  sizes
}

test "the demonstration's patch can't be undone" {
  var world = World(1)
  run_for(edit world, 20)
  expect not world.can_undo()
  world.undo()
  expect world.experiment.size_of(missing_link) == 16
}

test "the demonstration doesn't patch a trunk that a visitor has changed" {
  var world = World(1)
  world.add_wires(missing_link, 1)
  run_for(edit world, 20)
  expect world.experiment.size_of(missing_link) == 1 and undo_all(edit world) == [0]
}

test "a drag is undone whole, however many wires it laid, and one that laid none isn't a change" {
  var world = World(1)
  drag_through(edit world, [0, 1])
  for _ in 0..2 { world.add_wires(juniper_klondike, 1) }
  for _ in 0..2 { drag_through(edit world, [0, 1]) }
  expect world.experiment.size_of(juniper_klondike) == 24
  world.undo()
  expect world.experiment.size_of(juniper_klondike) == 22
  world.add_wires(juniper_klondike, -1)
  expect undo_all(edit world) == [22, 21, 20, 16]
}

test "only the last 20 changes can be undone" {
  var world = World(1)
  for _ in 0..16 { world.add_wires(juniper_klondike, -1) }
  for _ in 0..5 { world.add_wires(butterfield_klondike, -1) }
  expect undo_all(edit world).size == 20
  expect world.experiment.size_of(butterfield_klondike) == 16
  expect world.experiment.size_of(juniper_klondike) == 15
}

test "undo leaves the other controls, the news and the clock as they are" {
  var world = World(1)
  make_a_mess(edit world)
  run_for(edit world, 2)
  now = world.experiment.now
  expect undo_all(edit world) == [16]
  expect world.experiment.policy() == network.Policy { allows_detours: false, reserve: 5 }
  expect world.experiment.demand == 60 and towns_with_news(world) == [1]
  expect world.experiment.now == now
}

test "starting a shift or starting over forgets the changes" {
  var world = World(1)
  drag_through(edit world, [5, 2])
  expect world.can_undo()
  match each("shift", "start over", "walk away") {
    "shift" => world.start_shift()
    "start over" => world.start_over()
    else => run_for(edit world, 120)
  }

  expect not world.can_undo()
}

test "a stray drag that's undone costs a shift nothing, and undoing afterward leaves its card" {
  var world = in_a_shift()
  pause = each(0, 30, 59)
  for step in 0..3 {
    for _ in 0..pause { world.step() }
    match step {
      0 => drag_through(edit world, [0, 1])
      1 => world.undo()
      else => {
        world.set_reserve(2)
        drag_from_harbor(edit world, other_towns)
      }
    }

    expect stock(world) == ([20, 24, 0][step], 0)
  }

  run_for(edit world, 90)
  card = world.results.card else panic("there's no card")
  expect card.stars() == 3 and card.yours == 271 and card.dialed == 3514
  world.undo()
  expect other_towns.map(town => world.experiment.size_of(exchanges.link_between(harbor, town)))
    == [20, 20, 20, 20, 20, 16]
  expect world.results.card == card and world.results.best == 271
}

test "a drag that finds the drum empty isn't a change, and one that it cuts short is undone" {
  var world = in_a_shift()
  world.add_wires(juniper_klondike, 1)
  drag_from_harbor(edit world, other_towns)
  drag_through(edit world, [4, 5])
  expect world.warns_of_empty_drum()
  world.undo()
  expect world.chosen == exchanges.link_between(harbor, 6) and stock(world) == (3, 0)
  expect not world.warns_of_empty_drum()
}

test "with an empty drum, undo puts back a wire that's still waiting" {
  var world = in_a_shift()
  drag_from_harbor(edit world, other_towns)
  while not is_last_wire_busy(world.experiment.yours.network.trunks[0]) { world.step() }
  world.add_wires(0, -1)
  expect stock(world) == (0, 1)
  world.undo()
  expect stock(world) == (0, 0) and world.experiment.size_of(0) == 16
}

test "a wire that was moved to another trunk can't be put back until its call there is over" {
  var world = in_a_shift()
  drag_from_harbor(edit world, other_towns)
  emptied = exchanges.link_between(harbor, 0)
  world.add_wires(emptied, -1)
  world.add_wires(juniper_klondike, 1)
  while not is_last_wire_busy(world.experiment.yours.network.trunks[juniper_klondike]) {
    world.step()
  }

  expect undo_all(edit world) == [16] and stock(world) == (0, 1)
  world.undo()
  expect world.chosen == juniper_klondike and wire_count(world) == 359

  if each(true, false) {
    world.leave_shift()
  } else {
    while stock(world) == (0, 1) {
      expect not world.can_undo()
      world.step()
    }

    expect world.shift is not none
  }

  expect undo_all(edit world) == [20, 16, 16, 16, 16, 16, 16] and wire_count(world) == 336
}
