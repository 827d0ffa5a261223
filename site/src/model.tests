// A plain model of the experiment, written from the rules. It never hangs up and forgets nothing:
// a wire is busy if the last call that it was given hasn't ended yet.
import random
import ./callers { Attempt, Callers, Demand }
import ./clock { Tick }
import ./drum
import ./exchanges { Exchange, Link, link_between }
import ./experiment { Experiment }
import ./score { Score }
import ./trial { Trial }
import ./trunk { CallId, WireCount }
import ./world { World }

data PlainNetwork {
  allows_detours: Bool,
  reserve: Int = 0,
  sizes: [Int; 21] = [16; 21],
  last_calls: [[Attempt?; 24]; 21] = [[none; 24]; 21],
  refused: List<Attempt> = [],
}

fn PlainNetwork.holder(self, link: Link, wire: Int, now: Tick) -> CallId? {
  call = try @last_calls[link][wire]
  if now < call.ends { call.id } else { none }
}

fn PlainNetwork.free_wires(self, link: Link, now: Tick) -> List<Int> {
  List.filled_by(@sizes[link], wire => Int(wire)).filter(wire => @holder(link, wire, now) is none)
}

// The links that a call would get, or none if it would be turned away.
fn PlainNetwork.path_for(self, call: Attempt) -> List<Link>? {
  direct = link_between(call.from, call.to)
  if @room([direct], call.starts) > 0 { return [direct] }
  if not @allows_detours { return none }

  var detours = List<List<Link>>()
  for via in 0..7 {
    if via == call.from or via == call.to { continue }
    detours.push([link_between(call.from, via), link_between(via, call.to)])
  }

  detours.sort_by(path => -@room(path, call.starts))
  detours.first_where(path => @room(path, call.starts) - 1 >= @reserve)
}

fn PlainNetwork.room(self, path: [Link], now: Tick) -> Int {
  path.map(link => @free_wires(link, now).size).min() else panic("a path has no links")
}

fn PlainNetwork.offer(edit self, call: Attempt) {
  path = @path_for(call) else {
    @refused.push(call)
    return
  }

  for link in path {
    wire = @free_wires(link, call.starts)[0]
    @last_calls[link][wire] = call
  }
}

// The model has callers of its own, with the same seed, so it would notice if anything but the
// demand and the news changed who dials.
data Model {
  people: Callers,
  now: Tick = 0,
  demand: Demand = 27,
  // Each town that has had news, and when that was over.
  news: List<(Exchange, Tick)> = [],
  dialed: List<Attempt> = [],
  networks: [PlainNetwork; 3] = [
    PlainNetwork { allows_detours: true },
    PlainNetwork { allows_detours: true },
    PlainNetwork { allows_detours: false },
  ],
}

fn Model.warm_up(edit self) {
  for _ in 0..20 * 60 { @step() }
}

fn Model.set_size(edit self, link: Link, size: Int) {
  for edit plain in @networks { plain.sizes[link] = size }
}

fn Model.step(edit self) {
  @now += 1
  gossiping = @news.filter(story => @now < story.1).map(story => story.0)
  for call in @people.dial(@now, @demand, gossiping) {
    for edit plain in @networks { plain.offer(call) }
    @dialed.push(call)
  }
}

fn trials(real: Experiment) -> [read Trial; 3] { [real.yours, real.generous, real.direct_only] }

fn Model.expect_same_wires(self, real: Experiment) {
  for k, trial in trials(real) {
    for link, cable in trial.network.trunks {
      expect cable.size == @networks[k].sizes[link]
      expect cable.holders[..] == List.filled_by(24, wire => @networks[k].holder(link, wire, @now))
    }
  }
}

// This is for the end of a second, when the scoreboard changes.
fn Model.expect_same_records(self, real: Experiment) {
  expect real.attempts == @dialed.filter(call => @now < call.ends)

  since = @now - 15 * 60
  dialed = @dialed.count(call => call.starts > since)
  for k, trial in trials(real) {
    refused = @networks[k].refused.count(call => call.starts > since)
    expect trial.tally.percent_blocked() == 100.0 * F64(refused) / F64(dialed)
  }
}

// The real experiment and the model, side by side.
data Pair { real: Experiment, model: Model }

fn Pair.new(seed: Int) -> Pair {
  var model = Model { people: Callers(seed) }
  model.set_size(link_between(2, 5), 0)
  model.warm_up()
  Pair { real: Experiment(seed), model }
}

type Change = Int where -30 <= it <= 30

type Action =
  | reserve(WireCount)
  | detours(Bool)
  | wires(Link, Change)
  | demand(Demand)
  | news(Exchange)

fn Pair.act(edit self, action: Action) {
  match action {
    :reserve(reserve) => {
      @real.set_reserve(reserve)
      @model.networks[0].reserve = reserve
    }
    :detours(are_allowed) => {
      @real.allow_detours(are_allowed)
      @model.networks[0].allows_detours = are_allowed
    }
    :wires(link, count) => {
      @real.add_wires(link, count)
      @model.set_size(link, max(0, min(@model.networks[0].sizes[link] + count, 24)))
    }
    :demand(demand) => {
      @real.set_demand(demand)
      @model.demand = demand
    }
    :news(town) => {
      @real.break_news(town)
      @model.news.push((town, @model.now + 15 * 60))
    }
  }

  @model.expect_same_wires(@real)
}

fn Pair.run(edit self, ticks: Tick) {
  for _ in 0..ticks {
    @real.step()
    @model.step()
    @model.expect_same_wires(@real)
    if @model.now % 60 == 0 { @model.expect_same_records(@real) }
  }
}

test "through a rush, every wire of all three networks is held as the model says, at every tick" {
  visit: List<Action> = [
    :demand(43), :news(2), :reserve(3), :wires(4, -9), :wires(12, 16), :detours(false), :reserve(1),
    :wires(0, -30), :news(2), :demand(60), :detours(true), :wires(0, 30), :reserve(24), :reserve(0),
    :demand(5),
  ]

  var pair = Pair(each(1..=2))
  for action in visit {
    pair.act(action)
    pair.run(200)
  }

  pair.run(15 * 60)
  expect pair.model.networks.all(plain => plain.refused.size > 300)
}

// Each action is followed by a wait of so many ticks.
type Visit = List<(Action, u8)> where it.size <= 12

test "the model agrees, whatever a visitor does in a rush" (seed: u16, visit: Visit) {
  var pair = Pair(seed)
  pair.act(:demand(60))
  for (action, ticks) in visit {
    pair.act(action)
    pair.run(ticks)
  }
}

// ## A shift

// The real world in a shift, and a model that keeps its drum as a ledger, a wire at a time.
data ShiftPair {
  real: World,
  model: Model,
  drum: Int = 24,
  waiting: List<(Link, Int)> = [],
  // Every trunk's size before each change that hasn't been undone, and how many are out of reach.
  history: List<[Int; 21]> = [],
  forgotten: Int = 0,
}

const shift_starts = 20 * 60

fn ShiftPair.new() -> ShiftPair {
  var real = World(5), model = Model { people: Callers(1) }
  real.start_shift()
  model.warm_up()
  ShiftPair { real, model }
}

fn ShiftPair.size_of(self, link: Link) -> Int { @model.networks[0].sizes[link] }

fn ShiftPair.is_busy(self, link: Link, wire: Int) -> Bool {
  @model.networks[0].holder(link, wire, @model.now) is not none
}

fn ShiftPair.can_add_one(self, link: Link) -> Bool {
  @size_of(link) < 24 and (@drum > 0 or @waiting.has((link, @size_of(link))))
}

fn ShiftPair.add_one(edit self, link: Link) {
  if not @can_add_one(link) { return }
  wire = @size_of(link)
  if @waiting.find((link, wire)) is some(at) { _ = @waiting.remove(at) } else { @drum -= 1 }
  @model.set_size(link, wire + 1)
}

fn ShiftPair.take_one(edit self, link: Link) {
  wire = @size_of(link) - 1
  if wire < 0 { return }
  if @is_busy(link, wire) { @waiting.push((link, wire)) } else { @drum += 1 }
  @model.set_size(link, wire)
}

fn ShiftPair.move_wires(edit self, link: Link, count: Int) {
  for _ in 0..count.abs() {
    if count > 0 { @add_one(link) } else { @take_one(link) }
  }
}

// Tries to put every trunk back as it was before the latest change, and says whether it could.
fn ShiftPair.undo(edit self) -> Bool {
  var undone = copy self, is_whole = false
  if @history.size > @forgotten and undone.history.pop() is some(sizes) {
    for link, size in sizes { undone.move_wires(link, size - @size_of(link)) }
    is_whole = undone.model.networks[0].sizes == sizes
  }

  expect @real.can_undo() == is_whole
  if is_whole { self = undone }
  @real.undo()
  @model.expect_same_wires(@real.experiment)
  @expect_same_drum()
  is_whole
}

fn ShiftPair.act(edit self, action: Action) {
  match action {
    :reserve(reserve) => {
      @real.set_reserve(reserve)
      @model.networks[0].reserve = reserve
    }
    :detours(are_allowed) => {
      @real.allow_detours(are_allowed)
      @model.networks[0].allows_detours = are_allowed
    }
    :wires(link, count) => {
      @real.add_wires(link, count)
      sizes = @model.networks[0].sizes
      @move_wires(link, count)
      if @model.networks[0].sizes != sizes { @history.push(sizes) }
      @forgotten = max(@forgotten, @history.size - 20)
    }
    :demand(demand) => @real.set_demand(demand)
    :news(town) => @real.break_news(town)
  }

  @expect_same_drum()
  for link in 0..21 { expect @real.can_add_wire(link) == @can_add_one(link) }
}

fn ShiftPair.expect_same_drum(self) {
  lines = @real.experiment.yours.network
  expect drum.spare(lines) == @drum and drum.waiting(lines) == @waiting.size
  expect @drum >= 0 and lines.trunks.sum(cable => cable.size) + @waiting.size + @drum == 360
}

fn ShiftPair.run(edit self, ticks: Tick) {
  for _ in 0..ticks {
    time = @model.now - shift_starts
    @model.demand = if time < 45 * 60 { 27 } else { 43 }
    if time == 15 * 60 { @model.news.push((3, shift_starts + 60 * 60)) }
    @model.step()
    still_waiting = @waiting.filter(((link, wire)) => @is_busy(link, wire))
    @drum += @waiting.size - still_waiting.size
    @waiting = still_waiting

    @real.step()
    @expect_same_drum()
  }

  @model.expect_same_wires(@real.experiment)
  expect (@real.shift?.score else @real.results.card else panic("there's no score")) == @score()
}

fn ShiftPair.score(self) -> Score {
  [yours, generous, direct_only] = @model.networks.map(
    plain => plain.refused.count(call => call.starts > shift_starts)
  ) else panic("there aren't three networks")
  dialed = @model.dialed.count(call => call.starts > shift_starts)
  Score { dialed, yours, generous, direct_only }
}

test "through a whole shift of moving wires about, the drum and the card are as the model says" {
  set_time_limit(5m)
  var pair = ShiftPair(), rng = random.new(each(1..=2)), refusals = 0, free_wires = 0
  for _ in 0..900 {
    link = Link(rng.below(6))
    if pair.drum == 0 {
      if pair.can_add_one(link) { free_wires += 1 } else { refusals += 1 }
    }

    pair.act(:wires(link, rng.between(-6, 12)))
    if rng.below(20) == 0 { pair.act(:reserve(rng.below(4))) }
    pair.run(6)
  }

  expect pair.real.results.card == pair.score() and refusals > 20 and free_wires > 20
}

test "the model agrees, whatever a visitor does in a shift" (visit: Visit) {
  var pair = ShiftPair()
  for link in 0..3 { pair.act(:wires(link, 7)) }
  for (action, ticks) in visit {
    pair.act(action)
    pair.run(ticks)
  }
}

test "in a shift, the model agrees on what each press of undo does, and on when it can do nothing" {
  set_time_limit(5m)
  var pair = ShiftPair(), rng = random.new(each(1..=2)), undone = 0, held_up = 0, out_of_reach = 0
  for _ in 0..50 {
    for _ in 0..rng.below(40) {
      pair.act(:wires(Link(rng.below(21)), [-6, -1, -1, 1, 4, 16][rng.below(6)]))
      pair.run(4)
    }

    for _ in 0..rng.below(25) {
      if pair.undo() {
        undone += 1
      } else if pair.history.size > pair.forgotten {
        held_up += 1
      } else if pair.forgotten > 0 {
        out_of_reach += 1
      }

      pair.run(1)
    }
  }

  expect undone > 50 and held_up > 10 and out_of_reach > 10
}
