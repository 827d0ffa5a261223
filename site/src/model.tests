// A plain model of the experiment, written from the rules. It never hangs up and forgets nothing:
// a wire is busy if the last call that it was given hasn't ended yet.
import ./callers { Attempt, Callers, Demand }
import ./clock { Tick }
import ./exchanges { Exchange, Link, link_between }
import ./experiment { Experiment }
import ./trial { Trial }
import ./trunk { CallId, WireCount }

data PlainNetwork {
  allows_detours: Bool,
  reserve: Int = 0,
  sizes: [Int; 21] = [16; 21],
  last_calls: [[Attempt?; 24]; 21] = [[none; 24]; 21],
  refused: List<Attempt> = [],
}

fn PlainNetwork.holder(self, link: Link, wire: Int, now: Tick) -> CallId? {
  call = try @last_calls[link][wire]
  if now < call.ends { call.id } else { none }
}

fn PlainNetwork.free_wires(self, link: Link, now: Tick) -> List<Int> {
  List.filled_by(@sizes[link], wire => Int(wire)).filter(wire => @holder(link, wire, now) is none)
}

// The links that a call would get, or none if it would be turned away.
fn PlainNetwork.path_for(self, call: Attempt) -> List<Link>? {
  direct = link_between(call.from, call.to)
  if @room([direct], call.starts) > 0 { return [direct] }
  if not @allows_detours { return none }

  var detours = List<List<Link>>()
  for via in 0..7 {
    if via == call.from or via == call.to { continue }
    detours.push([link_between(call.from, via), link_between(via, call.to)])
  }

  detours.sort_by(path => -@room(path, call.starts))
  detours.first_where(path => @room(path, call.starts) - 1 >= @reserve)
}

fn PlainNetwork.room(self, path: [Link], now: Tick) -> Int {
  path.map(link => @free_wires(link, now).size).min() else panic("a path has no links")
}

fn PlainNetwork.offer(edit self, call: Attempt) {
  path = @path_for(call) else {
    @refused.push(call)
    return
  }

  for link in path {
    wire = @free_wires(link, call.starts)[0]
    @last_calls[link][wire] = call
  }
}

// The real experiment and the model, side by side. The model has callers of its own, with the same
// seed, so it would notice if anything but the demand and the news changed who dials.
data Pair {
  real: Experiment,
  people: Callers,
  now: Tick = 0,
  demand: Demand = 27,
  news: List<(Exchange, Tick)> = [],
  dialed: List<Attempt> = [],
  networks: [PlainNetwork; 3] = [
    PlainNetwork { allows_detours: true },
    PlainNetwork { allows_detours: true },
    PlainNetwork { allows_detours: false },
  ],
}

fn Pair.new(seed: Int) -> Pair {
  var pair = Pair { real: Experiment(seed), people: Callers(seed) }
  for edit plain in pair.networks { plain.sizes[link_between(2, 5)] = 0 }
  for _ in 0..20 * 60 { pair.step_model() }
  pair
}

fn Pair.step_model(edit self) {
  @now += 1
  gossiping = @news.filter(story => @now - story.1 < 15 * 60).map(story => story.0)
  for call in @people.dial(@now, @demand, gossiping) {
    for edit plain in @networks { plain.offer(call) }
    @dialed.push(call)
  }
}

fn Pair.trials(self) -> [read Trial; 3] { [@real.shown(), @real.generous(), @real.direct_only()] }

fn Pair.expect_same_wires(self) {
  for k, trial in @trials() {
    for link, cable in trial.network.trunks {
      expect cable.size == @networks[k].sizes[link]
      expect cable.holders[..] == List.filled_by(24, wire => @networks[k].holder(link, wire, @now))
    }
  }
}

// This is for the end of a second, when the scoreboard changes.
fn Pair.expect_same_records(self) {
  expect @real.attempts == @dialed.filter(call => @now < call.ends)

  since = @now - 15 * 60
  dialed = @dialed.count(call => call.starts > since)
  for k, trial in @trials() {
    refused = @networks[k].refused.count(call => call.starts > since)
    expect trial.tally.percent_blocked() == 100.0 * F64(refused) / F64(dialed)
  }
}

type Change = Int where -30 <= it <= 30

type Action =
  | reserve(WireCount)
  | detours(Bool)
  | wires(Link, Change)
  | demand(Demand)
  | news(Exchange)

fn Pair.act(edit self, action: Action) {
  match action {
    :reserve(reserve) => {
      @real.set_reserve(reserve)
      @networks[0].reserve = reserve
    }
    :detours(are_allowed) => {
      @real.allow_detours(are_allowed)
      @networks[0].allows_detours = are_allowed
    }
    :wires(link, count) => {
      @real.add_wires(link, count)
      for edit plain in @networks {
        plain.sizes[link] = max(0, min(plain.sizes[link] + count, 24))
      }
    }
    :demand(demand) => (@real.demand, @demand) = (demand, demand)
    :news(town) => {
      @real.break_news(town)
      @news.push((town, @now))
    }
  }

  @expect_same_wires()
}

fn Pair.run(edit self, ticks: Tick) {
  for _ in 0..ticks {
    @real.step()
    @step_model()
    @expect_same_wires()
    if @now % 60 == 0 { @expect_same_records() }
  }
}

test "through a rush, every wire of all three networks is held as the model says, at every tick" {
  visit: List<Action> = [
    :demand(43), :news(2), :reserve(3), :wires(4, -9), :wires(12, 16), :detours(false), :reserve(1),
    :wires(0, -30), :news(2), :demand(60), :detours(true), :wires(0, 30), :reserve(24), :reserve(0),
    :demand(5),
  ]

  var pair = Pair(each(1..=2))
  for action in visit {
    pair.act(action)
    pair.run(200)
  }

  pair.run(15 * 60)
  expect pair.networks.all(plain => plain.refused.size > 300)
}

// Each action is followed by a wait of so many ticks.
type Visit = List<(Action, u8)> where it.size <= 12

test "the model agrees, whatever a visitor does in a rush" (seed: u16, visit: Visit) {
  var pair = Pair(seed)
  pair.act(:demand(60))
  for (action, ticks) in visit {
    pair.act(action)
    pair.run(ticks)
  }
}
