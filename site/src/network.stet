// The rules of the network: which wires a call gets, and when it's turned away. Only this module
// can change a Network, so its claims hold whatever the rest of the page does.
import ./exchanges { Exchange, Link, exchange_count, link_between, link_count }
import ./trunk { CallId, Trunk, Wire, WireCount }

// A detour has to leave `reserve` wires free on each link that it uses.
pub data Policy { allows_detours: Bool = true, reserve: WireCount = 0 }

pub type Route = direct(wire: Wire) | detour(via: Exchange, first: Wire, second: Wire)

pub type Call { pub readonly from: Exchange, pub readonly to: Exchange, pub readonly route: Route }
  claim @from != @to
  claim if @route is :detour(via, _, _) { via != @from and via != @to }

// Whether this wire is part of the call's path.
pub fn Call.runs_over(self, link: Link, wire: Wire) -> Bool {
  match @route {
    :direct(only) => link == link_between(@from, @to) and wire == only
    :detour(via, first, second) => (link == link_between(@from, via) and wire == first)
      or (link == link_between(via, @to) and wire == second)
  }
}

pub type Network {
  pub readonly trunks: [Trunk; link_count],
  pub readonly calls: Map<CallId, Call>,
  pub readonly policy: Policy,
}
  // A call holds every wire on its path and no other, so two calls never share a wire.
  claim every id, call in @calls {
    every link: Link {
      every wire: Wire {
        (@trunks[link].holders[wire] == id) == call.runs_over(link, wire)
      }
    }
  }
  // No wire is left busy by a call that has ended, or that never got through.
  claim every link: Link {
    every wire: Wire {
      if @trunks[link].holders[wire] is some(id) { @calls.has(id) }
    }
  }
  // Each kind of change has just one method, and these hold for any method that's added later.
  claim every method except [set_policy] { @policy == old @policy }
  claim every method except [set_size] {
    every link: Link { @trunks[link].size == (old @trunks)[link].size }
  }
  claim every method except [connect, hang_up] { identical(@calls, old @calls) }
  // A wire that's been taken out gets no new call.
  claim every method except [set_size] {
    every link: Link {
      @trunks[link].laid_count() <= (old @trunks)[link].laid_count()
    }
  }

// A network with no wires yet.
pub fn Network.new(policy: Policy) -> Network {
  claim result.policy == policy and result.calls.is_empty()
  claim every link: Link { result.trunks[link].size == 0 }

  Network { trunks: [Trunk {}; link_count], calls: Map(), policy }
}

// Calls that are already up keep their routes.
pub fn Network.set_policy(edit self, policy: Policy) {
  claim identical(self, Network { ..old self, policy })

  @policy = policy
}

// Taking a wire out of service cuts nobody off. Its call goes on, and it's given no other.
pub fn Network.set_size(edit self, link: Link, size: WireCount) {
  claim every other: Link {
    @trunks[other].size == if other == link { size } else { (old @trunks)[other].size }
  }

  @trunks[link].size = size
}

pub fn Network.free_between(self, a: Exchange, b: Exchange) -> Int {
  require a != b

  @trunks[link_between(a, b)].free_count()
}

spec fn Network.may_detour(self, from: Exchange, via: Exchange, to: Exchange) -> Bool {
  @policy.allows_detours
    and via != from
    and via != to
    and @free_between(from, via) > @policy.reserve
    and @free_between(via, to) > @policy.reserve
}

pub spec fn Network.has_way_through(self, from: Exchange, to: Exchange) -> Bool {
  @free_between(from, to) > 0 or any via: Exchange { @may_detour(from, via, to) }
}

// The number of wires that are free on the busier of a detour's two links.
spec fn Network.room(self, from: Exchange, via: Exchange, to: Exchange) -> Int {
  if via == from or via == to { return 0 }
  min(@free_between(from, via), @free_between(via, to))
}

// Connects a call, or returns false if all lines are busy.
pub fn Network.connect(edit self, id: CallId, from: Exchange, to: Exchange) -> Bool {
  require from != to
  proved require not @calls.has(id)
  spec before = old self

  // A call is turned away only if it has no way through, and then it takes nothing.
  claim result == before.has_way_through(from, to)
  claim if result { @calls.has(id) } else { identical(self, before) }
  claim every other: CallId { other == id or @calls.get(other) == before.calls.get(other) }
  claim every link: Link {
    @trunks[link].free_count() <= before.trunks[link].free_count()
  }

  // It joins the right exchanges, over wires that were free.
  claim if @calls.get(id) is some(call) {
    call.from == from and call.to == to and every link: Link {
      every wire: Wire {
        if call.runs_over(link, wire) { before.trunks[link].is_free(wire) }
      }
    }
  }

  // It detours only when the direct link is full, and leaves both links their whole reserve.
  claim if @calls.get(id)?.route is some(:detour(via, _, _)) {
    @policy.allows_detours
      and before.free_between(from, to) == 0
      and @free_between(from, via) >= @policy.reserve
      and @free_between(via, to) >= @policy.reserve
  }

  // No other detour had more room.
  claim if @calls.get(id)?.route is some(:detour(via, _, _)) {
    every other: Exchange { before.room(from, other, to) <= before.room(from, via, to) }
  }

  route = @find_route(from, to) else return false
  match route {
    :direct(wire) => @trunks[link_between(from, to)].seize(wire, id)
    :detour(via, first, second) => {
      @trunks[link_between(from, via)].seize(first, id)
      @trunks[link_between(via, to)].seize(second, id)
    }
  }

  @calls[id] = Call { from, to, route }
  true
}

// Ends a call, if it's up.
pub fn Network.hang_up(edit self, id: CallId) {
  spec before = old self
  claim not @calls.has(id)
  claim every other: CallId { other == id or @calls.get(other) == before.calls.get(other) }

  // It returns exactly the wires that it held.
  claim every link: Link {
    every wire: Wire {
      holder = before.trunks[link].holders[wire]
      @trunks[link].holders[wire] == if holder == id { none } else { holder }
    }
  }

  call = @calls.swap_remove(id) else return
  match call.route {
    :direct(wire) => @trunks[link_between(call.from, call.to)].holders[wire] = none
    :detour(via, first, second) => {
      @trunks[link_between(call.from, via)].holders[first] = none
      @trunks[link_between(via, call.to)].holders[second] = none
    }
  }
}

fn Network.find_route(self, from: Exchange, to: Exchange) -> Route? {
  require from != to

  if @trunks[link_between(from, to)].first_free() is some(wire) { return :direct(wire) }
  via = try @roomiest_detour(from, to)
  first = try @trunks[link_between(from, via)].first_free()
  second = try @trunks[link_between(via, to)].first_free()
  :detour(via, first, second)
}

// The exchange whose busier link has the most wires free, if that's more than the reserve.
fn Network.roomiest_detour(self, from: Exchange, to: Exchange) -> Exchange? {
  claim if result is some(via) { @may_detour(from, via, to) }
  claim if result is some(via) {
    every other: Exchange { @room(from, other, to) <= @room(from, via, to) }
  }

  claim if result is none {
    every via: Exchange { not @may_detour(from, via, to) }
  }

  if not @policy.allows_detours { return none }
  var best: Exchange? = none, most_room: Int = @policy.reserve
  for via in 0..exchange_count {
    invariant every tried in 0..via { @room(from, tried, to) <= most_room }
    invariant if best is some(found) {
      @may_detour(from, found, to) and @room(from, found, to) == most_room
    } else {
      most_room == @policy.reserve and every tried in 0..via { not @may_detour(from, tried, to) }
    }

    if via == from or via == to { continue }
    room = min(@free_between(from, via), @free_between(via, to))
    if room > most_room { (best, most_room) = (via, room) }
  }

  best
}
