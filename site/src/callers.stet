// The townspeople, who dial at random and know nothing of the network.
import random
import ./clock { Tick, ticks_a_second }
import ./exchanges { Exchange, exchange_count }
import ./trunk { CallId }

// Demand is in calls a second, from all of the towns together.
pub const least_demand = 5
pub const most_demand = 60
pub type Demand = Int where least_demand <= it <= most_demand

// On trunks of the standard size, detours begin to do harm at about the tipping point.
pub const calm: Demand = 27
pub const tipping_point: Demand = 36
pub const rush: Demand = 43

// A town with news to share makes this many more calls a second.
const gossip_demand = 9

// A call lasts seven seconds on average.
const shortest_call = 2 * ticks_a_second
const longest_call = 12 * ticks_a_second

pub data Attempt { id: CallId, from: Exchange, to: Exchange, starts: Tick, ends: Tick }
  where from != to and shortest_call <= ends - starts <= longest_call

// Each has a higher id than those before it, so no two share one.
pub spec fn are_in_order(attempts: [Attempt]) -> Bool {
  every later in 0..attempts.size {
    every earlier in 0..later { attempts[earlier].id < attempts[later].id }
  }
}

pub type Callers { rng: random.Rng, pub readonly last_id: CallId = 0 }

pub fn Callers.new(seed: Int) -> Callers { Callers { rng: random.new(seed) } }

// The calls that are dialed in one tick.
pub fn Callers.dial(edit self, now: Tick, demand: Demand, gossiping: [Exchange]) -> List<Attempt> {
  claim result.size <= exchange_count and @last_id == old @last_id + result.size
  claim every k, attempt in result { attempt.id == old @last_id + k + 1 and attempt.starts == now }

  var attempts = List<Attempt>()
  for from in 0..exchange_count {
    extra = if gossiping.has(from) { gossip_demand } else { 0 }
    calls_a_second = F64(demand) / F64(exchange_count) + F64(extra)
    if @rng.chance(calls_a_second / F64(ticks_a_second)) { attempts.push(@dial_from(from, now)) }
  }

  attempts
}

fn Callers.dial_from(edit self, from: Exchange, now: Tick) -> Attempt {
  to = (from + @rng.between(1, exchange_count - 1)) % exchange_count
  ends = now + @rng.between(shortest_call, longest_call)
  @last_id += 1
  Attempt { id: @last_id, from, to, starts: now, ends }
}
