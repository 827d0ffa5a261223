// The visitor's network, and two unseen twins to compare it with. All three have the same wires and
// are offered the very same calls, so any difference between them comes from their policies.
import ./callers { Attempt, Callers, Demand, are_in_order }
import ./clock { Tick, ticks_a_second }
import ./exchanges { Exchange, Link, exchange_count, link_count }
import ./network { Policy }
import ./trial { Trial }
import ./trunk { Wire, WireCount, most_wires }

pub const standard_size: WireCount = 16

// One link starts with no wires, for the visitor to patch.
pub const missing_link: Link = exchanges.link_between(2, 5)

const news_ticks = 15 * ticks_a_second

// The three networks: the visitor's, a twin that allows every detour, and a twin that allows none.
pub type Contender = yours | generous | direct_only

pub type Experiment {
  pub readonly demand: Demand = callers.calm,
  pub readonly now: Tick = 0,
  // How long the demand has stood at the tipping point or above, without a break.
  pub readonly busy_ticks: Tick = 0,
  // The calls whose time isn't up, oldest first, whether or not they got through.
  pub readonly attempts: List<Attempt> = [],
  // When each town that has news will be done with sharing it.
  pub readonly news_ends: Map<Exchange, Tick> = Map(),
  people: Callers,
  pub readonly yours: Trial,
  pub readonly generous: Trial,
  pub readonly direct_only: Trial,
}
  // No call outlasts its time, in any of the networks.
  claim @yours.carries_only(@attempts)
    and @generous.carries_only(@attempts)
    and @direct_only.carries_only(@attempts)
  claim every attempt in @attempts { attempt.starts <= @now < attempt.ends }
  // Until its time is over, a call keeps the very same wires, and one that was refused gets none.
  claim every method {
    every attempt in old @attempts {
      if @now < attempt.ends {
        @attempts.has(attempt) and every who: Contender {
          @trial(who).network.calls.get(attempt.id)
            == (old self).trial(who).network.calls.get(attempt.id)
        }
      }
    }
  }
  // No control touches the clock, the callers or a score.
  claim every method except [step, run_for] {
    identical((@now, @busy_ticks, @people, @attempts), old (@now, @busy_ticks, @people, @attempts))
      and every who: Contender { identical(@trial(who).tally, (old self).trial(who).tally) }
  }
  // No id is used twice.
  claim are_in_order(@attempts) and every attempt in @attempts { attempt.id <= @people.last_id }
  // Each town dials at most once a tick, so a recent call has a recent id.
  claim every attempt in @attempts {
    @people.last_id - attempt.id < exchange_count * (@now - attempt.starts + 1)
  }
  // The comparison is fair: the twins always have their own policies, and the visitor's wires.
  claim @generous.network.policy == Policy { allows_detours: true, reserve: 0 }
  claim not @direct_only.network.policy.allows_detours
  claim @generous.has_wires_of(@yours) and @direct_only.has_wires_of(@yours)
  // What the visitor has set stays as it is, until its own control changes it.
  claim every method except [set_reserve] {
    @yours.network.policy.reserve == (old @yours).network.policy.reserve
  }
  claim every method except [allow_detours] {
    @yours.network.policy.allows_detours == (old @yours).network.policy.allows_detours
  }
  claim every method except [add_wires] {
    @yours.has_wires_of(old @yours) and @yours.has_no_more_laid_than(old @yours)
  }

// It starts with calls in progress, as if it had been running all along.
pub fn Experiment.new(seed: Int, unwired: Link? = missing_link) -> Experiment {
  claim result.policy() == Policy { allows_detours: true, reserve: 0 }
  claim result.demand == 27 and result.news_ends.is_empty()
  claim every link: Link {
    size = if link == unwired { 0 } else { 16 }
    result.size_of(link) == size and result.yours.network.trunks[link].laid_count() == size
  }

  var experiment = Experiment {
    people: Callers(seed),
    yours: Trial(Policy {}),
    generous: Trial(Policy {}),
    direct_only: Trial(Policy { allows_detours: false }),
  }

  for link in 0..link_count {
    invariant every other: Link {
      cable = experiment.yours.network.trunks[other]
      cable.size == (if other < link and other != unwired { 16 } else { 0 })
        and every wire: Wire { cable.holders[wire] is none }
    }

    if link != unwired { experiment.add_wires(link, standard_size) }
  }

  experiment.run_for(20)
  experiment
}

pub fn Experiment.trial(self, who: Contender) -> read Trial {
  claim if who == :yours { identical(result, @yours) }
  claim if who == :generous {
    result.network.policy.allows_detours and result.network.policy.reserve == 0
  }

  claim if who == :direct_only { not result.network.policy.allows_detours }

  match who {
    :yours => @yours
    :generous => @generous
    :direct_only => @direct_only
  }
}

pub fn Experiment.policy(self) -> Policy { @yours.network.policy }

pub fn Experiment.set_demand(edit self, demand: Demand) { @demand = demand }

pub fn Experiment.set_reserve(edit self, reserve: WireCount) {
  claim @yours.network.policy.reserve == reserve
  claim differ_only_in_yours(self, old self)

  policy = Policy { ..@policy(), reserve }
  @yours.network.set_policy(policy)
}

pub fn Experiment.allow_detours(edit self, allows_detours: Bool) {
  claim @yours.network.policy.allows_detours == allows_detours
  claim differ_only_in_yours(self, old self)

  policy = Policy { ..@policy(), allows_detours }
  @yours.network.set_policy(policy)
}

pub fn Experiment.size_of(self, link: Link) -> WireCount { @yours.network.trunks[link].size }

// A negative count takes wires out. Either way, it stops where the trunk is full or empty.
pub fn Experiment.add_wires(edit self, link: Link, count: Int) {
  claim @size_of(link) == max(0, min(old @size_of(link) + count, most_wires))
  claim every other: Link {
    other == link or @size_of(other) == (old self).size_of(other)
  }

  claim every other: Link {
    @yours.network.trunks[other].holders == (old @yours).network.trunks[other].holders
  }

  size = (@size_of(link) + count).clamp(0, most_wires)
  @yours.network.set_size(link, size)
  @generous.network.set_size(link, size)
  @direct_only.network.set_size(link, size)
}

pub fn Experiment.break_news(edit self, town: Exchange, ticks: Tick = news_ticks) {
  @news_ends[town] = @now + ticks
}

// Back to a quiet evening, with no news.
pub fn Experiment.calm_down(edit self) {
  @demand = callers.calm
  @news_ends.clear()
}

pub fn Experiment.has_news(self, town: Exchange) -> Bool { @news_ends.has(town) }

pub fn Experiment.run_for(edit self, seconds: Int) {
  claim @demand == old @demand and (@news_ends.is_empty() or not (old @news_ends).is_empty())

  for _ in 0..seconds * ticks_a_second { @step() }
}

pub fn Experiment.step(edit self) {
  claim @now == old @now + 1
  claim @busy_ticks == if old @demand >= 36 { old @busy_ticks + 1 } else { 0 }

  // Each new call is offered to all three networks, and only one that has no way for it refuses.
  claim every attempt in @attempts {
    if attempt.starts == @now {
      every who: Contender { @trial(who).has_answered(attempt) }
    }
  }

  @now += 1
  now = @now
  @busy_ticks = if @demand >= callers.tipping_point { @busy_ticks + 1 } else { 0 }
  @news_ends.retain((_, ends) => ends > now)
  dialed = @people.dial(now, @demand, @news_ends.keys())

  @yours.step(now, @attempts, dialed)
  @generous.step(now, @attempts, dialed)
  @direct_only.step(now, @attempts, dialed)

  @attempts.retain(attempt => attempt.ends > now)
  prove @yours.carries_only(@attempts + dialed)
  prove @generous.carries_only(@attempts + dialed)
  prove @direct_only.carries_only(@attempts + dialed)
  @attempts.append(dialed)
}

// However long it has been running, it remembers only the calls of the last twelve seconds.
pub proof fn keeps_only_recent_calls(experiment: Experiment) {
  spec most_calls = 12 * ticks_a_second * exchange_count
  claim every attempt in experiment.attempts {
    experiment.now - attempt.starts < 12 * ticks_a_second
  }

  claim experiment.attempts.size <= most_calls
  claim every who: Contender { experiment.trial(who).network.calls.size <= most_calls }

  next_id = experiment.people.last_id + 1
  pigeonhole_in_range(experiment.attempts, attempt => attempt.id, next_id - most_calls, next_id)
  prove every who: Contender { experiment.trial(who).network.calls.size <= most_calls } by {
    pigeonhole_in_range(
      experiment.trial(who).network.calls.keys(),
      id => id,
      next_id - most_calls,
      next_id,
    )
  }
}

// Whether two experiments have the same calls up, and the same people about to dial.
pub spec fn have_same_callers(a: Experiment, b: Experiment) -> Bool {
  identical(
    (a.demand, a.now, a.attempts, a.news_ends, a.people),
    (b.demand, b.now, b.attempts, b.news_ends, b.people),
  )
}

// Whether each of the earlier calls whose time isn't over still has the same wires in all three.
pub spec fn Experiment.keeps_calls_of(self, earlier: Experiment) -> Bool {
  every attempt in earlier.attempts {
    if @now < attempt.ends {
      every who: Contender {
        @trial(who).network.calls.get(attempt.id)
          == earlier.trial(who).network.calls.get(attempt.id)
      }
    }
  }
}

// Whether two experiments are the same in everything but the visitor's own network and its score.
spec fn differ_only_in_yours(a: Experiment, b: Experiment) -> Bool {
  identical(
    (a.demand, a.now, a.busy_ticks, a.attempts, a.news_ends, a.people),
    (b.demand, b.now, b.busy_ticks, b.attempts, b.news_ends, b.people),
  )
    and identical(a.generous, b.generous)
    and identical(a.direct_only, b.direct_only)
}

// Nothing in the visitor's network ever affects who dials, or what becomes of a call in a twin.
// This is only here to be proved.
pub fn twins_ignore_your_network(edit a: Experiment, edit b: Experiment) {
  proved require differ_only_in_yours(a, b)
  claim differ_only_in_yours(a, b)

  a.step()
  b.step()
}
