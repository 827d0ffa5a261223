// A museum guide, who watches the network and says what's going on.
import ./callers
import ./clock { Tick, ticks_a_second }
import ./exchanges { Exchange, exchange_count }
import ./experiment { Experiment, missing_link }
import ./remark { Remark, Showing, Suggestion, Topic }
import ./tally

// Whether the callers have been busy for all of the 15 seconds that the figures cover, and yet next
// to none were turned away.
spec fn is_rush_absorbed(experiment: Experiment) -> Bool {
  experiment.demand >= 36
    and experiment.busy_ticks >= 15 * ticks_a_second
    and experiment.yours.tally.percent_blocked() < 3.0
    and experiment.generous.tally.percent_blocked() < 3.0
    and experiment.direct_only.tally.percent_blocked() < 3.0
}

// Whether what the placard says fits the figures and the controls that are beside it.
spec fn is_borne_out(said: Remark, experiment: Experiment) -> Bool {
  yours = experiment.yours.tally.percent_blocked()
  generous = experiment.generous.tally.percent_blocked()
  direct_only = experiment.direct_only.tally.percent_blocked()
  policy = experiment.policy()
  has_room = not (yours > 10.0 and generous > 10.0)
  has_reserve = policy.allows_detours and policy.reserve > 0
  may_be_jammed = not is_rush_absorbed(experiment)
  has_violet = experiment.yours.network.calls.count((_, call) => call.route is not :direct(_)) >= 5

  suggestion_fits = said.topic.suggestions.has(said.suggestion) and match said.suggestion {
    :watch_violet => has_violet
    :lower_reserve => not has_violet and policy.reserve >= 4
    :compare_figures => not has_violet and policy.reserve < 4
    else => true
  }

  suggestion_fits and match said.topic {
    :missing_trunk => has_room and policy.allows_detours and experiment.size_of(missing_link) == 0
    :calm => has_room and policy.allows_detours
    :news => any town: Exchange { experiment.has_news(town) }
    :filling => may_be_jammed and policy.allows_detours and experiment.demand > callers.calm
    :wire_enough => policy.allows_detours and is_rush_absorbed(experiment)
    :jammed => may_be_jammed and policy.allows_detours and yours > direct_only
    :holding_back => may_be_jammed and has_reserve
    :cleared => may_be_jammed and has_reserve and yours < generous
    :spare_reserve => has_reserve and has_room
    :no_detours => not policy.allows_detours
    :strained => policy.allows_detours and not has_room
    :swamped => yours > 40.0 and generous > 40.0 and direct_only > 40.0
  }
}

// A remark stays up at least this long, so that it can't flicker.
const shortest_remark = 3 * ticks_a_second

// `since` is when the remark was last a new one.
pub type Guide { pub readonly remark: Remark, since: Tick = 0 }

pub fn Guide.new(experiment: Experiment) -> Guide { Guide { remark: remark_on(experiment) } }

// Only in its first three seconds can a remark be out of date.
pub spec fn Guide.keeps_up_with(self, experiment: Experiment) -> Bool {
  is_borne_out(@remark, experiment) or experiment.now - @since < 3 * ticks_a_second
}

pub fn Guide.watch(edit self, experiment: Experiment, showing: Showing) {
  // A remark stays for its three seconds, and only then can it be out of date.
  claim experiment.now - old @since >= 3 * ticks_a_second or identical(self, old self)
  claim (@remark == remark_on(experiment) and is_borne_out(@remark, experiment))
    or (identical(self, old self) and experiment.now - @since < 3 * ticks_a_second)
  claim @remark != old @remark or @since == old @since

  if experiment.now - @since < shortest_remark { return }
  latest = remark_on(experiment)
  if latest.is_new_after(@remark, showing) { @since = experiment.now }
  @remark = latest
}

// The guide only says that one policy beats another when the scoreboard shows it by this much.
const clear_margin = 3.0

// When this share of calls is lost even with generous detours, the wires are short for the demand.
const strained_percent = 10.0

// When this share of calls is lost in all three networks, no policy can do much good.
const hopeless_percent = 40.0

// When less than this share is lost in all three, the policy hardly matters.
const negligible_percent = 3.0

// It takes this many detours for there to be violet to watch.
const visible_detours = 5

// From this size up, a reserve that leaves next to no detours is likely to be refusing good ones.
const needless_reserve = 4

fn remark_on(experiment: Experiment) -> Remark {
  claim is_borne_out(result, experiment)
  claim result.topic == topic_of(experiment)

  topic = topic_of(experiment)
  suggestion = if topic == :holding_back {
    while_holding_back(experiment)
  } else {
    topic.suggestions[0]
  }

  Remark { topic, suggestion }
}

fn while_holding_back(experiment: Experiment) -> Suggestion {
  if detour_count(experiment) >= visible_detours { return :watch_violet }
  if experiment.policy().reserve >= needless_reserve { :lower_reserve } else { :compare_figures }
}

fn topic_of(experiment: Experiment) -> Topic {
  claim (result == :wire_enough)
    == (experiment.policy().allows_detours and is_rush_absorbed(experiment))

  yours = experiment.yours.tally.percent_blocked()
  generous = experiment.generous.tally.percent_blocked()
  direct_only = experiment.direct_only.tally.percent_blocked()
  is_busy = experiment.demand >= callers.tipping_point
  figures = [yours, generous, direct_only]
  is_strained = yours > strained_percent and generous > strained_percent

  if figures.all(lost => lost > hopeless_percent) { return :swamped }
  if not experiment.policy().allows_detours { return :no_detours }

  // Low figures say nothing of a rush until they're all from that rush.
  has_lasted = experiment.busy_ticks >= tally.window_seconds * ticks_a_second
  if is_busy and has_lasted and figures.all(lost => lost < negligible_percent) {
    return :wire_enough
  }

  if experiment.policy().reserve > 0 {
    if yours + clear_margin < generous { return :cleared }
    if is_busy { return :holding_back }
    return if is_strained { :strained } else { :spare_reserve }
  }

  if yours > direct_only + clear_margin and is_tangled(experiment) { return :jammed }
  if is_busy { return :filling }
  if any town in 0..exchange_count { experiment.has_news(town) } { return :news }
  if is_strained { return :strained }
  if experiment.size_of(missing_link) == 0 { :missing_trunk } else { :calm }
}

fn is_tangled(experiment: Experiment) -> Bool {
  detour_count(experiment) > experiment.yours.network.calls.size / 5
}

fn detour_count(experiment: Experiment) -> Int {
  experiment.yours.network.calls.count((_, call) => call.route is :detour(_, _, _))
}
