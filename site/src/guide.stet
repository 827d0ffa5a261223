// A museum guide, who watches the network and says what's going on.
import ./callers
import ./clock { Tick, ticks_a_second }
import ./exchanges { Exchange, exchange_count }
import ./experiment { Experiment, missing_link }
import ./tally

pub type Topic =
  | missing_trunk
  | calm
  | news
  | filling
  | wire_enough
  | jammed
  | untangling
  | large_reserve
  | small_reserve
  | cleared
  | spare_reserve
  | no_detours
  | strained
  | swamped

// Whether the callers have been busy for all of the 15 seconds that the figures cover, and yet next
// to none were turned away.
spec fn is_rush_absorbed(experiment: Experiment) -> Bool {
  experiment.demand >= 36
    and experiment.busy_ticks >= 15 * ticks_a_second
    and experiment.yours.tally.percent_blocked() < 3.0
    and experiment.generous.tally.percent_blocked() < 3.0
    and experiment.direct_only.tally.percent_blocked() < 3.0
}

// Whether what the placard says of a topic fits the figures and the controls that are beside it.
spec fn is_borne_out(topic: Topic, experiment: Experiment) -> Bool {
  yours = experiment.yours.tally.percent_blocked()
  generous = experiment.generous.tally.percent_blocked()
  direct_only = experiment.direct_only.tally.percent_blocked()
  policy = experiment.policy()
  has_room = not (yours > 10.0 and generous > 10.0)
  has_reserve = policy.allows_detours and policy.reserve > 0
  may_be_jammed = not is_rush_absorbed(experiment)
  has_violet = experiment.yours.network.calls.count((_, call) => call.route is not :direct(_)) >= 5

  match topic {
    :missing_trunk => has_room and policy.allows_detours and experiment.size_of(missing_link) == 0
    :calm => has_room and policy.allows_detours
    :news => any town: Exchange { experiment.has_news(town) }
    :filling => may_be_jammed and policy.allows_detours and experiment.demand > callers.calm
    :wire_enough => policy.allows_detours and is_rush_absorbed(experiment)
    :jammed => may_be_jammed and policy.allows_detours and yours > direct_only
    :untangling => may_be_jammed and has_reserve and has_violet
    :large_reserve => may_be_jammed and has_reserve and not has_violet and policy.reserve >= 4
    :small_reserve => may_be_jammed and has_reserve and not has_violet and policy.reserve < 4
    :cleared => may_be_jammed and has_reserve and yours < generous
    :spare_reserve => has_reserve and has_room
    :no_detours => not policy.allows_detours
    :strained => policy.allows_detours and not has_room
    :swamped => yours > 40.0 and generous > 40.0 and direct_only > 40.0
  }
}

// A topic stays up at least this long, so that it can't flicker.
const shortest_remark = 3 * ticks_a_second

pub type Guide { pub readonly topic: Topic, since: Tick = 0 }

pub fn Guide.new(experiment: Experiment) -> Guide { Guide { topic: topic_of(experiment) } }

// Only in its first three seconds can a remark be out of date.
pub spec fn Guide.keeps_up_with(self, experiment: Experiment) -> Bool {
  is_borne_out(@topic, experiment) or experiment.now - @since < 3 * ticks_a_second
}

pub fn Guide.watch(edit self, experiment: Experiment, is_in_shift: Bool = false) {
  // A remark stays for its three seconds, and only then can it be out of date.
  claim experiment.now - old @since >= 3 * ticks_a_second or identical(self, old self)
  claim (@topic == topic_of(experiment) and is_borne_out(@topic, experiment))
    or (identical(self, old self) and experiment.now - @since < 3 * ticks_a_second)
  claim @topic != old @topic or @since == old @since

  if experiment.now - @since < shortest_remark { return }
  topic = topic_of(experiment)

  // A shift has its own suggestions, so there a change of the topic's alone isn't a new remark.
  looks_the_same = topic == @topic or (is_in_shift and is_holding(topic) and is_holding(@topic))
  if not looks_the_same { @since = experiment.now }
  @topic = topic
}

// These share a headline and a text, and differ in their suggestions.
fn is_holding(topic: Topic) -> Bool { topic is :untangling | :large_reserve | :small_reserve }

// The guide only says that one policy beats another when the scoreboard shows it by this much.
const clear_margin = 3.0

// When this share of calls is lost even with generous detours, the wires are short for the demand.
const strained_percent = 10.0

// When this share of calls is lost in all three networks, no policy can do much good.
const hopeless_percent = 40.0

// When less than this share is lost in all three, the policy hardly matters.
const negligible_percent = 3.0

// It takes this many detours for there to be violet to watch.
const visible_detours = 5

// From this size up, a reserve that leaves next to no detours is likely to be refusing good ones.
const needless_reserve = 4

fn topic_of(experiment: Experiment) -> Topic {
  claim is_borne_out(result, experiment)
  claim (result == :wire_enough)
    == (experiment.policy().allows_detours and is_rush_absorbed(experiment))

  yours = experiment.yours.tally.percent_blocked()
  generous = experiment.generous.tally.percent_blocked()
  direct_only = experiment.direct_only.tally.percent_blocked()
  is_busy = experiment.demand >= callers.tipping_point
  figures = [yours, generous, direct_only]
  is_strained = yours > strained_percent and generous > strained_percent

  if figures.all(lost => lost > hopeless_percent) { return :swamped }
  if not experiment.policy().allows_detours { return :no_detours }

  // Low figures say nothing of a rush until they're all from that rush.
  has_lasted = experiment.busy_ticks >= tally.window_seconds * ticks_a_second
  if is_busy and has_lasted and figures.all(lost => lost < negligible_percent) {
    return :wire_enough
  }

  if experiment.policy().reserve > 0 {
    if yours + clear_margin < generous { return :cleared }
    if not is_busy {
      return if is_strained { :strained } else { :spare_reserve }
    }

    if detour_count(experiment) >= visible_detours { return :untangling }
    is_large = experiment.policy().reserve >= needless_reserve
    return if is_large { :large_reserve } else { :small_reserve }
  }

  if yours > direct_only + clear_margin and is_tangled(experiment) { return :jammed }
  if is_busy { return :filling }
  if any town in 0..exchange_count { experiment.has_news(town) } { return :news }
  if is_strained { return :strained }
  if experiment.size_of(missing_link) == 0 { :missing_trunk } else { :calm }
}

fn is_tangled(experiment: Experiment) -> Bool {
  detour_count(experiment) > experiment.yours.network.calls.size / 5
}

fn detour_count(experiment: Experiment) -> Int {
  experiment.yours.network.calls.count((_, call) => call.route is :detour(_, _, _))
}
