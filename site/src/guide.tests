test "the guide follows a visit from the first patch to the reserve" {
  var visit = Experiment(each(1..=3))
  expect topic_of(visit) == :missing_trunk
  visit.add_wires(missing_link, experiment.standard_size)
  expect topic_of(visit) == :calm
  visit.break_news(6)
  expect topic_of(visit) == :news

  visit.set_demand(callers.rush)
  expect topic_of(visit) == :filling
  visit.run_for(30)
  expect topic_of(visit) == :jammed

  visit.set_reserve(2)
  expect remark_on(visit) == Remark { topic: :holding_back, suggestion: :watch_violet }
  visit.run_for(30)
  expect topic_of(visit) == :cleared

  visit.set_demand(callers.calm)
  visit.run_for(30)
  expect topic_of(visit) == :spare_reserve
  visit.allow_detours(false)
  expect topic_of(visit) == :no_detours

  for link in 0..exchanges.link_count { visit.add_wires(link, -24) }
  visit.run_for(20)
  expect topic_of(visit) == :swamped
}

test "a remark stays up long enough not to flicker" {
  var visit = Experiment(1)
  var guide = Guide(visit)
  visit.add_wires(missing_link, experiment.standard_size)
  guide.watch(visit, :whole_remark)
  visit.allow_detours(false)
  for topic in [Topic.calm, Topic.calm, Topic.no_detours] {
    visit.run_for(1)
    guide.watch(visit, :whole_remark)
    expect guide.remark.topic == topic
  }
}

fn take_out_trunks(edit visit: Experiment, is_taken: fn(exchanges.Link) -> Bool) {
  for link in 0..exchanges.link_count {
    if is_taken(link) { visit.add_wires(link, -24) }
  }
}

fn is_at_klondike(link: exchanges.Link) -> Bool { exchanges.ends(link).0 == 0 }

test "when detours through one hub carry nearly every call, the guide doesn't call routing useless" {
  var visit = Experiment(1)
  visit.set_demand(callers.least_demand)
  take_out_trunks(edit visit, link => not is_at_klondike(link))
  visit.run_for(30)
  expect visit.yours.tally.percent_blocked() < 10.0
  expect visit.direct_only.tally.percent_blocked() > 60.0
  expect topic_of(visit) == :missing_trunk
}

test "when a town is cut off, the guide doesn't say that there's room" {
  var visit = Experiment(1)
  if each(true, false) { visit.add_wires(missing_link, experiment.standard_size) }
  visit.set_reserve(each(0, 2))
  take_out_trunks(edit visit, is_at_klondike)
  visit.run_for(30)
  expect visit.yours.tally.percent_blocked() > 20.0
  expect topic_of(visit) == :strained
}

fn with_wires_everywhere(seed: Int, size: Int) -> Experiment {
  var visit = Experiment(seed)
  for link in 0..exchanges.link_count { visit.add_wires(link, size - visit.size_of(link)) }
  visit
}

test "when a rush finds wire enough, the guide doesn't describe a jam" {
  var visit = with_wires_everywhere(1, 24)
  visit.set_reserve(each(0, 3))
  visit.set_demand(callers.rush)
  visit.run_for(30)
  expect visit.yours.tally.percent_blocked() == 0.0
  expect topic_of(visit) == :wire_enough
}

test "there's wire enough only after 15 whole seconds of 36 calls or more" {
  var visit = with_wires_everywhere(1, 24)
  visit.run_for(20)
  visit.set_demand(36)
  for _ in 0..2 {
    for _ in 0..15 * 60 {
      expect topic_of(visit) == :filling
      visit.step()
    }

    expect topic_of(visit) == :wire_enough
    visit.set_demand(35)
    expect topic_of(visit) == :calm
    visit.step()
    visit.set_demand(43)
  }
}

test "with 16 wires on every link, a rush never finds wire enough" {
  var visit = with_wires_everywhere(each(1..=3), 16)
  visit.set_reserve(each(0, 3))
  visit.run_for(each(0, 20))
  visit.set_demand(callers.rush)
  for _ in 0..100 * 60 {
    visit.step()
    expect topic_of(visit) != :wire_enough
  }
}
