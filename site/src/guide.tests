test "the guide follows a visit from the first patch to the reserve" {
  var visit = Experiment(each(1..=3))
  expect topic_of(visit) == :missing_trunk
  visit.patch(missing_link)
  expect topic_of(visit) == :calm
  visit.break_news(6)
  expect topic_of(visit) == :news

  visit.demand = callers.rush
  expect topic_of(visit) == :filling
  visit.run_for(30)
  expect topic_of(visit) == :jammed

  visit.set_reserve(2)
  expect topic_of(visit) == :untangling
  visit.run_for(30)
  expect topic_of(visit) == :cleared

  visit.demand = callers.calm
  visit.run_for(30)
  expect topic_of(visit) == :spare_reserve
  visit.allow_detours(false)
  expect topic_of(visit) == :no_detours

  for link in 0..exchanges.link_count { visit.add_wires(link, -24) }
  visit.run_for(20)
  expect topic_of(visit) == :swamped
}

test "a remark stays up long enough not to flicker" {
  var visit = Experiment(1)
  var guide = Guide(visit)
  visit.patch(missing_link)
  guide.watch(visit)
  visit.allow_detours(false)
  for topic in [Topic.calm, Topic.calm, Topic.no_detours] {
    visit.run_for(1)
    guide.watch(visit)
    expect guide.topic == topic
  }
}
