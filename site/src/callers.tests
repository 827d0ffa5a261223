fn dial_for_100_seconds(demand: Demand, gossiping: [Exchange]) -> List<Attempt> {
  var people = Callers(1), attempts = List<Attempt>()
  for now in 0..100 * ticks_a_second { attempts.append(people.dial(now, demand, gossiping)) }
  attempts
}

test "calls come at the rate that's asked for, and on every link" {
  attempts = dial_for_100_seconds(42, [])
  expect 4000 < attempts.size < 4400
  for link in 0..exchanges.link_count {
    expect 150 < attempts.count(call => exchanges.link_between(call.from, call.to) == link) < 250
  }
}

test "a town with news makes more calls, and the others don't" {
  attempts = dial_for_100_seconds(7, [3])
  expect 900 < attempts.count(call => call.from == 3) < 1100
  expect 520 < attempts.count(call => call.from != 3) < 680
}
