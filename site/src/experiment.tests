fn patched(seed: Int, demand: Demand) -> Experiment {
  var experiment = Experiment(seed)
  experiment.add_wires(missing_link, standard_size)
  experiment.set_demand(demand)
  experiment
}

fn mean_blocked(trial: Trial) -> F64 { trial.tally.history.sum() / F64(trial.tally.history.size) }

test "when it's calm, detours save calls" {
  var experiment = patched(each(1..=3), callers.calm)
  experiment.run_for(150)
  expect mean_blocked(experiment.yours) < 0.1
  expect mean_blocked(experiment.direct_only) > 0.5
}

test "in a rush, generous detours block far more calls than having none" {
  var experiment = patched(each(1..=3), callers.rush)
  experiment.run_for(150)
  expect mean_blocked(experiment.yours) > 1.6 * mean_blocked(experiment.direct_only)
}

test "in a rush, a reserve of two does better than either twin" {
  var experiment = patched(each(1..=3), callers.rush)
  experiment.set_reserve(2)
  experiment.run_for(150)
  expect mean_blocked(experiment.yours) < 0.5 * mean_blocked(experiment.generous)
  expect mean_blocked(experiment.yours) < mean_blocked(experiment.direct_only)
}

test "a twin with the same policy carries the same calls on the same wires" {
  var experiment = patched(1, callers.rush)
  experiment.add_wires(4, -9)
  experiment.break_news(3)
  experiment.run_for(30)
  expect experiment.yours.network.calls == experiment.generous.network.calls
  expect experiment.yours.tally.history == experiment.generous.tally.history
}

test "the reserve, the detour switch and the wires leave each other alone" {
  var experiment = Experiment(1)
  experiment.set_reserve(3)
  experiment.allow_detours(false)
  expect experiment.policy() == Policy { allows_detours: false, reserve: 3 }
  experiment.set_reserve(2)
  experiment.add_wires(4, -1)
  experiment.add_wires(missing_link, standard_size)
  expect experiment.policy() == Policy { allows_detours: false, reserve: 2 }
  experiment.allow_detours(true)
  expect experiment.policy() == Policy { allows_detours: true, reserve: 2 }
}

test "the twins carry the same calls, whatever the visitor does with the routing controls" {
  var touched = patched(1, callers.rush), untouched = patched(1, callers.rush)
  for (reserve, allows_detours) in [(3, true), (3, false), (0, false), (8, true), (0, true)] {
    touched.set_reserve(reserve)
    touched.allow_detours(allows_detours)
    touched.run_for(6)
    untouched.run_for(6)
    expect touched.yours.network.calls != untouched.yours.network.calls
    expect touched.generous == untouched.generous
    expect touched.direct_only == untouched.direct_only
  }
}

test "a call is up until its time is over, and no longer" {
  var experiment = Experiment(1)
  call = experiment.attempts.last() else panic("nobody has dialed")
  while experiment.now < call.ends {
    expect experiment.yours.network.calls.has(call.id)
    experiment.step()
  }

  expect Contender.all.all(who => not experiment.trial(who).network.calls.has(call.id))
}

test "news goes stale" {
  var experiment = Experiment(1)
  experiment.break_news(2)
  experiment.run_for(14)
  expect experiment.has_news(2) and not experiment.has_news(1)
  experiment.run_for(1)
  expect not experiment.has_news(2)
}

test "the callers are busy from 36 a second, and the briefest lull begins the count again" {
  var experiment = patched(1, 36)
  experiment.run_for(2)
  experiment.set_demand(60)
  experiment.run_for(1)
  expect experiment.busy_ticks == 180
  experiment.set_demand(35)
  experiment.step()
  expect experiment.busy_ticks == 0
}
