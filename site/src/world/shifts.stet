// Starting a shift, and leaving it or its card.
part of world

pub fn World.start_shift(edit self) {
  claim identical(@experiment, shift.opening()) and drum.spare(@experiment.yours.network) == 24
  claim @shift is some(working) and working.time == 0 and working.score == Score {}
  claim @experiment.policy().allows_detours and @experiment.policy().reserve == 0
  claim every link: Link { @experiment.size_of(link) == 16 }
  claim @history.changes.is_empty()

  @take_over()
  @experiment = shift.opening()
  @shift = Shift()
  @results.close_card()
  @history = History()

  // These go by the experiment's clock, which has begun again.
  @guide = Guide(@experiment)
  (@open_until, @warns_until) = (0, 0)
}

pub fn World.leave_shift(edit self) {
  claim @shift is none and identical(@experiment.yours, (old @experiment).yours)
  claim if old @shift is not none {
    @experiment.demand == 27 and @experiment.news_ends.is_empty()
  }

  if @shift.take() is not none { @experiment.calm_down() }
}

pub fn World.advice(self) -> Advice? { advice.of(@experiment.yours.network, (try @shift).time) }

pub fn World.close_card(edit self) { @results.close_card() }

// ## What a tick does, from the world `before` it

// A shift counts each tick's calls once. After 90 seconds it leaves a card, and a quiet evening.
spec fn World.has_scored_any_shift(self, before: World) -> Bool {
  working = before.shift else return true
  if working.time + 1 < 90 * ticks_a_second {
    @shift is some(later)
      and later.time == working.time + 1
      and later.score.follows(working.score, @experiment)
      and @results.best == before.results.best
  } else {
    @results.card is some(earned)
      and earned.follows(working.score, @experiment)
      and @results.best == min(earned.yours, before.results.best else earned.yours)
      and @experiment.demand == 27
      and @experiment.news_ends.is_empty()
  }
}

// In a shift, nothing happens to the experiment but Shift.step, so every shift has the same calls.
spec fn World.has_kept_to_the_shifts_calls(self, before: World) -> Bool {
  working = before.shift else return true
  next = shift.stepped(working, before.experiment)
  identical(@experiment.attempts, next.attempts)
    and (@shift is none or identical(@experiment, next))
}

// In free play, time starts no shift, and changes neither the card nor the best.
spec fn World.has_kept_results(self, before: World) -> Bool {
  if before.shift is not none or before.is_due_to_start_over() { return true }
  @shift is none and @results == before.results
}
