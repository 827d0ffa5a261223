// Starting a shift, and leaving it or its card.
part of world

pub fn World.start_shift(edit self) {
  claim identical(@experiment, shift.opening()) and drum.spare(@experiment.yours.network) == 24
  claim @shift is some(working) and working.time == 0 and working.score == Score {}
  claim @experiment.policy().allows_detours and @experiment.policy().reserve == 0
  claim every link: Link { @experiment.size_of(link) == 16 }
  claim @history.changes.is_empty()

  @take_over()
  @experiment = shift.opening()
  @shift = Shift()
  @results.close_card()
  @history = History()

  // These go by the experiment's clock, which has begun again.
  @guide = Guide(@experiment)
  (@open_until, @warns_until) = (0, 0)
}

pub fn World.leave_shift(edit self) {
  claim @shift is none and identical(@experiment.yours, (old @experiment).yours)
  claim if old @shift is not none {
    @experiment.demand == 27 and @experiment.news_ends.is_empty()
  }

  if @shift.take() is not none { @experiment.calm_down() }
}

pub fn World.advice(self) -> Advice? { advice.of(@experiment.yours.network, (try @shift).time) }

pub fn World.close_card(edit self) { @results.close_card() }
