// What the visitor's finished shifts leave behind.
import ./score { Score }

pub type Results {
  // The score of the shift that has just finished, while it's on show.
  pub readonly card: Score? = none,
  // The fewest calls that were turned away in any finished shift.
  pub readonly best: Int? = none,
}
  claim if @card is some(earned) { @best is some(fewest) and fewest <= earned.yours }

pub fn Results.new() -> Results { Results {} }

pub fn Results.record(edit self, earned: Score) {
  (@card, @best) = (earned, min(earned.yours, @best else earned.yours))
}

pub fn Results.close_card(edit self) { @card = none }
