// The likenesses that have been earned for the commissions, which outlast their portraits.
import json { Json }
import ./orders { Order }
import ./portrait { Percent, Portrait }

pub data Score { order: Order, likeness: Percent }
pub Score is Json

// Only the same score has the same key, so no tab can save a lower one over another's best.
pub fn Score.key(self) -> Text { "{@order.name}-{@likeness}" }

pub proof fn keys_differ(a: Score, b: Score) {
  claim if a.key() == b.key() { a == b }
}

// A free gown, or a friend's, earns none.
pub fn score_of(portrait: Portrait) -> Score? {
  :order(order) = portrait.job else return none
  Score { order, likeness: try portrait.likeness }
}

pub fn best_likeness(portraits: [Portrait], saved: [Score], order: Order) -> Percent? {
  // It's one that was earned for this order, and none that was is better.
  claim if result is some(best) {
    saved.has(Score { order, likeness: best })
      or any portrait in portraits { portrait.job == :order(order) and portrait.likeness == best }
  }

  claim every portrait in portraits {
    if portrait.job == :order(order) and portrait.likeness is some(earned) {
      result is some(best) and best >= earned
    }
  }

  claim every score in saved {
    if score.order == order { result is some(best) and best >= score.likeness }
  }

  (portraits.filter_map(score_of) + saved)
    .filter(score => score.order == order)
    .map(score => score.likeness)
    .max()
}
