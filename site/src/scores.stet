// The likenesses that have been earned for the six commissions and the callers, which outlast their
// portraits.
import json { Json }
import ./callers { Caller, last_caller }
import ./job { Job }
import ./orders { Order }
import ./portrait { Percent, Portrait }

// A free gown, or a friend's, earns no score.
pub type ScoredJob = Job where it is :order(_) | :caller(_)

pub data Score { job: ScoredJob, likeness: Percent, is_by_eye: Bool = false }

pub Score is Json {
  is_saved = true
  version = 2
  fn upgrade(take old: ScoreV1) -> Score {
    Score { job: :order(old.order), likeness: old.likeness }
  }
}

// A score as it was saved before there were callers.
data ScoreV1 { order: Order, likeness: Percent }
pub ScoreV1 is Json

// Only the same score has the same key, so no tab can save a lower one over another's best.
pub fn Score.key(self) -> Text {
  name = match @job {
    :order(order) => "{order.name}-{@likeness}"
    :caller(caller) => "{caller}-{@likeness}"
    else => panic("the job has no scores")
  }

  if @is_by_eye { "{name}-eye" } else { name }
}

pub proof fn keys_differ(a: Score, b: Score) {
  claim if a.key() == b.key() { a == b }
}

fn score_of(portrait: Portrait) -> Score? {
  job = try ScoredJob.of(portrait.job)
  Score { job, likeness: try portrait.likeness, is_by_eye: portrait.is_by_eye }
}

// Each job's best score, under the job and whether only gowns that were made by eye count.
pub type Bests = Map<(Job, Bool), Score>

spec fn reaches(bests: Bests, job: Job, is_by_eye: Bool, likeness: Int) -> Bool {
  bests.get((job, is_by_eye)) is some(best) and best.likeness >= likeness
}

pub fn bests_of(portraits: [Portrait], saved: [Score]) -> Bests {
  // Each was earned for its own job, and a best by eye was earned by eye.
  claim every goal, best in result {
    goal == (best.job, best.is_by_eye)
      and ((any score in saved {
        score.job == best.job
          and score.likeness == best.likeness
          and (score.is_by_eye or not best.is_by_eye)
      })
        or (any portrait in portraits {
          portrait.job == best.job
            and portrait.likeness == best.likeness
            and (portrait.is_by_eye or not best.is_by_eye)
        }))
  }

  // None that was earned is better.
  claim every portrait in portraits {
    if portrait.job is :order(_) | :caller(_) and portrait.likeness is some(earned) {
      reaches(result, portrait.job, false, earned)
        and reaches(result, portrait.job, portrait.is_by_eye, earned)
    }
  }

  claim every score in saved {
    reaches(result, score.job, false, score.likeness)
      and reaches(result, score.job, score.is_by_eye, score.likeness)
  }

  var bests: Bests = Map()
  scores = portraits.filter_map(score_of) + saved
  for at, score in scores {
    invariant every seen in scores[..at] {
      reaches(bests, seen.job, false, seen.likeness)
        and reaches(bests, seen.job, seen.is_by_eye, seen.likeness)
    }

    raise(edit bests, score)
    raise(edit bests, Score { ..score, is_by_eye: false })
  }

  bests
}

fn raise(edit bests: Bests, score: Score) {
  goal: (Job, Bool) = (copy score.job, score.is_by_eye)
  if bests.get(goal) is some(best) and best.likeness >= score.likeness { return }
  bests[goal] = score
}

// Whether some best would be lower, or lost, if only the other portraits and the saved scores were
// left.
pub fn alone_holds_a_best(portrait: Portrait, others: [Portrait], saved: [Score]) -> Bool {
  // That's when it earned a score, and nothing else earned as much in as hard a way.
  claim result
    == (portrait.job is :order(_) | :caller(_)
      and portrait.likeness is some(earned)
      and (every other in others {
        other.job != portrait.job
          or (other.likeness else -1) < earned
          or (portrait.is_by_eye and not other.is_by_eye)
      })
      and every other in saved {
        other.job != portrait.job
          or other.likeness < earned
          or (portrait.is_by_eye and not other.is_by_eye)
      })

  // No best falls by a portrait that's let go.
  claim if not result
      and portrait.job is :order(_) | :caller(_)
      and portrait.likeness is some(earned) {
    reaches(bests_of(others, saved), portrait.job, false, earned)
      and reaches(bests_of(others, saved), portrait.job, portrait.is_by_eye, earned)
  }

  score = score_of(portrait) else return false
  rest = bests_of(others, saved)
  best = rest.get((copy portrait.job, score.is_by_eye)) else return true
  best.likeness < score.likeness
}

// The lowest caller that has no best likeness, and so hasn't been finished.
pub fn lowest_unfinished(bests: Bests) -> Caller? {
  claim if result is some(caller) { not bests.has((Job.caller(caller), false)) }
  claim every caller in 1..(result else 1000) { bests.has((Job.caller(caller), false)) }

  for caller in 1..=last_caller {
    if not bests.has((Job.caller(caller), false)) { return caller }
  }

  none
}
