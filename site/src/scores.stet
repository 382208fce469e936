// The likenesses that have been earned for the six commissions and the callers, which outlast their
// portraits.
import json { Json }
import ./callers { Caller, last_caller }
import ./job { Job }
import ./orders { Order }
import ./portrait { Percent, Portrait }

// A free gown, or a friend's, earns no score.
pub type ScoredJob = Job where it is :order(_) | :caller(_)

pub data Score { job: ScoredJob, likeness: Percent, is_by_eye: Bool = false }

pub Score is Json {
  is_saved = true
  version = 2
  fn upgrade(take old: ScoreV1) -> Score {
    Score { job: :order(old.order), likeness: old.likeness }
  }
}

// A score as it was saved before there were callers.
data ScoreV1 { order: Order, likeness: Percent }
pub ScoreV1 is Json

// Only the same score has the same key, so no tab can save a lower one over another's best.
pub fn Score.key(self) -> Text {
  name = match @job {
    :order(order) => "{order.name}-{@likeness}"
    :caller(caller) => "{caller}-{@likeness}"
    else => panic("the job has no scores")
  }

  if @is_by_eye { "{name}-eye" } else { name }
}

pub proof fn keys_differ(a: Score, b: Score) {
  claim if a.key() == b.key() { a == b }
}

fn score_of(portrait: Portrait) -> Score? {
  job = try ScoredJob.of(portrait.job)
  Score { job, likeness: try portrait.likeness, is_by_eye: portrait.is_by_eye }
}

// A job's highest likeness, and the highest among its gowns that were made by eye.
pub data Best { overall: Percent, by_eye: Percent? = none }

pub type Bests = Map<ScoredJob, Best>

// The job's best is at least this likeness. If that was earned by eye, so is its best by eye.
spec fn reaches(bests: Bests, job: ScoredJob, likeness: Int, is_by_eye: Bool) -> Bool {
  bests.get(job) is some(best)
    and best.overall >= likeness
    and if is_by_eye { best.by_eye is some(by_eye) and by_eye >= likeness }
}

pub fn bests_of(portraits: [Portrait], saved: [Score]) -> Bests {
  // Each was earned for its own job.
  claim every job, best in result {
    (any score in saved { score.job == job and score.likeness == best.overall })
      or (any portrait in portraits { portrait.job == job and portrait.likeness == best.overall })
  }

  // A best by eye was earned by eye.
  claim every job, best in result {
    if best.by_eye is some(by_eye) {
      (any score in saved {
        score.job == job and score.likeness == by_eye and score.is_by_eye
      })
        or (any portrait in portraits {
          portrait.job == job and portrait.likeness == by_eye and portrait.is_by_eye
        })
    }
  }

  // None that was earned is better.
  claim every portrait in portraits {
    if portrait.job is :order(_) | :caller(_) and portrait.likeness is some(earned) {
      reaches(result, portrait.job, earned, portrait.is_by_eye)
    }
  }

  claim every score in saved { reaches(result, score.job, score.likeness, score.is_by_eye) }

  var bests: Bests = Map()
  scores = portraits.filter_map(score_of) + saved
  for at, score in scores {
    invariant every seen in scores[..at] { reaches(bests, seen.job, seen.likeness, seen.is_by_eye) }

    edit best = bests.get_or_insert(score.job, Best { overall: score.likeness })
    best.overall = max(best.overall, score.likeness)
    if score.is_by_eye { best.by_eye = max(best.by_eye else 0, score.likeness) }
  }

  bests
}

// The scores that the bests are saved as: one for each best by eye, and one for each overall best.
pub fn scores_to_save(bests: Bests) -> List<Score> {
  claim every score in result {
    bests.get(score.job) is some(best)
      and if score.is_by_eye {
        best.by_eye == score.likeness
      } else {
        best.overall == score.likeness
      }
  }

  claim every job, best in bests {
    result.has(Score { job, likeness: best.overall })
      and if best.by_eye is some(likeness) { result.has(Score { job, likeness, is_by_eye: true }) }
  }

  var scores = List<Score>()
  for job, best in bests {
    if best.by_eye is some(likeness) { scores.push(Score { job, likeness, is_by_eye: true }) }
    scores.push(Score { job, likeness: best.overall })
  }

  scores
}

// Whether some best would be lower, or lost, if only the other portraits and the saved scores were
// left.
pub fn alone_holds_a_best(portrait: Portrait, others: [Portrait], saved: [Score]) -> Bool {
  // That's when it earned a score, and nothing else earned as much in as hard a way.
  claim result
    == (portrait.job is :order(_) | :caller(_)
      and portrait.likeness is some(earned)
      and (every other in others {
        other.job != portrait.job
          or (other.likeness else -1) < earned
          or (portrait.is_by_eye and not other.is_by_eye)
      })
      and every other in saved {
        other.job != portrait.job
          or other.likeness < earned
          or (portrait.is_by_eye and not other.is_by_eye)
      })

  // No best falls by a portrait that's let go.
  claim if not result
      and portrait.job is :order(_) | :caller(_)
      and portrait.likeness is some(earned) {
    reaches(bests_of(others, saved), portrait.job, earned, portrait.is_by_eye)
  }

  score = score_of(portrait) else return false
  rest = bests_of(others, saved)
  best = rest.get(score.job) else return true
  if not score.is_by_eye { return best.overall < score.likeness }
  by_eye = best.by_eye else return true
  by_eye < score.likeness
}

spec fn has_best(bests: Bests, caller: Caller) -> Bool {
  any job, _ in bests { job == :caller(caller) }
}

// The lowest caller that has no best likeness, and so hasn't been finished.
pub fn lowest_unfinished(bests: Bests) -> Caller? {
  claim if result is some(caller) { not has_best(bests, caller) }
  claim every caller in 1..(result else 1000) { has_best(bests, caller) }

  for caller in 1..=last_caller {
    if not bests.has(:caller(caller)) { return caller }
  }

  none
}
