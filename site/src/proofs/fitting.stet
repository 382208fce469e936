// The proof that a fitting agrees with the score. Nothing here is ever run.
part of fitting

import ../commission { Commission }
import ../job { Job }
import ../portrait { portrait_of, score }
import ../silhouette { area, shared_area }
import ../sitting { Sitting }

// A new portrait's fitting can't contradict its score.
pub proof fn fits_the_scored_gown(
  sitting: Sitting,
  job: Job,
  ready: Commission?,
  wanted: Commission,
  made: Moment,
  is_by_eye: Bool,
) {
  require job.recording() == wanted.recording
  claim if score(sitting.gown, job, ready) returns earned {
    if portrait_of(sitting, job, earned, made, is_by_eye: is_by_eye) returns portrait {
      fitting = fitting_of(portrait, wanted.outline)
      fitting == Fitting { made: Silhouette.of_gown(sitting.gown), wanted: wanted.outline }
        and portrait.likeness is some(percent)
        and is_among_the_thirds(percent, fitting)
    }
  }

  thirds_bracket_the_whole(Fitting {
    made: Silhouette.of_gown(sitting.gown),
    wanted: wanted.outline,
  })
}

// It's between the worst third's likeness and the best's. Only an empty outline has no thirds.
spec fn is_among_the_thirds(percent: Int, fitting: Fitting) -> Bool {
  if fitting.likeness_of(:hem) returns hem {
    if fitting.likeness_of(:middle) returns middle {
      if fitting.likeness_of(:top) returns top {
        min(hem, min(middle, top)) <= percent <= max(hem, max(middle, top))
      }
    }
  }
}

proof fn thirds_bracket_the_whole(fitting: Fitting) {
  claim if likeness(fitting.made, fitting.wanted) returns whole {
    is_among_the_thirds(whole, fitting)
  }

  spec seams = seams_of(fitting.wanted)
  third_is_its_share(fitting, :hem, seams)
  third_is_its_share(fitting, :middle, seams)
  third_is_its_share(fitting, :top, seams)
  thirds_add_up(fitting, seams)
  whole_lies_between(
    share_in(fitting, :hem, seams),
    share_in(fitting, :middle, seams),
    share_in(fitting, :top, seams),
  )
}

// The areas that both of two outlines cover, and that either does.
spec data Share { both: Int, either: Int }

spec fn Share.is_sound(self) -> Bool { 0 <= @both <= @either }

spec fn share_of(a: Silhouette, b: Silhouette) -> Share {
  Share { both: shared_area(a, b), either: area(a) + area(b) - shared_area(a, b) }
}

spec fn share_in(fitting: Fitting, third: Third, seams: (Int, Int)) -> Share {
  share_of(part_of(fitting.made, third, seams), part_of(fitting.wanted, third, seams))
}

spec fn sum_of(a: Share, b: Share, c: Share) -> Share {
  Share { both: a.both + b.both + c.both, either: a.either + b.either + c.either }
}

spec fn percent_of(share: Share) -> Int {
  if share.either == 0 { 100 } else { 100 * share.both / share.either }
}

proof fn likeness_is_its_share(a: Silhouette, b: Silhouette) {
  claim share_of(a, b).is_sound()
  claim likeness(a, b) == percent_of(share_of(a, b))
}

proof fn thirds_add_up(fitting: Fitting, seams: (Int, Int)) {
  claim share_of(fitting.made, fitting.wanted) == sum_of(
    share_in(fitting, :hem, seams),
    share_in(fitting, :middle, seams),
    share_in(fitting, :top, seams),
  )
}

proof fn third_is_its_share(fitting: Fitting, third: Third, seams: (Int, Int)) {
  spec share = share_in(fitting, third, seams)
  claim share.is_sound()
  claim if fitting.likeness_of(third) returns percent {
    seams != seams_of(fitting.wanted) or percent == percent_of(share)
  }

  likeness_is_its_share(part_of(fitting.made, third, seams), part_of(fitting.wanted, third, seams))
}

proof fn whole_lies_between(a: Share, b: Share, c: Share) {
  require a.is_sound(), b.is_sound(), c.is_sound()

  spec worst = min(percent_of(a), min(percent_of(b), percent_of(c)))
  spec best = max(percent_of(a), max(percent_of(b), percent_of(c)))
  claim worst <= percent_of(sum_of(a, b, c)) <= best

  // Each part is in the range, and so their sum is.
  compare(a, worst, best)
  compare(b, worst, best)
  compare(c, worst, best)
  compare(sum_of(a, b, c), worst, best)
}

// Says without dividing whether a share's percentage is in a range, so that shares can be added.
proof fn compare(share: Share, low: Int, high: Int) {
  require share.is_sound()
  claim if share.either > 0 {
    (low <= percent_of(share)) == (low * share.either <= 100 * share.both)
      and (percent_of(share) <= high) == (100 * share.both < (high + 1) * share.either)
  }
}
