// How well each third of a finished gown fits its commission.
import ./commission { stars_for }
import ./portrait { Portrait }
import ./silhouette { Silhouette, Span, likeness, row_count }

part proofs/fitting

// From the lowest to the highest.
pub table Third | label: Str {
  hem           | "Hem"
  middle        | "Middle"
  top           | "Top"
}

pub data Fitting { made: Silhouette, wanted: Silhouette }

pub fn fitting_of(portrait: Portrait, take wanted: Silhouette) -> Fitting {
  if portrait.outline is some(scored) { return Fitting { made: scored, wanted } }

  // An earlier version's portrait has only its rounded knots, which would cost a perfect gown a
  // point.
  made = if portrait.likeness == 100 { wanted } else { Silhouette.of_knots(portrait.knots()) }
  Fitting { made, wanted }
}

// The rows at which the middle and the hem begin, counting down from the top. All of the rows above
// are the top's, and all of those below are the hem's.
pub fn seams_of(outline: Silhouette) -> (Int, Int) {
  // The thirds are of the rows from the outline's first to its last, to the nearest row.
  claim every first in 0..row_count {
    every last in first..row_count {
      if outline.rows[first].width() > 0
          and outline.rows[last].width() > 0
          and every row in 0..row_count { first <= row <= last or outline.rows[row].width() == 0 } {
        height = last + 1 - first
        (3 * (result.0 - first) - height).abs() <= 1
          and (3 * (result.1 - first) - 2 * height).abs() <= 1
      }
    }
  }

  first = outline.rows.find_where(span => span.width() > 0) else panic("the outline is empty")
  last = outline.rows.find_last_where(span => span.width() > 0) else first
  height = last + 1 - first
  (first + (height + 1) / 3, first + (2 * height + 1) / 3)
}

fn part_of(outline: Silhouette, third: Third, seams: (Int, Int)) -> Silhouette {
  rows = List.filled_by(row_count, row => {
    here: Third = if row < seams.0 { :top } else if row < seams.1 { :middle } else { :hem }
    if here == third { outline.rows[row] } else { Span {} }
  })

  Silhouette { rows }
}

pub fn Fitting.likeness_of(self, third: Third) -> Int {
  seams = seams_of(@wanted)
  likeness(part_of(@made, third, seams), part_of(@wanted, third, seams))
}

pub fn Fitting.worst(self) -> Third? {
  claim (result is none) == every third: Third { @likeness_of(third) >= 93 }

  // None fits worse, and any that's lower fits better.
  claim if result is some(worst) {
    every third: Third {
      @likeness_of(third) >= @likeness_of(worst)
        and if Int(third) < Int(worst) { @likeness_of(third) > @likeness_of(worst) }
    }
  }

  var worst = Third.hem
  for third in [Third.middle, :top] {
    if @likeness_of(third) < @likeness_of(worst) { worst = third }
  }

  if stars_for(@likeness_of(worst)) == 3 { none } else { worst }
}
