import ./orders { Order, recording_of }
import ./sitting { replay }
import ./test_helpers/samples { portrait_for }

// The hem's likeness, the middle's and the top's, and the worst of them.
fn thirds(fitting: Fitting) -> (List<Int>, Third?) {
  (Third.all.map(third => fitting.likeness_of(third)), fitting.worst())
}

fn thirds_for(order: Order, dips: [(Int, Int)]) -> (List<Int>, Third?) {
  wanted = Silhouette.of_gown(replay(recording_of(order)).gown)
  thirds(fitting_of(portrait_for(order, dips), wanted))
}

test "the fitting finds the third that went wrong" {
  expect portrait_for(:bell, [(250, 350), (430, 664)]).likeness == 77
  expect thirds_for(:bell, [(250, 350), (430, 664)]) == ([96, 53, 70], :middle)
  expect thirds_for(:bell, [(30, 120), (150, 417)]) == ([54, 71, 60], :hem)
  expect thirds_for(:bell, [(252, 354), (750, 980)]) == ([99, 99, 99], none)
  wave = [(265, 365), (435, 545), (765, 885), (945, 1077)]
  expect thirds_for(:wave, wave) == ([91, 89, 75], :top)
}

test "a ragged hem counts for all of its cloth, in a gown and in a commission" {
  set_time_limit(120s)
  bell = [(324, 354), (480, 546), (666, 1026)]
  expect portrait_for(:bell, bell).caption() == "72% likeness, in 3 dips"
  expect thirds_for(:bell, bell) == ([63, 81, 79], :hem)
  expect portrait_for(:tulip, [(306, 336), (414, 834)]).likeness == 57
  expect thirds_for(:queen, [(318, 348), (420, 486), (780, 1140)]).0[0] == 68
  expect portrait_for(:bell, [(252, 354), (750, 980)]).likeness == 99
  expect portrait_for(:bell, [(252, 354), (432, 664)]).likeness == 79
}

test "a perfect gown fits perfectly in each third" {
  set_time_limit(120s)
  for order in Order.all {
    dips = recording_of(order).dips.map(dip => (dip.from, dip.to))
    expect thirds_for(order, dips) == ([100, 100, 100], none)

    // An earlier version saved no outline.
    earlier = Portrait { ..portrait_for(order, dips), outline: none }
    wanted = Silhouette.of_gown(replay(recording_of(order)).gown)
    expect thirds(fitting_of(earlier, wanted)) == ([100, 100, 100], none)
  }
}

// An outline whose rows, from `first` down, are this wide.
fn outline(first: Int, widths: [Int]) -> Silhouette {
  Silhouette {
    rows: List.filled_by(row_count, row => Span { right: widths.get(row - first) else 0 }),
  }
}

fn thirds_of(first: Int, widths: [Int]) -> (List<Int>, Third?) {
  thirds(Fitting { made: outline(first, widths), wanted: outline(10, [100; 6]) })
}

test "cloth above or below the outline goes with the nearest third" {
  expect thirds_of(9, [50, 100, 100, 100, 100, 100, 100]) == ([100, 100, 80], :top)
  expect thirds_of(10, [100, 100, 100, 100, 100, 100, 100, 100]) == ([50, 100, 100], :hem)
  expect thirds_of(13, [100, 100, 100]) == ([100, 50, 0], :top)
}

test "the lowest of those that tie is named, unless all three reach 93%" {
  expect thirds_of(10, [80, 80, 80, 80, 80, 80]) == ([80, 80, 80], :hem)
  expect thirds_of(10, [92, 92, 92, 92, 93, 93]) == ([93, 92, 92], :middle)
  expect thirds_of(10, [93, 93, 93, 93, 93, 93]) == ([93, 93, 93], none)
}

test "each third agrees with counting squares" (made: [u8; 12], wanted: List<u8>) {
  widths = [1] + wanted[..min(wanted.size, 8)].map(width => Int(width) + 1) + [1, 1]
  var both = [0, 0, 0], either = [0, 0, 0]
  for row in 0..13 {
    // How far down the outline the middle of this row is, which is 3 at its foot.
    depth = 3.0 * (F64(row - 2) + 0.5) / F64(widths.size)
    third = if depth > 2.0 { 0 } else if depth > 1.0 { 1 } else { 2 }
    for x in 0..256 {
      (is_made, is_wanted) = (x < (made.get(row) else 0), x < (widths.get(row - 2) else 0))
      if is_made and is_wanted { both[third] += 1 }
      if is_made or is_wanted { either[third] += 1 }
    }
  }

  fitting = Fitting { made: outline(0, made.map(width => Int(width))), wanted: outline(2, widths) }
  expect thirds(fitting).0 == [0, 1, 2].map(third => 100 * both[third] / either[third])
}
