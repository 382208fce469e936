import ./commission { stars_for }
import ./silhouette { Silhouette, likeness }
import ./sitting { replay }
import ./test_helpers/samples { commission_of }

fn score(order: Order, dips: List<Dip>) -> Int {
  made = replay(Recording { wind: recording_of(order).wind, dips })
  expect made.gown.is_finished()
  likeness(Silhouette.of_gown(made.gown), commission_of(:order(order)).outline)
}

// The maker's dips, that many ticks later, with the last one held until the gown is finished.
fn delayed(order: Order, ticks: Int) -> List<Dip> {
  var dips = recording_of(order).dips.map(dip => Dip { from: dip.from + ticks, to: dip.to + ticks })
  dips[dips.size - 1].to += 200
  dips
}

test "the maker's own dips score 100" {
  for order in Order.all { expect score(order, recording_of(order).dips) == 100 }
}

test "the same dips earn three stars a round later, and at least two if they're a blink late" {
  for order in Order.all {
    period = recording_of(order).wind.period()
    expect stars_for(score(order, delayed(order, period))) == 3
    expect stars_for(score(order, delayed(order, 6))) >= 2
  }
}

test "the same dips in the wrong gusts earn no more than one star" {
  for order in Order.all { expect stars_for(score(order, delayed(order, 170))) <= 1 }
}

test "no commission's gown would earn two stars for another" {
  outlines = Order.all.map(order => commission_of(:order(order)).outline)
  for i, outline in outlines {
    for earlier in outlines[..i] { expect stars_for(likeness(outline, earlier)) < 2 }
  }
}

test "the next dip goes by how much of the gown is stiff" {
  queen = commission_of(:order(:queen))
  expect [0, 20, 80, 300, 470, 799].map(count => queen.dip_for(count)) == [0, 0, 1, 2, 3, 4]
}

expect [0, 69, 70, 84, 85, 92, 93, 100].map(stars_for) == [0, 0, 1, 1, 2, 2, 3, 3]
