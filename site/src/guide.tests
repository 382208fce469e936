import ./orders { Order, recording_of }
import ./silhouette { Silhouette, likeness }

fn commission_of(order: Order) -> Commission {
  commission.from_recording(recording_of(order)) else panic("the maker left silk bare")
}

fn play_until(edit sitting: Sitting, is_held: Bool, tick: Int) {
  while sitting.tick < tick { sitting.advance(is_held) }
}

test "a player who does just as the guide says earns three stars for every commission" {
  for order in Order.all {
    wanted = commission_of(order)
    var sitting = Sitting(wanted.recording.wind)
    while not sitting.gown.is_finished() and sitting.tick < 3000 {
      sitting.advance(guide_for(wanted, sitting).cue is :press | :hold | :finish)
    }

    expect sitting.gown.is_finished()
    expect likeness(Silhouette.of_gown(sitting.gown), wanted.outline) >= 93
  }
}

test "a mark that's missed comes again a round later" {
  bell = commission_of(:bell)
  var sitting = Sitting(:thermal)
  play_until(edit sitting, false, 280)
  expect guide_for(bell, sitting).words() == "Dip 1 of 2: hold now"
  play_until(edit sitting, false, 281)
  expect guide_for(bell, sitting).mark == Dip { from: 760, to: 860 }
  play_until(edit sitting, true, 290)
  expect guide_for(bell, sitting).cue == :early
}

test "the mark stays put while the button is held past its end" {
  bell = commission_of(:bell)
  var sitting = Sitting(:thermal)
  play_until(edit sitting, false, 250)
  play_until(edit sitting, true, 380)
  expect guide_for(bell, sitting)
    == Guide { number: 1, total: 2, mark: Dip { from: 250, to: 350 }, cue: :let_go }
}
