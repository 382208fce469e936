import ./link
import ./orders { Order }
import ./silhouette { Silhouette, likeness }
import ./sitting { replay_until }
import ./test_helpers/samples { commission_of, play }
import ./wind { Wind }

fn play_until(edit sitting: Sitting, is_held: Bool, tick: Int) {
  play(edit sitting, is_held, tick - sitting.tick)
}

// Does just as the guide says, until the gown is finished or the ticks run out.
fn obey(edit sitting: Sitting, wanted: Commission, ticks: Int) {
  for _ in 0..ticks {
    if sitting.gown.is_finished() { return }
    sitting.advance(guide_for(wanted, sitting).cue is :press | :hold | :finish)
  }
}

fn expect_three_stars_by_the_marks(wanted: Commission) {
  var sitting = Sitting(wanted.recording.wind)
  obey(edit sitting, wanted, 6000)
  expect sitting.gown.is_finished()
  expect likeness(Silhouette.of_gown(sitting.gown), wanted.outline) >= 93
}

test "a player who does just as the guide says earns three stars for every commission" {
  for order in Order.all {
    expect_three_stars_by_the_marks(commission_of(:order(order)))
  }
}

test "the marks earn three stars for each of the first 30 callers" {
  set_time_limit(180s)
  for caller in 1..=30 {
    expect_three_stars_by_the_marks(commission_of(:caller(caller)))
  }
}

fn commission_in(code: Str) -> Commission {
  commission_of(:sent(link.parse(code) else panic("the link is garbled")))
}

test "the marks get past a friend's tap that only reached the water because of the one before" {
  expect_three_stars_by_the_marks(commission_in("thermal-250-350-440-460-463-490-750-1100"))
}

test "the marks let the cloth settle for a friend who waited a round before dipping" {
  expect_three_stars_by_the_marks(commission_in("crosswind-490-590-930-1300"))
}

// Each pair is a pause and then a dip. Both run from one tick up, and are often short. A pause can
// be longer than a round of the wind.
fn played(wind: Wind, spans: [(u8, u8)]) -> Sitting {
  var sitting = Sitting(wind)
  for (pause, dip) in spans {
    play(edit sitting, false, 1 + Int(pause) * Int(pause) / 90)
    play(edit sitting, true, 1 + Int(dip) * Int(dip) / 600)
  }

  sitting
}

fn friends_commission(wind: Wind, spans: [(u8, u8)]) -> Commission {
  var maker = played(wind, spans)
  while not maker.gown.is_finished() { maker.advance(true) }
  commission_of(:sent(maker.recording))
}

test "the marks earn three stars, however a friend made the gown" (
  wind: Wind,
  spans: [(u8, u8); 5],
) {
  set_time_limit(180s)
  expect_three_stars_by_the_marks(friends_commission(wind, spans))
}

test "the marks lead to a finished gown, however the player has strayed from them" (
  wind: Wind,
  spans: [(u8, u8); 4],
  strays: [(u8, u8); 2],
) {
  set_time_limit(180s)
  var sitting = played(wind, strays)
  obey(edit sitting, friends_commission(wind, spans), 6000)
  expect sitting.gown.is_finished()
}

test "from any of the maker's dips, the marks lead on at once, and earn three stars" {
  set_time_limit(120s)
  for order in Order.all {
    wanted = commission_of(:order(order))
    dips = wanted.recording.dips
    for kept in 1..dips.size {
      var redone = replay_until(wanted.recording, dips[kept - 1].to)
      expect guide_for(wanted, redone, has_let_go: true)
        == Guide { number: kept + 1, total: dips.size, mark: dips[kept], cue: :wait }
      obey(edit redone, wanted, 6000)
      expect redone.gown.is_finished()
      expect likeness(Silhouette.of_gown(redone.gown), wanted.outline) >= 93
    }
  }
}

test "a mark that's missed comes again a round later" {
  bell = commission_of(:order(:bell))
  var sitting = Sitting(:thermal)
  play_until(edit sitting, false, 280)
  expect guide_for(bell, sitting).words() == "Dip 1 of 2: hold now"
  play_until(edit sitting, false, 281)
  expect guide_for(bell, sitting).mark == Dip { from: 760, to: 860 }
  play_until(edit sitting, true, 290)
  expect guide_for(bell, sitting).cue == :early
}

test "the mark stays put while the button is held past its end" {
  bell = commission_of(:order(:bell))
  var sitting = Sitting(:thermal)
  play_until(edit sitting, false, 250)
  play_until(edit sitting, true, 380)
  expect guide_for(bell, sitting)
    == Guide { number: 1, total: 2, mark: Dip { from: 250, to: 350 }, cue: :let_go }
}
