// slow/callers.stet plays all 999. These play the first 30, and others that are drawn at random.
import crc
import ./commission { Commission }
import ./link
import ./silhouette { likeness }
import ./sitting { Sitting }
import ./test_helpers/samples { commission_of }

test "the callers go round the winds, and the first ones take the fewest dips" {
  winds = ["Thermal", "Crosswind", "Bellows", "Mistral", "Tempest"]
  for caller in 1..=999 {
    Recording { wind, dips } = recording_of(caller)
    expect wind.title == winds[(caller + 4) % 5]
    expect match caller {
      1..=5 => dips.size == 2
      6..=15 => dips.size == 3
      else => 3 <= dips.size <= 5
    }
  }

  expect [16, 17, 18].map(caller => recording_of(caller).dips.size).sorted() == [3, 4, 5]
}

// A best likeness would mean nothing if its commission changed.
test "each caller keeps a recording of its own, for good" {
  codes = List.filled_by(999, i => link.write(recording_of(i + 1)) else panic("it's too long"))
  expect codes.all(code => link.parse(code) is not none) and Set.of(codes).size == 999
  expect codes[0] == "thermal-443-566-623-870"
  expect crc.crc32(0, codes.join(",")) == 575848319
}

fn expect_well_made(caller: Caller) {
  recording = recording_of(caller)
  var made = Sitting(recording.wind)
  for dip in recording.dips {
    while made.tick < dip.from { made.follow(recording) }
    before = made.gown.stiff_count()
    while made.tick < dip.to { made.follow(recording) }
    expect made.gown.stiff_count() >= before + 40
  }

  expect made.gown.is_finished() and made.tick <= 45 * 60
}

test "each of a caller's dips adds 40 stiff panels, and the maker is done in 45 seconds" (
  caller: Caller,
) {
  set_time_limit(180s)
  expect_well_made(caller)
}

test "the first 30 callers are well made, and no two of them are 93% alike" {
  set_time_limit(180s)
  var earlier = List<Commission>()
  for caller in 1..=30 {
    expect_well_made(caller)
    wanted = commission_of(:caller(caller))
    expect earlier.all(other => likeness(other.outline, wanted.outline) < 93)
    earlier.push(wanted)
  }
}
