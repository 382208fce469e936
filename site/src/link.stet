// A recording written for a link, as in "thermal-250-350-750-982".
import ./recording { Dip, Recording }
import ./wind { Wind, ticks_per_second }

// Whoever opens a link has to play all of its ticks, so a link can't hold more minutes than this.
pub const longest_minutes = 3
const last_tick = longest_minutes * 60 * ticks_per_second

// The words are the wind's name, and then the two ticks of each dip.
spec fn spells(words: [[u8]], wind: Wind, dips: [Dip]) -> Bool {
  words.size == 1 + 2 * dips.size and words[0] == wind.name.bytes and every i, dip in dips {
    parsed_int(words[2 * i + 1]) == dip.from and parsed_int(words[2 * i + 2]) == dip.to
  }
}

// Returns none for a recording that's too long to send.
pub fn write(recording: Recording) -> Text? {
  // Three minutes, at 60 ticks a second, always fit.
  claim (result is none) == (recording.end() > 10_800)
  claim if recording.is_in_order() and result is some(code) {
    spells(code.bytes.parts('-'), recording.wind, recording.dips)
  }

  if recording.end() > last_tick { return none }
  var code: Text = recording.wind.name
  for i, dip in recording.dips {
    invariant if recording.is_in_order() {
      spells(code.bytes.parts('-'), recording.wind, recording.dips[..i])
    }

    code.add("-{dip.from}-{dip.to}")
  }

  code
}

// Returns none unless the text names a wind, and then dips that are in order.
pub fn parse(text: Str) -> Recording? {
  claim if result is some(recording) { recording.is_in_order() and recording.end() <= last_tick }
  claim every sent: Recording {
    if sent.is_in_order()
        and sent.end() <= last_tick
        and spells(text.bytes.parts('-'), sent.wind, sent.dips) {
      result == sent
    }
  }

  words = text.split('-').list()
  if words.size % 2 == 0 { return none }
  var recording = Recording { wind: try Wind.from_name(words[0]) }
  for i in 1..words.size by 2 {
    invariant every sent: Recording {
      if spells(text.bytes.parts('-'), sent.wind, sent.dips) {
        recording.wind == sent.wind and recording.dips == sent.dips[..i / 2]
      }
    }

    dip = Dip { from: try words[i].to_int(), to: try words[i + 1].to_int() }
    if not (recording.end() <= dip.from < dip.to <= last_tick) { return none }
    recording.dips.push(dip)
  }

  recording
}

// A sitting's recording is always in order, so its link reads back as just the same dips.
pub proof fn reads_back(recording: Recording) {
  require recording.is_in_order()
  claim if write(recording) is some(code) { parse(code) == recording }
}

test "a link reads back as the recording that it was written from" (
  wind: Wind,
  presses: List<Bool>,
) {
  var recording = Recording { wind }
  for tick, is_held in presses {
    if is_held { recording.hold(tick) }
  }

  expect parse(write(recording) else "") == recording
}

test "a damaged link is refused" {
  expect parse("thermal-5-10800") is not none
  for text in ["", "gale-1-2", "thermal-1", "thermal-9-3", "thermal-1-9-4-12", "thermal-5-10801"] {
    expect parse(text) is none
  }
}

expect write(Recording { wind: :thermal, dips: [Dip { from: 5, to: 10801 }] }) is none
