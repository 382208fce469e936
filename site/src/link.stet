// A recording written for a link, as in "thermal-250-350-750-982".
import ./recording { Dip, Recording }
import ./wind { Wind, ticks_per_second }

const ticks_per_minute = 60 * ticks_per_second

// Whoever opens a link has to play all of its ticks, so a link can't hold more minutes than this.
pub const longest_minutes = 3
const last_tick = longest_minutes * ticks_per_minute

// This many minutes of dipping always fit, since a recording has under a minute of waiting.
pub const sure_minutes = 2

// The claims go by these figures and not by the code's, so that one slip can't change both.
pub spec fn three_minutes() -> Int { 10_800 }
pub spec fn two_minutes() -> Int { 7200 }
pub spec fn one_minute() -> Int { 3600 }

pub fn fits(recording: Recording) -> Bool {
  claim result == (recording.end() <= three_minutes())

  recording.end() <= last_tick
}

// Whether its last dip ended within `sure_minutes` of the start of its first.
pub fn was_dipped_quickly(recording: Recording) -> Bool {
  require not recording.dips.is_empty()
  claim result == (recording.end() - recording.dips[0].from <= two_minutes())

  recording.end() - recording.dips[0].from <= sure_minutes * ticks_per_minute
}

// The words are the wind's name, and then the two ticks of each dip.
spec fn spells(words: [[u8]], wind: Wind, dips: [Dip]) -> Bool {
  words.size == 1 + 2 * dips.size and words[0] == wind.name.bytes and every i, dip in dips {
    parsed_int(words[2 * i + 1]) == dip.from and parsed_int(words[2 * i + 2]) == dip.to
  }
}

// Returns none for a recording that's too long to send.
pub fn write(recording: Recording) -> Text? {
  claim (result is none) == (recording.end() > three_minutes())
  claim if recording.is_in_order() and result is some(code) {
    spells(code.bytes.parts('-'), recording.wind, recording.dips)
  }

  if not fits(recording) { return none }
  var code: Text = recording.wind.name
  for i, dip in recording.dips {
    invariant if recording.is_in_order() {
      spells(code.bytes.parts('-'), recording.wind, recording.dips[..i])
    }

    code.add("-{dip.from}-{dip.to}")
  }

  code
}

// Returns none unless the text names a wind, and then dips that are in order.
pub fn parse(text: Str) -> Recording? {
  claim if result is some(recording) {
    recording.is_in_order() and recording.end() <= three_minutes()
  }

  claim every sent: Recording {
    if sent.is_in_order()
        and sent.end() <= three_minutes()
        and spells(text.bytes.parts('-'), sent.wind, sent.dips) {
      result == sent
    }
  }

  words = text.split('-').list()
  if words.size % 2 == 0 { return none }
  var recording = Recording { wind: try Wind.from_name(words[0]) }
  for i in 1..words.size by 2 {
    invariant every sent: Recording {
      if spells(text.bytes.parts('-'), sent.wind, sent.dips) {
        recording.wind == sent.wind and recording.dips == sent.dips[..i / 2]
      }
    }

    dip = Dip { from: try words[i].to_int(), to: try words[i + 1].to_int() }
    if not (recording.end() <= dip.from < dip.to <= last_tick) { return none }
    recording.dips.push(dip)
  }

  recording
}

// A sitting's recording is always in order, so its link reads back as just the same dips.
pub proof fn reads_back(recording: Recording) {
  require recording.is_in_order()
  claim if write(recording) is some(code) { parse(code) == recording }
}

test "a link reads back as the recording that it was written from" (
  wind: Wind,
  presses: List<Bool>,
) {
  var recording = Recording { wind }
  for tick, is_held in presses {
    if is_held { recording.hold(tick) }
  }

  expect parse(write(recording) else "") == recording
}

test "a damaged link is refused" {
  expect parse("thermal-5-10800") is not none
  for text in ["", "gale-1-2", "thermal-1", "thermal-9-3", "thermal-1-9-4-12", "thermal-5-10801"] {
    expect parse(text) is none
  }
}

expect write(Recording { wind: :thermal, dips: [Dip { from: 5, to: 10801 }] }) is none
