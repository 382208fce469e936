// Who each caller is, and what they ask for.
import ./callers { Caller, recording_of }
import ./wind { Gust }

// There are 27 trades and 37 towns, so no two of the 999 have both the same.
const trades: List<Str> = [
  "a beekeeper", "a clockmaker", "an opera singer", "a lighthouse keeper", "a glassblower",
  "a mapmaker", "a tightrope walker", "a perfumer", "an ambassador", "a pearl diver",
  "a bookbinder", "a falconer", "a pastry cook", "an organist", "a sea captain", "a puppeteer",
  "a botanist", "a milliner", "an archaeologist", "a fencing master", "a midwife", "a balloonist",
  "a tea merchant", "a magistrate", "a stonemason", "an innkeeper", "a fortune teller",
]

const towns: List<Str> = [
  "Ostend", "Trieste", "Cádiz", "Bergen", "Odesa", "Tangier", "Galway", "Riga", "Valparaíso",
  "Kochi", "Ghent", "Smyrna", "Porto", "Nagasaki", "Lübeck", "Zanzibar", "Whitby", "Palermo",
  "Tallinn", "Recife", "Muscat", "Bruges", "Hobart", "Split", "Dakar", "Turku", "Havana", "Malacca",
  "Nantes", "Batumi", "Halifax", "Gdańsk", "Mombasa", "Ravenna", "Busan", "Salzburg", "Cartagena",
]

const silks = [
  0xe23d6d, 0x2f9be0, 0xf0b429, 0x8e5cf0, 0x27b36b, 0xf2673a, 0x4a63e8, 0xc73fc0, 0x16b3bd,
  0xc92f35, 0x9cc22e,
]

// None of these may have a gust's name in it.
const last_words: List<Str> = [
  "Watch the cloth, and you'll know when.",
  "It's for the top of the stairs.",
  "My grandmother had one just like it.",
  "I saw it once in a dream.",
  "Take all the time that you need.",
  "It's a surprise, so tell nobody.",
  "The neighbors will be furious.",
]

pub fn client_of(caller: Caller) -> Text {
  "{trades[caller % trades.size]} from {towns[caller % towns.size]}"
}

pub fn silk_of(caller: Caller) -> Int { silks[caller % silks.size] }

// The gusts that the letter names.
pub fn gusts_of(caller: Caller) -> List<Gust> {
  spec recording = recording_of(caller)
  claim result.size == recording.dips.size
  claim every i, dip in recording.dips { result[i] == recording.wind.forecast_at(dip.from) }

  made = recording_of(caller)
  made.dips.map(dip => made.wind.forecast_at(dip.from))
}

pub fn letter_of(caller: Caller) -> Text {
  gusts = gusts_of(caller).map(gust => "the {gust.label}").join(", then ")
  "Dip in {gusts}. {last_words[caller % last_words.size]}"
}

test "each caller has a client of their own, and another silk than the last one's" {
  expect Set.of(List.filled_by(999, i => client_of(i + 1))).size == 999
  for caller in 2..=999 { expect silk_of(caller) != silk_of(caller - 1) }
}

test "a letter names only the gusts of its dips, which blow for half a second on either side" {
  for caller in 1..=999 {
    words = letter_of(caller).lower_ascii().replace(",", "").replace(".", "")
    named = words.split(' ').list().filter_map(word => Gust.from_name(word))
    recording = recording_of(caller)
    for ticks in [-30, 0, 30] {
      expect named == recording.dips.map(dip => recording.wind.forecast_at(dip.from + ticks))
      expect named == recording.dips.map(dip => recording.wind.gust_at(dip.from + ticks))
    }
  }
}
