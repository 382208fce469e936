// The commissions that come with the page, from the easiest to the hardest.
import json { Json }
import ./recording { Dip, Recording }
import ./wind { Wind }

pub table Order | title: Str   | silk: Int | client: Str {
  bell          | "The Bell"   | 0xd8284f  | "the bell ringer's daughter"
  tulip         | "The Tulip"  | 0xf2a227  | "a bulb merchant"
  queen         | "The Queen"  | 0x9b4dea  | "a retired chess champion"
  comet         | "The Comet"  | 0x3f7cf0  | "the night astronomer"
  dancer        | "The Dancer" | 0xf0552e  | "a flamenco teacher"
  wave          | "The Wave"   | 0x14ad9c  | "the last ferryman"
}

pub Order is Json

pub table letter_of(order: Order) -> Str {
  :bell   => "Round and full from hem to waist. Dip only while the updraft fills it."
  :tulip  => "A slim stem, taken in the lull. Then let the updraft open the flower."
  :queen  => "A broad foot, a narrow stem and a proud shoulder, like the piece that I won with."
  :comet  => "All of it streaming one way, as if it had just gone by."
  :dancer => "Catch her in the turn, with her train thrown out behind."
  :wave   => "West, east, west, east. I'd like to see moving water again."
}

// The ticks at which the maker pressed the button and let it go.
pub fn recording_of(order: Order) -> Recording {
  match order {
    :bell => recorded(:thermal, [(250, 350), (750, 982)])
    :tulip => recorded(:thermal, [(430, 525), (760, 990)])
    :queen => recorded(:bellows, [(260, 320), (420, 510), (600, 690), (770, 850), (940, 1048)])
    :comet => recorded(:mistral, [(420, 540), (590, 700), (930, 1088)])
    :dancer => recorded(:tempest, [(250, 350), (430, 540), (760, 946)])
    :wave => recorded(:crosswind, [(250, 350), (420, 530), (750, 870), (930, 1067)])
  }
}

fn recorded(wind: Wind, dips: [(Int, Int)]) -> Recording {
  Recording { wind, dips: dips.map(((from, to)) => Dip { from, to }) }
}
