// Each part runs from 0 to 255.
pub data Color { red: F64 = 0.0, green: F64 = 0.0, blue: F64 = 0.0 }
pub Color is vector

pub fn rgb(hex: Int) -> Color {
  Color { red: F64(hex >> 16), green: F64((hex >> 8) & 255), blue: F64(hex & 255) }
}

pub fn Color.toward(self, other: Color, share: F64) -> Color { self + (other - self) * share }

pub fn Color.parts(self) -> Text { "{byte(@red)} {byte(@green)} {byte(@blue)}" }
pub fn Color.css(self) -> Text { "rgb({@parts()})" }

fn byte(part: F64) -> Int { part.to_int_clamped(0, 255) }

expect rgb(0x102040).toward(rgb(0x304000), 0.5).css() == "rgb(32 48 32)"
expect (rgb(0x80ff00) * 2.0).css() == "rgb(255 255 0)"
