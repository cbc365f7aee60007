// Each part runs from 0 to 255.
pub data Color { red: F64, green: F64, blue: F64 }
pub Color is vector

pub fn hex(code: u32) -> Color {
  Color { red: F64(code >> 16), green: F64((code >> 8) & 0xff), blue: F64(code & 0xff) }
}

pub const white = hex(0xffffff)
pub const gold = hex(0xffb800)
pub const ink = hex(0x141b33)

pub fn Color.mixed(self, other: Color, share: F64) -> Color { self + (other - self) * share }

pub fn Color.css(self, opacity: F64 = 1.0) -> Text {
  channels = "{byte(@red)} {byte(@green)} {byte(@blue)}"
  if opacity >= 1.0 { "rgb({channels})" } else { "rgb({channels} / {byte(opacity * 100.0)}%)" }
}

fn byte(part: F64) -> Int { part.round().to_int_clamped(0, 255) }

expect hex(0xff8000).css() == "rgb(255 128 0)"
expect white.mixed(hex(0), 0.5).css(opacity: 0.25) == "rgb(128 128 128 / 25%)"
