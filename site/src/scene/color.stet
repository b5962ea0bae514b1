import ./space { blend }

// Red, green and blue run from 0 to 255, and opacity from 0 to 1.
pub data Color { red: F64, green: F64, blue: F64, opacity: F64 = 1.0 }

pub const cream = hex(0xfff6e0)
pub const ink = hex(0x27303a)
pub const brass = hex(0xf2b93b)

pub fn hex(code: Int) -> Color {
  Color { red: F64(code / 65536), green: F64(code / 256 % 256), blue: F64(code % 256) }
}

pub fn Color.faded(self, share: F64) -> Color { Color { ..self, opacity: @opacity * share } }

pub fn Color.mixed(self, other: Color, share: F64) -> Color {
  Color {
    red: blend(@red, other.red, share),
    green: blend(@green, other.green, share),
    blue: blend(@blue, other.blue, share),
    opacity: @opacity,
  }
}

pub fn Color.css(self) -> Text {
  "rgba({byte(@red)},{byte(@green)},{byte(@blue)},{byte(@opacity * 100.0)}%)"
}

fn byte(value: F64) -> Int { value.round().to_int_clamped(0, 255) }

expect hex(0x102030).faded(0.5).css() == "rgba(16,32,48,50%)"
