import ./space { blend }

// Red, green and blue run from 0 to 255, and opacity from 0 to 1.
pub data Color { red: F64, green: F64, blue: F64, opacity: F64 = 1.0 }

pub const cream = hex(0xfff6e0)
pub const ink = hex(0x27303a)
pub const brass = hex(0xf2b93b)

pub fn hex(code: Int) -> Color {
  Color { red: F64(code / 65536), green: F64(code / 256 % 256), blue: F64(code % 256) }
}

pub fn Color.faded(self, share: F64) -> Color { Color { ..self, opacity: @opacity * share } }

pub fn Color.mixed(self, other: Color, share: F64) -> Color {
  Color {
    red: blend(@red, other.red, share),
    green: blend(@green, other.green, share),
    blue: blend(@blue, other.blue, share),
    opacity: @opacity,
  }
}

// A canvas reads this form several times as fast as it does rgba().
pub fn Color.css(self) -> Text {
  "#{digits(@red)}{digits(@green)}{digits(@blue)}{digits(@opacity * 255.0)}"
}

const hex_pairs = List.filled_by(256, byte => byte.hex(2))

fn digits(value: F64) -> Str { hex_pairs[value.round().to_int_clamped(0, 255)] }

expect hex(0x0120f0).faded(0.5).css() == "#0120f080"
