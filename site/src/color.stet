// Colors, and how a blend mode lays one over another. These are the formulas that painting
// programs use.
import codec
import ./stack { Blend }

pub data Color { red: u8, green: u8, blue: u8 }

pub const white = rgb(0xffffff)

// A color with its opacity, from 0 for none to 255 for solid.
pub data Paint { color: Color, alpha: u8 = 255 }

pub const no_paint = Paint { color: white, alpha: 0 }

pub fn rgb(hex: u32) -> Color {
  Color { red: u8.wrap(hex >> 16), green: u8.wrap(hex >> 8), blue: u8.wrap(hex) }
}

// Six hex digits, as in "b39ddb".
pub fn Color.hex(self) -> Text { codec.hex([@red, @green, @blue]) }

pub fn Color.from_hex(digits: Str) -> Color? {
  [red, green, blue] = try codec.from_hex(digits) else return none
  Color { red, green, blue }
}

pub fn Color.brightness(self) -> Int { Int(@red) + Int(@green) + Int(@blue) }

// Such paint can hide what a layer does. Black is the same on Multiply as on Normal, and hardly
// shows on Screen, and white is the other way round.
pub fn Color.is_close_to_black_or_white(self) -> Bool {
  channels = [@red, @green, @blue]
  channels.all(channel => channel < 64) or channels.all(channel => channel > 224)
}

// Whether some channel is off by a tenth of its range, which anyone can see.
pub fn Color.stands_out_from(self, other: Color) -> Bool {
  is_far(@red, other.red) or is_far(@green, other.green) or is_far(@blue, other.blue)
}

fn is_far(a: u8, b: u8) -> Bool { 10 * (Int(a) - b).abs() >= 255 }

// The color that results from laying `paint` on this one.
pub fn Color.under(self, paint: Paint, blend: Blend) -> Color {
  claim if paint.alpha == 0 { result == self }
  claim if paint.alpha == 255 and blend == :normal { result == paint.color }
  claim if paint.color == white and blend == :multiply { result == self }

  if paint.alpha == 0 { return self }
  Color {
    red: blend_channel(@red, paint.color.red, paint.alpha, blend),
    green: blend_channel(@green, paint.color.green, paint.alpha, blend),
    blue: blend_channel(@blue, paint.color.blue, paint.alpha, blend),
  }
}

fn blend_channel(below: u8, above: u8, alpha: u8, blend: Blend) -> u8 {
  claim if blend == :multiply { result <= below }
  claim if blend == :screen { result >= below }
  claim if blend == :normal and alpha == 255 { result == above }
  claim if blend == :multiply and above == 255 { result == below }

  blended = match blend {
    :normal => above
    :multiply => product(below, above)
    :screen => 255 - product(255 - below, 255 - above)
  }

  u8((Int(below) * (255 - alpha) + Int(blended) * alpha + 127) / 255)
}

// Multiplies two channels, as fractions of 255.
fn product(a: u8, b: u8) -> u8 {
  claim result <= a

  u8((Int(a) * b + 127) / 255)
}
