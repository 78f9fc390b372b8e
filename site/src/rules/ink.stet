import colors { Color }
import json { Json }

// Two inks are one color only if both their names and their mixes agree.
pub data Ink { name: Text, red: u8, green: u8, blue: u8 }
pub Ink is Json

pub const black = Ink { name: "Black", red: 33, green: 35, blue: 42 }
pub const red = Ink { name: "Red", red: 196, green: 58, blue: 42 }
pub const ochre = Ink { name: "Ochre", red: 229, green: 163, blue: 47 }
pub const green = Ink { name: "Green", red: 62, green: 128, blue: 98 }
pub const blue = Ink { name: "Blue", red: 42, green: 92, blue: 150 }
pub const ice = Ink { name: "Ice", red: 150, green: 196, blue: 212 }
pub const brown = Ink { name: "Brown", red: 124, green: 82, blue: 54 }

pub const house_inks: List<Ink> = [black, red, ochre, green, blue, ice, brown]

pub fn Ink.color(self) -> Color { colors.rgb(@red, @green, @blue) }

// As in "#c43a2a".
pub fn Ink.hex(self) -> Text { "#{Int(@red).hex(2)}{Int(@green).hex(2)}{Int(@blue).hex(2)}" }

pub fn Ink.from_hex(name: Str, hex: Str) -> Ink? {
  digits = try hex.strip_prefix("#")
  if digits.size != 6 { return none }
  mix = try digits.parse_digits(16)
  Ink { name, red: u8.wrap(mix >> 16), green: u8.wrap(mix >> 8), blue: u8.wrap(mix) }
}

expect red.hex() == "#c43a2a" and Ink.from_hex("Red", "#c43a2a") == red
expect Ink.from_hex("Red", "red") is none
