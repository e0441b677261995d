import ../rules/pudding { Flavor }

pub data Color { red: F64, green: F64, blue: F64 }
pub Color is vector

fn rgb(red: F64, green: F64, blue: F64) -> Color { Color { red, green, blue } }

pub const white = rgb(255, 250, 240)
pub const shadow = rgb(58, 16, 40)
pub const gold = rgb(255, 196, 46)
pub const diamond = rgb(190, 236, 255)

// For lines that have to be noticed. Nothing in a pudding is this color.
pub const marker = rgb(80, 255, 255)

pub table color_of(flavor: Flavor) -> Color {
  :vanilla    => rgb(255, 232, 178)
  :caramel    => rgb(222, 132, 44)
  :chocolate  => rgb(140, 80, 54)
  :strawberry => rgb(255, 132, 160)
  :mint       => rgb(124, 222, 180)
  :blueberry  => rgb(112, 132, 236)
  :orange     => rgb(255, 138, 76)
  :cherry     => rgb(226, 30, 72)
  :starfruit  => rgb(255, 216, 60)
  :peach      => rgb(255, 184, 110)
  :plum       => rgb(120, 48, 140)
}

pub fn Color.mix(self, other: Color, share: F64) -> Color { self + (other - self) * share }

// Light that passes through more jelly comes out richer as well as darker.
pub fn Color.deepened(self, share: F64) -> Color {
  @mix(rgb(@red * @red, @green * @green, @blue * @blue) / 320, share)
}

pub fn Color.css(self, opacity: F64 = 1.0) -> Text {
  "rgb({channel(@red)} {channel(@green)} {channel(@blue)} / {opacity})"
}

fn channel(level: F64) -> Int { level.round().to_int_clamped(0, 255) }
