// The inks, and what one does to the color that's under it.
import json { Json }
import ./color { Channel, Color, rgb }

// They're listed from the commonest to the rarest.
pub table Ink | label: Str | color: Color       | price: Int {
  yellow      | "Yellow"   | rgb(255, 226, 20)  | 0
  pink        | "Pink"     | rgb(255, 84, 168)  | 0
  blue        | "Blue"     | rgb(20, 150, 224)  | 0
  aqua        | "Aqua"     | rgb(120, 228, 226) | 90
  orange      | "Orange"   | rgb(255, 140, 36)  | 120
  violet      | "Violet"   | rgb(150, 96, 232)  | 160
  emerald     | "Emerald"  | rgb(0, 186, 130)   | 190
  midnight    | "Midnight" | rgb(34, 36, 92)    | 230
  peach       | "Peach"    | rgb(255, 190, 164) | 260
  scarlet     | "Scarlet"  | rgb(232, 28, 56)   | 300
  lilac       | "Lilac"    | rgb(204, 176, 255) | 340
  gold        | "Gold"     | rgb(196, 156, 62)  | 400
}

pub Ink is Json

pub const starting_inks: List<Ink> = [:yellow, :pink, :blue]
pub const paper = rgb(255, 255, 255)

// What the supplier pays for a can, however much it's been used.
pub fn Ink.resale_price(self) -> Int {
  claim 2 * result == @price

  @price / 2
}

// No ink is perfectly clear. Each one hides this much of what's under it, which is why yellow over
// blue isn't the same green as blue over yellow.
pub const cover_percent = 16

// Whether `made` is ink × (0.84 × under + 0.16 × 255) / 255, to the nearest whole number.
spec fn follows_formula(made: Int, ink: Int, under: Int) -> Bool {
  error = 100 * 255 * made - ink * (84 * under + 16 * 255)
  -100 * 255 < 2 * error <= 100 * 255
}

pub fn Ink.over(self, under: Color) -> Color {
  claim follows_formula(result.red, @color.red, under.red)
    and follows_formula(result.green, @color.green, under.green)
    and follows_formula(result.blue, @color.blue, under.blue)

  // On bare paper an ink looks as it does in the can, and an overprint is never lighter than that.
  claim if under == paper { result == @color }
  claim result.red <= @color.red and result.green <= @color.green and result.blue <= @color.blue

  Color {
    red: filter(under.red, @color.red),
    green: filter(under.green, @color.green),
    blue: filter(under.blue, @color.blue),
  }
}

fn filter(under: Channel, ink: Channel) -> Channel {
  light = under * (100 - cover_percent) + 255 * cover_percent
  (light * ink + 12_750) / 25_500
}

// Names some inks, as in "Yellow + Blue".
pub fn names(inks: [Ink]) -> Text { inks.map(ink => "{ink.label}").join(" + ") }
