// What a client asks for.
import json { Json }
import ./client { Client }
import ./color { Color, Gap }

// How much of a sheet a job takes up, in cells.
pub table Format | label: Str   | columns: Int | rows: Int | usual_fee: Int {
  flyer          | "Flyer"      | 1            | 1         | 30
  banner         | "Banner"     | 2            | 1         | 50
  broadsheet     | "Broadsheet" | 2            | 2         | 85
  mural          | "Mural"      | 4            | 2         | 900
}

pub Format is Json

pub fn Format.cells(self) -> Int { @columns * @rows }

pub type Pattern = whirlpool | nautilus | sunflower | blaze | ripple | snakes | bloom | tunnel
pub Pattern is Json

// `variation` picks the number of arms, the direction of the twist and so on.
pub data Design is Json { pattern: Pattern, variation: Size }

pub type Dollars = Int where 0 <= it
pub type Palette = List<Color> where 2 <= it.size

pub const last_reprint = 3

// Which of a standing order's reprints a job is.
pub type Reprint = Int where 1 <= it <= last_reprint

pub data Job is Json {
  key id: Int,
  client: Client,
  format: Format,
  design: Design,
  colors: Palette,
  tolerance: Gap,
  fee: Dollars,
  offered_on: Int,
  due_on: Int,
  reprint: Reprint? = none,
}

pub fn Job.is_reprint(self) -> Bool { @reprint is not none }

// What a standing order for this job pays with its last reprint, besides that one's fee and tip.
pub fn Job.bonus(self) -> Dollars { 2 * @fee }
