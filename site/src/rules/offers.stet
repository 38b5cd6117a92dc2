// The jobs that come to the counter each day. They follow from the shop's seed, so a reload can't
// draw better ones.
import random { Rng }
import ./client { Client }
import ./color { Channel, Color, Gap, gap_between, rgb }
import ./ink { Ink, paper }
import ./job { Design, Dollars, Format, Job, Palette, Pattern }
import ./job_ids { is_offer_id, offer_id }
import ./museum { mural_job }
import ./overprint { overprints }
import ./rank { Rank }

pub const days_in_fashion = 5

// How many inks are in fashion at once.
const favorites = 5

// Colors that are closer than this wouldn't make a dizzying pattern.
const least_contrast = 170

// What the day's offers depend on.
pub data Town { seed: u32, day: Int, stars: Int, shelf: List<Ink> }

// The museum takes the last place at the counter, unless its mural is on the docket or has won.
pub fn Town.offers(self, is_mural_taken: Bool) -> List<Job> {
  proved require @stars >= 0
  claim result.size == 4 and result.all_distinct(job => job.id)
  claim every job in result { is_offer_id(job.id, @day) and not job.is_reprint() }
  claim every job in result {
    job.offered_on == @day and @day + 1 <= job.due_on <= @day + 3
  }

  claim result.count(job => job.client == :museum)
    == if @stars >= 90 and not is_mural_taken { 1 } else { 0 }

  regular = @regular_offers()
  if Rank.with_stars(@stars) != :master or is_mural_taken { return regular }
  regular.first_items(3).list() + [mural_job(@day)]
}

// Half of the offers can be printed from the shelf. The others follow the fashion, whether or not
// the shop has those inks. Drawing on only a few inks is what lets jobs share a sheet.
pub fn Town.regular_offers(self) -> List<Job> {
  proved require @stars >= 0
  claim result.size == 4
  claim every at, job in result { job.id == offer_id(@day, at) and job.client != :museum }
  claim every job in result { not job.is_reprint() }
  claim every job in result {
    job.offered_on == @day and @day + 1 <= job.due_on <= @day + 3
  }

  var rng = random.stream(@seed, 2 * @day)
  familiar = @tastes().filter(ink => @shelf.has(ink)).first_items(favorites).list()
  regulars = Client.all.filter(client => client != :museum and client.stars <= @stars)
  clients = rng.sample(regulars.last_items(9), 4)
  List.filled_by(clients.size, at => {
    inks = if at < 2 { familiar } else { @fashion() }
    @invent(edit rng, at, clients[at], inks)
  })
}

pub fn Town.fashion(self) -> List<Ink> {
  in_demand = Rank.with_stars(@stars).inks_in_demand
  @tastes().filter(ink => Int(ink) < in_demand).first_items(favorites).list()
}

// All of the inks, with the town's favorites first. The order changes every few days.
fn Town.tastes(self) -> List<Ink> {
  var rng = random.stream(@seed, 2 * ((@day - 1) / days_in_fashion) + 1)
  rng.sample(Ink.all, Ink.all.size)
}

// A job's recipe is the inks that its colors and its fee come from. The player never sees it, and
// the job's hint may name others.
fn Town.invent(self, edit rng: Rng, number: Int, client: Client, inks: [Ink]) -> Job {
  is_elaborate = rng.below(100) < 15 + min(@stars / 2, 35)
  recipe = rng.sample(inks, if is_elaborate { 3 } else { 2 })
  format = pick<Format>(edit rng, [:flyer, :flyer, :flyer, :banner, :banner, :broadsheet])
  Job {
    id: offer_id(@day, number),
    client,
    format,
    design: Design { pattern: pick(edit rng, Pattern.all), variation: rng.below(1000) },
    colors: invent_colors(edit rng, recipe, client.tolerance),
    tolerance: client.tolerance,
    fee: fee(client, format, recipe),
    offered_on: @day,
    due_on: @day + rng.between(1, 3),
  }
}

fn pick<T: Copy>(edit rng: Rng, choices: [T]) -> T { choices[rng.below(choices.size)] }

// A third ink and rare inks both pay extra.
fn fee(client: Client, format: Format, recipe: [Ink]) -> Dollars {
  percent = 100 + 25 * (recipe.size - 2) + recipe.sum(ink => ink.price) / 14
  format.usual_fee * client.rate * percent / 10_000
}

// The colors are near to what the recipe makes, and the first always takes an overprint.
fn invent_colors(edit rng: Rng, recipe: [Ink], tolerance: Gap) -> Palette {
  choices = overprints(recipe)
  var colors = [pick(edit rng, choices.filter(made => made.inks.size == 2)).color].list()
  count = rng.between(3, 4)
  for made in rng.sample(choices, choices.size) {
    is_distinct = colors.all(color => gap_between(color, made.color) >= least_contrast)
    if is_distinct and colors.size < count { colors.push(made.color) }
  }

  colors.map(color => if color == paper { color } else { stray(edit rng, color, tolerance) })
}

// Clients don't think in inks, so they ask for something a little off.
fn stray(edit rng: Rng, color: Color, tolerance: Gap) -> Color {
  reach = tolerance / 4 + 3
  for _ in 0..20 {
    near = Color {
      red: nudge(edit rng, color.red, reach),
      green: nudge(edit rng, color.green, reach),
      blue: nudge(edit rng, color.blue, reach),
    }

    if 0 < gap_between(color, near) <= tolerance * 3 / 4 { return near }
  }

  color
}

fn nudge(edit rng: Rng, channel: Channel, reach: Int) -> Channel {
  (channel + rng.between(-reach, reach)).clamp(0, 255)
}

// The first day teaches the game. Two jobs share yellow and blue if blue goes first, a third is
// worth adding pink for, and the last needs an ink that the shop doesn't have.
pub fn opening_offers() -> List<Job> {
  [
    opening(0, :hypnotist, :banner, :whirlpool, 60, [
      rgb(250, 214, 44), rgb(16, 128, 64), rgb(40, 160, 232),
    ]),
    opening(1, :snail_club, :flyer, :nautilus, 36, [rgb(92, 168, 24), paper]),
    opening(2, :sweet_shop, :broadsheet, :sunflower, 95, [
      rgb(255, 110, 190),
      rgb(255, 232, 70),
      rgb(244, 64, 44),
      paper,
    ]),
    opening(3, :launderette, :flyer, :ripple, 44, [
      rgb(110, 236, 214), rgb(246, 100, 176), rgb(124, 70, 150),
    ]),
  ]
}

fn opening(
  number: Int,
  client: Client,
  format: Format,
  pattern: Pattern,
  fee: Dollars,
  colors: Palette,
) -> Job {
  Job {
    id: offer_id(1, number),
    client,
    format,
    design: Design { pattern, variation: number },
    colors,
    tolerance: client.tolerance,
    fee,
    offered_on: 1,
    due_on: 3,
  }
}
