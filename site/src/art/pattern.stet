// The geometry of the spirals. Each pattern covers the unit circle with tiles that don't overlap,
// so an ink's plate is just the tiles of every color that needs it.
import math { pi, tau }
import ../rules/job { Design, Pattern }

pub data Point { x: F64, y: F64 }

// `area` says which of the job's colors fills the tile.
pub data Tile { area: Int, outline: List<Point> }

// Spirals run on past the unit circle, so that a wavy edge never shows, and in to a pinprick.
const outer_radius = 1.3
const inner_radius = 0.003

pub fn tiles(design: Design, areas: Int) -> List<Tile> {
  swirl = Swirl(design, areas)
  match design.pattern {
    :sunflower => swirl.seeds()
    :snakes => swirl.blades()
    :tunnel => swirl.nested_polygons()
    else => swirl.ribbons()
  }
}

// `hand` is 1 for a clockwise twist and -1 for the other way, and `vigor` is from 0.8 to 1.2.
type Swirl { pattern: Pattern, areas: Int, arms: Int, hand: F64, vigor: F64, corners: Int }

fn Swirl.new(design: Design, areas: Int) -> Swirl {
  Swirl {
    pattern: design.pattern,
    areas,
    // With a whole number of arms for each color, there's no seam where the circle closes.
    arms: least_arms(design.pattern).ceil_div(areas) * areas,
    hand: if design.variation % 2 == 0 { 1.0 } else { -1.0 },
    vigor: 0.8 + F64(design.variation % 5) / 10.0,
    corners: 4 + design.variation % 3,
  }
}

table least_arms(pattern: Pattern) -> Int {
  :whirlpool or :bloom or :tunnel => 3
  :nautilus                       => 14
  :ripple                         => 20
  :sunflower                      => 24
  :snakes                         => 24
  :blaze                          => 36
}

// How far the arms have turned by this radius, in radians.
fn Swirl.twist(self, radius: F64) -> F64 {
  turn = match @pattern {
    :whirlpool => 100.0 * radius / F64(@arms)
    :bloom => 90.0 * radius.pow(0.75) / F64(@arms)
    :nautilus => 2.4 * radius.ln()
    :ripple => 2.0 * radius + 0.24 * (radius.sqrt() * 34.0).sin()
    :blaze => 0.5 * radius.ln() + 0.4 * zigzag(radius.sqrt() * 4.5)
    :sunflower => 0.55 * radius.ln()
    :snakes | :tunnel => 0.0
  }

  turn * @vigor
}

// Runs from 0 up to 1 and back, once for each whole number.
fn zigzag(along: F64) -> F64 { 2.0 * (along - along.round()).abs() }

// The point at this radius, on the edge of this arm. An arm of 2.5 is in the middle of the third.
fn Swirl.point(self, radius: F64, arm: F64) -> Point {
  angle = tau * arm / F64(@arms) + @twist(radius)
  petal = if @pattern == :bloom {
    0.13 * (F64(@corners + 2) * angle + 5.0 * radius).cos()
  } else {
    0.0
  }

  @polar(radius * (1.0 + petal), angle)
}

fn Swirl.polar(self, radius: F64, angle: F64) -> Point {
  Point { x: radius * angle.cos(), y: radius * angle.sin() * @hand }
}

// Each arm is one long tile, from the middle to the rim.
fn Swirl.ribbons(self) -> List<Tile> {
  steps = if @arms < 10 { 900 } else { 260 }
  radii = List.filled_by(steps + 1, step => {
    inner_radius + (outer_radius - inner_radius) * (F64(step) / F64(steps)).pow(1.7)
  })

  edges = List.filled_by(@arms, arm => radii.map(radius => @point(radius, F64(arm))))
  List.filled_by(@arms, arm => {
    rim = List.filled_by(24, step => @point(outer_radius, F64(arm) + F64(step) / 24.0))
    Tile { area: arm % @areas, outline: edges[arm] + rim + edges[(arm + 1) % @arms].reversed() }
  })
}

// Diamonds where two families of spirals cross, as in the head of a sunflower.
fn Swirl.seeds(self) -> List<Tile> {
  @rings(pi / F64(@arms), (ring, arm) => {
    left = F64(arm) + F64(ring) / 2.0
    (2 * arm + ring, [(0.0, left), (-1.0, left + 0.5), (0.0, left + 1.0), (1.0, left + 0.5)].list())
  })
}

// Rings of slanted blades, which look like a spiral though they're circles.
fn Swirl.blades(self) -> List<Tile> {
  @rings(0.24 * @vigor, (ring, arm) => {
    left = F64(arm)
    (
      arm + ring * (@areas - 1),
      [(-1.0, left), (-1.0, left + 1.0), (0.0, left + 3.0), (0.0, left + 2.0)].list(),
    )
  })
}

// Rings of tiles that shrink toward the middle. `shape` gives a tile's area and its corners, each
// of which is a number of rings further in and an arm.
fn Swirl.rings(self, shrink: F64, shape: fn(Int, Int) -> (Int, List<(F64, F64)>)) -> List<Tile> {
  var found = List<Tile>()
  count = ((outer_radius / inner_radius).ln() / shrink).to_int_clamped(0, 100)
  for ring in 0..count {
    for arm in 0..@arms {
      (area, corners) = shape(ring, arm)
      outline = subdivided(corners).map(((depth, across)) => {
        @point(outer_radius * (-shrink * (F64(ring) + depth)).exp(), across)
      })

      found.push(Tile { area: area % @areas, outline })
    }
  }

  found
}

// Adds points along each side, so that it can bend.
fn subdivided(corners: [(F64, F64)]) -> List<(F64, F64)> {
  List.filled_by(corners.size * 5, at => {
    (from, to) = (corners[at / 5], corners[(at / 5 + 1) % corners.size])
    share = F64(at % 5) / 5.0
    (from.0 + (to.0 - from.0) * share, from.1 + (to.1 - from.1) * share)
  })
}

// Each polygon has its corners on the sides of the last, which leaves a triangle at each corner.
fn Swirl.nested_polygons(self) -> List<Tile> {
  var found = List<Tile>()
  var outer = List.filled_by(@corners, at => @polar(1.5, tau * F64(at) / F64(@corners)))
  share = 0.035 * F64(@corners) * @vigor
  for depth in 0..90 {
    inner = List.filled_by(@corners, at => between(outer[at], outer[(at + 1) % @corners], share))
    for at in 0..@corners {
      next = (at + 1) % @corners
      found.push(Tile { area: depth % @areas, outline: [inner[at], outer[next], inner[next]] })
    }

    outer = inner
  }

  found
}

fn between(from: Point, to: Point, share: F64) -> Point {
  Point { x: from.x + (to.x - from.x) * share, y: from.y + (to.y - from.y) * share }
}
