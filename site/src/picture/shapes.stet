// Turns the square, jittery cells into smooth droplets. Each droplet is blurred by itself, so two
// that are pressed together keep a crease between them.
import graphics { Frame, Texture }
import shading { Rgba, Vec2, floor, mix, rgba, saturate, smoothstep, transparent, vec2 }
import ./sheet { Sheet, sheet_height, sheet_width }
import ../rules/dressing { full_coat }
import ../rules/grid
import ../rules/lineup { jar_count }

// The outlines have this many pixels across each cell.
const fineness = 3

// Blurring shrinks a small droplet, so the edge is drawn a little outside the halfway mark.
pub const edge = 0.42

// `inside` passes `edge` at a droplet's edge. `tilt` points outward, and is about 1 long there.
// `coat` is how much of the nearby border is coated, and `haze` is how many loose grains there are
// to a cell. `speck` rises to 1 at each cell of a droplet that's too small to have an outline.
pub data Shape { inside: F32, tilt: Vec2, coat: F32, haze: F32, speck: F32 }

pub type Shapes { outlines: Texture, haze: Texture }

// `at` is in the jar's own cells.
pub inline fn Shapes.at(self, jar: F32, at: Vec2) -> Shape {
  uv = (at + vec2(grid.margin, grid.margin + jar * grid.height)) / vec2(sheet_width, sheet_height)
  (outline, fine) = (@outlines.sample(uv), @haze.sample(uv))
  Shape { inside: outline.r, tilt: outline.gb(), coat: outline.a, haze: fine.r, speck: fine.g }
}

// Each frame is blended with the last. `haste` has the new one's share, for each jar.
pub fn Shapes.of(edit frame: Frame, sheet: Sheet, haste: [F32; jar_count]) -> Shapes {
  spots = frame.render_to_texture(
    sheet_width,
    sheet_height,
    transparent,
    format: :rgba32_float,
    (edit pass) => {
      pass.fill_with_alpha(:replace, pixel => {
        spot = survey(sheet, i32.wrap(pixel.column()), i32.wrap(pixel.row()))
        rgba(F32(spot.droplet), spot.tilt.x, spot.tilt.y, spot.coat)
      })
    },
  )

  (width, height) = (sheet_width * fineness, sheet_height * fineness)
  outlines = frame.render_to_persistent_texture(0, width, height, (edit pass, before) => {
    pass.fill_with_alpha(:replace, pixel => {
      now = outline_at(sheet, spots, vec2(pixel.x, pixel.y) / fineness - 0.5)
      last = before.sample(pixel.uv)

      // A large change is no jitter, so it shows at once.
      last.mix(now, max(haste[jar_at(pixel.uv)], smoothstep(0.2, 0.7, (now.r - last.r).abs())))
    })
  })

  haze = frame.render_to_persistent_texture(1, sheet_width, sheet_height, (edit pass, before) => {
    pass.fill_with_alpha(:replace, pixel => {
      (x, y) = (i32.wrap(pixel.column()), i32.wrap(pixel.row()))
      grains = mix(before.sample(pixel.uv).r, haze_at(sheet, x, y), haste[jar_at(pixel.uv)])

      // A speck never keeps still, so blending it with the last frame would rub it out.
      rgba(grains, if is_speck(sheet, x, y) { 1 } else { 0 }, 0, 1)
    })
  })

  Shapes { outlines, haze }
}

inline fn jar_at(uv: Vec2) -> Int { (uv.y * jar_count).to_int_clamped(0, jar_count - 1) }

// A weight that falls smoothly to nothing at the radius.
fn bell(offset: Vec2, radius: F32) -> F32 {
  saturate(1 - offset.length_squared() / (radius * radius)).powi(2)
}

fn haze_at(sheet: Sheet, x: i32, y: i32) -> F32 {
  var grains: F32 = 0, total: F32 = 0.001
  for dy in i32(-2)..=2 {
    for dx in i32(-2)..=2 {
      (cell, weight) = (sheet.at(x +% dx, y +% dy), bell(vec2(F32(dx), F32(dy)), 3.2))
      if cell.has_liquid() { total += weight }
      grains += cell.loose() * weight
    }
  }

  grains / total
}

// Blurring can leave nothing of a droplet that has no more cells than this.
const largest_speck = 8

fn is_speck(sheet: Sheet, x: i32, y: i32) -> Bool {
  cell = sheet.at(x, y)
  if not cell.is_oil() { return false }

  var cells: F32 = 0
  for dy in i32(-4)..=4 {
    for dx in i32(-4)..=4 {
      if sheet.at(x +% dx, y +% dy).content() == cell.content() { cells += 1 }
    }
  }

  cells <= largest_speck
}

// What one cell knows of the nearest droplet, whose number is 0 if there's none nearby.
data Spot { droplet: u32, tilt: Vec2, coat: F32 }

inline fn spot_at(spots: Texture, x: i32, y: i32) -> Spot {
  texel = spots.load(x, y)
  Spot { droplet: u32(texel.r.to_int_clamped(0, 0xffff)), tilt: texel.gb(), coat: texel.a }
}

const survey_radius = 6.5

// The weight that a straight border has in a survey that's centered on it.
const border_weight = 6.3

fn survey(sheet: Sheet, x: i32, y: i32) -> Spot {
  droplet = nearest_droplet(sheet, x, y)
  if droplet == 0 { return Spot { droplet, tilt: Vec2.zero(), coat: 0 } }

  var inward = Vec2.zero(), grains: F32 = 0, total: F32 = 0
  for dy in i32(-6)..=6 {
    for dx in i32(-6)..=6 {
      (cell, offset) = (sheet.at(x +% dx, y +% dy), vec2(F32(dx), F32(dy)))
      if cell.content() != droplet { continue }
      weight = bell(offset, survey_radius)
      inward += offset * weight
      grains += cell.coat() * weight
      total += weight
    }
  }

  Spot { droplet, tilt: inward / (total * -2), coat: grains / (border_weight * full_coat) }
}

fn nearest_droplet(sheet: Sheet, x: i32, y: i32) -> u32 {
  var droplet: u32 = 0, least: i32 = 99
  for dy in i32(-2)..=2 {
    for dx in i32(-2)..=2 {
      cell = sheet.at(x +% dx, y +% dy)
      if cell.is_oil() and dx * dx + dy * dy < least {
        (droplet, least) = (cell.content(), dx * dx + dy * dy)
      }
    }
  }

  droplet
}

// A Shape's first four numbers. Here the cells' centers are at whole numbers.
fn outline_at(sheet: Sheet, spots: Texture, at: Vec2) -> Rgba {
  x = i32(floor(at.x).to_int_clamped(-1, sheet_width))
  y = i32(floor(at.y).to_int_clamped(-1, sheet_height))
  part = at - at.map(floor)
  corners = [
    spot_at(spots, x, y),
    spot_at(spots, x + 1, y),
    spot_at(spots, x, y + 1),
    spot_at(spots, x + 1, y + 1),
  ]

  [a, b, c, d] = corners
  if a.droplet | b.droplet | c.droplet | d.droplet == 0 { return transparent }
  tilt = a.tilt.mix(b.tilt, part.x).mix(c.tilt.mix(d.tilt, part.x), part.y)
  coat = mix(mix(a.coat, b.coat, part.x), mix(c.coat, d.coat, part.x), part.y)
  rgba(largest_share(sheet, corners, x, y, part), tilt.x, tilt.y, coat)
}

// The most that any one of the corners' droplets has of the liquid around a point. Other oil counts
// against it, which opens the creases.
fn largest_share(sheet: Sheet, corners: [Spot; 4], x: i32, y: i32, part: Vec2) -> F32 {
  var shares: [F32; 4] = [0; 4], oil: F32 = 0, total: F32 = 0.0001
  for dy in i32(-3)..=4 {
    for dx in i32(-3)..=4 {
      (cell, weight) = (sheet.at(x +% dx, y +% dy), bell(vec2(F32(dx), F32(dy)) - part, 3.3))
      if not cell.has_liquid() { continue }
      total += weight
      if cell.is_oil() { oil += weight }
      for k in 0..4 {
        if cell.content() == corners[k].droplet { shares[k] += weight }
      }
    }
  }

  largest = max(max(shares[0], shares[1]), max(shares[2], shares[3]))
  largest / total - 0.6 * ((oil - largest) / total).powi(2)
}
