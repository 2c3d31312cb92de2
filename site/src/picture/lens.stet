// A magnifying glass, which shows the cells as they really are. Each cell on a border has four
// sockets, and its coat fills some of them.
import shading { Quad, Rgb, Rgba, Vec2, black, exp, floor, fract, smoothstep, srgb, step, vec2 }
import ./distance { covered, to_rounded_box }
import ./liquid
import ./room
import ./sheet { Sheet }
import ../rules/grid

const radius = 40.0
const power = 5.0
const rim_width = 2.6
const shadow_width = 9.0

const brass = srgb(0xc9923c)

// It looks into the jar that stands at `origin`.
pub data Lens { center: Vec2, jar: u8, origin: Vec2 }

pub fn Lens.quad(self) -> Quad { Quad.square(@center, radius + shadow_width) }

pub inline fn Lens.color_at(self, sheet: Sheet, at: Vec2, time: F32, blur: F32) -> Rgba {
  offset = at - @center
  seen = @center + offset / power
  view = @cell_color(sheet, seen - @origin, blur / power) else room.color_at(seen, time, 0.5)
  outside = offset.length() - radius
  framed = view.mix(rim_at(offset), covered(-outside, blur))
  shadow = black.with_alpha(0.7 * smoothstep(shadow_width, 0, outside))
  shadow.mix(framed.opaque(), covered(outside - rim_width, blur))
}

fn rim_at(offset: Vec2) -> Rgb {
  ridge = exp(-(offset.length() - radius - rim_width / 2).powi(2) * 1.2)
  brass * (0.2 + ridge * (0.5 + 1.1 * (offset.dot(vec2(-0.6, 0.8)) / radius).powi(4)))
}

// This is none where there's no liquid.
inline fn Lens.cell_color(self, sheet: Sheet, at: Vec2, blur: F32) -> Rgb? {
  x = i32(floor(at.x).to_int_clamped(-1, grid.columns)) + grid.margin
  y = i32(floor(at.y).to_int_clamped(-1, grid.rows)) + grid.margin + i32(@jar) * grid.height
  cell = sheet.at(x, y)
  if not cell.has_liquid() { return none }

  inside = at.map(fract)
  color = if cell.is_oil() { liquid.oil_color } else { liquid.vinegar_color }
  tile = color * (0.55 + 0.45 * covered(to_rounded_box(inside - 0.5, vec2(0.45, 0.45), 0.14), blur))

  // Each quarter of the cell has a place for a grain.
  quarter = step(0.5, inside.x) + 2 * step(0.5, inside.y)
  from_socket = ((inside - 0.5).abs() - 0.21).length()
  if quarter < cell.coat() {
    return tile.mix(liquid.coat_color, covered(from_socket - 0.18, blur))
  }

  is_socket = if sheet.is_border(x, y) { covered(from_socket - 0.15, blur) } else { 0 }
  is_grain = if quarter < cell.loose() { covered(from_socket - 0.09, blur) } else { 0 }
  tile.mix(tile * 0.4, is_socket).mix(liquid.paste_color, is_grain)
}
