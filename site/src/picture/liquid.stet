// The colors of the dressing.
import shading { Rgb, Vec2, exp, floor, noise, rgb, saturate, sin, smoothstep, srgb, vec2, white }
import ./distance { covered }
import ./shapes { Shape, Shapes, edge }
import ../rules/grid

pub const oil_color = srgb(0xdda514)
pub const vinegar_color = srgb(0x80122b)
pub const paste_color = srgb(0xf5d868)
pub const coat_color = srgb(0xfff0a0)

const deep_oil = srgb(0x8f5406)
const sunlit_oil = srgb(0xffd83a)
const deep_vinegar = srgb(0x35061a)

// The way toward the window.
const sunward = vec2(-0.6, 0.8)

// What the shaders know of a jar. `slosh` is how far its surface swings, in cells.
pub data Vessel { index: F32, origin: Vec2, depth: F32, slosh: F32, time: F32 }

// The cells' surface is always level. The waves and the meniscus are only drawn.
pub fn Vessel.surface(self, x: F32) -> F32 {
  across = x / (grid.columns / 2) - 1
  wave = across * sin(@time * 6.3 + @index) + 0.3 * sin(across * 5 - @time * 9)
  @depth + (wave * @slosh + 1.6 * across.powi(16)) * saturate(@depth / 12)
}

// The cells are stretched to meet the surface.
pub inline fn Vessel.shape_at(self, shapes: Shapes, at: Vec2) -> Shape {
  y = at.y * @depth / max(@surface(at.x), 0.01)
  shapes.at(@index, vec2(at.x.clamp(0, grid.columns), max(min(y, @depth - 0.5), 0)))
}

// `blur` is the size of a pixel.
pub fn color_at(shape: Shape, at: Vec2, blur: F32) -> Rgb {
  // The round jar gathers the light into a band on the side away from the window.
  across = at.x / (grid.columns / 2) - 1
  glow = exp(-3 * (across - 0.25).powi(2)) * (0.55 + 0.45 * saturate(at.y / 70))
  is_oil = smoothstep(-0.18, 0.18, (shape.inside - edge) / blur)
  flecked = vinegar_at(shape, glow).mix(oil_color, 0.4 * smoothstep(0.2, 0.55, shape.speck))
  clear = flecked.mix(oil_at(shape, glow), is_oil)
  liquid = clear.mix(paste_color * (0.6 + 0.4 * glow), specks(shape.haze, at, blur))
  coated = liquid.mix(coat_color * (0.7 + 0.3 * glow), coating(shape, blur))
  (coated + white * (glint(shape.tilt) * is_oil)) * (1 - 0.5 * across.powi(8))
}

fn vinegar_at(shape: Shape, glow: F32) -> Rgb {
  clear = deep_vinegar.mix(vinegar_color * 1.35, glow)
  clear + rgb(0.16, 0.025, 0) * ((shape.inside + 0.3 * shape.haze) * glow)
}

// Loose mustard is a scatter of specks, which grow with the haze until they run together as a
// paste.
fn specks(haze: F32, at: Vec2, blur: F32) -> F32 {
  skewed = at.rotate(vec2(0.52, 0.3))
  square = skewed.map(floor)
  center = square + 0.22 + vec2(noise(square), noise(square + 31)) * 0.56
  presence = saturate(haze * 0.7 - noise(square + 57))
  dot = covered((skewed - center).length() - 0.19 * presence, blur * 0.5) * saturate(presence * 4)
  max(dot, smoothstep(3, 8, haze))
}

// A droplet is a lens, which is dark at its rim and bright on the side away from the light.
fn oil_at(shape: Shape, glow: F32) -> Rgb {
  body = deep_oil.mix(oil_color, 0.45 + 0.7 * glow)
  rimmed = body.mix(deep_oil, 0.8 * smoothstep(0.2, 1.1, shape.tilt.length()))
  rimmed.mix(sunlit_oil, 0.6 * smoothstep(0, 0.8, -shape.tilt.dot(sunward)))
}

fn glint(tilt: Vec2) -> F32 {
  0.75 * smoothstep(0.2, 0.05, (tilt - sunward * 0.42).length())
}

// The coat is a line along the border, which is thicker the more mustard it has.
fn coating(shape: Shape, blur: F32) -> F32 {
  half_width = 0.125 * saturate(shape.coat)
  line = smoothstep(0.18, -0.18, ((shape.inside - edge).abs() - half_width) / blur)
  line * smoothstep(0.02, 0.45, shape.coat)
}
