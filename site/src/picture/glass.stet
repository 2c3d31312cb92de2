// A glass jar: what's seen through it, the light on it, and the light that it casts.
import shading { Quad, Rgb, Rgba, Vec2, exp, noise, rgb, saturate, sin, smoothstep, vec2, white }
import ./distance { blend, covered, to_rounded_box }
import ./liquid { Vessel }
import ./room
import ./shapes { Shapes }
import ./stage { counter_back }
import ../rules/grid

const middle = grid.columns / 2
const shoulder = 131.0
const mouth = 146.0
const wall = 2.4
const foot = 6.5

const tint = rgb(0.8, 0.95, 0.9)
const foot_color = rgb(0.13, 0.04, 0.025)

// The distance to the space inside, which is open at the top.
fn to_inside(at: Vec2) -> F32 {
  corner: F32 = if at.y > shoulder / 2 { 12 } else { 6 }
  body = to_rounded_box(at - vec2(middle, shoulder / 2), vec2(middle, shoulder / 2), corner)
  neck = to_rounded_box(at - vec2(middle, mouth), vec2(middle - 7, 30), 0)
  blend(body, neck, 4)
}

fn to_outside(at: Vec2) -> F32 {
  base = to_rounded_box(at - vec2(middle, 20 - foot), vec2(middle + wall, 20), 8)
  max(min(to_inside(at) - wall - 1.3 * thread(at), base), at.y - mouth)
}

pub fn contains(at: Vec2) -> Bool { to_outside(at) <= 0 }

// The height of the screw thread around the neck, from 0 to 1.
fn thread(at: Vec2) -> F32 {
  saturate(sin(at.y * 1.25 - at.x * 0.03)) * smoothstep(shoulder + 1, shoulder + 3, at.y)
}

pub fn quad(jar: Vessel) -> Quad {
  Quad.rectangle(jar.origin + vec2(middle, 70), vec2(98, 158), 0)
}

// The jar and its dressing, without the gleam that lies over whatever is dipped in it.
pub inline fn contents_at(jar: Vessel, shapes: Shapes, at: Vec2, blur: F32) -> Rgba {
  across = at.x / middle - 1
  bent = jar.origin + at + vec2(9 * across.powi(5), 2 * across * across + 2 * thread(at))
  empty = room.color_at(bent, jar.time, 1) * tint * 0.85 + 0.008

  // The glass takes on the color of the liquid behind it. The foot gets only an even tint, since a
  // droplet that showed there would seem to be leaking out.
  dressing = liquid.color_at(jar.shape_at(shapes, at), at, blur)
  in_glass = empty * 0.25 + dressing.mix(foot_color, smoothstep(10, 5, at.y)) * 0.5
  below_surface = jar.surface(at.x) - at.y.abs()
  translucent = dressing * (0.86 + 2 * empty.g)
  lit = translucent.mix(dressing * 1.3 + 0.22, smoothstep(1.1, 0.3, below_surface))
  full = in_glass.mix(lit, covered(to_inside(at), blur))
  empty.mix(full, covered(blur - below_surface, blur)).with_alpha(covered(to_outside(at), blur))
}

pub fn gleam_at(at: Vec2, blur: F32) -> Rgba {
  (across, outside) = (at.x / middle - 1, to_outside(at))
  edges = exp(-(outside + 0.4).powi(2) * 5) * (0.3 - 0.16 * across)
    + exp(-(to_inside(at) - 0.3).powi(2) * 9) * 0.07
  ridges = thread(at).powi(4) * (0.025 + 0.25 * exp(-14 * (across + 0.55).powi(2)))
  upright = smoothstep(2, 100, at.y) * smoothstep(shoulder - 5, shoulder - 12, at.y)
  window = 0.075 * covered((across + 0.8).abs() - 0.05, 0.02)
    + 0.05 * covered((across + 0.68).abs() - 0.012, 0.012)
    + 0.04 * covered((across - 0.9).abs() - 0.015, 0.02)
  tint.with_alpha((edges + ridges + window * upright) * covered(outside, blur))
}

// ## On the wall and the counter

pub fn shadow_quad(jar: Vessel) -> Quad {
  Quad.rectangle(jar.origin + vec2(middle + 10, 62), vec2(150, 172), 0)
}

// The share of the light that gets past the jar.
pub fn shadow_at(jar: Vessel, at: Vec2) -> Rgba {
  through = at - vec2(17 * saturate((at.y + foot) / (counter_back + foot)), 0)
  opacity = 0.22 + 0.36 * covered(through.y - jar.depth + 6, 6)
  cast = opacity * covered(to_outside(through * vec2(1, 1.05)), 4)
  contact = 0.8 * covered(to_rounded_box(at - vec2(middle, -foot), vec2(middle - 1, 1), 1), 2.5)
  (white * ((1 - cast) * (1 - contact))).opaque()
}

// The oiled counter gives a streaky reflection of the dressing.
pub inline fn reflection_at(jar: Vessel, shapes: Shapes, at: Vec2) -> Rgba? {
  below = -foot - at.y
  if below < 0 { return none }
  source = vec2(at.x + (noise(at / vec2(14, 0.7)) - 0.5) * below * 0.5, below * 2)
  strength = 0.55 * smoothstep(19, 0, below) * smoothstep(0, 2, below)
  in_liquid =
    covered((source.x - middle).abs() - middle + 2, 3) * covered(source.y - jar.depth + 2, 2)
  liquid.color_at(jar.shape_at(shapes, source), source, 1.5).with_alpha(strength * in_liquid)
}
