// A balloon whisk, with steel wires and a wooden handle.
import math { pi }
import shading {
  Quad, Rgb, Rgba, Vec2, cos, exp, noise, saturate, sin, smoothstep, sqrt, srgb, vec2,
}
import ./distance { covered, to_rounded_box }
import ../rules/grid

const loop_count = 5
const loop_width = 13.0

// These are measured along the whisk, from the middle of its wires.
const tip = -17.0
const neck = 52.0
const grip = 72.0
const end = 142.0

// The handle leans toward this point, which keeps it in the jar's mouth.
const wrist = vec2(grid.columns / 2, 480)

const dark_steel = srgb(0x59636e)
const bright_steel = srgb(0xf2f6fa)
const beech = srgb(0xd9a568)

// `along` points up the handle.
pub data Pose { at: Vec2, along: Vec2, twirl: F32 }

// `at` is in the cells of the jar that stands at `origin`.
pub fn Pose.new(origin: Vec2, at: Vec2, twirl: F32) -> Pose {
  lean = (wrist - at) * vec2(2.2, 1)
  Pose { at: origin + at, along: lean.normalize_or_zero(), twirl }
}

pub fn Pose.quad(self) -> Quad {
  Quad.stroke(@at + @along * tip, @at + @along * end, loop_width + 2)
}

pub fn Pose.color_at(self, point: Vec2, blur: F32) -> Rgba {
  at = vec2((point - @at).cross(@along), (point - @at).dot(@along))
  if at.y > neck { handle_at(at, blur) } else { wires_at(at, @twirl, blur) }
}

// A loop's width at a height, as a share of its widest. It's a half circle below and tapers above.
fn profile(y: F32) -> F32 {
  if y < 0 { sqrt(saturate(1 - (y / tip).powi(2))) } else { 1 - 0.86 * smoothstep(0, neck + 4, y) }
}

fn wires_at(at: Vec2, twirl: F32, blur: F32) -> Rgba {
  var nearest: F32 = 9
  for k in 0..loop_count {
    width = loop_width * cos(twirl + F32(k) * pi / loop_count).abs() + 0.5
    nearest = min(nearest, to_loop(vec2(at.x.abs(), at.y), width))
  }

  shine = smoothstep(0.7, 0.1, nearest) * (0.75 + 0.25 * sin(at.y * 0.2 + at.x * 0.3))
  dark_steel.mix(bright_steel, shine).with_alpha(covered(nearest - 0.6, blur))
}

// Near the tip a wire runs sideways, so its distance is better measured up and down.
fn to_loop(at: Vec2, width: F32) -> F32 {
  sideways = vec2(at.x - width * profile(at.y), max(tip - at.y, 0)).length()
  if at.x >= width { return sideways }
  min(sideways, (at.y - tip * sqrt(saturate(1 - (at.x / width).powi(2)))).abs())
}

fn handle_at(at: Vec2, blur: F32) -> Rgba {
  radius = 3.2 + 2 * smoothstep(grip, end - 20, at.y)
  outside = to_rounded_box(at - vec2(0, end / 2), vec2(radius, end / 2), radius)
  light = exp(-2.5 * (at.x / radius + 0.35).powi(2))
  color: Rgb = if at.y < grip {
    dark_steel.mix(bright_steel, light * light)
  } else {
    beech * (0.3 + 0.75 * light) * (0.8 + 0.3 * noise(at * vec2(1.5, 0.08)))
  }

  color.with_alpha(covered(outside, blur))
}
