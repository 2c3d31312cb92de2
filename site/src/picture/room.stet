// A tiled wall and a wooden counter, with sunlight from a window on the left.
import shading { Rgb, Vec2, exp, floor, fract, modulo, noise, rgb, sin, smoothstep, srgb, vec2 }
import ./distance { covered, to_rounded_box }
import ./stage { counter_back, counter_front }

const tile_size = vec2(44, 21)
const dark_glaze = srgb(0x14403f)
const light_glaze = srgb(0x22605a)
const grout = srgb(0x102826)
const dark_wood = srgb(0x7a4a28)
const light_wood = srgb(0xb98550)

const shade = rgb(0.5, 0.58, 0.68)
const sunlight = rgb(3.4, 1.5, 0.7)

pub fn color_at(at: Vec2, time: F32, blur: F32) -> Rgb {
  corner_shadow = 1 - 0.55 * exp(-(at.y - counter_back).abs() / 5)
  if at.y > counter_back {
    return wall(at, blur) * (shade + sunlight * sunshine(at, time)) * corner_shadow
  }

  // The beams that miss the wall are stretched out across the counter.
  nearness = counter_back - at.y
  beam = sunshine(vec2(at.x + nearness * 2.5, counter_back), time)
  counter(at) * (shade + sunlight.mix(shade, 0.7) * (0.15 + 0.4 * beam)) * corner_shadow
}

// The window's panes, seen through a tree that stirs in the wind.
fn sunshine(at: Vec2, time: F32) -> F32 {
  slanted = vec2(at.x + at.y * 0.3, at.y + at.x * 0.1)
  from_bars = min((modulo(slanted.x, 150) - 75).abs(), (slanted.y - 128).abs())
  panes = smoothstep(1, 8, from_bars) * smoothstep(215, 200, slanted.y)
  sway = vec2(sin(time * 0.6 + at.y * 0.02), sin(time * 0.43 + at.x * 0.015))
  leaves = 0.62 * noise(slanted / 48 + sway * 0.07) + 0.38 * noise(slanted / 12 + sway * 0.3)
  panes * smoothstep(0.32, 0.58, leaves)
}

fn wall(at: Vec2, blur: F32) -> Rgb {
  row = floor((at.y - counter_back) / tile_size.y)
  in_tiles = vec2(at.x, at.y - counter_back) / tile_size + vec2(row / 2, 0)
  offset = (in_tiles.map(fract) - 0.5) * tile_size
  outside = to_rounded_box(offset, tile_size / 2 - 0.5, 1.6)
  unevenness = 0.65 * noise(in_tiles.map(floor) * 7.3) + 0.35 * noise(at / 9)
  bevel = smoothstep(-1.6, 0, outside) * (offset.y / tile_size.y - 0.5 * offset.x / tile_size.x)
  grout.mix(dark_glaze.mix(light_glaze, unevenness) * (1 + bevel), covered(outside, blur))
}

fn counter(at: Vec2) -> Rgb {
  along_grain = vec2(at.x / 70, at.y / 1.6 + 3 * noise(at / vec2(90, 14)))
  grain = 0.6 * noise(along_grain) + 0.4 * noise(along_grain * vec2(6, 3))
  lip = 0.5 * exp(-(at.y - counter_front - 3).powi(2))
    - 0.65 * smoothstep(3, 1.5, at.y - counter_front)
  dark_wood.mix(light_wood, grain) * (1 + lip)
}
