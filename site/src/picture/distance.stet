// Shapes are cut out by their distance from a pixel, which is negative inside them.
import shading { Vec2, smoothstep }

// The box reaches `half` each way from its center, and `offset` is measured from there.
pub fn to_rounded_box(offset: Vec2, half: Vec2, radius: F32) -> F32 {
  beyond = offset.abs() - half + radius
  beyond.max(Vec2.zero()).length() + min(max(beyond.x, beyond.y), 0) - radius
}

// How much of a pixel the shape covers, when its edge is blurred this much.
pub fn covered(distance: F32, blur: F32) -> F32 { smoothstep(blur, -blur, distance) }

// Like min, but it rounds the corner where two shapes meet.
pub fn blend(a: F32, b: F32, radius: F32) -> F32 {
  min(a, b) - max(radius - (a - b).abs(), 0).powi(2) / (4 * radius)
}
