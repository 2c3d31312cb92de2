// Where the jars stand in the picture. Its unit is one cell, and y runs up from the jars' floors.
import shading { Camera2d, Vec2, vec2 }
import ../kitchen { Hand }
import ../rules/grid
import ../rules/lineup { JarIndex, jar_count }

// style.css repeats these and `counter_front`, to keep the top bar off the dressings.
const least_height = 205.0
const least_spacing = 108.0

// The counter is seen from a little above, so its front edge is lower than its back one.
pub const counter_front = -27.0
pub const counter_back = 9.0

pub data Stage { size: Vec2 }

// `aspect` is the picture's width over its height.
pub fn Stage.new(aspect: F32) -> Stage {
  height = max(least_height, least_spacing * jar_count / aspect)
  Stage { size: vec2(height * aspect, height) }
}

pub fn Stage.camera(self) -> Camera2d {
  Camera2d { top_left: vec2(0, counter_front + @size.y), size: vec2(@size.x, -@size.y) }
}

// The bottom left corner of a jar's cells. Each jar is in the middle of an equal share of the
// width.
pub fn Stage.origin(self, jar: JarIndex) -> Vec2 {
  vec2((F32(jar) + 0.5) * @size.x / jar_count - grid.columns / 2, 0)
}

// `uv` runs from (0, 0) at the picture's top left to (1, 1).
fn Stage.point_at(self, uv: Vec2) -> Vec2 { @camera().top_left + uv * @camera().size }

pub fn nearest_jar(uv: Vec2) -> JarIndex { (uv.x * jar_count).to_int_clamped(0, jar_count - 1) }

pub fn Stage.hand_at(self, uv: Vec2, jar: JarIndex) -> Hand {
  Hand { jar, at: @point_at(uv) - @origin(jar) }
}
