// The stream of an ingredient that's being poured.
import shading { Quad, Rgb, Rgba, Vec2, exp, sin, vec2 }
import ./distance { covered }
import ./liquid
import ../motion/pouring { Stream }
import ../recipe { Ingredient }

table color_of(ingredient: Ingredient) -> Rgb {
  :oil     => liquid.oil_color
  :vinegar => liquid.vinegar_color
  :mustard => liquid.paste_color
}

pub data Trickle { head: Vec2, tail: Vec2, color: Rgb }

pub fn Trickle.new(origin: Vec2, stream: Stream) -> Trickle {
  Trickle {
    head: origin + vec2(pouring.column, max(stream.head, 2)),
    tail: origin + vec2(pouring.column, max(stream.tail, stream.head) + 3),
    color: color_of(stream.ingredient),
  }
}

pub fn Trickle.quad(self) -> Quad { Quad.stroke(@head, @tail, 5) }

pub fn Trickle.color_at(self, at: Vec2, time: F32, blur: F32) -> Rgba {
  middle = vec2(@head.x + 0.5 * sin(at.y * 0.05 + time * 7), at.y.clamp(@head.y, @tail.y))
  radius = 2.2 + 0.3 * sin(at.y * 0.21 + time * 30)
  across = (at.x - middle.x) / radius
  lit = @color * (1.25 - 0.6 * across * across) + 0.35 * exp(-30 * (across + 0.4).powi(2))
  lit.with_alpha(covered((at - middle).length() - radius, blur))
}
