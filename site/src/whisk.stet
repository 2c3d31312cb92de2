// The whisk of one jar. Places are in that jar's cells, and speeds are in cells a step.
import shading { Vec2, cos, saturate, sin, vec2 }
import ./motion/current { Stir }
import ./rules/grid
import ./rules/pace { steps_per_second }

// Where it waits, out of sight.
const hook = vec2(grid.columns / 2, 400)

// How far its wires reach from their middle.
const reach = vec2(13, 18)

// It can go faster than this once it's clear of the jar.
const top_speed = 9.0

// It works its hardest at this speed or above, and then drives the liquid at `strongest_current`.
const hard_speed = 3.0
const strongest_current = 2.2

// A held whisk has to drive the liquid faster than this to count as whisking. That takes a speed of
// 0.1 / 2.2 * 3 cells a step, which is README.md's 8.2 cells a second.
const weakest_current = 0.1

// The routine lasts this many steps.
pub const routine_length = 380

// `at` is the middle of the wires, and `twirl` is how far it has turned about its handle.
pub type Whisk {
  pub readonly at: Vec2 = hook,
  pub readonly velocity: Vec2 = Vec2.zero(),
  pub readonly twirl: F32 = 0,
  pub readonly routine_left: Size = 0,
  is_held: Bool = false,
}

pub fn Whisk.new() -> Whisk { Whisk {} }

// A whisk that's about to begin the routine. That always starts from the hook and is the same each
// time, so that recipes can be compared fairly.
pub fn Whisk.for_routine() -> Whisk { Whisk { routine_left: routine_length } }

fn routine_at(step: Int, depth: F32) -> Vec2 {
  time = F32(step) / steps_per_second
  vec2(44 + 30 * sin(time * 7), depth * (0.48 - 0.28 * sin(time * 2.3)) + 14 * cos(time * 7))
}

// Follows the hand that holds it, or else its routine, or else goes back to its hook.
pub fn Whisk.step(edit self, hand: Vec2?, depth: F32) {
  // Left alone, it skips none of the routine's strokes.
  claim if hand is none { @routine_left == max(old @routine_left - 1, 0) }

  @is_held = hand is not none
  if @is_held { @routine_left = 0 }
  goal = if hand is some(held) {
    inside_jar(held)
  } else if @routine_left > 0 {
    @routine_left -= 1
    inside_jar(routine_at(routine_length - @routine_left, depth))
  } else {
    hook
  }

  pull = (goal - @at) * 0.35
  limit = top_speed + max(@at.y - grid.rows, 0) / 4
  @velocity = pull.normalize_or_zero() * min(pull.length(), limit)
  @at += @velocity
  @twirl += @effort() * 0.25
}

// The whisk a step later, for claims, which can't call a method that edits.
pub fn Whisk.after_step(take self, hand: Vec2?, depth: F32) -> Whisk {
  @step(hand, depth)
  self
}

// It can be lifted clear of a full jar, into the neck, which is narrower.
fn inside_jar(at: Vec2) -> Vec2 {
  side = reach.x + 7 * saturate((at.y - grid.rows + 8) / reach.y)
  at.max(vec2(side, reach.y)).min(vec2(grid.columns - side, grid.rows + reach.y + 4))
}

// How hard it's working, from 0 to 1.
fn Whisk.effort(self) -> F32 { saturate(@velocity.length() / hard_speed) }

// What it does to a liquid of this depth, if it's in it. It twists the liquid first one way and
// then the other, which folds the layers together.
pub fn Whisk.stir(self, depth: F32) -> Stir? {
  if @at.y - reach.y > depth { return none }
  Stir {
    at: @at,
    radius: 16,
    velocity: @velocity.normalize_or_zero() * (strongest_current * @effort()),
    spin: 0.25 * @effort() * sin(@twirl / 6),
  }
}

// A routine isn't over until the whisk has been drawn out, since that stirs the liquid too.
pub fn Whisk.is_done(self, depth: F32) -> Bool { @routine_left == 0 and @stir(depth) is none }

// Whether it's at work in a liquid of this depth. A hand may hold it still there, or creep, but a
// routine's whisk is at work even as it slows for a turn.
pub fn Whisk.is_whisking(self, depth: F32) -> Bool {
  @stir(depth) is some(stir) and (not @is_held or stir.velocity.length() > weakest_current)
}
