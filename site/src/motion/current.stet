// The current in a jar, on a coarse grid of nodes. It's kept as a stream function, whose contours
// are the paths that the liquid follows. Distances are in cells, and times are in steps.
import shading { Vec2, exp, mix, vec2 }
import ../rules/dressing { Dressing, is_oil }
import ../rules/grid

const spacing = 4
const across = grid.columns / spacing + 1
const node_count = across * (grid.rows / spacing + 1)

const viscosity = 0.06
const drag = 0.014
const buoyancy = 0.008

type Node = Int where 0 <= it < node_count
pub type Depth = Int where 0 <= it <= grid.rows

// Something that drags the liquid near `at` along with it, and turns it by `spin` radians a step.
pub data Stir { at: Vec2, radius: F32, velocity: Vec2, spin: F32 = 0 }

// The stream function is zero along the glass and the surface, so nothing flows through them.
pub type Current { stream: List<F32>, vorticity: List<F32>, pub readonly depth: Depth = 0 }

pub fn Current.new() -> Current {
  Current { stream: List.filled(node_count, 0), vorticity: List.filled(node_count, 0) }
}

fn position(node: Node) -> Vec2 { vec2(F32(node % across), F32(node / across)) * spacing }

// The nodes that are in the liquid, and not on its edge.
fn Current.inner_nodes(self) -> List<Node> {
  var nodes = List<Node>()
  for y in 1..@depth / spacing {
    for x in 1..across - 1 { nodes.push(y * across + x) }
  }

  nodes
}

// Blends the four nodes around a point.
fn sample(field: [F32], x: F32, y: F32) -> F32 {
  column = (x / spacing).to_int_clamped(0, across - 2)
  row = (y / spacing).to_int_clamped(0, grid.rows / spacing - 1)
  node: Node = row * across + column
  along = x / spacing - F32(column)
  lower = mix(field[node], field[node + 1], along)
  upper = mix(field[node + across], field[node + across + 1], along)
  mix(lower, upper, y / spacing - F32(row))
}

fn Current.stream_at(self, x: F32, y: F32) -> F32 { sample(@stream, x, y) }

// The stream function at the bottom left corner of each cell in a row.
pub fn Current.stream_along(self, row: Depth) -> [F32; grid.columns] {
  var values: [F32; grid.columns] = [0; grid.columns], left: F32 = 0
  for x in 0..grid.columns by spacing {
    right = @stream_at(F32(x + spacing), F32(row))
    for k in 0..spacing { values[x + k] = mix(left, right, F32(k) / spacing) }
    left = right
  }

  values
}

pub fn Current.velocity_at(self, at: Vec2) -> Vec2 {
  vec2(
    @stream_at(at.x, at.y + 0.5) - @stream_at(at.x, at.y - 0.5),
    @stream_at(at.x - 0.5, at.y) - @stream_at(at.x + 0.5, at.y),
  )
}

fn Current.velocity(self, node: Node) -> Vec2 {
  vec2(@stream[node + across] - @stream[node - across], @stream[node - 1] - @stream[node + 1])
    / (2 * spacing)
}

pub fn Current.stir(edit self, stir: Stir) {
  var forces = List.filled(node_count, Vec2.zero())
  for node in @inner_nodes() {
    offset = position(node) - stir.at
    grip = 0.3 * exp(-offset.length_squared() / (stir.radius * stir.radius))
    forces[node] = (stir.velocity + offset.perpendicular() * stir.spin - @velocity(node)) * grip
  }

  @apply(forces)
}

// A liquid can't be squeezed, so only the part of a force that turns it has any effect.
fn Current.apply(edit self, forces: [Vec2]) {
  for node in @inner_nodes() {
    lift = forces[node + 1].y - forces[node - 1].y
    shove = forces[node + across].x - forces[node - across].x
    @vorticity[node] += (lift - shove) / (2 * spacing)
  }
}

pub fn Current.step(edit self, liquid: Dressing) {
  full_rows = liquid.amounts.liquid() / grid.columns
  @depth = full_rows / spacing * spacing

  // If the level has dropped, what's left at the new surface would drive a current for ever.
  @stream[@depth / spacing * across..].fill(0)
  @drift()
  @apply(List.filled_by(node_count, node => vec2(0, buoyancy * oil_share(liquid, node))))
  @find_stream()
}

// How much of the liquid around a node is oil.
fn oil_share(liquid: Dressing, node: Node) -> F32 {
  corner = grid.place(node % across * spacing - 2, node / across * spacing - 2)
  var oil: u8 = 0, all: u8 = 0
  for y in 0..spacing {
    for x in 0..spacing {
      at = corner + y * grid.width + x
      if liquid.has_liquid(at) { all += 1 }
      if is_oil(liquid.contents[at]) { oil += 1 }
    }
  }

  F32(oil) / F32(max(all, 1))
}

// Eddies are carried along by the current, spread out and die down.
fn Current.drift(edit self) {
  before = replace(edit @vorticity, List.filled(node_count, 0))
  for node in @inner_nodes() {
    source = position(node) - @velocity(node).map(speed => speed.clamp(-spacing, spacing))
    around = before[node - 1] + before[node + 1] + before[node - across] + before[node + across]
    @vorticity[node] =
      mix(sample(before, source.x, source.y), around / 4, 4 * viscosity) * (1 - drag)
  }
}

// Solves Poisson's equation by over-relaxation. A few rounds are enough, since it starts from the
// last step's answer.
fn Current.find_stream(edit self) {
  nodes = @inner_nodes()
  for _ in 0..12 {
    for node in nodes {
      around =
        @stream[node - 1] + @stream[node + 1] + @stream[node - across] + @stream[node + across]
      wanted = (around + spacing * spacing * @vorticity[node]) / 4
      @stream[node] = mix(@stream[node], wanted, 1.7)
    }
  }
}
