// Draws the kitchen, from back to front.
import browser
import gpu
import graphics { Fragment, Frame, RenderPass }
import shading { Vec2, black }
import ./glass
import ./liquid { Vessel }
import ./room
import ./shapes { Shapes }
import ./sheet { Sheet }
import ./stage { Stage }
import ./trickle { Trickle }
import ./wires { Pose }
import ../jar { steps_per_second }
import ../kitchen { Kitchen, jar_count }
import ../snapshot { Snapshot }

pub fn draw(kitchen: Kitchen, canvas: HTMLCanvasElement, stage: Stage) {
  var frame = Frame.new(canvas)
  blur = stage.size.y / F32(frame.height)
  (jars, time) = (kitchen.snapshots(), F32(kitchen.steps_taken()) / steps_per_second)
  shapes = Shapes.of(edit frame, Sheet.of(kitchen.cells()), haste(jars))
  vessels =
    gpu.Buffer.of(List.filled_by(jar_count, index => vessel(jars[index], index, stage, time)))

  frame.render_to_screen(black, (edit pass) => {
    pass.camera = stage.camera()
    pass.fill(pixel => room.color_at(pixel.position_2d(), time, blur))
    draw_jars(edit pass, vessels, shapes, blur)
    draw_streams(edit pass, jars, stage, time, blur)
    draw_whisks(edit pass, jars, stage, blur)
    pass.draw_quads(
      vessels,
      :add,
      glass.quad,
      (pixel, jar) => glass.gleam_at(within(jar, pixel), blur),
    )
  })
}

fn draw_jars(edit pass: RenderPass, vessels: gpu.Buffer<Vessel>, shapes: Shapes, blur: F32) {
  pass.draw_quads(
    vessels,
    :multiply,
    glass.shadow_quad,
    (pixel, jar) => glass.shadow_at(jar, within(jar, pixel)),
  )
  pass.draw_quads(
    vessels,
    :alpha,
    glass.shadow_quad,
    (pixel, jar) => glass.reflection_at(jar, shapes, within(jar, pixel)),
  )
  pass.draw_quads(
    vessels,
    :alpha,
    glass.quad,
    (pixel, jar) => glass.contents_at(jar, shapes, within(jar, pixel), blur),
  )
}

fn draw_streams(edit pass: RenderPass, jars: [Snapshot], stage: Stage, time: F32, blur: F32) {
  var trickles = List<Trickle>()
  for index, jar in jars {
    if jar.stream is some(stream) { trickles.push(Trickle(stage.origin(index), stream)) }
  }

  pass.draw_quads(
    gpu.Buffer.of(trickles),
    :alpha,
    one => one.quad(),
    (pixel, one) => one.color_at(pixel.position_2d(), time, blur),
  )
}

fn draw_whisks(edit pass: RenderPass, jars: [Snapshot], stage: Stage, blur: F32) {
  poses = List.filled_by(jar_count, k => Pose(stage.origin(k), jars[k].whisk_at, jars[k].twirl))
  pass.draw_quads(
    gpu.Buffer.of(poses),
    :alpha,
    pose => pose.quad(),
    (pixel, pose) => pose.color_at(pixel.position_2d(), blur),
  )
}

// Where a pixel is among a jar's cells.
fn within(jar: Vessel, pixel: Fragment) -> Vec2 { pixel.position_2d() - jar.origin }

fn vessel(jar: Snapshot, index: Int, stage: Stage, time: F32) -> Vessel {
  Vessel {
    index: F32(index),
    origin: stage.origin(index),
    depth: jar.depth,
    slosh: 3 * jar.agitation.powi(2),
    time,
  }
}

// A jar at rest is blended over many frames, to hide its cells' jitter. A whisked one would smear.
fn haste(jars: [Snapshot]) -> [F32; jar_count] {
  var shares: [F32; jar_count] = [1; jar_count]
  for index, jar in jars { shares[index] = 0.12 + 0.75 * jar.agitation.powi(2) }
  shares
}
