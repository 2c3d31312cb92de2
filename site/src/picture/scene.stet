// Draws the kitchen, from back to front.
import browser
import gpu
import graphics { Fragment, Frame, RenderPass }
import shading { Vec2, black }
import ./glass
import ./lens { Lens }
import ./liquid { Vessel }
import ./room
import ./shapes { Shapes }
import ./sheet { Sheet }
import ./stage { Stage }
import ./trickle { Trickle }
import ./wires { Pose }
import ../kitchen { Hand, Kitchen }
import ../rules/lineup { jar_count }
import ../rules/pace { steps_per_second }
import ../snapshot { Snapshot }

// The shaders' time starts again each hour, before it outgrows an F32's precision.
const steps_per_hour = 3600 * steps_per_second

// `magnifier` is where the cook is holding the magnifying glass, if they are.
pub fn draw(kitchen: Kitchen, canvas: HTMLCanvasElement, stage: Stage, magnifier: Hand?) {
  var frame = Frame.new(canvas)
  blur = stage.size.y / F32(frame.height)
  (jars, time) =
    (kitchen.snapshots(), F32(kitchen.steps_taken() % steps_per_hour) / steps_per_second)
  sheet = Sheet.of(kitchen.cells())
  shapes = Shapes.of(edit frame, sheet, haste(jars))
  vessels =
    gpu.Buffer.of(List.filled_by(jar_count, index => vessel(jars[index], index, stage, time)))

  frame.render_to_screen(black, (edit pass) => {
    pass.camera = stage.camera()
    pass.fill(pixel => room.color_at(pixel.position_2d(), time, blur))
    draw_jars(edit pass, vessels, shapes, blur)
    draw_streams(edit pass, jars, stage, time, blur)
    draw_whisks(edit pass, jars, stage, blur)
    pass.draw_quads(
      vessels,
      :add,
      glass.quad,
      (pixel, jar) => glass.gleam_at(within(jar, pixel), blur),
    )

    if magnifier is some(hand) {
      origin = stage.origin(hand.jar)
      draw_lens(
        edit pass,
        Lens { center: origin + hand.at, jar: u8(hand.jar), origin },
        sheet,
        time,
        blur,
      )
    }
  })
}

fn draw_jars(edit pass: RenderPass, vessels: gpu.Buffer<Vessel>, shapes: Shapes, blur: F32) {
  pass.draw_quads(
    vessels,
    :multiply,
    glass.shadow_quad,
    (pixel, jar) => glass.shadow_at(jar, within(jar, pixel)),
  )
  pass.draw_quads(
    vessels,
    :alpha,
    glass.shadow_quad,
    (pixel, jar) => glass.reflection_at(jar, shapes, within(jar, pixel)),
  )
  pass.draw_quads(
    vessels,
    :alpha,
    glass.quad,
    (pixel, jar) => glass.contents_at(jar, shapes, within(jar, pixel), blur),
  )
}

fn draw_streams(edit pass: RenderPass, jars: [Snapshot], stage: Stage, time: F32, blur: F32) {
  var trickles = List<Trickle>()
  for index, jar in jars {
    if jar.stream is some(stream) { trickles.push(Trickle(stage.origin(index), stream)) }
  }

  pass.draw_quads(
    gpu.Buffer.of(trickles),
    :alpha,
    one => one.quad(),
    (pixel, one) => one.color_at(pixel.position_2d(), time, blur),
  )
}

fn draw_whisks(edit pass: RenderPass, jars: [Snapshot], stage: Stage, blur: F32) {
  poses = List.filled_by(jar_count, k => Pose(stage.origin(k), jars[k].whisk_at, jars[k].twirl))
  pass.draw_quads(
    gpu.Buffer.of(poses),
    :alpha,
    pose => pose.quad(),
    (pixel, pose) => pose.color_at(pixel.position_2d(), blur),
  )
}

fn draw_lens(edit pass: RenderPass, lens: Lens, sheet: Sheet, time: F32, blur: F32) {
  pass.draw_quads(
    gpu.Buffer.of([lens]),
    :alpha,
    one => one.quad(),
    (pixel, one) => one.color_at(sheet, pixel.position_2d(), time, blur),
  )
}

// Where a pixel is among a jar's cells.
fn within(jar: Vessel, pixel: Fragment) -> Vec2 { pixel.position_2d() - jar.origin }

fn vessel(jar: Snapshot, index: Int, stage: Stage, time: F32) -> Vessel {
  Vessel {
    index: F32(index),
    origin: stage.origin(index),
    depth: jar.depth,
    slosh: 3 * jar.agitation.powi(2),
    time,
  }
}

// A jar at rest is blended over many frames, to hide its cells' jitter. A whisked one would smear.
fn haste(jars: [Snapshot]) -> [F32; jar_count] {
  var shares: [F32; jar_count] = [1; jar_count]
  for index, jar in jars { shares[index] = 0.12 + 0.75 * jar.agitation.powi(2) }
  shares
}
