// Draws the kitchen, from back to front.
import browser
import gpu
import graphics { Frame }
import shading { Quad, black, smoothstep, vec2 }
import ./liquid { Vessel }
import ./shapes { Shapes }
import ./sheet { Sheet }
import ./stage { Stage }
import ../kitchen { Kitchen, jar_count }
import ../snapshot { Snapshot }

pub fn draw(kitchen: Kitchen, canvas: HTMLCanvasElement) {
  var frame = Frame.new(canvas)
  stage = Stage(F32(frame.width) / F32(frame.height))
  blur = stage.size.y / F32(frame.height)
  (jars, time) = (kitchen.snapshots(), kitchen.time())
  shapes = Shapes.of(edit frame, Sheet.of(kitchen.cells()), haste(jars))
  vessels =
    gpu.Buffer.of(List.filled_by(jar_count, index => vessel(jars[index], index, stage, time)))

  frame.render_to_screen(black, (edit pass) => {
    pass.camera = stage.camera()
    pass.draw_quads(
      vessels,
      :alpha,
      jar => Quad.rectangle(jar.origin + vec2(44, 65), vec2(88, 130), 0),
      (pixel, jar) => {
        at = pixel.position_2d() - jar.origin
        liquid.color_at(jar.shape_at(shapes, at), at, blur)
          .with_alpha(smoothstep(blur, 0, at.y - jar.surface(at.x)))
      },
    )
  })
}

fn vessel(jar: Snapshot, index: Int, stage: Stage, time: F32) -> Vessel {
  Vessel {
    index: F32(index),
    origin: stage.origin(index),
    depth: jar.depth,
    slosh: 3 * jar.agitation.powi(2),
    time,
  }
}

// A jar at rest is blended over many frames, to hide its cells' jitter. A whisked one would smear.
fn haste(jars: [Snapshot]) -> [F32; jar_count] {
  var shares: [F32; jar_count] = [1; jar_count]
  for index, jar in jars { shares[index] = 0.12 + 0.75 * jar.agitation.powi(2) }
  shares
}
