// The page: a picture of the jars, with a bar above it and a card below each jar.
import browser
import shading { vec2 }
import site
import widgets/shortcuts { Command }
import widgets/tooltips
import ./page/card { Card }
import ./page/compare { Compare }
import ./page/notebook_dialog { NotebookDialog }
import ./page/session
import ./page/top_bar { TopBar }

const config = site.Config { wasm: ["site/src/kitchen"] }

const lens_moves = [
  Command { id: vec2(-1, 0), label: "Move the magnifier left", keys: "left" },
  Command { id: vec2(1, 0), label: "Move the magnifier right", keys: "right" },
  Command { id: vec2(0, -1), label: "Move the magnifier up", keys: "up" },
  Command { id: vec2(0, 1), label: "Move the magnifier down", keys: "down" },
]

view Page() {
  var listener = shortcuts.Listener()
  var is_compare_open = false

  <main
    class="dark"
    on.keydown={
      if session.is_magnifying and @listener.press(event, lens_moves) is some(way) {
        session.move_lens(way)
      }
    }
  >
    <TopBar on.compare={@is_compare_open = true}/>
    <div class="counter">
      <Picture/>
      for jar, reading in session.readings key jar {
        <Card
          jar={jar}
          reading={reading}
          is_taking_part={session.is_taking_part(jar)}
          on.order={session.give(value)}
        />
      }
    </div>
    if session.has_gpu == false { <p class="alert no-gpu">"This page needs WebGPU."</p> }
    if session.is_notebook_open {
      <NotebookDialog entries={session.notebook_entries} on.close={session.close_notebook()}/>
    }
    if @is_compare_open { <Compare on.close={@is_compare_open = false}/> }
    <tooltips.Tooltips/>
  </main>
}

view Picture() {
  <canvas
    role="img"
    aria-label="Four glass jars of golden oil and red vinegar, on a kitchen counter"
    on.mount={session.draw_on(element)}
    on.pointerdown={session.press(event)}
    on.pointermove={session.follow(event)}
    on.pointerup={session.release(event)}
    on.pointercancel={session.release(event)}
  ></canvas>
}
