// The page: a picture of the jars, with a bar above it and a card below each jar.
import browser
import icons { Icon }
import shading { vec2 }
import site
import widgets/shortcuts { Command }
import widgets/tooltips
import ./page/card { Card }
import ./page/compare { Compare }
import ./page/notebook_dialog { NotebookDialog }
import ./page/session
import ./page/standing { Standing }

const config = site.Config { wasm: ["site/src/kitchen"] }

const lens_moves = [
  Command { id: vec2(-1, 0), label: "Move the magnifier left", keys: "left" },
  Command { id: vec2(1, 0), label: "Move the magnifier right", keys: "right" },
  Command { id: vec2(0, -1), label: "Move the magnifier up", keys: "up" },
  Command { id: vec2(0, 1), label: "Move the magnifier down", keys: "down" },
]

view Page() {
  var listener = shortcuts.Listener()
  var is_compare_open = false

  <main
    class="dark"
    on.keydown={
      if session.is_magnifying and @listener.press(event, lens_moves) is some(way) {
        session.move_lens(way)
      }
    }
  >
    <TopBar on.compare={@is_compare_open = true}/>
    <div class="counter">
      <Picture/>
      for jar, reading in session.readings key jar {
        <Card
          jar={jar}
          reading={reading}
          is_taking_part={session.is_taking_part(jar)}
          on.order={session.give(value)}
        />
      }
    </div>
    if session.has_gpu == false { <p class="alert no-gpu">"This page needs WebGPU."</p> }
    if session.is_notebook_open {
      <NotebookDialog entries={session.notebook_entries} on.close={session.close_notebook()}/>
    }
    if @is_compare_open { <Compare on.close={@is_compare_open = false}/> }
    <tooltips.Tooltips/>
  </main>
}

view TopBar(on.compare) {
  var is_verdict_put_away = false

  task bring_box_back {
    run while session.is_comparing

    @is_verdict_put_away = false
  }

  <header>
    <hgroup>
      <h1>"Oil, Vinegar and Mustard"</h1>
      if session.is_magnifying {
        <p>"Each cell on a droplet's edge has room for four grains of mustard."</p>
      } else {
        <p>"Drag in a jar to whisk it. Which recipe stays blended longest?"</p>
      }
    </hgroup>
    <div class="row">
      <button class="ghost" on.click={on.compare()}>
        <Icon name={icons.scale}/><span>"Compare"</span>
      </button>
      <button class="ghost" on.click={session.open_notebook()}>
        <Icon name={icons.notebook_pen}/><span>"Notebook"</span>
      </button>
      <button
        class="ghost"
        aria-pressed={session.is_magnifying}
        data-tip="The pointer or the arrow keys move the magnifier."
        on.click={session.toggle_magnifier()}
      >
        <Icon name={icons.search}/><span>"Magnify"</span>
      </button>
      <button class="ghost" aria-pressed={session.is_paused} on.click={session.toggle_pause()}>
        <Icon name={icons.pause}/><span>"Pause"</span>
      </button>
      <button
        class="primary"
        data-tip={
          if session.is_comparing {
            "The jars that are left out get the same strokes."
          } else {
            "Every jar gets the same strokes."
          }
        }
        on.click={session.give(:whisk_all)}
      >
        <Icon name={icons.tornado}/>"Whisk all"
      </button>
    </div>
    if session.report is some(report) and not @is_verdict_put_away {
      <div class="own-line">
        <div class="standing">
          <span role="status"><Standing report={report}/></span>
          if session.is_comparing {
            <button class="small" on.click={session.stop_comparing()}>"Stop"</button>
          } else {
            <button
              class="ghost icon small"
              aria-label="Put the verdict away"
              on.click={@is_verdict_put_away = true}
            >
              <Icon name={icons.x}/>
            </button>
          }
        </div>
      </div>
    }
  </header>
}

view Picture() {
  <canvas
    role="img"
    aria-label="Four glass jars of golden oil and red vinegar, on a kitchen counter"
    on.mount={session.draw_on(element)}
    on.pointerdown={session.press(event)}
    on.pointermove={session.follow(event)}
    on.pointerup={session.release(event)}
    on.pointercancel={session.release(event)}
  ></canvas>
}
