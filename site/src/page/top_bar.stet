// The bar above the jars: the title, the buttons, and a box for a comparison's round or verdict.
import icons { Icon }
import ./session
import ./standing { Standing }
import ../comparing/comparison { Report }

pub view TopBar(on.compare) {
  <header>
    <hgroup>
      <h1>"Oil, Vinegar and Mustard"</h1>
      if session.is_magnifying {
        <p>"Each cell on a droplet's edge has room for four grains of mustard."</p>
      } else {
        <p>"Drag in a jar to whisk it. Which recipe stays blended longest?"</p>
      }
    </hgroup>
    <div class="row">
      <button class="ghost" on.click={on.compare()}>
        <Icon name={icons.scale}/><span>"Compare"</span>
      </button>
      <button class="ghost" on.click={session.open_notebook()}>
        <Icon name={icons.notebook_pen}/><span>"Notebook"</span>
      </button>
      <button
        class="ghost"
        aria-pressed={session.is_magnifying}
        data-tip="The pointer or the arrow keys move the magnifier."
        on.click={session.toggle_magnifier()}
      >
        <Icon name={icons.search}/><span>"Magnify"</span>
      </button>
      <button class="ghost" aria-pressed={session.is_paused} on.click={session.toggle_pause()}>
        <Icon name={icons.pause}/><span>"Pause"</span>
      </button>
      <button
        class="primary"
        data-tip={
          if session.is_comparing {
            "The jars that are left out get the same strokes."
          } else {
            "Every jar gets the same strokes."
          }
        }
        on.click={session.give(:whisk_all)}
      >
        <Icon name={icons.tornado}/>"Whisk all"
      </button>
    </div>
    if session.report is some(report) { <ComparisonBox report={report}/> }
  </header>
}

view ComparisonBox(report: Report) {
  var is_put_away = false

  // A task starts whenever its condition turns true, so this runs once for each new comparison.
  task come_back_at_next_start {
    run while session.is_comparing

    @is_put_away = false
  }

  if not @is_put_away {
    <div class="own-line">
      <div class="standing">
        <span role="status"><Standing report={report}/></span>
        if session.is_comparing {
          <button class="small" on.click={session.stop_comparing()}>"Stop"</button>
        } else {
          <button
            class="ghost icon small"
            aria-label="Put the verdict away"
            on.click={@is_put_away = true}
          >
            <Icon name={icons.x}/>
          </button>
        }
      </div>
    </div>
  }
}
