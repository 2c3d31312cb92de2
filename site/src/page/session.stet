// The page's state, and the loop that steps the kitchen 60 times a second and draws it.
import browser
import gpu
import graphics
import shading { Vec2, saturate, vec2 }
import ../comparing/comparison { Report }
import ../kitchen { Kitchen, Order }
import ../notebook { Entry }
import ../picture/glass
import ../picture/scene
import ../picture/stage { Stage, nearest_jar }
import ../reading { Reading }
import ../rules/lineup { JarIndex }
import ../rules/pace { steps_per_second }

// Figures that changed on every frame would be hard to read.
const steps_per_reading = 10

pub var has_gpu: Bool? = none
pub var readings: List<Reading> = []
pub var notebook_entries: List<Entry> = []
pub var report: Report? = none
pub var is_paused = false
pub var is_magnifying = false
pub var is_notebook_open = false

// Whether either of those has been in use since the last step, as it may have been during a pause.
var was_studied = false

var screen: HTMLCanvasElement? = none
var orders: List<Order> = [:whisk_all]

// This and a drag's `at` run from (0, 0) to (1, 1) across the canvas.
var lens_at = Vec2.zero()

// A drag keeps to the jar and the finger that it began with, so neither a wide stroke nor a stray
// touch spoils a neighbor's time.
data Drag { jar: JarIndex, pointer_id: Int, at: Vec2 }

var drag: Drag? = none

pub fn draw_on(canvas: HTMLCanvasElement) { @screen = canvas }

// Giving an order ends a pause, and so does taking up a whisk.
pub fn give(order: Order) {
  @orders.push(order)
  @is_paused = false
}

// Unlike the other orders, this leaves a pause as it is.
pub fn stop_comparing() { @orders.push(:stop) }

pub live is_comparing = @report?.round is not none

pub fn is_taking_part(jar: JarIndex) -> Bool { @report is some(latest) and latest.taking_part[jar] }

pub fn toggle_pause() { @is_paused = not @is_paused }

// The magnifier starts over the second jar's dressing.
pub fn toggle_magnifier() {
  (@is_magnifying, @lens_at) = (not @is_magnifying, vec2(0.375, 0.68))
  @was_studied = true
}

pub fn open_notebook() { (@is_notebook_open, @was_studied) = (true, true) }

pub fn close_notebook() { @is_notebook_open = false }

// Twelve moves take the lens from one jar to the next.
pub fn move_lens(way: Vec2) { @lens_at = (@lens_at + way / 48).map(saturate) }

fn is_stray(event: PointerEvent) -> Bool { @drag is some(held) and held.pointer_id != event.id }

fn place_of(event: PointerEvent) -> Vec2 {
  vec2(F32(event.x / max(event.width, 1)), F32(event.y / max(event.height, 1)))
}

pub fn follow(event: PointerEvent) {
  if is_stray(event) { return }
  if edit @drag is some(held) { held.at = place_of(event) } else { @lens_at = place_of(event) }
}

pub fn press(event: PointerEvent) {
  follow(event)
  if event.button != 0 or @is_magnifying or is_stray(event) { return }

  stage = Stage(F32(max(event.width, 1) / max(event.height, 1)))
  at = place_of(event)
  hand = stage.hand_at(at, nearest_jar(at))
  if not glass.contains(hand.at) or is_taking_part(hand.jar) { return }
  (@drag, @is_paused) = (Drag { jar: hand.jar, pointer_id: event.id, at }, false)
}

pub fn release(event: PointerEvent) {
  if not is_stray(event) { @drag = none }
}

// A browser may take its GPU away, as after a long sleep, and then have none for a while.
task find_gpu {
  loop {
    @has_gpu = await gpu.start()
    if @has_gpu == true {
      await gpu.lost()
      @has_gpu = none
    }

    await sleep(2s)
  }
}

// The kitchen isn't kept on the GPU, so it outlasts the loss of one.
task play {
  var kitchen = Kitchen()
  @readings = kitchen.readings()
  var last_frame = await Window.next_frame(), steps_due = 0.25
  loop {
    now = await Window.next_frame()
    seconds = (now - replace(edit last_frame, now)) / 1000
    canvas = @screen else continue
    if @has_gpu != true { continue }

    // A slow machine lets the kitchen's time fall behind, and doesn't try to catch up.
    steps_due = min(steps_due + seconds * steps_per_second, 2.25)
    if steps_due < 1 { continue }

    graphics.resize_to_display(canvas)
    stage = Stage(F32(max(canvas.width, 1)) / F32(max(canvas.height, 1)))
    while steps_due >= 1 {
      has_orders = not @orders.is_empty()
      while not @orders.is_empty() { kitchen.obey(@orders.remove(0)) }
      if not @is_paused { advance(edit kitchen, stage) }
      if has_orders or @is_paused or kitchen.steps_taken() % steps_per_reading == 0 {
        @readings = kitchen.readings()
        @notebook_entries = kitchen.notebook_entries()
        @report = kitchen.report()
      }

      steps_due -= 1
    }

    magnifier = if @is_magnifying { stage.hand_at(@lens_at, nearest_jar(@lens_at)) } else { none }
    scene.draw(kitchen, canvas, stage, magnifier)
  }
}

fn advance(edit kitchen: Kitchen, stage: Stage) {
  hand = @drag.map(held => stage.hand_at(held.at, held.jar))
  kitchen.step(hand, is_studied: @was_studied)
  @was_studied = @is_magnifying or @is_notebook_open
}
