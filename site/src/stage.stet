// The canvas, the loop that keeps it painted, and the pointers on it.
import browser
import icons { Icon }
import ./paint/brush { Pen }
import ./paint/hints
import ./paint/picture
import ./paint/theater
import ./performance
import ./replaying { ReplayButton }
import ./rules/pose { at_ease }
import ./shape/camera { Camera }
import ./shape/vector { Vector, xy }
import ./show/grip { handle_at }
import ./show/show { Show }
import ./sound { SoundButton }

var camera = Camera {}

// Where on the stage the pointer is, if it's over it.
var pointer: Vector? = none
var is_over_him = false

// Whether the latest press was a finger's or a pen's.
var was_pressed_by_touch = false

fn keep_scenery_painted(canvas: HTMLCanvasElement) {
  ResizeObserver(_ => {
    @camera = Camera { width: F64(canvas.client_width), height: F64(canvas.client_height) }
    performance.note_resize()
    if picture.fresh_pen(canvas, @camera) is some(pen) { theater.draw_theater(pen, @camera) }
  }).observe(canvas)
}

fn animate(canvas: HTMLCanvasElement) {
  var last_frame = await Window.next_frame()
  loop {
    now = await Window.next_frame()

    // A hidden tab gets no frames, so a long gap counts as a short one.
    cues = performance.advance(min(now - last_frame, 250.0) / 1000.0)
    for cue in cues { sound.play(cue) }
    last_frame = now
    pen = picture.fresh_pen(canvas, @camera) else return
    draw(pen)
  }
}

fn draw(pen: Pen) {
  picture.draw_scene(pen, performance.shown)
  if performance.marked is some(spot) { hints.draw_mark(pen, performance.shown.figure(), spot) }
  if performance.replay is not none { return }
  show = performance.now
  match performance.tool {
    :hand => draw_hints(pen, show)
    :needle => if @pointer is some(point) {
      hints.draw_needle(pen, show.figure(), point, performance.thread)
    }
  }
}

// The hints are placed for a man who's standing quietly, and would be in the way otherwise.
fn draw_hints(pen: Pen, show: Show) {
  is_still = performance.aim == at_ease and performance.grips.is_empty() and show.act is none
  if not is_still or show.mood.words() is not none { return }
  for handle in performance.untried { hints.draw_hint(pen, show.figure(), handle, show.seconds) }
}

fn point_of(event: PointerEvent) -> Vector { @camera.to_stage(xy(event.x, event.y)) }

fn press(event: PointerEvent) {
  @pointer = point_of(event)
  @was_pressed_by_touch = event.touch or event.pen
  if event.button == 0 { performance.press(event.id, point_of(event)) }
}

// A mouse's menu swallows the release of its button. A long press calls for a menu too, but that's
// only a player who hasn't moved yet.
fn answer_call_for_menu(event: PointerEvent) {
  if @was_pressed_by_touch { event.prevent_default() } else { performance.let_go_of_everything() }
}

fn move(event: PointerEvent) {
  @pointer = point_of(event)
  @is_over_him = handle_at(performance.now.figure(), point_of(event)) is not none
  performance.drag(event.id, point_of(event))
}

// A button that's released over another window is never reported.
task let_go_when_interrupted {
  loop {
    await Window.wait_for(["blur"])
    performance.let_go_of_everything()
  }
}

pub view Stage() {
  live is_replaying = performance.replay is not none
  live is_sewing = performance.tool == :needle and not @is_replaying

  <div class="stage">
    <canvas aria-hidden="true" on.mount={keep_scenery_painted(element)}></canvas>
    <canvas
      id="gentleman"
      role="img"
      aria-label="A padded gentleman in a tight suit"
      class.can-grab={@is_over_him and not @is_replaying}
      class.grabbing={not performance.grips.is_empty()}
      class.sewing={@is_sewing}
      on.pointerleave={@pointer = none}
      on.pointerdown={press(event)}
      on.pointermove={move(event)}
      on.pointerup={performance.let_go(event.id)}
      on.pointercancel={performance.let_go(event.id)}
      on.contextmenu={answer_call_for_menu(event)}
      on.mount={await animate(element)}
    ></canvas>
    <p class="sr-only" role="status">{performance.shown.mood.words() else ""}</p>
    <div class="tools" role="group" aria-label="Tool">
      <ToolButton tool={:hand}><Icon name={icons.hand}/>"Pull"</ToolButton>
      <ToolButton tool={:needle}><Icon name={icons.spool}/>"Sew"</ToolButton>
    </div>
    <div class="extras">
      <ReplayButton id="replay-latest" run={performance.now.incidents.runs.first()}/>
      <SoundButton/>
    </div>
    if @is_replaying { <p class="replay-sign">"Replay"</p> }
    if @is_sewing {
      <p class="caption">"Drag along a seam to sew it with {performance.thread.name} thread."</p>
    }
  </div>
}

view ToolButton(tool: performance.Tool, children: view()) {
  <button
    type="button"
    aria-pressed={performance.tool == tool}
    on.click={performance.pick_up(tool)}
  >
    children()
  </button>
}
