// The tray on its canvas, with a button for tilting on each side.
import browser
import icons { Icon }
import ./aim
import ./device { is_calm, pixel_ratio }
import ./paint/canvas { aspect, fit_to_width }
import ./paint/ghosts { paint_preview }
import ./paint/picture { paint_picture }
import ./play
import ./rules/grid { Direction }
import ./show
import ./stars { Stars }
import ./words

// The widest that the style sheet lets the tray grow, in CSS pixels.
const widest = 720.0

pub view Stage() {
  <div class="stage" style.--aspect={aspect(play.game.tray.floor)}>
    <div class="cross">
      <div
        class="tray"
        style.--lean-x={aim.lean.0}
        style.--lean-y={aim.lean.1}
        on.pointerdown={aim.press(event)}
        on.pointermove={aim.move(event)}
        on.pointerup={aim.lift(event)}
        on.pointercancel={aim.cancel(event)}
      >
        <canvas
          role="img"
          aria-label={words.of_tray(play.game.tray)}
          on.mount={await animate(element)}
        ></canvas>
        if play.outcome == :served {
          <div class="stamp">
            "Order up!" <Stars count={play.game.puzzle.stars(play.game.tilts.size)}/>
          </div>
        }
      </div>
      for direction in Direction.all {
        <button
          class="plain tilt tilt-{direction.name}"
          aria-label="Tilt {direction.name}"
          disabled={play.outcome != :playing}
          class.aimed={aim.preview?.direction == some(direction)}
          on.click={
            aim.end_key_preview()
            play.tilt(direction)
          }
          on.pointerenter={if not event.touch { aim.point_at(direction) }}
          on.pointerleave={aim.point_at(none)}
        >
          <Icon name={icons.chevron_up}/>
        </button>
      }
    </div>
  </div>
}

fn animate(canvas: HTMLCanvasElement) {
  pen = canvas.get_context("2d") else return
  loop {
    now = await Window.next_frame()
    width = min(widest, F64(Window.size().0)) * pixel_ratio()
    fit_to_width(canvas, play.game.tray.floor, width)
    paint_picture(pen, show.playback, show.time, if is_calm() { 0.0 } else { now / 1000.0 })
    if aim.preview is some(preview) { paint_preview(pen, play.game.tray.bottles, preview) }
  }
}
