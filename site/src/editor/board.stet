// The draft, painted as it would be in play, with a button over each square.
import browser
import ../device { pixel_ratio }
import ../paint/canvas { aspect, fit_in_square }
import ../paint/floor { rim }
import ../paint/picture { paint_still, span }
import ../rules/change { things_at }
import ../rules/grid { Cell }
import ../rules/tray { Tray }
import ../words as game_words
import ./draft
import ./hand
import ./words

pub view Board() {
  var canvas: HTMLCanvasElement? = none
  live tray = hand.shown.tray
  live floor = @tray.floor

  task take_focus { hand.focus() }

  task repaint {
    restart on @canvas is none, @tray

    if @canvas is some(canvas) { paint(canvas, @tray) }
  }

  <div class="board" style.--aspect={aspect(@floor)}>
    <canvas role="img" aria-label={game_words.of_tray(@tray)} on.mount={@canvas = element}></canvas>
    <div
      class="squares"
      role="group"
      aria-label="Squares"
      style.--columns={@floor.columns}
      style.inset-inline="{100.0 * rim / span(@floor.columns)}%"
      style.inset-block="{100.0 * rim / span(@floor.rows)}%"
    >
      for row in 0..@floor.rows {
        for column in 0..@floor.columns { <Square cell={Cell { column, row }}/> }
      }
    </div>
  </div>
}

view Square(cell: Cell) {
  live is_chosen = cell == hand.cell

  <button
    id="square-{cell.name()}"
    class="plain square"
    aria-label={words.of_square(draft.layout, cell)}
    aria-current={@is_chosen}
    tabindex={if @is_chosen { 0 } else { -1 }}
    class.filled={not things_at(draft.layout, cell).is_empty()}
    on.click={hand.click(cell, event)}
    on.pointerdown={hand.grab(event)}
    on.pointermove={hand.drag(cell, event)}
    on.pointerup={hand.release()}
    on.pointercancel={hand.cancel_drag()}
  ></button>
}

// The most that the style sheet lets the tray measure either way, in CSS pixels.
const longest = 560.0

fn paint(canvas: HTMLCanvasElement, tray: Tray) {
  pen = canvas.get_context("2d") else return
  fit_in_square(canvas, tray.floor, longest * pixel_ratio())
  paint_still(pen, tray)
}
