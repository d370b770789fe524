// The menu, from which any tray can be chosen.
import browser
import icons { Icon }
import widgets/dialog
import ./menu { Order }
import ./paint/picture { paint_picture, span }
import ./play
import ./playback { Playback }
import ./progress
import ./stars { Stars }

pub view Picker(on.close) {
  fn choose(order: Order) {
    play.begin(order)
    on.close()
  }

  <dialog.Dialog class="picker" aria-label="Menu" on.close={on.close()}>
    <header>
      <h2>"Menu"</h2>
      <p id="total">"{progress.total_stars} of {3 * menu.orders.size} stars"</p>
      <button class="ghost icon" aria-label="Close" on.click={on.close()}>
        <Icon name={icons.x}/>
      </button>
    </header>
    <div class="specials">
      <button
        on.click={
          play.begin_special()
          on.close()
        }
      >
        <Icon name={icons.calendar_heart}/>"Today's special"
      </button>
      <button
        on.click={
          play.begin_surprise()
          on.close()
        }
      >
        <Icon name={icons.dices}/>"Surprise me"
      </button>
    </div>
    for shift in menu.shifts {
      <h3>{shift.name}</h3>
      <div class="cards">
        for order in shift.orders { <Card order={order} on.choose={choose(order)}/> }
      </div>
    }
  </dialog.Dialog>
}

view Card(order: Order, on.choose) {
  live is_current = order.title == play.order.title

  <button
    class="plain tray-card"
    aria-current={@is_current}
    autofocus={@is_current}
    on.click={on.choose()}
  >
    <span class="thumbnail">
      <canvas aria-hidden="true" on.mount={paint_thumbnail(element, order)}></canvas>
    </span>
    <span class="title">{order.title}</span>
    <Stars count={progress.stars(order)}/>
  </button>
}

fn paint_thumbnail(canvas: HTMLCanvasElement, order: Order) {
  pen = canvas.get_context("2d") else return
  tray = order.puzzle.start
  canvas.width = 240
  canvas.height = (240.0 * span(tray.floor.rows) / span(tray.floor.columns)).to_int_clamped()
  paint_picture(pen, Playback { before: tray }, 0.0, 0.0)
}
