// The menu, from which any tray can be chosen.
import browser
import icons { Icon }
import widgets/dialog
import ./choose
import ./editor/draft
import ./menu
import ./paint/canvas { fit_to_width }
import ./paint/picture { paint_still }
import ./panels
import ./play
import ./progress
import ./rules/tray { Tray }
import ./stars { Stars }
import ./yours { Entry }

pub view Picker(on.close) {
  action edit_a_copy() {
    skip if running

    tray = copy play.game.puzzle.start
    if draft.would_be_lost_to(tray) and not await may_replace_draft() { return }
    draft.copy_from(tray)
    panels.open(:editor)
  }

  <dialog.Dialog class="picker" aria-label="Menu" on.close={on.close()}>
    <header>
      <h2>"Menu"</h2>
      <p id="total">"{progress.total_stars} of {3 * menu.orders.size} stars"</p>
      <button class="ghost icon" aria-label="Close" on.click={on.close()}>
        <Icon name={icons.x}/>
      </button>
      <div class="specials">
        <button
          on.click={
            choose.todays_special()
            on.close()
          }
        >
          <Icon name={icons.calendar_heart}/>"Today's special"
        </button>
        <button
          on.click={
            choose.any_surprise()
            on.close()
          }
        >
          <Icon name={icons.dices}/>"Surprise me"
        </button>
        <button on.click={panels.open(:editor)}><Icon name={icons.pencil}/>"Make a tray"</button>
        <button on.click={edit_a_copy()}>
          <Icon name={icons.copy_plus}/>"Edit a copy"
        </button>
      </div>
    </header>
    <h3>"Your trays"</h3>
    <div class="cards yours" tabindex="-1">
      for entry in yours.entries { <OwnCard entry={entry} on.close={on.close()}/> }
      if yours.entries.is_empty() { <p>"Homemade trays are listed here once you play them."</p> }
    </div>
    for shift in menu.shifts {
      <h3>{shift.name}</h3>
      <div class="cards">
        for order in shift.orders {
          <Card
            id={order.id}
            title={order.title}
            tray={order.puzzle.start}
            par={order.puzzle.par()}
            on.choose={
              choose.from_menu(order)
              on.close()
            }
          />
        }
      </div>
    }
  </dialog.Dialog>
}

fn may_replace_draft() -> Bool {
  await dialog.confirm(
    "Replace your draft?",
    accept: "Replace",
    decline: "Keep it",
    is_destructive: true,
  )
}

view OwnCard(entry: Entry, on.close) {
  live floor = entry.layout.tray.floor
  live title = "{@floor.columns} by {@floor.rows}, par {entry.par}"

  <div class="own" role="group" aria-label={@title}>
    <Card
      id={entry.id}
      title={@title}
      tray={entry.layout.tray}
      par={entry.par}
      on.choose={
        choose.from_yours(entry.layout)
        on.close()
      }
    />
    <button class="ghost small" on.click={yours.remove(entry.id)}>"Remove"</button>
  </div>
}

view Card(id: Str, title: Str, tray: Tray, par: Int, on.choose) {
  live is_current = id == play.order.id

  <button
    class="plain tray-card"
    aria-current={@is_current}
    autofocus={@is_current}
    on.click={on.choose()}
  >
    <span class="thumbnail">
      <canvas aria-hidden="true" on.mount={paint_thumbnail(element, tray)}></canvas>
    </span>
    <span class="title">{title}</span>
    <Stars count={progress.stars(id, par)}/>
  </button>
}

fn paint_thumbnail(canvas: HTMLCanvasElement, tray: Tray) {
  pen = canvas.get_context("2d") else return
  fit_to_width(canvas, tray.floor, 240.0)
  paint_still(pen, tray)
}
