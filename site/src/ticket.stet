// The waiter's ticket, which has the order, the score and the buttons.
import icons { Icon }
import ./calendar
import ./flavor { Flavor, flavor_of }
import ./hint
import ./link
import ./play
import ./progress
import ./rules/bottle { Bottle }
import ./show
import ./words

pub view Ticket() {
  live is_todays = play.address.ordinary() == :special(calendar.shown_today)

  <aside class="ticket" aria-label="Ticket">
    <hgroup>
      <p>
        {if @is_todays { "Today's special" } else { play.order.heading }}
      </p>
      <h2>{play.order.title}</h2>
    </hgroup>
    <p class="tip">{play.order.tip}</p>
    <ul aria-label="Bottles">
      for i, bottle in show.bottles key i {
        <Line index={i} bottle={bottle} flavor={flavor_of(i, show.bottles)}/>
      }
    </ul>
    <dl>
      <div><dt>"Tilts"</dt><dd id="tilts">{play.game.tilts.size}</dd></div>
      <div><dt>"Par"</dt><dd id="par">{play.game.puzzle.par()}</dd></div>
      <div>
        <dt>"Best"</dt>
        <dd id="best">{progress.best(play.order.id).map(best => "{best}") else "–"}</dd>
      </div>
    </dl>
    <div class="tools">
      <button disabled={not play.history.can_undo()} on.click={play.step_back()}>
        <Icon name={icons.undo_2}/>"Undo"
      </button>
      <button disabled={not play.history.can_redo()} on.click={play.step_forward()}>
        <Icon name={icons.redo_2}/>"Redo"
      </button>
      <button disabled={play.game.tilts.is_empty()} on.click={play.start_over()}>
        <Icon name={icons.rotate_ccw}/>"Restart"
      </button>
      <button disabled={play.outcome != :playing} on.click={hint.give()}>
        <Icon name={icons.lightbulb}/>"Hint"
      </button>
      <button class="copy-link" on.click={link.share()}>
        <Icon name={icons.link}/>"Copy link"
      </button>
    </div>
  </aside>
}

view Line(index: Int, bottle: Bottle, flavor: Flavor) {
  <li class.spent={not bottle.is_sealed}>
    <span class="number-dot" style.background-color={flavor.color}>{index + 1}</span>
    <span class="flavor">{flavor.label}</span>
    if bottle.is_parked() { <span class="parked">"on coaster"</span> }
    <span class="fizz">{words.of_fizz(bottle)}</span>
  </li>
}
