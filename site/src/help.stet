// How to play. Each rule has a little tray that acts it out, by the game's real rules.
import browser
import icons { Icon }
import widgets/dialog
import widgets/shortcuts
import ./device { is_calm }
import ./keys
import ./paint/canvas { fit_to_width }
import ./paint/picture { paint_picture }
import ./playback { Playback }
import ./rules/diagram
import ./rules/turn { take_turn }

// Each of these trays is tilted to the right.
data Lesson { key title: Text, text: Text, picture: Text }

const lessons: List<Lesson> = [
  Lesson {
    title: "Knocks add fizz",
    text: "A tilt slides every bottle until it stops. Each collision adds one level to every bottle in it. Resting against something adds nothing.",
    picture: "1>1 . . . ### (1)\n2^0 . . . . 3^2",
  },
  Lesson {
    title: "Five is full",
    text: "A full bottle blows its cap, once, and shoots backward, ramming whatever is there. If several are full, the lowest number goes first, and tags show the order. If they skip a place, a ram is about to fill another bottle.",
    picture: ". . . 1^0 . 2>4\n(1) . . 3>4 . .",
  },
  Lesson {
    title: "Syrup sticks",
    text: "An eruption leaves a stripe. A bottle that slides into it stops without a knock, and the next tilt pulls it free. Only an erupting bottle skids across.",
    picture: "1>0 . . ~~~ . .\n. . . ~~~ . (1)",
  },
]

pub view Help(on.close) {
  <dialog.Dialog class="help" aria-label="How to play" on.close={on.close()}>
    <header>
      <h2>"How to play"</h2>
      <button class="ghost icon" aria-label="Close" on.click={on.close()}>
        <Icon name={icons.x}/>
      </button>
    </header>
    <p>
      "Park each colored bottle on the coaster with its number, still sealed, in as few tilts as you can. "
      "The brown ones are spares, and are there to be sacrificed."
    </p>
    for lesson in lessons {
      <div class="lesson">
        <canvas aria-hidden="true" on.mount={await act_out(element, lesson.picture)}></canvas>
        <div><h3>{lesson.title}</h3><p>{lesson.text}</p></div>
      </div>
    }
    <p>
      "Hold a drag, point at an arrow, or press Shift with an arrow key, to see where the bottles would stop."
    </p>
    <shortcuts.Sheet class="keys" commands={keys.commands}/>
  </dialog.Dialog>
}

fn act_out(canvas: HTMLCanvasElement, picture: Text) {
  pen = canvas.get_context("2d") else return
  before = diagram.read(picture) else panic("a lesson's picture can't be read")
  var after = copy before
  playback = Playback.of(before, take_turn(edit after, :right))
  fit_to_width(canvas, before.floor, 600.0)
  opened = await Window.next_frame()
  loop {
    clock = (await Window.next_frame() - opened) / 1000.0

    // There's a pause before each showing, and a longer one after it.
    time = clock.floor_mod(playback.duration + 2.5) - 1.0
    if is_calm() {
      return paint_picture(pen, playback, playback.duration + 2.0, 0.0)
    }

    paint_picture(pen, playback, time, clock)
  }
}
