// The editor's keyboard commands, which take the place of the game's while it's open.
import widgets/shortcuts { Command }
import ../panels
import ../progress
import ../rules/bottle { Fizz, full }
import ../rules/grid { Direction }
import ../show
import ./draft
import ./hand
import ./words

type Action =
  | go(Direction)
  | add_bottle
  | add_glass
  | add_syrup
  | coaster(Int)
  | turn
  | fizz
  | move
  | remove
  | undo
  | redo
  | escape

const commands: List<Command<Action>> = [
  Command { id: :go(:up), label: "Square above", keys: "up" },
  Command { id: :go(:down), label: "Square below", keys: "down" },
  Command { id: :go(:left), label: "Square to the left", keys: "left" },
  Command { id: :go(:right), label: "Square to the right", keys: "right" },
  Command { id: :add_bottle, label: "Add a bottle", keys: "b" },
  Command { id: :add_glass, label: "Add a glass", keys: "g" },
  Command { id: :add_syrup, label: "Add syrup", keys: "s" },
  Command { id: :coaster(0), label: "Coaster for bottle 1", keys: "1" },
  Command { id: :coaster(1), label: "Coaster for bottle 2", keys: "2" },
  Command { id: :coaster(2), label: "Coaster for bottle 3", keys: "3" },
  Command { id: :coaster(3), label: "Coaster for bottle 4", keys: "4" },
  Command { id: :coaster(4), label: "Coaster for bottle 5", keys: "5" },
  Command { id: :coaster(5), label: "Coaster for bottle 6", keys: "6" },
  Command { id: :turn, label: "Turn the cap", keys: "t" },
  Command { id: :fizz, label: "Change the fizz", keys: "f" },
  Command { id: :move, label: "Pick up or put down", keys: "m" },
  Command { id: :remove, label: "Remove", keys: "delete" },
  Command { id: :remove, label: "Remove", keys: "backspace" },
  Command { id: :undo, label: "Undo", keys: "z" },
  Command { id: :redo, label: "Redo", keys: "y" },
  Command { id: :escape, label: "Put back, or leave", keys: "escape" },
]

var listener = shortcuts.Listener()

pub fn press(event: KeyEvent) {
  // Each change to a game is shown, and each score is recorded. So nothing that's called from here
  // changes either, which covers every edit, undo and redo.
  claim never uses show.start
  claim never uses progress.keep
  claim never uses progress.record

  command = @listener.press(event, commands) else return
  top = hand.things.first().map(thing => copy thing)
  bottles = copy draft.layout.tray.bottles
  match (command, top) {
    (:go(direction), _) => hand.step(direction)
    (:add_bottle, _) => draft.make(:add_bottle(hand.cell))
    (:add_glass, _) => draft.make(:add_glass(hand.cell))
    (:add_syrup, _) => draft.make(:add_syrup(hand.cell))
    (:coaster(i), _) if i >= bottles.size => draft.say(words.of_no_such_bottle(i))
    (:coaster(i), _) => draft.make(:put(:coaster(i), hand.cell))
    (:turn, some(:bottle(i))) => draft.make(:turn(i, Direction.all[(Int(bottles[i].cap) + 1) % 4]))
    (:fizz, some(:bottle(i))) => draft.make(:fill(i, Fizz((bottles[i].fizz + 1) % full)))
    (:turn | :fizz, _) => draft.say(words.of_no_bottle_at(hand.cell))
    (:move, _) if hand.held is not none => hand.press(hand.cell)
    (:move, some(thing)) => hand.lift(thing)
    (:remove, some(thing)) => draft.make(:remove(thing))
    (:move | :remove, none) => draft.say(words.of_nothing_at(hand.cell))
    (:undo, _) => draft.step_back()
    (:redo, _) => draft.step_forward()
    (:escape, _) => if hand.held is none { panels.close() } else { hand.let_go() }
  }
}

// A line for each key would be longer than the editor is high.
pub view KeyGuide() {
  <p class="guide">
    "The arrows choose a square. " <kbd>"B"</kbd> " " <kbd>"G"</kbd> " " <kbd>"S"</kbd>
    " add a bottle, a glass or syrup, and a bottle's number puts its coaster there. "
    <kbd>"T"</kbd> " turns, " <kbd>"F"</kbd> " changes fizz, " <kbd>"M"</kbd> " moves and "
    <kbd>"Delete"</kbd> " removes. " <kbd>"Z"</kbd> " undoes and " <kbd>"Y"</kbd> " redoes."
  </p>
}
