// What the game is saying to the player. Whatever is said replaces what was said before.
import ./game { Outcome }
import ./play
import ./show
import ./words

// A line holds only for one outcome, so a win or a loss that comes after it takes its place.
data Line { text: Text, outcome: Outcome, waits_for_turn: Bool }

var last = Line { text: words.how_to_tilt, outcome: :playing, waits_for_turn: true }

live is_heard = @last.outcome == play.outcome and (show.is_settled or not @last.waits_for_turn)

pub live text = match play.outcome {
  _ if @is_heard => @last.text
  :served => words.of_win(play.game)
  :spoiled => words.of_loss(play.game)
  :playing => ""
}

// This shows once any turn has played out, unless the tray is then served or lost.
pub fn say(text: Str) {
  @last = Line { text, outcome: :playing, waits_for_turn: true }
}

// This shows even during a turn, or on a tray that's served or lost.
pub fn say_at_once(text: Str) {
  @last = Line { text, outcome: play.outcome, waits_for_turn: false }
}
