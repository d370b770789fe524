// The line under the tray, which says what happened and offers the next step.
import ./ice/offer
import ./play
import ./show
import ./words

live text = if play.last_remark is some((remark, outcome)) and outcome == play.outcome {
  remark
} else {
  @usual_text
}

live usual_text = match play.outcome {
  :served => words.of_win(play.game)
  :spoiled => words.of_loss(play.game)
  :playing => if show.is_settled { play.notice } else { "" }
}

pub view Message() {
  <div class="message message-{play.outcome.name}">
    <p role="status">{@text}</p>
    match play.outcome {
      :served => <div class="choices">
        <button class="primary" autofocus on.click={play.begin_next()}>"Next tray"</button>
        if offer.address is some(iced) {
          <button class="ice" on.click={play.pick(iced)}>"Again on ice"</button>
        }
      </div>
      :spoiled => <button class="primary" autofocus on.click={play.step_back()}>
        "Take it back"
      </button>
      :playing => {}
    }
  </div>
}
