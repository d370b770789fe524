// The line under the tray, which says what happened and offers the next step.
import ./choose
import ./ice/offer
import ./play
import ./voice

pub view Message() {
  <div class="message message-{play.outcome.name}">
    <p role="status">{voice.text}</p>
    match play.outcome {
      :served => <div class="choices">
        <button class="primary" autofocus on.click={choose.next_tray()}>"Next tray"</button>
        if offer.address is some(iced) {
          <button class="ice" on.click={choose.tray_at(iced)}>"Again on ice"</button>
        }
      </div>
      :spoiled => <button class="primary" autofocus on.click={play.step_back()}>
        "Take it back"
      </button>
      :playing => {}
    }
  </div>
}
