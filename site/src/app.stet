import icons { Icon }
import widgets/dialog
import ./editor/draft
import ./editor/editor { Editor }
import ./help { Help }
import ./keys
import ./link { BrowserCopier, Copier }
import ./message { Message }
import ./panels
import ./picker { Picker }
import ./play
import ./sound
import ./stage { Stage }
import ./ticket { Ticket }

with Copier = BrowserCopier {}

// Only an edit, an undo, a redo or Edit a copy ever changes the draft.
claim never uses draft.keep except [
  draft.make,
  draft.step_back,
  draft.step_forward,
  draft.copy_from,
]

// A draft that would be lost is replaced only if the player says so.
claim before draft.copy_from(tray) {
  draft.would_be_lost_to(tray) returned false or dialog.confirm returned true
}

view Page() {
  <div class="diner light" on.keydown={keys.press(event)}>
    <header class="sign">
      <h1>"Do Not " <em>"Shake"</em></h1>
      <button class="ghost" on.click={panels.open(:menu)}>
        <Icon name={icons.book_open}/>"Menu"
      </button>
      <button class="ghost icon" aria-label="How to play" on.click={panels.open(:help)}>
        <Icon name={icons.circle_question_mark}/>
      </button>
      <button
        class="ghost icon"
        aria-label="Sound"
        aria-pressed={sound.is_on}
        on.click={sound.toggle()}
      >
        <Icon name={if sound.is_on { icons.volume_2 } else { icons.volume_x }}/>
      </button>
    </header>
    <main>
      <div class="setting"><Stage/><Message/></div>
      <Ticket/>
    </main>
    if panels.shown == some(:menu) { <Picker on.close={panels.close()}/> }
    if panels.shown == some(:help) { <Help on.close={panels.close()}/> }
    if panels.shown == some(:editor) { <Editor on.close={panels.close()}/> }
    <dialog.ConfirmDialog/>
  </div>
}
