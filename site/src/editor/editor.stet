// The editor. It's a dialog, so the game stays as it was behind it.
import icons { Icon }
import widgets/dialog
import ./bench { Bench }
import ./board { Board }
import ./draft
import ./hand
import ./keys { KeyGuide }
import ./verdict { Judge }
import ./words

pub view Editor(on.close) {
  <dialog.Dialog
    class="editor"
    aria-label="Make a tray"
    on.close={on.close()}
    on.keydown={keys.press(event)}
  >
    <header>
      <h2>"Make a tray"</h2>
      <button
        class="ghost icon"
        aria-label="Undo"
        disabled={not draft.history.can_undo()}
        on.click={draft.step_back()}
      >
        <Icon name={icons.undo_2}/>
      </button>
      <button
        class="ghost icon"
        aria-label="Redo"
        disabled={not draft.history.can_redo()}
        on.click={draft.step_forward()}
      >
        <Icon name={icons.redo_2}/>
      </button>
      <button class="ghost icon" aria-label="Close" on.click={on.close()}>
        <Icon name={icons.x}/>
      </button>
    </header>
    <Judge on.play={on.close()}/>
    <div class="workshop">
      <div class="easel">
        <div class="room"><Board/></div>
        <p id="notice" role="status" class.news={draft.notice != ""}>
          {if draft.notice == "" { words.of_prompt(hand.held) } else { draft.notice }}
        </p>
      </div>
      <div class="controls"><Bench/><KeyGuide/></div>
    </div>
  </dialog.Dialog>
}
