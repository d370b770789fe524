// The tray that's being made, as this browser keeps it. Nothing here can reach a game or a score.
import storage
import extra/undo
import ../rules/change { Change, changed }
import ../rules/code
import ../rules/layout { Layout, Plan }
import ../rules/tray { Tray }
import ../yours
import ./words

const bare = code.read("5x5") else panic("a bare tray keeps every limit")

// If another tab changes the draft, Undo here would wipe out its work.
live saved = storage.slot("do-not-shake.draft", code.of(bare), on.outside_change: @history.clear())

pub live layout = code.read(@saved.value) else bare

pub var history = undo.History<Layout>.new(Size.largest())

// Why the last edit was refused, or other news of it.
pub var notice = ""

pub fn say(notice: Str) { @notice = notice }

pub fn make(change: Change) {
  next = changed(@layout, change) catch refusal { return say(refusal.reason) }
  replace_with(next)
}

pub fn copy_from(tray: Tray) { replace_with(copy_of(tray)) }

// Whether the draft would be gone for good. Undo doesn't count, since a reload ends it.
pub fn would_be_lost_to(tray: Tray) -> Bool {
  // A tab that was frozen hasn't heard what the others saved.
  @saved.read_again()
  @layout != bare and @layout != copy_of(tray) and not yours.lists(@layout)
}

fn copy_of(tray: Tray) -> Layout {
  Layout.of(Plan.of(tray)) catch _ { panic("every tray in the game keeps the limits") }
}

fn replace_with(next: Layout) {
  if next != @layout { @history.record(@layout) }
  keep(next, "")
}

pub fn step_back() {
  var other = copy @layout
  if @history.undo(edit other) { keep(other, words.undone) }
}

pub fn step_forward() {
  var other = copy @layout
  if @history.redo(edit other) { keep(other, words.redone) }
}

fn keep(next: Layout, notice: Str) {
  @saved.set(code.of(next))
  say(notice)
}
