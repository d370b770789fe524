import browser
import ./address { Address }
import ./play
import ./voice
import ./words

// The clipboard is behind a port, so that a test can have it refuse.
pub port Copier {
  write(text: Str) within 10m -> copied | refused
}

pub data BrowserCopier {}

pub BrowserCopier is Copier {
  fn write(self, text: Str) -> Copier.write {
    if await Clipboard.write(text) { :copied } else { :refused }
  }
}

// Copies the link to the tray that's out.
pub action share() {
  restart if running

  voice.say_at_once(await copy_address(play.address))
}

// Copies a tray's whole address, and nothing else that's in the address bar. Returns what to say.
pub fn copy_address(address: Address) -> Text {
  link = "{window.location.origin}{window.location.pathname}{address.href()}"
  if await Copier.write(link) is :copied { words.link_copied } else { link }
}
