import browser
import ./play

// The clipboard is behind a port, so that a test can have it refuse.
pub port Copier {
  write(text: Str) within 10m -> copied | refused
}

pub data BrowserCopier {}

pub BrowserCopier is Copier {
  fn write(self, text: Str) -> Copier.write {
    if await Clipboard.write(text) { :copied } else { :refused }
  }
}

// Copies the whole address of the tray that's out, and nothing else that's in the address bar.
pub action share() {
  restart if running

  link = "{window.location.origin}{window.location.pathname}{play.address.href()}"
  answer = await Copier.write(link)
  play.remark(if answer is :copied { "Link copied." } else { link })
}
