// The messages that lie over the page. Each is about the hunt that's showing, and goes with it.
//
// A toast can be taken back only by stopping the action that waits for its button. So these have a
// blank button, which style.css hides.
import widgets/toasts

// The clipboard is behind a port, so that a test can have it refuse or be slow.
pub port Copier {
  write(text: Str) within forever -> copied | refused
}

pub data BrowserCopier {}

pub BrowserCopier is Copier {
  fn write(self, text: Str) -> Copier.write {
    if await Clipboard.write(text) { :copied } else { :refused }
  }
}

pub action show_briefly(text: Text, kind: toasts.Kind = :info) {
  restart if running

  _ = await toasts.show_with_button(text, "", kind: kind, duration: 5s)
}

action show_until_closed(text: Text) {
  overlap if running

  _ = await toasts.show_with_button(text, "", duration: 0s)
}

pub action offer_link(link: Text) {
  skip if running

  if await Copier.write(link) is :copied {
    show_briefly("The link is copied.", kind: :success)
  } else {
    show_until_closed("Send them this link: {link}")
  }
}

// That includes one that's still waiting for the clipboard.
pub fn close_all() {
  offer_link.stop()
  show_briefly.stop()
  show_until_closed.stop()
}
