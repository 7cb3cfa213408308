// The one garden that the browser keeps. It's read once, as the page opens, so that no other tab
// can change this one's tree.
import widgets/toasts
import ./rules/garden { Garden }
import ./rules/kept

const key = "garden"

// What this tab last read or wrote.
var last_text = Storage.get(:local, key)

pub var reopened = if @last_text is some(text) { kept.read(text) } else { none }

var has_failed = false

task report_unreadable {
  if @last_text is not none and @reopened is none { warn("Your kept tree couldn’t be opened.") }
}

// It stays until it's dismissed, since it's about losing a tree.
fn warn(text: Str) { toasts.show(text, kind: :warning, duration: 0s) }

// Only opening a garden isn't a change, and mustn't overwrite one that another tab has made.
pub fn keep(garden: Garden) {
  text = kept.write(garden)
  if @last_text == text { return }
  @last_text = text
  if not Storage.set(:local, key, text) and not @has_failed {
    @has_failed = true
    warn("This browser can’t keep your tree. You can play on, but closing the page may lose it.")
  }
}
