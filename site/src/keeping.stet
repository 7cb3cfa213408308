// The one garden that the browser keeps. It's read once, as the page opens, so that no other tab
// can change this one's tree.
import ./rules/garden { Garden }
import ./rules/kept

const key = "garden"

// What this tab last read or wrote.
var last_text = Storage.get(:local, key)

pub var reopened = if @last_text is some(text) { kept.read(text) } else { none }

// Only opening a garden isn't a change, and mustn't overwrite one that another tab has made.
pub fn keep(garden: Garden) {
  text = kept.write(garden)
  if @last_text == text { return }
  _ = Storage.set(:local, key, text)
  @last_text = text
}
