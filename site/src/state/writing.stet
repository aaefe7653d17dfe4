// The player's own tune and her draft of the next, which the browser keeps for every tab.
import json { Json }
import storage
import unicode
import ../rules/tune { Written, parse }

// A tune as she typed it.
pub data Manuscript { title: Text = "", notes: Text = "" }
pub Manuscript is Json

live saved = storage.slot("own-tune", Manuscript {})

// It's none if she hasn't saved one, or it can't be read.
pub live saved_tune = tune_in(@saved.value)

// What she has typed since she last saved. It's stored too, so no tab works on an older copy.
live unsaved = storage.slot<Manuscript?>("draft", none)
pub live draft = @unsaved.value else @saved.value
pub live hides_saved_tune = @saved_tune is not none and @draft != @saved.value

fn tune_in(own: Manuscript) -> Written? {
  title = unicode.trim(own.title)
  parse(if title.is_empty() { "My tune" } else { title }, own.notes) catch _ { return none }
}

pub fn revise(own: Manuscript) { @unsaved.set(own) }

pub fn discard_draft() { @unsaved.set(none) }

pub fn save_draft() {
  @saved.set(@draft)
  if not @saved.has_failed { discard_draft() }
}
