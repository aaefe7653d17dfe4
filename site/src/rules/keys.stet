// The key that plays each place on the table, and how a press of it is recognized.

const names: List<Text> = ["1", "2", "3", "4", "5", "6", "7", "8", "9", "Q", "W", "E"]

// This many places are played by their own numbers.
pub const digits = 9

pub fn name_at(place: Int) -> Text { names[place] }

// The number of the glass that a key plays, or 0 for the bowl. It's none if the key is the
// browser's.
pub fn number_for(event: KeyEvent, glasses: Int) -> Int? {
  if event.ctrl or event.alt or event.meta { return none }
  number_on_key(event) else number_for_letter(event, glasses)
}

// The top row goes by where a key is, since some layouts need Shift for their digits. The keypad
// goes by what it types, since its keys are arrows without Num Lock.
fn number_on_key(event: KeyEvent) -> Int? {
  if event.code == "Numpad{event.key}" { return event.key.to_int() }
  event.code.strip_prefix("Digit")?.to_int()
}

// A letter goes by what it types, since that's what its card shows, unless the keyboard has another
// alphabet. It's left to the browser if its place has no glass.
fn number_for_letter(event: KeyEvent, glasses: Int) -> Int? {
  is_ascii = event.key.bytes.all(byte => byte < 128)
  letter = if is_ascii { event.key } else { try event.code.strip_prefix("Key") }
  place = try names.find(letter.upper_ascii())
  if digits <= place < glasses { place + 1 } else { none }
}
