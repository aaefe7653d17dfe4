// A table of wineglasses, to tune with water and play with a wet finger.
import icons { Icon }
import widgets/tooltips
import ./rules/keys
import ./sound/speaker { Speaker }
import ./sound/web_speaker { WebSpeaker }
import ./state/arranging
import ./state/dinner
import ./state/playing
import ./state/waking
import ./views/advice { Advice }
import ./views/finger_bowl { FingerBowl }
import ./views/place { Table }
import ./views/score { Score }
import ./views/shelves { Shelves }

with Speaker = WebSpeaker {}

view Page() {
  <main
    class="room dark"
    // A mouse may start the sound as it's pressed, but a finger only as it's lifted.
    on.pointerdown={waking.press(is_touch: event.touch or event.pen)}
    on.pointerup={Speaker.wake()}
    // A screen reader may send only a click.
    on.click={Speaker.wake()}
    on.keydown={press_key(event)}
    on.keyup={playing.lift(:keyboard(event.code))}
  >
    <header>
      <h1>"A Table of Glasses"</h1>
      <CupboardButton/>
      <button class="ghost" on.click={arranging.line_up()}>
        <Icon name={icons.chart_no_axes_column_increasing}/>"Line them up"
      </button>
      <button class="ghost" on.click={arranging.change_glasses()}>
        <Icon name={icons.shuffle}/>"Other glasses"
      </button>
      <SoundButton/>
    </header>
    <Score/>
    <Table/>
    <footer>
      <FingerBowl/>
      <Advice/>
      <KeysHint/>
    </footer>
    <tooltips.Tooltips popup_class="tip"/>
  </main>
}

view CupboardButton() {
  var is_open = false

  <button class="ghost" id="cupboard" on.click={@is_open = true}>
    <Icon name={icons.wine}/>"Cupboard"
  </button>
  if @is_open { <Shelves on.close={@is_open = false}/> }
}

view SoundButton() {
  var is_muted = false

  fn toggle() {
    @is_muted = not @is_muted
    Speaker.wake()
    Speaker.set_muted(@is_muted)
  }

  <button class="ghost icon" aria-label="Mute" aria-pressed={@is_muted} on.click={toggle()}>
    <Icon name={if @is_muted { icons.volume_x } else { icons.volume_2 }}/>
  </button>
}

view KeysHint() {
  live count = dinner.pieces.size

  <p class="keys">
    "Or hold "
    <kbd>"1"</kbd>
    if @count > 1 {
      " to "
      <kbd>"{min(@count, keys.digits)}"</kbd>
    }
    for place in keys.digits..@count {
      " "
      <kbd>{keys.name_at(place)}</kbd>
    }
    " to circle, and press "
    <kbd>"0"</kbd>
    " to dip."
  </p>
}

fn press_key(event: KeyEvent) {
  waking.press()
  if event.ctrl or event.alt or event.meta { return }
  number = number_on_key(event) else number_for_letter(event, dinner.pieces.size) else return

  // Otherwise the list of tunes would search for a title that begins with it.
  event.prevent_default()
  if event.repeat or number > dinner.pieces.size { return }
  if number == 0 { playing.dip() } else { playing.circle(:keyboard(event.code), number - 1) }
}

// The top row goes by where a key is, since some layouts need Shift for their digits. The keypad
// goes by what it types, since its keys are arrows without Num Lock.
fn number_on_key(event: KeyEvent) -> Int? {
  if event.code == "Numpad{event.key}" { return event.key.to_int() }
  event.code.strip_prefix("Digit")?.to_int()
}

// A letter goes by what it types, since that's what its card shows, unless the keyboard has another
// alphabet. It's left to the browser if its place has no glass.
fn number_for_letter(event: KeyEvent, glasses: Int) -> Int? {
  is_ascii = event.key.bytes.all(byte => byte < 128)
  place = try keys.place_of(if is_ascii { event.key } else { try event.code.strip_prefix("Key") })
  if keys.digits <= place < glasses { place + 1 } else { none }
}
