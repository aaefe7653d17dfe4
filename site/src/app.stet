// A table of wineglasses, to tune with water and play with a wet finger.
import icons { Icon }
import widgets/tooltips
import ./rules/keys
import ./sound/speaker { Speaker }
import ./sound/web_speaker { WebSpeaker }
import ./state/arranging
import ./state/dinner
import ./state/playing
import ./state/waking
import ./views/advice { Advice }
import ./views/finger_bowl { FingerBowl }
import ./views/place { Table }
import ./views/score { Score }
import ./views/shelves { Shelves }

with Speaker = WebSpeaker {}

view Page() {
  <main
    class="room dark"
    on.pointerdown={waking.press(is_touch: event.touch or event.pen)}
    on.pointerup={waking.ask_for_sound()}
    // A screen reader may send only a click.
    on.click={waking.ask_for_sound()}
    on.keydown={press_key(event)}
    on.keyup={playing.lift(:keyboard(event.code))}
  >
    <header>
      <h1>"A Table of Glasses"</h1>
      <CupboardButton/>
      <button class="ghost" on.click={arranging.line_up()}>
        <Icon name={icons.chart_no_axes_column_increasing}/>"Line them up"
      </button>
      <button class="ghost" on.click={arranging.change_glasses()}>
        <Icon name={icons.shuffle}/>"Other glasses"
      </button>
      <SoundButton/>
    </header>
    <Score/>
    <Table/>
    <footer>
      <FingerBowl/>
      <Advice/>
      <KeysHint/>
    </footer>
    <tooltips.Tooltips popup_class="tip"/>
  </main>
}

view CupboardButton() {
  var is_open = false

  <button class="ghost" id="cupboard" on.click={@is_open = true}>
    <Icon name={icons.wine}/>"Cupboard"
  </button>
  if @is_open { <Shelves on.close={@is_open = false}/> }
}

view SoundButton() {
  <button
    class="ghost icon"
    aria-label="Mute"
    aria-pressed={waking.is_muted}
    on.click={waking.toggle_mute()}
  >
    <Icon name={if waking.is_muted { icons.volume_x } else { icons.volume_2 }}/>
  </button>
}

view KeysHint() {
  live count = dinner.pieces.size

  <p class="keys">
    "Or hold "
    <kbd>"1"</kbd>
    if @count > 1 {
      " to "
      <kbd>"{min(@count, keys.digits)}"</kbd>
    }
    for place in keys.digits..@count {
      " "
      <kbd>{keys.name_at(place)}</kbd>
    }
    " to circle, and press "
    <kbd>"0"</kbd>
    " to dip."
  </p>
}

fn press_key(event: KeyEvent) {
  waking.press()
  number = keys.number_for(event, dinner.pieces.size) else return

  // Otherwise the list of tunes would search for a title that begins with it.
  event.prevent_default()
  if event.repeat or number > dinner.pieces.size { return }
  if number == 0 { playing.dip() } else { playing.circle(:keyboard(event.code), number - 1) }
}
