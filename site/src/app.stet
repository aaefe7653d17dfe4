// A table of wineglasses, to tune with water and play with a wet finger.
import ./state/playing
import ./views/advice { Advice }
import ./views/finger_bowl { FingerBowl }
import ./views/place { Table }

view Page() {
  <main
    class="room dark"
    on.keydown={press_key(event)}
    on.keyup={playing.lift(:keyboard(event.code))}
  >
    <header>
      <h1>"A Table of Glasses"</h1>
    </header>
    <Table/>
    <footer>
      <FingerBowl/>
      <Advice/>
      <p class="keys">
        "Or hold "
        <kbd>"1"</kbd>
        " to "
        <kbd>"9"</kbd>
        " to circle, and press "
        <kbd>"0"</kbd>
        " to dip."
      </p>
    </footer>
  </main>
}

// This goes by where a key is, since some layouts need Shift for their digits.
fn press_key(event: KeyEvent) {
  if event.repeat or event.ctrl or event.alt or event.meta { return }
  digit = event.code.strip_prefix("Digit") else event.code.strip_prefix("Numpad") else return
  number = digit.to_int() else return
  if number == 0 { playing.dip() } else { playing.circle(:keyboard(event.code), number - 1) }
}
