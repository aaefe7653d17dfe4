// The cupboard's shelves, from which the player brings glasses out and to which she returns them.
import widgets/dialog
import ../rules/cupboard { Piece }
import ../rules/glass { Glass }
import ../rules/pitch
import ../rules/tabletop { max_glasses }
import ../state/arranging
import ../state/dinner
import ./glassware { Wineglass }

pub view Shelves(on.close) {
  <dialog.Dialog class="cupboard" aria-label="The cupboard" on.close={on.close()}>
    <h2>"The cupboard"</h2>
    <div class="shelves">
      for piece in Piece.all { <GlassButton piece={piece}/> }
    </div>
    <footer>
      <p id="room-left" role="status">{describe_room(dinner.pieces.size)}</p>
      <button on.click={on.close()}>"Close"</button>
    </footer>
  </dialog.Dialog>
}

// A glass keeps its place on the shelves, whether it's out or not.
view GlassButton(piece: Piece) {
  live place = dinner.pieces.find(piece)
  live is_stuck = not arranging.can_toggle(piece)

  <button
    class="plain shelved"
    id="shelved-{piece.name}"
    style.--hue="{piece.hue}"
    aria-pressed={@place is not none}
    aria-disabled={@is_stuck}
    aria-describedby={if @is_stuck { "room-left" } else { none }}
    on.click={arranging.toggle(piece)}
  >
    <svg viewBox="-65 -244 130 260" aria-hidden="true"><Wineglass shape={piece.shape}/></svg>
    <strong>"{piece.label} "</strong>
    <small>"{range_of(piece.glass())} "</small>
    <small class="whereabouts">
      if @place is some(place) { "Out, glass {place + 1}" } else { "In the cupboard" }
    </small>
  </button>
}

pub fn range_of(glass: Glass) -> Text {
  "from {pitch.name(glass.highest / 100)} down to {pitch.name(glass.lowest().ceil_div(100))}"
}

fn describe_room(count: Int) -> Text {
  if count == 1 {
    return "The table needs at least one glass, so the last can’t be put away."
  }

  if count == max_glasses {
    return "The table holds only twelve glasses. Put one away to make room."
  }

  "{count} glasses are out. Press a glass to bring it out or put it away."
}
