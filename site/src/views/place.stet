// The row of glasses, each with a card that says how it's tuned, and then the jug.
import ../rules/cupboard { Piece }
import ../rules/pitch
import ../rules/water { total_drops }
import ../state/dinner
import ./glassware { Jug, Shadow, StillWater }
import ./instrument { Instrument }

pub view Table() {
  <section class="table" aria-label="The table">
    <glassware.Gradients/>
    for place, piece in dinner.pieces key place { <Place place={place} piece={piece}/> }
    <JugPlace/>
  </section>
}

view Place(place: Int, piece: Piece) {
  live drops = dinner.water.levels[place]

  <div
    class="place"
    id="glass-{place + 1}"
    role="group"
    aria-label={piece.label}
    style.--hue="{piece.hue}"
  >
    <Instrument place={place} piece={piece}/>
    <div class="place-card">
      <span class="seal">"{place + 1}"</span>
      <strong>{pitch.name(pitch.nearest_note(dinner.water.pitch_at(place)))}</strong>
      <small class="drops">{@drops.with_noun("drop", "drops")}</small>
    </div>
  </div>
}

view JugPlace() {
  <div class="place jug" id="jug" role="group" aria-label="The jug">
    <svg viewBox="-65 -260 130 284" aria-hidden="true">
      <Shadow/>
      <Jug>
        <StillWater shape={glassware.jug_shape} drops={dinner.water.jug} capacity={total_drops}/>
      </Jug>
    </svg>
    <p class="tally">
      <strong>"{dinner.water.jug}"</strong>
      <span>" in the jug "</span>
      <small>"{dinner.water.levels.sum()} in the glasses "</small>
      <small>"{total_drops} drops in all"</small>
    </p>
  </div>
}
