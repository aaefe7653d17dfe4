// The row of glasses, each with a card that says how it's tuned, and then the jug.
import icons { Icon }
import ../rules/arrangement { Side }
import ../rules/cupboard { Piece }
import ../rules/keys
import ../rules/pitch
import ../state/arranging
import ../state/dinner
import ../state/planning
import ../state/recital
import ./shelves { range_of }
import ./glassware
import ./instrument { Instrument }
import ./jug { JugPlace, PourButton }

// The jug has a place too.
live places = dinner.pieces.size + 1

// A narrow screen has up to five places in a row, and they're shared evenly between the rows.
live across = @places.ceil_div(@places.ceil_div(5))

pub view Table() {
  <section
    class="table"
    class.toasting={recital.is_finished}
    style.--places="{@places}"
    style.--across="{@across}"
    aria-label="The table"
  >
    <glassware.Gradients/>
    for place, piece in dinner.pieces key piece { <Place place={place} piece={piece}/> }
    <JugPlace/>
  </section>
}

view Place(place: Int, piece: Piece) {
  live drops = dinner.water.levels[place]

  <div
    class="place"
    id="glass-{place + 1}"
    role="group"
    aria-label={piece.label}
    style.--place="{place}"
    style.--hue="{piece.hue}"
  >
    <Instrument place={place} piece={piece}/>
    <div
      class="place-card"
      tabindex="0"
      data-tip-side="top"
      data-tip="{piece.label}, {range_of(piece.glass())}"
    >
      <span class="seal">"{place + 1}"</span>
      if place >= keys.digits { <kbd>{keys.name_at(place)}</kbd> }
      for side in Side.all { <MoveButton place={place} piece={piece} side={side}/> }
      <Sounding cents={dinner.water.pitch_at(place)}/>
      <Task place={place} drops={@drops}/>
      <div class="pour-row">
        <PourButton place={place} direction={:to_jug}/>
        <small class="drops" role="img" aria-label={@drops.with_noun("drop", "drops")}>
          "{@drops}"<Icon name={icons.droplet}/>
        </small>
        <PourButton place={place} direction={:to_glass}/>
      </div>
    </div>
  </div>
}

// At the end of the row it does nothing, but keeps the focus.
view MoveButton(place: Int, piece: Piece, side: Side) {
  <button
    class="plain move to-{side.name}"
    aria-label="Move the {piece.label} {side.name}"
    aria-disabled={not arranging.can_move(place, side)}
    on.click={arranging.move(place, side)}
  >
    <Icon name={if side == :left { icons.chevron_left } else { icons.chevron_right }}/>
  </button>
}

// The note that a glass sounds now, and how many cents sharp or flat it is.
view Sounding(cents: Int) {
  live note = pitch.nearest_note(cents)
  live error = cents - pitch.of(@note)

  <span class="sounding">
    <strong>{pitch.name(@note)}</strong>
    if @error > 0 { <small>" +{@error}¢"</small> }
    if @error < 0 { <small>" −{-@error}¢"</small> }
  </span>
}

view Task(place: Int, drops: Int) {
  match planning.plan.part_at(place) {
    none => <small class="task">"spare"</small>
    some(part) if planning.is_tuned(part) => <small class="task tuned">"in tune"</small>
    some(part) if drops < part.line => <small class="task to-do">"add {part.line - drops}"</small>
    some(part) => <small class="task to-do">"take out {drops - part.line}"</small>
  }
}
