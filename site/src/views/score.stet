// The sheet that has the tune on it, and the controls for choosing one.
import icons { Icon }
import ../rules/pitch { Note }
import ../rules/plan { Trouble }
import ../rules/tabletop { max_glasses }
import ../rules/tune { max_shift }
import ../rules/water { total_drops }
import ../state/arranging
import ../state/dinner
import ../state/listening
import ../state/pouring
import ../state/recital
import ../state/song
import ./composer { Composer }
import ./melody { Melody }
import ../state/playing

pub view Score() {
  var is_composing = false

  <section class="score light" aria-label="The tune">
    <div class="tools">
      <TunePicker/>
      <button aria-label="Write a tune" on.click={@is_composing = true}>
        <Icon name={icons.feather}/><span class="wide-only">"Write a tune"</span>
      </button>
      <KeyPicker/>
      <button
        class="ghost icon"
        aria-label="Start over"
        data-tip="Start over"
        disabled={not recital.has_begun}
        on.click={recital.start_over()}
      >
        <Icon name={icons.rotate_ccw}/>
      </button>
      <button class="pour-all" disabled={pouring.errand is none} on.click={pouring.pour_to_lines()}>
        <Icon name={icons.droplets}/>"Pour for me"
      </button>
      <ListenButton/>
    </div>
    <Melody/>
    if song.trouble is some(trouble) { <Warning trouble={trouble}/> }
    if @is_composing { <Composer on.close={@is_composing = false}/> }
  </section>
}

// An open list takes the keyboard, so a key that's let go meanwhile is never reported.
view TunePicker() {
  <select
    aria-label="Tune"
    value={song.choice}
    on.change={song.choose(value)}
    on.pointerdown={playing.lift_keys()}
    on.keydown={if may_open_list(event) { playing.lift_keys() }}
  >
    for number, tune in song.book key number { <option value="{number}">{tune.title}</option> }
  </select>
}

fn may_open_list(event: KeyEvent) -> Bool {
  event.key is " " | "Enter" | "F4" | "ArrowUp" | "ArrowDown"
}

view ListenButton() {
  live is_playing = listening.step is not none

  <button
    class="primary"
    disabled={song.plan.parts.is_empty()}
    on.click={if @is_playing { listening.stop() } else { listening.start() }}
  >
    <Icon name={if @is_playing { icons.square } else { icons.play }}/>
    if @is_playing { "Stop" } else { "Listen" }
  </button>
}

view KeyPicker() {
  <div class="key-picker" role="group" aria-label="Key">
    <button
      class="ghost icon"
      aria-label="A semitone lower"
      data-tip="A semitone lower"
      disabled={song.shift == -max_shift}
      on.click={song.transpose_to(song.shift - 1)}
    >
      <Icon name={icons.arrow_down}/>
    </button>
    <output>
      if song.shift == 0 { "Key as written" } else { {describe_shift(song.shift)} }
    </output>
    <button
      class="ghost icon"
      aria-label="A semitone higher"
      data-tip="A semitone higher"
      disabled={song.shift == max_shift}
      on.click={song.transpose_to(song.shift + 1)}
    >
      <Icon name={icons.arrow_up}/>
    </button>
  </div>
}

view Warning(trouble: Trouble) {
  <div class="trouble">
    <p role="alert">
      {explain(trouble)}
      if song.better_shift is none {
        glasses = if dinner.pieces.size == 1 { "this glass" } else { "these glasses" }
        " No other key suits {glasses} either."
      }
      if song.offer is none { " {say_no_table_fits()}" }
    </p>
    if song.better_shift is some(shift) {
      <button class="small" on.click={song.transpose_to(shift)}>
        "Move it {describe_shift(shift - song.shift)}"
      </button>
    }
    if song.offer is some(offer) {
      <button class="small" on.click={arranging.accept(offer)}>
        "Lay the table for this tune"
        if offer.shift != song.shift { ", {describe_shift(offer.shift - song.shift)}" }
      </button>
    }
    // It's last, so that no other button slides under a second click as it goes.
    if song.is_worth_redrawing {
      <button class="small" on.click={arranging.redraw_lines()}>"Redraw the lines"</button>
    }
  </div>
}

fn say_no_table_fits() -> Text {
  if song.tune.notes().size <= max_glasses { return "No table fits the whole tune." }
  "No table fits the whole tune, since the table holds only twelve glasses."
}

fn describe_shift(semitones: Int) -> Text {
  semitones.abs().with_noun("semitone", "semitones") + if semitones > 0 { " up" } else { " down" }
}

fn explain(trouble: Trouble) -> Text {
  var reasons = reasons_for_skipping(trouble)
  if trouble.lacks_water {
    taker = if reasons.is_empty() { "This key takes" } else { "The notes that have a glass take" }
    reasons.push("{taker} {song.plan.drops} drops, and there are only {total_drops}.")
  }

  reasons.join(" ")
}

fn reasons_for_skipping(trouble: Trouble) -> List<Text> {
  count = song.tune.notes().size
  out = dinner.pieces.size
  if count > out {
    glasses = if out == 1 { "is only 1 glass" } else { "are only {out} glasses" }
    return ["This tune has {count} different notes, and there {glasses}."]
  }

  var reasons = List<Text>()
  if not trouble.out_of_reach.is_empty() {
    reasons.push("No glass here can reach {names(trouble.out_of_reach, "or")}.")
  }

  if not trouble.crowded_out.is_empty() { reasons.push(explain_crowding(trouble.crowded_out)) }
  reasons
}

fn explain_crowding(notes: [Note]) -> Text {
  if song.is_worth_redrawing {
    return "{names(notes, "and")} {if notes.size == 1 { "has" } else { "have" }} no glass."
  }

  "Every glass that reaches {names(notes, "or")} is needed for another note."
}

fn names(notes: [Note], conjunction: Str) -> Text {
  var words = notes.map(note => pitch.name(note))
  last = words.pop() else ""
  if words.is_empty() { last } else { "{words.join(", ")} {conjunction} {last}" }
}
