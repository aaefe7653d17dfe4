// The sheet that has the tune on it, and the controls for choosing one.
import icons { Icon }
import ../rules/tune { describe_shift, max_shift }
import ../state/arranging
import ../state/listening
import ../state/planning
import ../state/playing
import ../state/pouring
import ../state/recital
import ../state/song
import ./composer { Composer }
import ./melody { Melody }
import ./warning { Warning }

pub view Score() {
  var is_composing = false

  <section class="score light" aria-label="The tune">
    <div class="tools">
      <TunePicker/>
      <button aria-label="Write a tune" on.click={@is_composing = true}>
        <Icon name={icons.feather}/><span class="wide-only">"Write a tune"</span>
      </button>
      <KeyPicker/>
      <button
        class="ghost icon"
        aria-label="Start over"
        data-tip="Start over"
        disabled={not recital.has_begun}
        on.click={recital.start_over()}
      >
        <Icon name={icons.rotate_ccw}/>
      </button>
      <button class="pour-all" disabled={pouring.errand is none} on.click={pouring.pour_to_lines()}>
        <Icon name={icons.droplets}/>"Pour for me"
      </button>
      <ListenButton/>
    </div>
    <Melody/>
    if planning.trouble is some(trouble) { <Warning trouble={trouble}/> }
    if @is_composing { <Composer on.close={@is_composing = false}/> }
  </section>
}

// An open list takes the keyboard, so a key that's let go meanwhile is never reported.
view TunePicker() {
  <select
    aria-label="Tune"
    value={song.choice}
    on.change={arranging.pick_tune(value)}
    on.pointerdown={playing.lift_keys()}
    on.keydown={if may_open_list(event) { playing.lift_keys() }}
  >
    for number, tune in song.book key number { <option value="{number}">{tune.title}</option> }
  </select>
}

fn may_open_list(event: KeyEvent) -> Bool {
  event.key is " " | "Enter" | "F4" | "ArrowUp" | "ArrowDown"
}

view ListenButton() {
  live is_playing = listening.step is not none

  <button
    class="primary"
    disabled={planning.plan.parts.is_empty()}
    on.click={if @is_playing { listening.stop() } else { listening.start() }}
  >
    <Icon name={if @is_playing { icons.square } else { icons.play }}/>
    if @is_playing { "Stop" } else { "Listen" }
  </button>
}

view KeyPicker() {
  <div class="key-picker" role="group" aria-label="Key">
    <button
      class="ghost icon"
      aria-label="A semitone lower"
      data-tip="A semitone lower"
      disabled={song.shift == -max_shift}
      on.click={song.transpose_to(song.shift - 1)}
    >
      <Icon name={icons.arrow_down}/>
    </button>
    <output>
      if song.shift == 0 { "Key as written" } else { {describe_shift(song.shift)} }
    </output>
    <button
      class="ghost icon"
      aria-label="A semitone higher"
      data-tip="A semitone higher"
      disabled={song.shift == max_shift}
      on.click={song.transpose_to(song.shift + 1)}
    >
      <Icon name={icons.arrow_up}/>
    </button>
  </div>
}
