// The tune as a row of beads. Each has its glass's number and color, and is as long and as high as
// its note.
import ../rules/pitch
import ../rules/tune { Step }
import ../state/dinner
import ../state/listening
import ../state/planning
import ../state/recital
import ../state/song

live current = if listening.step is none { recital.step } else { listening.step }

// In pixels. The beads stretch if there's room for the whole tune, and otherwise the row scrolls.
fn width_of(step: Step) -> Int { max(58, 32 * step.halves) }

// No more than this much of the last bead is kept in view, which leaves a phone room for the next.
const look_back = 192

pub view Melody() {
  live lowest = song.tune.notes().min() else 0
  live compass = max((song.tune.notes().max() else 0) - @lowest, 7)

  // Scrolling a bead into view could move the whole page, and a rim from under a finger.
  task keep_up {
    restart on @current, song.tune

    index = @current else return
    widths = song.tune.steps[..min(index, song.tune.steps.size)].map(width_of)
    Window.scroll("melody", widths.sum() - min(widths.last() else 0, look_back), 0)
  }

  <ol id="melody" class="melody" aria-label="The notes" tabindex="0">
    for index, step in song.tune.steps key index {
      <Bead index={index} step={step} height={F64(step.note - @lowest) / F64(@compass)}/>
    }
  </ol>
}

view Bead(index: Int, step: Step, height: F64) {
  live part = planning.plan.part_for(step.note)
  live is_next = @current == index
  live share = if recital.step == index { recital.progress.share } else { 0.0 }

  <li
    style.--width="{width_of(step)}"
    style.--height="{height}"
    style.--share="{@share}"
    class.played={index < recital.progress.steps_done}
    aria-current={if @is_next { "step" } else { "false" }}
  >
    if @part is some(part) {
      <span
        class="bead"
        class.two-digits={part.place + 1 >= 10}
        class.tuned={planning.is_tuned(part)}
        style.--hue="{dinner.pieces[part.place].hue}"
      >
        <b>"{part.place + 1}"</b> " " <small>{pitch.name(step.note)}</small>
      </span>
    } else {
      <span class="bead left-out"><b>"×"</b> " " <small>{pitch.name(step.note)}</small></span>
    }
    <span class="syllable">{step.syllable}</span>
  </li>
}
