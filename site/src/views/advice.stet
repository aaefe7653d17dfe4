// One line that tells the player what to try next.
import ../rules/pitch
import ../rules/stroke { Pace }
import ../state/dinner
import ../state/listening
import ../state/planning
import ../state/playing
import ../state/pouring
import ../state/recital
import ../state/waking

const first_advice = "Press on a rim, and circle it steadily until it sings."
const dry_finger = "Your finger is drying. Dip it in the bowl."

pub view Advice() {
  <p class="advice" class.bravo={recital.is_finished} role="status">
    {
      on_silence()
        else on_pouring()
        else on_listening()
        else on_finishing()
        else on_technique()
        else next_thing_to_do()
    }
  </p>
}

fn on_silence() -> Text? {
  if waking.needs_a_tap { "Tap anywhere to turn on the sound." } else { none }
}

fn on_pouring() -> Text? {
  pour = try pouring.pour
  drops = dinner.water.levels[pour.place]
  if drops == 0 and pour.direction == :to_jug {
    return "That glass is empty, so it goes no higher."
  }

  if drops == dinner.glasses[pour.place].capacity {
    return "That glass is full, so it goes no lower."
  }

  if planning.plan.part_at(pour.place)?.line == drops { return "Right on the line." }
  if dinner.water.jug == 0 { on_empty_jug() } else { none }
}

fn on_empty_jug() -> Text {
  for place, drops in dinner.water.levels {
    if drops > (planning.plan.part_at(place)?.line else 0) {
      return "The jug is empty. Hold − to take water from a glass that can spare it."
    }
  }

  "The jug is empty, and no glass has water to spare."
}

fn on_listening() -> Text? {
  if listening.step is none { return none }
  if planning.plan.parts.all(part => planning.is_tuned(part)) { return "This is how it goes." }
  "These glasses are out of tune. Pour to the lines, and listen again."
}

fn on_technique() -> Text? {
  finger = try playing.rims.fingers.last_where(it => it.owner != :ghost)
  if playing.rims.is_drying() { return dry_finger }
  pace = finger.stroke.pace()

  // Even after a mouse or a key, the sound may be slow to start, or be refused.
  if pace == :steady and waking.is_held_back { first_advice } else { on_pace(pace) }
}

table on_pace(pace: Pace) -> Str {
  :still    => "Keep holding, and move in circles round the rim."
  :too_slow => "A little faster: about one circle a second."
  :too_fast => "Gently! About one circle a second."
  :uneven   => "Go right round the rim, at an even speed."
  :steady   => "That’s it. Keep it steady."
}

fn next_thing_to_do() -> Text {
  if playing.rims.is_drying() { return dry_finger }
  if not playing.has_made_a_tone { return first_advice }
  on_tuning() else on_next_note() else "Try another key, or play whatever you like."
}

fn on_next_note() -> Text? {
  part = try recital.part
  glass = "glass {part.place + 1}, for {pitch.name(part.note)}"
  if recital.has_begun { "Next is {glass}." } else { "All in tune. Begin with {glass}." }
}

fn on_finishing() -> Text? {
  if not recital.is_finished { return none }
  if planning.plan.left_out.is_empty() {
    "Bravo! You played the whole tune."
  } else {
    "Bravo! You played every note that has a glass."
  }
}

fn on_tuning() -> Text? {
  part = try planning.plan.parts.filter(it => not planning.is_tuned(it)).min_by(it => it.place)
  if dinner.water.levels[part.place] > part.line {
    return "Hold − under glass {part.place + 1} to bring it down to its line."
  }

  if dinner.water.jug == 0 { return on_empty_jug() }
  "Hold + under glass {part.place + 1} to pour up to its line."
}
