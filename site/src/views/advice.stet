// One line that tells the player what to try next.
import ../rules/stroke { Pace }
import ../state/playing

pub view Advice() {
  <p class="advice" role="status">{on_technique() else next_thing_to_do()}</p>
}

fn on_technique() -> Text? {
  finger = try playing.rims.fingers.last()
  if playing.rims.is_drying() { return "Your finger is drying. Dip it in the bowl." }
  on_pace(finger.stroke.pace())
}

table on_pace(pace: Pace) -> Str {
  :still    => "Keep holding, and move in circles round the rim."
  :too_slow => "A little faster: about one circle a second."
  :too_fast => "Gently! About one circle a second."
  :uneven   => "Round and round, at an even speed…"
  :steady   => "That’s it. Keep it steady."
}

fn next_thing_to_do() -> Text {
  if playing.rims.is_drying() { return "Your finger is drying. Dip it in the bowl." }
  if not playing.has_made_a_tone {
    return "Press on a rim, and circle it steadily until it sings."
  }

  "It goes on ringing while you start another."
}
