// The warning for a tune that can't be played whole. It says why, and offers what would help.
import ../rules/pitch { Note }
import ../rules/plan { Trouble }
import ../rules/tabletop { max_glasses }
import ../rules/tune { describe_shift }
import ../rules/water { total_drops }
import ../state/arranging
import ../state/dinner
import ../state/planning
import ../state/song

pub view Warning(trouble: Trouble) {
  <div class="trouble">
    <p role="alert">
      {explain(trouble)}
      if planning.better_shift is none {
        glasses = if dinner.pieces.size == 1 { "this glass" } else { "these glasses" }
        " No other key suits {glasses} either."
      }
      if planning.offer is none { " {say_no_table_fits()}" }
    </p>
    if planning.better_shift is some(shift) {
      <button class="small" on.click={song.transpose_to(shift)}>
        "Move it {describe_shift(shift - song.shift)}"
      </button>
    }
    if planning.offer is some(offer) {
      <button class="small" on.click={arranging.accept(offer)}>
        "Lay the table for this tune"
        if offer.shift != song.shift { ", {describe_shift(offer.shift - song.shift)}" }
      </button>
    }
    // It's last, so that no other button slides under a second click as it goes.
    if planning.is_worth_redrawing {
      <button class="small" on.click={arranging.redraw_lines()}>"Redraw the lines"</button>
    }
  </div>
}

fn say_no_table_fits() -> Text {
  if song.tune.notes().size <= max_glasses { return "No table fits the whole tune." }
  "No table fits the whole tune, since the table holds only twelve glasses."
}

fn explain(trouble: Trouble) -> Text {
  var reasons = reasons_for_skipping(trouble)
  if trouble.lacks_water {
    taker = if reasons.is_empty() { "This key takes" } else { "The notes that have a glass take" }
    reasons.push("{taker} {planning.plan.drops} drops, and there are only {total_drops}.")
  }

  reasons.join(" ")
}

fn reasons_for_skipping(trouble: Trouble) -> List<Text> {
  count = song.tune.notes().size
  out = dinner.pieces.size
  if count > out {
    glasses = if out == 1 { "is only 1 glass" } else { "are only {out} glasses" }
    return ["This tune has {count} different notes, and there {glasses}."]
  }

  var reasons = List<Text>()
  if not trouble.out_of_reach.is_empty() {
    reasons.push("No glass here can reach {names(trouble.out_of_reach, "or")}.")
  }

  if not trouble.crowded_out.is_empty() { reasons.push(explain_crowding(trouble.crowded_out)) }
  reasons
}

fn explain_crowding(notes: [Note]) -> Text {
  if planning.is_worth_redrawing {
    return "{names(notes, "and")} {if notes.size == 1 { "has" } else { "have" }} no glass."
  }

  "Every glass that reaches {names(notes, "or")} is needed for another note."
}

fn names(notes: [Note], conjunction: Str) -> Text {
  var words = notes.map(note => pitch.name(note))
  last = words.pop() else ""
  if words.is_empty() { last } else { "{words.join(", ")} {conjunction} {last}" }
}
