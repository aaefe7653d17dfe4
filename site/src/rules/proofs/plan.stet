part of plan

// This is what `Tune.notes` claims.
pub spec fn are_ranked(tune: Tune, notes: [Note]) -> Bool {
  (every note: Note { notes.has(note) == (tune.times_played(note) > 0) })
    and every i, note in notes {
      every earlier in 0..i {
        notes[earlier] != note and tune.times_played(notes[earlier]) >= tune.times_played(note)
      }
    }
}

proof fn every_note_is_accounted_for(plan: Plan, tune: Tune, notes: [Note]) {
  require are_ranked(tune, notes)
  require is_permutation(plan.notes() + plan.left_out, notes)
  claim accounts_for(plan, tune)
}

proof fn serving_in_order_is_fair(glasses: [Glass], plan: Plan, tune: Tune, notes: [Note]) {
  require are_ranked(tune, notes)
  require is_permutation(plan.notes() + plan.left_out, notes)
  require glasses.size <= Size.max_items() and notes.size <= Size.max_items()
  require are_sound(glasses, plan.parts) and plan.notes() == served(glasses, notes)
  claim is_fair(glasses, plan, tune)

  places = plan.parts.map(part => part.place)
  prove is_assignment(glasses, served(glasses, notes), places)
  prove every note in plan.left_out { notes.has(note) and not plan.notes().has(note) }
  prove every at, note in notes {
    every place, glass in glasses {
      if plan.left_out.has(note) and glass.reaches(note) {
        any part in plan.parts { part.place == place and notes[..at].has(part.note) }
      }
    }
  } by {
    serving.lost_to_an_earlier_note(glasses, notes, places, at, place)
  }
}
