test "every song's words end on its last note" {
  for tune in songs {
    last = tune.steps[tune.steps.size - 1].syllable
    expect [".", "!", "?"].any(mark => last.ends_with(mark))
  }
}
