// The dialog in which the player writes a tune of her own.
import widgets/dialog
import ../rules/tune { Misprint }
import ../state/arranging
import ../state/writing { Manuscript }

live verdict = check_draft()

type Verdict = readable(steps: Int, notes: Int) | unreadable(Misprint)

fn check_draft() -> Verdict {
  parsed = tune.parse(writing.draft.title, writing.draft.notes) catch misprint {
    return :unreadable(misprint)
  }

  :readable(parsed.steps.size, parsed.notes().size)
}

pub view Composer(on.close) {
  fn submit() {
    if @verdict is :unreadable(_) { return }
    arranging.save_tune()
    on.close()
  }

  // Its button goes, so the focus has to be put somewhere.
  fn go_back() {
    writing.discard_draft()
    Window.focus("notes")
  }

  <dialog.Dialog class="composer" aria-label="Write a tune" on.close={on.close()}>
    <form on.submit={submit()}>
      <h2>"Write a tune"</h2>
      <label>
        "Title"
        <input
          value={writing.draft.title}
          on.input={writing.revise(Manuscript { ..writing.draft, title: value })}
          maxlength="60"
          placeholder="My tune"
        />
      </label>
      <label>
        "Notes"
        <textarea
          id="notes"
          value={writing.draft.notes}
          on.input={writing.revise(Manuscript { ..writing.draft, notes: value })}
          placeholder="E D C D | E E E- | D D D- | E G G-"
          spellcheck="false"
          autofocus
        ></textarea>
      </label>
      <p class="verdict" role="status">{describe(@verdict)}</p>
      <dl class="notation">
        <dt>"C D E"</dt><dd>"Notes of one beat, with spaces between"</dd>
        <dt>"F# Bb"</dt><dd>"A sharp and a flat"</dd>
        <dt>"G4 C6"</dt><dd>"The octaves below and above the usual, which is 5"</dd>
        <dt>"C- C--"</dt><dd>"Two beats and three beats"</dd>
        <dt>"C/ C."</dt><dd>"Half a beat, and a beat and a half"</dd>
      </dl>
      <footer>
        if writing.hides_saved_tune {
          <button type="button" on.click={go_back()}>"Back to saved tune"</button>
        }
        <button type="button" on.click={on.close()}>"Close"</button>
        <button class="primary" disabled={@verdict is :unreadable(_)}>"Draw the lines"</button>
      </footer>
    </form>
  </dialog.Dialog>
}

fn describe(found: Verdict) -> Text {
  match found {
    :readable(steps, notes) =>
      "That’s {steps.with_noun("note", "notes")}, for {notes.with_noun("glass", "glasses")}."
    :unreadable(:blank) => "Type some notes. Each different one needs a glass."
    :unreadable(:too_long) => "A tune can have up to {tune.max_steps} notes."
    :unreadable(:not_a_note(word)) => "“{word.first_bytes(20)}” isn’t a note."
  }
}
