# A Table of Glasses

Dinner is over, and you have nine mismatched glasses, nine more in the cupboard, and one jug of water.
Tune the glasses for a song, and play it on their rims. The page synthesizes all of its sound.

- **Play** by pressing on a glass and circling its rim, about once a second. Or hold its key.
  A tap gives a clink.
- **On a touch screen, tap first.** While the browser holds the sound back, the advice is "Tap anywhere to
  turn on the sound." After a mouse or a key it's the usual advice, but a silent stroke is never praised.
  The advice goes by your latest press, and a pen counts as a finger.
- **Wet your finger** in the bowl, or with the 0 key, when it starts to squeak.
- **Pick a tune,** or write your own. Each note gets a glass, and that glass gets a fill line.
  If the title or notes in the dialog differ from your saved tune, "Back to saved tune" puts both back as
  you saved them, and discards the draft. Nothing on the table changes.
- **Pour** by holding + or − under a glass. A click moves one drop, and a stream hesitates on the
  line. "Pour for me" does it all.
- **Follow the beads.** The tune waits for you. "Listen" plays it on the glasses as they are now.

It's written in Stet, whose pages are experimental. It has been tried only in Chromium. On a phone 360 wide,
the browser's font size can be up to 24: every button is whole and within reach, and no card's words overlap
another's. Above size 18, the glasses there stand three to a row.

    stet run --watch       # serves the page
    stet test              # some of the tests need Chromium
    stet test --scripts    # also checks the built page, with Python 3.10 or later
    stet prove
    stet build && SITE=site/tmp/site slow/sound.py    # records the sound, which takes over a minute

## Laying the table

- **"Cupboard"** shows all eighteen glasses. Press one to bring it out or put it away. The table holds
  one to twelve. A glass comes out empty, at the right end, and one that's put away gives its water to
  the jug. The tune starts over.
- **The arrows on a card** move its glass one place. **"Line them up"** orders the glasses by their
  notes, lowest on the left, and then the spare ones as they stood. A moved glass keeps its water, its
  note and its line, and you keep your place in the tune.
- **Numbers and keys go by place.** Q, W and E play places 10, 11 and 12. They go by the letter that
  they type, or by where they are if the keyboard has another alphabet.
- **"Lay the table for this tune"** is in the warning whenever some twelve glasses or fewer would fit
  the tune, in some key. It takes the nearest such key, and the lower in a tie. It lays the glasses whose
  lines take the least water, lined up and with none spare, and leaves the pouring to you. If nothing
  would fit, the warning says "No table fits the whole tune".
- **Any change to the table** stops "Listen" and any pour, and lifts every finger. A ringing glass takes
  its tone with it, and one that's put away falls silent. A press that's refused, or that lines up
  glasses that are in line already, interrupts nothing.
- **"Other glasses"** lays one of 512 tables of nine. A reload brings back the first.

## Your lines, when you visit the cupboard

The glasses that stay keep their notes and lines. The beads, the warning, "Pour for me" and "Listen" all
go by the lines that you see.

- **A glass that comes out** takes a note that it reaches and that has no glass: the most played, and the
  first in the tune in a tie. Otherwise it's spare.
- **The note of a glass that's put away** goes to the spare glass whose line for it takes the least
  water, and the earlier in the cupboard in a tie. If none reaches it, it's left out, however often it's
  played. Putting away a spare glass changes no line.
- **Lines move only to give every note a glass, or to make the water go round.** Two older rules outrank
  those above. If these glasses can take all the notes, they do, as SPEC.md says, even if there's then too
  little water. If they can do that within 750 drops, they do, so there's no warning for a tune that fits.
  The page moves as few lines as that needs, and then takes the least water.
- **All the lines are drawn afresh,** for the least water, when you pick another tune, save one or change
  the key, and by "Other glasses" and "Lay the table for this tune". They are too if another tab changes
  the tune that you're on.
- **"Redraw the lines"** is in the warning just when fresh lines on these glasses would skip fewer of the
  tune's notes, counting every repeat, or would skip as many and take at most 750 drops where yours take
  more. The warning then calls no glass "needed", and says "G5 has no glass". Pressing it draws all the
  lines afresh, stops "Listen" and any pour, and starts the tune over. The glasses, their order, their
  water and the key stay, and no finger is lifted.

## What's proved

A tune *fits* a table if every note can have a glass of its own, with lines that take no more than 750
drops in all.

**Water**
- It's counted in whole drops, and the jug and the glasses always hold 750 between them. Nothing
  holds less than none, and no glass overflows. A pour changes only its own glass and the jug, and
  stops short only for lack of water or room.
- Every drop lowers a glass's pitch, which stays within that glass's range.

**The table**
- It holds one to twelve glasses, and none twice. The cupboard is just those that aren't on it.
- A glass comes out at the right end, and the rest close up when one is put away. That's refused just
  at those two limits.
- When glasses are brought out, put away, moved or laid for a tune, those that stay keep their water and
  new ones are empty. The jug has the rest of the 750 drops.
- In whatever order the same glasses stand, each gets the same note and line when they're drawn afresh.
- A move takes a glass one place. "Line them up" puts the lowest note on the left, and the spare glasses
  last, as they stood. Both keep the same glasses.

**The table that's offered**
- If any table of one to twelve glasses fits the tune in any allowed key, one is offered. It's in the
  nearest such key, and the lower in a tie.
- The tune fits it, it has as many glasses as the tune has different notes, and no other table takes
  less water in that key.

**The plan for a tune,** when it's drawn afresh on any table
- Each of the tune's notes either has one glass or is left out, and the plan has no other notes.
- Each assigned note has its own glass, which can reach it, and is in tune when filled to its line.
  No other number of drops comes closer.
- If every note can have a glass, the plan gives every note one.
- Otherwise the notes are served in turn, the most played first, and one is left out only if there's
  no way to give glasses to it and to those served before it. So every glass that reaches a left-out
  note has a note that's played at least as often.
- No other way of giving notes to these glasses skips fewer of the tune's notes, counting every repeat.
- The plan's count of drops is the sum of its lines. No other way to give glasses to the same notes
  takes less.

**Your lines,** after any number of changes to the table
- They begin as that plan's.
- If the tune fits, bringing out a glass changes no note or line. Nor does putting away a spare one, or
  moving the glasses, whether it fits or not.
- Each note has its own glass that reaches it, with the right line, or is left out. None is left out while
  a spare glass reaches it.
- If every note can have a glass, every note has one.
- A glass that stays loses its note only in a change that leaves every note with a glass. That change
  keeps within 750 drops if any can. After that it moves the fewest lines, and then takes the least water.
- Only fresh lines are sure to take the least water, and to favor the most played notes. If the notes
  can't all have a glass, your lines may skip more of them than fresh ones would, or run short of water
  where fresh ones wouldn't.
- Redrawing is offered just when fresh lines would skip fewer notes, or as many and take at most 750 drops
  where yours take more. There's then a warning to put it in. If it isn't offered, no way of giving notes
  to these glasses skips fewer.

**The warning,** for fresh lines and for yours
- There's one just when the tune doesn't fit, and it says whether the lines take too much water.
- It knows every left-out note, and whether any glass on the table reaches it. Its words are only tested.
  It names no notes if the tune has more different ones than there are glasses.
- The tune fits in the key that's offered, and in no nearer one. It's the lower in a tie. If none is
  offered, the tune fits in no key within two octaves of the written one.

**"Pour for me"**
- Each pour that it chooses takes a glass toward its line and not past it, or takes water from a
  spare glass. Those pours run out, however few drops go at a time.
- If the lines take no more than 750 drops, they run out just when every glass is at its line.

**Tunes**
- A tune that's been read has 1 to 200 notes, and can be moved up to 24 semitones either way. That
  moves every note alike, and keeps the rhythm and the words.

Reading a tune, transposing it, planning it, finding its warning, another key or a table, lining up,
keeping your lines, comparing them with fresh ones and pouring into a glass that's on the table never
panic. The searches for a plan, a key and a table always end.

### Where the proofs stop

- They're about the functions in site/src/rules. That the page passes them the right glasses, tune
  and water, carries out the pours and shows the answers is only tested.
- They assume that memory and the stack don't run out, and don't say how long a search takes.
- Those about "Pour for me" are for calls that don't panic, and for a plan that was made for the
  glasses that the water is in.

## What's checked as the page runs

Where the compiler can't prove them, the limits on a glass, a note, a shift and a table's number are
checked when one is made. So are the place of a glass that's poured into or moved, and the limits on a
table that's laid, and that lines are compared for their own tune. A failed check is a panic.

## What's only tested

- All that the page shows, including the counts of drops, the warnings' words, and where the lines and
  the water are drawn.
- That steady circling builds a tone, that it lingers, and that a dry finger squeaks.
- That the advice follows the browser as it holds the sound back. test/held_back.py tries that by finger,
  mouse and key, with Chromium's real audio, on an emulated phone.
- That what's typed is read as the right notes and lengths, that your tune and your draft are kept, and
  that you can get back the text of your saved tune until you save another.
- That of two notes that are played equally often, the first in the tune is served first.
- Which note a glass takes as it comes out, and which spare takes the note of one that's put away. A slow
  model checks both. Also which presses keep your lines, and which draw them afresh.
- That the page shows "Redraw the lines" when it's offered, calls no glass "needed" meanwhile, and does
  what's said above when it's pressed.
- That "Pour for me" leaves a spare glass alone unless it needs the water, and that it pours what there
  is when there's too little.
- Following you through the tune, and "Listen".
- What a change to the table interrupts, whether the tune starts over, and that a tone stays with its
  glass.
- That the table that's offered comes lined up. That a move only swaps a glass with its neighbor, and is
  refused only at the end of the row.
- That large text fits a phone. test/reach.py tries each font size from 16 to 24, at 360 wide. It also
  checks that neither a tip nor the jug takes a click from a button.
- That no tune stalls the page. test/speed.py times four hard ones, of 200 notes each, and the cupboard
  with each of them.
- That each built-in song but Silent Night can be played on each of the 512 tables, in some key.
- The sound. slow/sound.py plays the built page in Chromium and measures its samples: each glass's
  pitch to a cent, its purity, its building and lingering, the squeak, clinks, drips, a whole tune,
  muting, a glass that's moved or put away, and twelve glasses without clipping. It renders them into a
  buffer, on a simulated clock, so it can't notice a real speaker's dropouts, or whether the sound is
  pleasant.

## What the owner has settled

- A near miss on water isn't enough. `F4 A4 B4 D G` takes 751 drops on the first table, so it gets a
  warning, though all five glasses can be in tune with 750.
- At the cupboard, lines move to keep a tune whole or within 750 drops, as few as will do, even if the
  water then falls short. Put away the Honey tulip on a fresh page, and no spare glass reaches D5, so three
  other lines move to keep Twinkle whole.
- No note is skipped for lack of water. They all get lines, and "Pour for me" fills from the left. The
  tune then waits on an unfilled glass until you move water, or change the key or the glasses.
- Saving a tune replaces your last one, and "Other glasses" discards your tuning. Neither asks first, or
  can be undone.
- You can't play along with "Listen". Its finger takes a rim from yours, and you have to press again.
- Case is ignored in a tune, so `AB` is read as A flat.
- Only a tap clinks a glass, and no key does. The hint about the keys is hidden in a narrow or zoomed
  window.

## Where the brief was silent

- An assignment counts as complete even if its lines take more than 750 drops. The page draws it,
  says that there's too little water, and offers the nearest key that fits, if any does.
- If some notes can't have a glass, fresh lines go first to those that are played most, and the rest are
  skipped. The warning names them, unless the tune has more different notes than there are glasses.
- If a note takes the same water in two glasses, the one that's earlier in the cupboard gets it.
- Any tune can be moved two octaves up or down, even where no glass reaches it.
- A glass is in tune within 12 cents.
- The finger bowl has its own water, which isn't counted. All your fingers are dipped, and dry, together.
- A table begins with each glass a quarter full, and so does a new one from "Other glasses".
- The browser keeps one tune of your own, of up to 200 notes, and whatever you've typed since you saved
  it. Every tab shares those. A reload starts everything else over.

## The code

In site/src, rules/ has plain types and functions, state/ has the vars and actions, views/ draws
them, and sound/ has the synthesizer, behind a port that tests can listen to.

The page uses Stet's look, icons, dialog and tooltips. It leaves out widgets/shortcuts, which reports
presses, since a glass needs to know how long its key is held. It leaves out widgets/toasts, since its
advice and warnings should stay for as long as they're true, and widgets/menus, since a plain select
does for the list of tunes. It leaves out extra/sortable, since a glass moves one place at a time, and
dragging on one is how it's played.
