# A Table of Glasses

This is a web page for playing tunes on wineglasses. Dinner is over, and you have nine mismatched glasses,
nine more in the cupboard, and one jug of water. Given a tune, the page picks a glass for each note and draws
a line on it. You pour water up to the lines, and play the rims with a wet finger. The page synthesizes all
of its sound.

To start it, run this, and open the address that it prints:

    stet run --watch

It's written in Stet, whose pages are experimental, and it has been tried only in Chromium.

## A first tune

1. On a fresh page, press "Write a tune", and type `E D C D | E E E-` under "Notes". The dialog says
   "That’s 7 notes, for 3 glasses."
2. Press "Draw the lines". The tune appears as a row of beads, and each bead has the number of its glass:
   4, 3, 2, 3, 4, 4, 4.
3. Press "Pour for me", and let it finish. The cards under glasses 2, 3 and 4 now say "in tune".
4. Hold the keys 4, 3, 2 and 3 in turn, for a second each, and then hold 4 for two seconds. The page says
   "Bravo! You played the whole tune."

The first test in site/src/app.tests takes these same steps.

## Writing, tuning and playing

**Pick a tune** from the list, or write your own, with spaces between its notes. Bar lines and commas count
as spaces. Case is ignored, so `AB` is read as A flat.

| Write | For |
|-|-|
| `C D E` | notes of one beat, in octave 5 |
| `F# Bb` | a sharp and a flat |
| `G4 C6` | notes in other octaves, from 2 to 7 |
| `C- C--` | two beats and three beats |
| `C/ C.` | half a beat, and a beat and a half |

The arrows beside the list change the key. If the tune doesn't fit your glasses or your water, a warning says
why, and offers what would help.

**Tune a glass** by holding + or − under it. A click moves one drop, and a stream hesitates on the line.
"Pour for me" does it all.

**Play a glass** by pressing on it and circling its rim, about once a second, or by holding its key. A tap
gives a clink. When your finger starts to squeak, wet it in the bowl or with the 0 key. Follow the beads,
and take your time, since the tune waits for you. "Listen" plays it on the glasses as they are now.

**Change the glasses** in the "Cupboard", where a press brings one out or puts it away. The arrows on a card
move its glass, and "Line them up" sorts the row. "Other glasses" lays one of 512 tables of nine.

## What's proved

These rules must always hold. A tune *fits* a table if every note can have a glass of its own, with lines
that take no more than 750 drops in all. A glass is *in tune* within 12 cents.

**Water**
- The jug and the glasses always hold 750 whole drops between them. Nothing holds less than none, and no
  glass overflows.
- A pour changes only its own glass and the jug, and stops short only for lack of water or room. Every drop
  lowers a glass's pitch, which stays within that glass's range.
- Each pour that "Pour for me" chooses takes a glass toward its line and not past it, or takes water from a
  spare glass. Those pours come to an end. If the lines take no more than 750 drops, they end just when
  every glass is at its line.

**The table**
- It holds one to twelve glasses, none twice, and the cupboard has the others. Bringing one out or putting
  one away is refused just at those limits. A glass comes out at the right end, and the rest close up when
  one goes.
- When glasses are brought out, put away, moved or laid for a tune, those that stay keep their water, new
  ones are empty, and the jug has the rest.
- A move takes a glass one place. "Line them up" puts the lowest note on the left, and the spare glasses
  last, as they stood. Both keep the same glasses.

**Tunes**
- A tune that's been read has 1 to 200 notes, and can be moved up to 24 semitones either way, even where no
  glass reaches it. That moves every note alike, and keeps the rhythm and the words.

**All lines**
- Each of the tune's notes has its own glass that reaches it, or is left out. A glass that's filled to its
  line is in tune, and no other number of drops comes closer.
- If every note can have a glass, every note has one, even if there's then too little water. If the tune
  fits, its lines take no more than 750 drops. No note is left out while a spare glass reaches it.

**Fresh lines**
- The notes are served in turn, the most played first. One is left out only if there's no way to give
  glasses to it and to those served before it. So every glass that reaches it has a note that's played at
  least as often, and no other lines skip fewer notes, counting every repeat.
- No other way to give glasses to the same notes takes less water.
- Each glass gets the same note and line, in whatever order the glasses stand.

**Kept lines,** when you bring out, put away or move a glass
- A glass that stays loses its note only in a change that leaves every note with a glass. That change keeps
  within 750 drops if any can. After that it moves the fewest lines, and then takes the least water.
- Moving the glasses or putting away a spare one changes no line. Nor does bringing one out, if the tune
  fits.

**The warning**
- There's one just when the tune doesn't fit, even by one drop. It knows whether the lines take too much
  water, which notes are left out, and whether any glass on the table reaches each of them.
- Another key is offered just when the tune fits these glasses in one. It's the nearest such key, and the
  lower in a tie.
- If it fits any table in any key, "Lay the table for this tune" is offered, again in the nearest key and the
  lower in a tie. The tune fits that table with no glass spare, and no other takes less water in that key.
- Kept lines may be worse than fresh ones. "Redraw the lines" is offered just when fresh ones would skip
  fewer notes, or as many and take at most 750 drops where yours take more. There's then a warning to put it
  in. If it isn't offered, no lines on these glasses skip fewer.

Reading a tune, transposing it, drawing, keeping or comparing its lines, finding its warning, another key or
a table, lining up, and pouring into a glass that's on the table never panic. The searches for lines, a key
and a table always end.

### Where the proofs stop

- They're about the functions in site/src/rules. That the page passes them the right glasses, tune and water,
  carries out the pours and shows the answers is only tested.
- They assume that memory and the stack don't run out, and don't say how long a search takes.
- Those about "Pour for me" are for calls that don't panic, and for lines that were drawn for the glasses
  that the water is in.
- Some things are checked as the page runs, wherever the compiler can't prove them, and a failed check is a
  panic. These are the limits on a glass, a note, a key and a table, the place of a glass that's poured into
  or moved, and that lines are compared for their own tune.

## What's only tested

All that the page shows and sounds is only tested. So are reading what you type, following you through the
tune, and the rules below.

**Which glass gets a note**
- Your lines are drawn afresh when you pick a tune, save one or change the key, and when another tab changes
  the tune that you're on. "Other glasses", "Lay the table for this tune" and "Redraw the lines" do that too.
  Otherwise they're kept.
- Unless the rules above make lines move, a glass that comes out takes the most played note that it reaches
  and that has no glass, or else is spare. The note of one that's put away goes to the spare glass that takes
  the least water for it, or else is left out, however often it's played.
- In a tie between notes, the first in the tune wins. Between glasses, the earlier in the cupboard does.
- Each built-in song but Silent Night fits each of the 512 tables, in some key.

**Pouring**
- The first table begins with each glass a quarter full, and so does one from "Other glasses". A table that's
  laid for a tune comes lined up, and leaves the pouring to you.
- "Pour for me" fills from the left, and leaves a spare glass alone unless it needs the water. If there's too
  little, it pours what there is. No note is skipped for that, so the tune waits on an unfilled glass.
- The finger bowl has its own water, which isn't counted. All your fingers are dipped, and dry, together.

**Playing**
- Numbers and keys go by place. Q, W and E play places 10, 11 and 12. They go by the letter that they type,
  or by where they are if the keyboard has another alphabet. No key clinks a glass.
- A note that has no glass is skipped. You can't play along with "Listen", whose finger takes a rim from
  yours until you press again.
- On a touch screen, tap first. While the browser holds the sound back, the advice is "Tap anywhere to turn on
  the sound." After a mouse or a key it's the usual advice, but a silent stroke is never praised. The advice
  goes by your latest press, and a pen counts as a finger.

**What a change interrupts**
- Any change to the table stops "Listen" and any pour, and lifts every finger. A ringing glass takes its tone
  with it, and one that's put away falls silent. The tune starts over if a glass comes or goes, but not if the
  glasses only move.
- A move swaps a glass with its neighbor, and is refused only at the end of the row. A press that's refused,
  or that lines up glasses that are in line already, interrupts nothing.
- "Redraw the lines" stops "Listen" and any pour, and starts the tune over. The glasses, their order, their
  water, the key and your fingers stay.

**The warning's words**
- It names the notes that are left out, unless the tune has more different notes than there are glasses.
  While redrawing is offered, it calls no glass "needed", and says "G5 has no glass". If there's no table to
  offer, it says "No table fits the whole tune".

**What's kept**
- The browser keeps one tune of your own, and whatever you've typed since you saved it. Every tab shares
  those. A reload starts everything else over.
- If the title or notes in the dialog differ from your saved tune, "Back to saved tune" puts both back and
  discards the draft. Nothing on the table changes.
- Saving a tune replaces your last one, and "Other glasses" discards your tuning. Neither asks first, or can
  be undone.

**Small screens**
- On a phone 360 wide, the browser's font size can be up to 24. Every button is whole and within reach, and no
  card's words overlap another's. Above size 18, the glasses there stand three to a row.
- The hint about the keys is hidden in a narrow or zoomed window. Neither a tip nor the jug takes a click
  from a button.

## Working on it

    stet test              # some of the tests need Chromium
    stet test --scripts    # also checks the built page, with Python 3.10 or later
    stet prove
    stet build && SITE=site/tmp/site slow/sound.py    # takes over a minute

The scripts in test/ try the held-back sound with Chromium's real audio, each font size from 16 to 24, and the
speed of four hard tunes of 200 notes. Their phones are emulated. slow/sound.py measures the page's samples
for pitch, purity and loudness. It renders them on a simulated clock, so it can't notice a real speaker's
dropouts, or whether the sound is pleasant.

In site/src, rules/ has plain types and functions, state/ has the vars and actions, views/ draws them, and
sound/ has the synthesizer, behind a port that tests can stand in for. The top of rules/lines.stet says how
the page records which glass has which note.

The page uses Stet's look, icons, dialog and tooltips. It leaves out widgets/shortcuts, which reports
presses, since a glass needs to know how long its key is held. It leaves out widgets/toasts, since its
advice and warnings should stay for as long as they're true, and widgets/menus, since a plain select
does for the list of tunes. It leaves out extra/sortable, since a glass moves one place at a time, and
dragging on one is how it's played.
