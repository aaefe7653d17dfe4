# Reviews

## 2027-01-08, after "Leave her lines alone when she visits the cupboard"

**No bug found.** Everything below was done on the built page, in Chromium.

- About 1,700 random presses, checked against a separate model of the ticket and README.md: the cupboard,
  moves, keys, tunes of her own, "Other glasses" and "Lay the table for this tune". The lines, the beads,
  the water, whether there's a warning and the key that's offered all agreed.
- About 600 more while glasses rang, water poured and "Listen" played. There was no error, and no drop
  was lost.
- 200-note tunes on twelve glasses in jumbled orders. The slowest press took 0.14 s.
- Circling by mouse and by touch with twelve glasses, at five sizes from 320 to 1280 wide.
- Odd notes and titles, 201 notes, typing Q, W, E and digits in the dialog, a second tab that rewrites the
  tune, and cleared storage.
- Playing Twinkle to its end after the ticket's second case, and slow/sound.py, which passes.

### For the owner to decide

Each of these follows the ticket or README.md, but could hurt a player. Each begins on a fresh page.

1. **Her lines can move for a tune that still can't be played.** Press "Pour for me", and put away the
   Amber goblet. Four tuned glasses get other notes, so that C5 has a glass. The lines then take 806 drops,
   and after "Pour for me" the tune waits at its first A5. Bringing the goblet straight back doesn't undo
   it: D5, E5, G5 and A5 stay moved, and have to be poured again. SPEC.md asks for a complete assignment,
   and the ticket asks that lines stay. Should they move when there isn't the water to finish?
2. **The warning can say that a glass is "needed" when it isn't.** Write `G A G6`, and put away the Teal
   coupe and the Jade claret. G5 is skipped, and the page says "Every glass that reaches G5 is needed for
   another note." But the spare Violet martini could take A5 from the Cobalt flute, and saving the same
   tune again gives both notes a glass. Should the warning say so, or offer fresh lines?
3. **If one note is out of reach, the cupboard doesn't ease a shortage of water.** Write
   `F4 A4 B4 D E G6`, whose lines take 860 drops. Bring out the Brandy snifter, the Copper balloon and the
   Lime claret. All three are spare, "Pour for me" leaves D5 and E5 out of tune, and the page says "The
   cupboard can’t help." Saving the same tune again draws lines that take 556 drops on those glasses.
   Should lines move here, as they do for a whole tune?
4. **The most played note can be the one that's skipped.** Write `D6 D6 D6 D6 E6`, bring out the Plum
   sherry, and put it away. The Rose cordial had D6 and now keeps E6, so four of the five notes are skipped.

## 2027-01-08, a second look

**Two bugs, both in how a press is taken.** Neither loses water, lines or a tune. The first review covered
the rules and the cupboard, so this one tried the rest, on the built page in Chromium, with a real clock and
a real AudioContext. Phones were emulated.

### Bugs

1. **On a touch screen, her first stroke is silent for as long as she keeps it up.**
   - Input: open a fresh page on a phone (390 by 844), and touch nothing else. Do as it says: "Press on a
     rim, and circle it steadily until it sings." Circle the Amber goblet once a second, without lifting.
   - Right answer: the glass sings, since SPEC.md says that steady circling builds a tone. If the browser
     allows no sound yet, the page should say what she has to do first, and not ask her to keep going.
   - What it did: the glass glowed and the page said "That’s it. Keep it steady.", but there was no sound in
     36 seconds. By then her finger was drying, and the squeak was drawn but not heard. The sound began only
     when she lifted her finger. Holding + as the first touch is silent too. With a mouse, or after a tap on
     the title, the same stroke sings. README.md doesn't mention this.
2. **A card's tip takes the clicks on the top third of its arrows.** This one is small.
   - Input: on a fresh page at 1280 by 800, rest the mouse for a second on the Olive bell's right arrow,
     5 pixels below the button's top edge, and click.
   - Right answer: the Olive bell moves one place, as README.md says. It does if the click comes before the
     tip appears, or lower on the button.
   - What it did: the tip, "Olive bell, from …", covered the top 8 of the button's 24 pixels, and the glass
     didn't move. A second click did nothing either.

### For the owner to decide

5. **A draft hides the text of her saved tune for good.** Write `E D C D | E E E-`. Open "Write a tune"
   again, select the notes, type `g`, and press "Close". The saved tune still plays, but the dialog has only
   `g`, even after a reload. To change one note of the saved tune, she has to type it all again from the
   beads. README.md says that the draft is kept. Should there be a way to go back to what she saved?
6. **With large text, "Mute" is off the side of a phone.** Set the browser's font size to 24, at 360 wide.
   "Other glasses" is cut at the edge, "Mute" is wholly past it, and the page doesn't scroll sideways. The
   ticket's seventh case holds at 16 and 18. Should it hold for larger text?

### Tried, and found right

- Two minutes of nine glasses at once, after eight changes of glasses. The sound kept pace with the clock,
  didn't clip, and died away to nothing.
- Tracing wide and narrow rims at an even pace, both ways, from 0.6 to 2 seconds a turn, and with the
  processor slowed six times.
- Leaving the page and coming back, with and without the browser's cache of pages, and while another tab
  saved a tune.
- Storage that's blocked, full, or cut short, and saving again afterward.
- Editing at the start of a tune, undo, an input method, Enter in the title, and pasting 90,000 notes.
- Holding a key as the button with the focus is disabled, and pressing keys with the cupboard open.
- A phone on its side, a window of 320 by 200, dark mode and forced colors.
