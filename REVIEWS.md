# Reviews

## 2027-01-08, after "Leave her lines alone when she visits the cupboard"

**No bug found.** Everything below was done on the built page, in Chromium.

- About 1,700 random presses, checked against a separate model of the ticket and README.md: the cupboard,
  moves, keys, tunes of her own, "Other glasses" and "Lay the table for this tune". The lines, the beads,
  the water, whether there's a warning and the key that's offered all agreed.
- About 600 more while glasses rang, water poured and "Listen" played. There was no error, and no drop
  was lost.
- 200-note tunes on twelve glasses in jumbled orders. The slowest press took 0.14 s.
- Circling by mouse and by touch with twelve glasses, at five sizes from 320 to 1280 wide.
- Odd notes and titles, 201 notes, typing Q, W, E and digits in the dialog, a second tab that rewrites the
  tune, and cleared storage.
- Playing Twinkle to its end after the ticket's second case, and slow/sound.py, which passes.

### For the owner to decide

Each of these follows the ticket or README.md, but could hurt a player. Each begins on a fresh page.

1. **Her lines can move for a tune that still can't be played.** Press "Pour for me", and put away the
   Amber goblet. Four tuned glasses get other notes, so that C5 has a glass. The lines then take 806 drops,
   and after "Pour for me" the tune waits at its first A5. Bringing the goblet straight back doesn't undo
   it: D5, E5, G5 and A5 stay moved, and have to be poured again. SPEC.md asks for a complete assignment,
   and the ticket asks that lines stay. Should they move when there isn't the water to finish?
2. **The warning can say that a glass is "needed" when it isn't.** Write `G A G6`, and put away the Teal
   coupe and the Jade claret. G5 is skipped, and the page says "Every glass that reaches G5 is needed for
   another note." But the spare Violet martini could take A5 from the Cobalt flute, and saving the same
   tune again gives both notes a glass. Should the warning say so, or offer fresh lines?
3. **If one note is out of reach, the cupboard doesn't ease a shortage of water.** Write
   `F4 A4 B4 D E G6`, whose lines take 860 drops. Bring out the Brandy snifter, the Copper balloon and the
   Lime claret. All three are spare, "Pour for me" leaves D5 and E5 out of tune, and the page says "The
   cupboard can’t help." Saving the same tune again draws lines that take 556 drops on those glasses.
   Should lines move here, as they do for a whole tune?
4. **The most played note can be the one that's skipped.** Write `D6 D6 D6 D6 E6`, bring out the Plum
   sherry, and put it away. The Rose cordial had D6 and now keeps E6, so four of the five notes are skipped.
