# A Table of Glasses

Dinner is over, and you have nine mismatched glasses and one jug of water. Tune the glasses for a
song, and play it on their rims. The page synthesizes all of its sound.

- **Play** by pressing on a glass and circling its rim, about once a second. Or hold the keys 1 to 9.
  A tap gives a clink.
- **Wet your finger** in the bowl, or with the 0 key, when it starts to squeak.
- **Pick a tune,** or write your own. Each note gets a glass, and that glass gets a fill line.
- **Pour** by holding + or − under a glass. A click moves one drop, and a stream hesitates on the
  line. "Pour for me" does it all.
- **Follow the beads.** The tune waits for you. "Listen" plays it on the glasses as they are now.

It's written in Stet, whose pages are experimental. It has been tried only in Chromium.

    stet run --watch    # serves the page
    stet test           # some of the tests need Chromium
    stet prove

## What's proved

- Water is counted in whole drops, and the jug and the glasses always hold 750 between them. Nothing
  holds less than none, and no glass overflows. A pour changes only its own glass and the jug, and
  stops short only for lack of water or room.
- Every drop lowers a glass's pitch, which stays within that glass's range.
- Each assigned note has its own glass, which can reach it, and is in tune when filled to its line.
- If every note of a tune can have a glass, the plan gives every note one, and no other assignment's
  lines take less water. The search always ends.

These are claims about the code in site/src/rules, for calls that don't panic. The ones about
assignments also assume that adding up an assignment's drops doesn't panic.

## What's only tested

- All that the page shows, including the counts of drops and where the lines and the water are drawn.
- That steady circling builds a tone, that it lingers, and that a dry finger squeaks.
- Reading and transposing a tune, saying why one doesn't fit, and finding a key that does.
- That "Pour for me" reaches every line if there's enough water.
- That each built-in song can be played on each of the 512 tables, in some key.
- The pitch and loudness that the page asks its speaker for. The tests run the synthesizer, but don't
  check what comes out of it.

## Where the brief was silent

- An assignment counts as complete even if its lines take more than 750 drops. The page draws it,
  says that there's too little water, and offers the nearest key that fits, if any does.
- If some notes can't have a glass, those that are played most get one first, and the rest are skipped.
- A glass is in tune within 12 cents.
- The finger bowl has its own water, which isn't counted. All your fingers are dipped, and dry, together.
- A table begins with each glass a quarter full, and so does a new one from "Other glasses".
- The browser keeps one tune of your own, of up to 200 notes. A reload starts everything else over.

## The code

In site/src, rules/ has plain types and functions, state/ has the vars and actions, views/ draws
them, and sound/ has the synthesizer, behind a port that tests can listen to.

The page uses Stet's look, icons, dialog and tooltips. It leaves out widgets/shortcuts, which reports
presses, since a glass needs to know how long its key is held. It leaves out widgets/toasts, since its
advice and warnings should stay for as long as they're true, and widgets/menus, since a plain select
does for the list of tunes.
