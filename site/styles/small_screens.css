/* An upright tablet has room for a second row, which more than nine glasses need. */
@media (50rem < width <= 64rem) and (orientation: portrait) {
  .table:has(#glass-10) { --columns: 7; }
  .table:has(#glass-10):not(:has(#glass-12)) { --columns: 6; }
}

/* On a narrow screen the glasses stand in rows, and the bowl stays within reach. */
@media (max-width: 50rem) {
  .table {
    --columns: var(--across);
    width: calc(min(100% - 0.5rem, 36rem) * var(--across) / 5);
    padding-top: 0.5rem;
  }

  .room > footer {
    position: sticky;
    bottom: 0;
    grid-template-columns: auto 1fr;
    gap: 0.5rem;
    width: 100%;
    margin-top: 0.4rem;
    padding: 0.25rem 0.6rem;
    background: #170b07f0;
  }

  .keys {
    display: none;
  }

  .shelves {
    grid-template-columns: repeat(3, minmax(0, 1fr));
  }

  .score {
    width: calc(100% - 1rem);
    padding-inline: 0.6rem;

    select {
      flex: 1 0 calc(100% - 11rem);
      width: 0;
    }
  }
}

/* The rows may need scrolling to, so the beads stay at the top. To let them leave the sheet, its
   parts are laid out as the room's own. */
@media (max-width: 50rem) and (orientation: portrait) {
  :root { scroll-padding-block: 6rem 4.5rem; }

  .score {
    display: contents;

    > :not(dialog) {
      margin: 0 0.5rem;
      padding-inline: 0.9rem;
      background: #f2e5cb;
    }

    > .tools {
      padding: 0.6rem 0.6rem 0.3rem;
      border-radius: 0.4rem 0.4rem 0 0;
    }

    > .melody {
      position: sticky;
      top: 0;
      z-index: 1;
    }

    > :nth-last-child(1 of :not(dialog)) {
      padding-bottom: 0.4rem;
      border-radius: 0 0 0.4rem 0.4rem;
    }
  }
}

/* The header has no room for both words and icons, and the icons alone are easy to mistake. */
@media (max-width: 44rem) {
  .room > header > button:not(.icon) {
    border: 1px solid #f6ecd933;

    svg { display: none; }
  }
}

@media (max-width: 34rem) {
  /* The words wrap, since a second row of buttons would push the glasses off the screen. */
  .room > header {
    width: calc(100% - 1rem);
    margin-block: 0.2rem;

    h1 { font-size: clamp(1rem, 4.4vw, 1.35rem); line-height: 1; }

    > button:not(.icon) {
      width: 3.7rem;
      min-width: min-content;
      padding: 0 0.25rem;
      font-size: 0.75rem;
      line-height: 1.1;
      white-space: normal;
    }
  }

  .tools {
    gap: 0.3rem;

    select { flex-basis: calc(100% - 6.5rem); font-size: 1rem; }
    > button { padding-inline: 0.6rem; }
    > :is(.pour-all, .primary) { order: 2; min-width: 4rem; }
    > :is(.pour-all, .primary) svg { display: none; }
  }

  .key-picker {
    order: 1;

    button { width: 2rem; min-width: 0; }
    output { width: 5.6rem; min-width: 0; font-size: 0.75rem; line-height: 1.1; }
  }

  .melody li {
    height: 4.3rem;
    padding-top: calc((1 - var(--height)) * 1.3rem);
  }

  /* At the end of a row, the jug would leave the screen if it came from the right. So it's
     mirrored where no places are left in the row. */
  .tipped-jug {
    --places-left: mod(-1 - var(--place), var(--columns));
    scale: min(2 * var(--places-left) - 1, 1) 1;
  }

  .finger-bowl {
    flex-direction: column;
    gap: 0;
    padding: 0.25rem 0.4rem;
    font-size: 0.7rem;

    svg { width: 2.8rem; }
  }

  .wetness { margin-top: 0; }
  .advice { font-size: 1.05rem; }
}

/* With large text, a phone has room for only three cards in a row, and the header needs two rows. */
@media (width < 20rem) {
  .room > header {
    flex-wrap: wrap;

    h1 { width: 100%; }
    > button:not(.icon) { flex: 1 1 0; }
  }

  .table {
    --columns: min(var(--across), 3);
    width: calc((100% - 0.5rem) * var(--columns) / 3);
  }

  /* This is the tabletop. With up to five rows, and large text, the page can be longer than the
     two screens that table.css gives it. */
  #glass-1::before { height: 200rem; }
}

@container (max-width: 7.6rem) {
  .place-card { width: 96%; }
  .drops svg { display: none; }
}

@container (max-width: 6.3rem) {
  .place .tally small { font-size: 0.66rem; }
}

@container (max-width: 6rem) {
  .place strong { font-size: 1rem; }
  .place small, .tally { font-size: 0.66rem; }
  .tally { margin-top: 0.5rem; }
  .pour-row { padding-inline: 0.1rem; }
  .pour { width: 30cqw; min-width: 0; min-height: 0; }
  .move { --inset: 0; }
}
