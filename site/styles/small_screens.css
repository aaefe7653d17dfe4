/* On a narrow screen the glasses stand in two rows, and the bowl stays within reach. */
@media (max-width: 50rem) {
  .table {
    grid-template-columns: repeat(5, minmax(0, 1fr));
    width: min(100% - 0.5rem, 36rem);
    padding-top: 0.5rem;
  }

  .room > footer {
    position: sticky;
    bottom: 0;
    grid-template-columns: auto 1fr;
    gap: 0.5rem;
    width: 100%;
    margin-top: 0.4rem;
    padding: 0.25rem 0.6rem;
    background: #170b07f0;
  }

  .keys {
    display: none;
  }

  .shelves {
    grid-template-columns: repeat(3, minmax(0, 1fr));
  }

  .score {
    width: calc(100% - 1rem);
    padding-inline: 0.6rem;

    select {
      flex: 1 0 calc(100% - 11rem);
      width: 0;
    }
  }
}

@media (max-width: 34rem) {
  .room > header { margin-block: 0.2rem; }

  .tools {
    gap: 0.3rem;

    select { flex-basis: calc(100% - 6.5rem); font-size: 1rem; }
    > button { padding-inline: 0.6rem; }
    > :is(.pour-all, .primary) { order: 2; min-width: 4rem; }
    > :is(.pour-all, .primary) svg { display: none; }
  }

  .key-picker {
    order: 1;

    button { width: 2rem; min-width: 0; }
    output { width: 5.6rem; min-width: 0; font-size: 0.75rem; line-height: 1.1; }
  }

  .melody li {
    height: 4.3rem;
    padding-top: calc((1 - var(--height)) * 1.3rem);
  }

  /* The jug would leave the screen if it came from the right. */
  #glass-5 .tipped-jug { scale: -1 1; }

  .finger-bowl {
    flex-direction: column;
    gap: 0;
    padding: 0.25rem 0.4rem;
    font-size: 0.7rem;

    svg { width: 2.8rem; }
  }

  .wetness { margin-top: 0; }
  .advice { font-size: 1.05rem; }
}

@container (max-width: 7.6rem) {
  .place-card { width: 96%; }
  .drops svg { display: none; }
}

@container (max-width: 6rem) {
  .place strong { font-size: 1rem; }
  .place small, .tally { font-size: 0.66rem; }
  .tally { margin-top: 0.5rem; }
  .pour-row { padding-inline: 0.1rem; }
  .pour { width: 30cqw; min-width: 0; min-height: 0; }
}

@media (prefers-reduced-motion: reduce) {
  .room * {
    animation: none !important;
    scroll-behavior: auto;
  }
}
