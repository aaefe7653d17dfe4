.cupboard {
  width: min(100% - 1rem, 58rem);
  max-width: none;
  padding: 0;
  border: 1px solid #c98a4a66;
  background: var(--wood);
  color: var(--cream);
  scroll-padding-bottom: 6rem;

  h2 {
    margin: 0.7rem 1rem;
    font: italic 1.6rem var(--serif);
    color: var(--gold);
  }

  /* This says why a glass won't move, so it stays in sight as the shelves scroll. */
  footer {
    position: sticky;
    bottom: 0;
    display: flex;
    flex-wrap: nowrap;
    align-items: center;
    justify-content: space-between;
    gap: 1rem;
    margin: 0;
    padding: 0.7rem 1rem;
    background: #170b07;

    p { margin: 0; font: italic 1.05rem/1.2 var(--serif); }
    button { flex: none; }
  }

  &:has([aria-disabled="true"]) footer p { color: var(--gold); }
}

.shelves {
  display: grid;
  grid-template-columns: repeat(6, minmax(0, 1fr));
  margin: 0;
}

.shelved {
  display: flex;
  flex-direction: column;
  align-items: center;
  padding: 0.6rem 0.15rem 0.5rem;
  border-bottom: 0.4rem solid #5b321b;
  border-radius: 0;
  outline-offset: -3px;
  line-height: 1.3;
  text-align: center;

  svg { width: auto; height: 6.5rem; margin-bottom: 0.2rem; }
  strong { font: 1rem var(--serif); }
  small { font-size: 0.72rem; color: var(--faded); }

  .whereabouts {
    margin-top: auto;
    padding: 0.1rem 0.5rem;
    border-radius: 1rem;
  }

  &[aria-pressed="true"] {
    background-image: radial-gradient(closest-side, hsl(var(--hue) 70% 60% / 0.22), transparent);

    .whereabouts { background: hsl(var(--hue) 70% 74%); color: var(--ink); }
  }

  &[aria-disabled="true"] { opacity: 1; }
  &[aria-disabled="true"] svg { opacity: 0.45; }
  &[aria-disabled="false"]:hover { background-color: #ffffff12; }
}
