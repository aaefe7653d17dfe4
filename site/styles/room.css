/* A dining room by candlelight. */
:root {
  --serif: "Iowan Old Style", "Palatino Linotype", Palatino, Georgia, "Liberation Serif", serif;
  --font-heading: var(--serif);
  --cream: #f6ecd9;
  --faded: #c9b9a0;
  --gold: #f3c572;
  --ink: #2b1d16;
  --wood: #24130d;
  background: var(--wood);
}

.room {
  display: flex;
  flex-direction: column;
  min-height: 100dvh;
  overflow: clip;
  color: var(--cream);
  background:
    radial-gradient(circle at 7% 41%, #ffc66e17 1.9rem, transparent 2.2rem),
    radial-gradient(circle at 12% 37%, #ffc66e12 1.1rem, transparent 1.4rem),
    radial-gradient(circle at 38% 39%, #ffc66e0e 1.5rem, transparent 1.8rem),
    radial-gradient(circle at 79% 40%, #ffc66e14 2.2rem, transparent 2.5rem),
    radial-gradient(circle at 84% 45%, #ffc66e17 1.1rem, transparent 1.3rem),
    radial-gradient(circle at 96% 37%, #ffc66e10 1.5rem, transparent 1.8rem),
    radial-gradient(60% 45% at 10% 58%, #a85a1c4d, transparent),
    radial-gradient(55% 40% at 92% 55%, #8d3f2a3d, transparent),
    linear-gradient(#0b1118, #141b22 60%);

  > header {
    display: flex;
    align-items: center;
    gap: 0.25rem;
    width: min(100% - 2rem, 76rem);
    margin: 0.7rem auto;
  }

  > footer {
    z-index: 1;
    display: grid;
    grid-template-columns: 13rem 1fr 13rem;
    align-items: center;
    gap: 1rem;
    width: min(100% - 2rem, 76rem);
    margin: 0 auto;
    padding: 0.8rem 0 max(0.8rem, 30vh - 15rem);
  }

  h1 {
    margin: 0 auto 0 0;
    font: italic 400 clamp(1.35rem, 3vw, 1.9rem) var(--serif);
    color: var(--gold);
  }
}

/* A tip may lie over a button, and mustn't take its clicks. */
.tip {
  pointer-events: none;
}
