/* This is imported last, so that it outranks the beads' smooth scrolling. */
@media (prefers-reduced-motion: reduce) {
  .room * {
    animation: none !important;
    scroll-behavior: auto;
  }
}
