/* The barn and the list of tunes, and the pictures in their rows. */
.barn, .tunes {
  outline: none;

  hgroup { display: flex; flex-flow: row wrap; align-items: baseline; gap: 0 0.6rem }
  h2 { font: 700 1.1rem var(--font-heading) }
  ul { margin: 0; padding: 0; list-style: none }
  ul:not(:has(li)) { display: none }
  li { margin: 0; border-top: 1px solid #e6d6b4 }
}

/* Without these, the browser goes over every row again each time that the shelf moves. */
.barn, .tunes {
  contain: content;
  will-change: transform;

  /* The margin is for the ring around whatever has the focus. */
  li { contain: content; overflow-clip-margin: 0.5rem }
}

.barn li { display: flex; align-items: center }

.stall {
  display: grid;
  flex: 1;
  grid-template-columns: 2.3rem 1fr;
  gap: 0 0.6rem;
  padding: 0.3rem 0.2rem;
  text-align: start;
  overflow-wrap: anywhere;

  .portraits { grid-row: span 2 }
  &:hover { background: #f7e9c6 }
}

.tunes li { display: grid; grid-template-columns: minmax(0, 1fr); gap: 0.35rem; padding-block: 0.5rem }
.tunes .heading input { font-size: 1.05rem }
.tunes .refused { color: #a23522; font-weight: 700 }

/* While they aren't drawn, they keep the height of a portrait that's 2.3rem wide. */
.portraits {
  display: grid;
  min-height: calc(2.3rem * 218 / 184);

  svg { width: 100%; height: auto }
}

.cast {
  display: grid;
  grid-template-columns: minmax(0, 1fr);
  gap: 0.15rem;

  .portraits { grid-template-columns: repeat(6, minmax(0, 1fr)); justify-items: center; gap: inherit }
  svg { max-width: 2.3rem }
  small { justify-self: center; text-align: center; overflow-wrap: anywhere }
}
