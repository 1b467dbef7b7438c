/* The workbench, and the panels beside it. */
.workshop {
  grid-area: bench;
  display: grid;
  align-content: start;
  gap: 0.75rem;
  /* This lets the last row be scrolled clear of a notice. */
  padding-bottom: 4.5rem;
  overflow-y: auto;
  scrollbar-width: thin;
  scrollbar-color: #fff6 transparent;
}

.panel {
  display: grid;
  grid-template-columns: minmax(0, 1fr);
  gap: 0.6rem;
  min-width: 0;
  margin: 0;
  padding: 0.8rem 1rem;
  border: 3px solid var(--ink);
  border-radius: 18px;
  background: var(--paper);

  h2, p { margin: 0 }
  small { color: #6f5b4c }
}

.buttons { display: flex; flex-wrap: wrap; gap: 0.4rem }
.buttons > button { flex: 1 1 auto; padding-inline: 0.5rem }

.naming, .tunes .heading {
  display: flex;
  align-items: center;
  gap: 0.75rem;

  input {
    flex: 1;
    min-width: 0;
    padding: 0 0.1rem;
    border: 0;
    border-bottom: 2px dashed #d9c49b;
    border-radius: 0;
    background: none;
    box-shadow: none;
    color: inherit;
    font: 700 1.45rem var(--font-heading);
  }
}

.species {
  padding: 0.15rem 0.7rem;
  border: 2px solid var(--field);
  border-radius: 1rem;
  background: color-mix(in srgb, var(--field) 25%, white);
  font-weight: 700;
}

.part {
  display: grid;
  grid-template-columns: auto 1fr auto;
  align-items: baseline;
  gap: 0 0.5rem;

  input { grid-column: 1 / -1; width: 100%; height: 1.5rem; min-height: 0; margin: 0 }
}

.part b, .reading, .openings legend { font-weight: 700 }

.openings {
  display: grid;
  grid-template-columns: repeat(5, 1fr);
  gap: 0.4rem;
  margin: 0;
  padding: 0;
  border: 0;

  legend { margin-bottom: 0.3rem; padding: 0 }
  svg { width: 2.6rem; height: 1.7rem }

  label {
    position: relative;
    display: flex;
    flex-direction: column;
    align-items: center;
    gap: 0;
    padding: 0.15rem;
    border: 2px solid #e6d6b4;
    border-radius: var(--radius);
  }

  /* The real radio button lies unseen over its picture. */
  input { position: absolute; inset: 0; width: 100%; height: 100%; margin: 0; opacity: 0; cursor: pointer }
  label:has(:checked) { border-color: var(--ink); background: #f7b1a8 }
  label:has(:focus-visible) { outline: 2px solid var(--ink); outline-offset: 2px }
}

.airflow {
  margin: 0;

  svg { display: block; width: 100%; max-height: 10rem }
  text { font-size: 10.5px; fill: #6f5b4c }
  .grid-line { stroke: #e2d1ac }
  .tube { fill: #efe3c6 }
  .too-weak { fill: #bcd6d5 }
  .enough { fill: var(--brass) }
  .need, .need-key { stroke: #a23522; stroke-dasharray: 4 3 }
  .need-label { fill: #7d2314; text-anchor: end }

  /* Its height is fixed, so that the sliders below don't move while they're being dragged. */
  figcaption {
    display: flex;
    align-items: center;
    justify-content: space-between;
    gap: 0.75rem;
    height: 2.5rem;
    margin: 0.2rem 0 0;
  }

  strong { flex: none; max-width: 56%; color: var(--ink); font: 700 0.9rem/1.05 var(--font-heading) }
  small { font-size: 0.75rem; line-height: 1.15; text-align: end }
}

.barn, .tunes {
  outline: none;

  hgroup { display: flex; flex-flow: row wrap; align-items: baseline; gap: 0 0.6rem }
  h2 { font: 700 1.1rem var(--font-heading) }
  ul { margin: 0; padding: 0; list-style: none }
  ul:not(:has(li)) { display: none }
  li { margin: 0; border-top: 1px solid #e6d6b4 }
}

/* Without these, the browser goes over every row again each time that the shelf moves. */
.barn, .tunes {
  contain: content;
  will-change: transform;

  /* The margin is for the ring around whatever has the focus. */
  li { contain: content; overflow-clip-margin: 0.5rem }
}

/* While they aren't drawn, they keep the height of a portrait that's 2.3rem wide. */
.portraits {
  display: grid;
  min-height: calc(2.3rem * 218 / 184);

  svg { width: 100%; height: auto }
}

.barn li { display: flex; align-items: center }

.stall {
  display: grid;
  flex: 1;
  grid-template-columns: 2.3rem 1fr;
  gap: 0 0.6rem;
  padding: 0.3rem 0.2rem;
  text-align: start;
  overflow-wrap: anywhere;

  .portraits { grid-row: span 2 }
  &:hover { background: #f7e9c6 }
}

dialog:has(.offer) { border: 3px solid var(--ink); background: var(--paper) }

.offer {
  display: grid;
  justify-items: center;
  gap: 0.6rem;
  text-align: center;

  h2 { font: 700 1.4rem var(--font-heading) }
  > svg { width: 10rem }
  p { margin: 0 }
  .buttons { justify-self: stretch }
}
