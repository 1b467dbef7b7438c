/* The workbench. */
.species {
  padding: 0.15rem 0.7rem;
  border: 2px solid var(--field);
  border-radius: 1rem;
  background: color-mix(in srgb, var(--field) 25%, white);
  font-weight: 700;
}

.part {
  display: grid;
  grid-template-columns: auto 1fr auto;
  align-items: baseline;
  gap: 0 0.5rem;

  input { grid-column: 1 / -1; width: 100%; height: 1.5rem; min-height: 0; margin: 0 }
}

.part b, .reading, .openings legend { font-weight: 700 }

.openings {
  display: grid;
  grid-template-columns: repeat(5, 1fr);
  gap: 0.4rem;
  margin: 0;
  padding: 0;
  border: 0;

  legend { margin-bottom: 0.3rem; padding: 0 }
  svg { width: 2.6rem; height: 1.7rem }

  label {
    position: relative;
    display: flex;
    flex-direction: column;
    align-items: center;
    gap: 0;
    padding: 0.15rem;
    border: 2px solid #e6d6b4;
    border-radius: var(--radius);
  }

  /* The real radio button lies unseen over its picture. */
  input { position: absolute; inset: 0; width: 100%; height: 100%; margin: 0; opacity: 0; cursor: pointer }
  label:has(:checked) { border-color: var(--ink); background: #f7b1a8 }
  label:has(:focus-visible) { outline: 2px solid var(--ink); outline-offset: 2px }
}

.airflow {
  margin: 0;

  svg { display: block; width: 100%; max-height: 10rem }
  text { font-size: 10.5px; fill: #6f5b4c }
  .grid-line { stroke: #e2d1ac }
  .tube { fill: #efe3c6 }
  .too-weak { fill: #bcd6d5 }
  .enough { fill: var(--brass) }
  .need, .need-key { stroke: #a23522; stroke-dasharray: 4 3 }
  .need-label { fill: #7d2314; text-anchor: end }

  /* Its height is fixed, so that the sliders below don't move while they're being dragged. */
  figcaption {
    display: flex;
    align-items: center;
    justify-content: space-between;
    gap: 0.75rem;
    height: 2.5rem;
    margin: 0.2rem 0 0;
  }

  strong { flex: none; max-width: 56%; color: var(--ink); font: 700 0.9rem/1.05 var(--font-heading) }
  small { font-size: 0.75rem; line-height: 1.15; text-align: end }
}
