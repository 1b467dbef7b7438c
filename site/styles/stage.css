/* The shelf. */
.stage {
  flex: 1 1 auto;
  width: 100%;
  min-height: 0;
  overflow: visible;
  touch-action: none;
  -webkit-user-select: none;
  user-select: none;
}

.stage text { font-family: var(--font-heading); font-weight: 700; text-anchor: middle; fill: var(--ink) }

.cabinet { cursor: grab }
.frame { fill: #cf9355; stroke: var(--ink); stroke-width: 4 }
.grain { stroke: #b57a40; stroke-width: 2.5; stroke-linecap: round }
.backboard { fill: #6b4226; stroke: #4b2c19; stroke-width: 4 }

.mount { cursor: grab; outline: none; -webkit-tap-highlight-color: transparent }
.turntable { fill: var(--field); stroke: #3d2415; stroke-width: 4 }
.studs { fill: none; stroke: #fff9; stroke-width: 4; stroke-linecap: round; stroke-dasharray: 0 1 }
.chosen .turntable { stroke: var(--brass); stroke-width: 7 }
.mount:focus-visible .turntable { stroke: #fff; stroke-width: 9 }

.name-plate { cursor: pointer; font-size: 16px }
.name-plate rect { fill: #ecd2a6; stroke: #8a5a2e; stroke-width: 1.5 }
.chosen .name-plate rect { fill: var(--brass); stroke: var(--ink) }

.bubble { pointer-events: none }
.bubble path { fill: #fff; stroke: var(--ink); stroke-width: 3; stroke-linejoin: round }
.bubble.fading { opacity: 0; transition: opacity 0.3s 0.7s }

/* While a tune stands still, so does the whole picture. */
.frozen .bubble.fading { opacity: 1; transition: none }
.frozen .cutaway.sounding .reed { animation: none }

.shelf-controls {
  display: flex;
  flex-flow: row wrap;
  justify-content: center;
  gap: 0.5rem;
  min-width: 0;
  margin: 0;
  padding: 0;
  border: 0;
}

.tilt {
  display: flex;
  flex: 0 1 17rem;
  align-items: center;
  gap: 0.6rem;
  padding-inline-start: 0.75rem;

  label, span { color: var(--paper) }
  input { flex: 1; min-width: 0; accent-color: var(--brass) }
  span { width: 2.6rem }
}

.key-hints {
  display: flex;
  flex-wrap: wrap;
  justify-content: center;
  gap: 0.2rem 1.2rem;
  margin: 0.35rem 0 0;
  color: #c5dcd2;
  font-size: 0.8rem;

  kbd { border: 1px solid #fff4; background: #0003; box-shadow: none; color: inherit }

  @media (hover: none), (max-width: 56rem), (max-height: 36rem) { display: none }
}
