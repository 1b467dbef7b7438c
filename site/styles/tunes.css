/* The recorder, and the list of tunes. */
.transport { display: flex; align-items: center; justify-content: center; gap: 0.5rem; margin-top: 0.6rem }
.transport > button { flex: none }
#record svg { color: #b8402c; fill: currentColor }
:is(#stop, #play) svg { fill: currentColor }

/* It's as wide for Play as for Pause, so that the buttons don't move. */
#play { width: 6.25rem }

/* Its size is fixed, so that the buttons don't move when it changes. */
.readout {
  display: grid;
  flex: 0 1 24rem;
  grid-template-columns: minmax(0, 1fr) auto;
  align-content: center;
  gap: 0.15rem 0.5rem;
  min-width: 0;
  height: 2.25rem;
  padding-inline-start: 0.5rem;
  color: var(--paper);
  font-size: 0.85rem;
  line-height: 1.15;

  b { overflow: hidden; text-overflow: ellipsis; white-space: nowrap }
  small { grid-column: 1 / -1; color: #c5dcd2 }
  progress { grid-column: 1 / -1; width: 100% }
}

.tunes li { display: grid; grid-template-columns: minmax(0, 1fr); gap: 0.35rem; padding-block: 0.5rem }
.tunes .heading input { font-size: 1.05rem }
.tunes .refused { color: #a23522; font-weight: 700 }

.delivery .cast { justify-self: stretch }
.delivery .cast svg { max-width: 4rem }

.cast {
  display: grid;
  grid-template-columns: repeat(6, minmax(0, 1fr));
  justify-items: center;
  gap: 0.15rem;

  svg { width: 100%; max-width: 2.3rem; height: auto }
  small { grid-column: 1 / -1; text-align: center; overflow-wrap: anywhere }
}
