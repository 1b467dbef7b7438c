/* Record, Stop and Play, and a tune's bar. */
.transport { display: flex; flex-wrap: wrap; align-items: center; justify-content: center; gap: 0.3rem 0.5rem; margin-top: 0.6rem }
.transport > button { flex: none }
#record svg { color: #b8402c; fill: currentColor }
:is(#stop, #play) svg { fill: currentColor }

/* It's as wide for Play as for Pause, so that the buttons don't move. */
#play { width: 6rem }

/* Its size is fixed, so that the buttons don't move when it changes. */
.readout {
  display: grid;
  flex: 1 1 14rem;
  grid-template-columns: minmax(0, 1fr) auto;
  align-content: center;
  gap: 0 0.5rem;
  min-width: 0;
  max-width: 24rem;
  height: 3rem;
  padding-inline: 0.75rem;
  color: var(--paper);
  font-size: 0.85rem;
  line-height: 1.15;

  b { overflow: hidden; text-overflow: ellipsis; white-space: nowrap }
  small { grid-column: 1 / -1; color: #c5dcd2 }
}

/* The bar is 44 pixels tall to a thumb, and reaches up over the words to save room. */
.bar {
  position: relative;
  display: flex;
  grid-column: 1 / -1;
  align-items: center;
  height: 44px;
  margin-top: -0.75rem;

  progress { width: 100%; margin: 0 }
}

#time-bar {
  cursor: pointer;
  outline: none;
  touch-action: none;
  -webkit-user-select: none;
  user-select: none;
  -webkit-tap-highlight-color: transparent;

  /* It can also be caught a little beyond its ends. */
  &::before { content: ""; position: absolute; inset: 0 -0.75rem }
  &:focus-visible .knob { outline: 2px solid #fff; outline-offset: 1px }
}

.knob {
  position: absolute;
  width: 1.25rem;
  height: 1.25rem;
  border: 2px solid var(--ink);
  border-radius: 50%;
  background: var(--brass);
  translate: -50%;
}
