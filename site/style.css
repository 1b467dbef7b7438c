@import "stet/look";
@import "./styles/panels.css";
@import "./styles/bench.css";
@import "./styles/lists.css";
@import "./styles/offers.css";
@import "./styles/can.css";
@import "./styles/stage.css";
@import "./styles/recorder.css";

@palette { color: #b8402c }

:root {
  --radius: 10px;
  --font-heading: "Cooper Black", "Bookman Old Style", Georgia, "DejaVu Serif", serif;
  --ink: #33231c;
  --paper: #fdf6e4;
  --brass: #f3c04e;
  --boards: repeating-linear-gradient(90deg, #0000 0 86px, #0002 86px 89px) #1d4441;
}

body { background: var(--boards) }

main {
  display: grid;
  grid-template: "header bench" auto "playroom bench" minmax(0, 1fr) / minmax(0, 1fr) 24rem;
  gap: 0 1.5rem;
  max-width: 96rem;
  height: 100dvh;
  min-height: 36rem;
  margin: auto;
  padding: 1rem 1.5rem;
  background: none;
  color: var(--ink);
}

main > header {
  grid-area: header;
  color: var(--paper);
  display: flex;
  align-items: center;
  justify-content: space-between;
  gap: 1rem;

  h1 { margin: 0; color: inherit; font-size: clamp(1.5rem, 3vw, 2.2rem); font-weight: 700 }
  p { margin: 0.2rem 0 0; color: #c5dcd2 }
}

.playroom { grid-area: playroom; display: flex; flex-direction: column }

/* Buttons look like painted wooden blocks. */
:is(header, .shelf-controls, .transport, .naming, .buttons, .offer) > button {
  border: 2px solid var(--ink);
  background: #fbe9bd;
  box-shadow: inset 0 -3px #33231c30;
  color: var(--ink);
  font-weight: 700;

  &.icon { flex: none }
  &.primary { background: #b8402c; color: #fff }
  &[aria-pressed="true"] { background: var(--brass) }
  &:hover { filter: brightness(1.06) }
  &:active { box-shadow: inset 0 2px #33231c30 }
  &:disabled { opacity: 0.3 }
}

/* However many notices there are, they stay clear of the title, Sound and Stop. The widget sets its
   own max-height on the element, so only an important one counts. */
.toasts {
  width: min(24rem, 100vw - 2rem);
  max-height: clamp(4.5rem, 100dvh - 35rem, 30dvh) !important;
  overflow-y: auto;
  overflow-wrap: anywhere;
}

.toast > button { flex: none }

@media (max-width: 56rem), (max-height: 36rem) {
  main { display: flex; flex-direction: column; height: auto; min-height: 0; padding: 0.8rem 0.6rem }
  .playroom { display: contents }
  .stage { flex: none; max-height: 90dvh; overflow: hidden }
  .shelf-controls { gap: 0.5rem 0.35rem; margin-block: 0.3rem 0.6rem }
  .shelf-controls > button { flex: 1 1 auto; padding-inline: 0.4rem }
  :is(.shelf-controls, .tunes .buttons) > button svg { display: none }
  .transport { gap: 0.3rem 0.35rem; margin-block: 0 0.1rem }
  .transport > button { flex: 1 1 auto; gap: 0.25rem; padding-inline: 0.25rem; font-size: 0.875rem }
  #play { width: 4.75rem }
  .readout { flex-basis: 100%; max-width: none }
  .tilt { flex-grow: 1 }
  .workshop { overflow: visible }
}

/* On a phone, the cans stay in sight while their parts are being changed. */
@media (max-width: 56rem) and (height > 25rem) and (orientation: portrait) {
  html { scroll-padding-top: 45dvh }

  /* Here the bar is below Stop, and notices keep clear of that too. */
  .toasts { max-height: clamp(4.5rem, 100dvh - 37.5rem, 30dvh) !important }

  .stage {
    position: sticky;
    top: 0;
    z-index: 1;
    width: calc(100% + 1.2rem);
    max-width: none;
    max-height: 42dvh;
    margin-inline: -0.6rem;
    background: var(--boards);
  }
}

/* Held sideways, it has the shelf on the left, and all the rest scrolls by on the right. */
@media (orientation: landscape) and (width > 35rem) and ((max-width: 56rem) or (max-height: 36rem)) {
  main {
    display: grid;
    grid-template: repeat(3, auto) 1fr / minmax(0, 4fr) minmax(18rem, 3fr);
    gap: 0 0.6rem;
    padding-block: 0 0.8rem;
  }

  main > :is(header, .workshop), .shelf-controls, .transport { grid-area: auto / 2 }
  main > header { padding-block: 0.5rem; gap: 0.5rem }
  main > header h1 { font-size: 1.3rem }
  main > header p { font-size: 0.8rem; line-height: 1.25 }

  .stage {
    position: sticky;
    top: 0;
    grid-area: 1 / 1 / -1;
    align-self: start;
    height: 100dvh;
    max-height: none;
  }

  .toasts {
    --toasts-inset: auto auto 0.5rem 0.5rem;
    width: min(24rem, 100vw - 21rem, 52vw);
    max-height: 40dvh !important;
  }
}

/* Zoomed far in, there's no room for anything beside the shelf or below it. So it comes first, and
   scrolls away with the rest. A finger can't scroll from the shelf, so there's wall on each side. */
@media (orientation: landscape) and (width <= 35rem), (orientation: portrait) and (height <= 25rem) {
  .stage { order: -1; align-self: center; width: max(220px, min(75%, 110dvh)) }
}
