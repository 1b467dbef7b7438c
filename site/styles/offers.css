/* The dialog that offers a link's can or tune. */
dialog:has(.offer) { border: 3px solid var(--ink); background: var(--paper) }

.offer {
  display: grid;
  justify-items: center;
  gap: 0.6rem;
  text-align: center;

  h2 { font: 700 1.4rem var(--font-heading) }
  > svg { width: 10rem }
  p { margin: 0 }
  .buttons, .cast { justify-self: stretch }
  .cast svg { max-width: 4rem }
}
