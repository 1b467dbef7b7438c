/* What the workbench, the tunes and the barn have in common. The offers have `.buttons` too. */
.workshop {
  grid-area: bench;
  display: grid;
  align-content: start;
  gap: 0.75rem;
  /* This lets the last row be scrolled clear of a notice. */
  padding-bottom: 4.5rem;
  overflow-y: auto;
  scrollbar-width: thin;
  scrollbar-color: #fff6 transparent;
}

.panel {
  display: grid;
  grid-template-columns: minmax(0, 1fr);
  gap: 0.6rem;
  min-width: 0;
  margin: 0;
  padding: 0.8rem 1rem;
  border: 3px solid var(--ink);
  border-radius: 18px;
  background: var(--paper);

  h2, p { margin: 0 }
  small { color: #6f5b4c }
}

.buttons { display: flex; flex-wrap: wrap; gap: 0.4rem }
.buttons > button { flex: 1 1 auto; padding-inline: 0.5rem }

.naming, .tunes .heading {
  display: flex;
  align-items: center;
  gap: 0.75rem;

  input {
    flex: 1;
    min-width: 0;
    padding: 0 0.1rem;
    border: 0;
    border-bottom: 2px dashed #d9c49b;
    border-radius: 0;
    background: none;
    box-shadow: none;
    color: inherit;
    font: 700 1.45rem var(--font-heading);
  }
}
