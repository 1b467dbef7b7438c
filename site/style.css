@import "stet/look";
@import "./styles/bench.css";
@import "./styles/can.css";
@import "./styles/stage.css";

@palette { color: #b8402c }

:root {
  --radius: 10px;
  --font-heading: "Cooper Black", "Bookman Old Style", Georgia, "DejaVu Serif", serif;
  --ink: #33231c;
  --paper: #fdf6e4;
  --brass: #f3c04e;
  --wall: #1d4441;
}

body {
  background: repeating-linear-gradient(90deg, #0000 0 86px, #0002 86px 89px) var(--wall);
}

main {
  display: grid;
  grid-template: "header bench" auto "playroom bench" minmax(0, 1fr) / minmax(0, 1fr) 24rem;
  gap: 0 1.5rem;
  max-width: 96rem;
  height: 100dvh;
  min-height: 36rem;
  margin: auto;
  padding: 1rem 1.5rem;
  background: none;
  color: var(--ink);
}

main > header {
  grid-area: header;
  color: var(--paper);
  display: flex;
  align-items: center;
  justify-content: space-between;
  gap: 1rem;

  h1 { margin: 0; color: inherit; font-size: clamp(1.5rem, 3vw, 2.2rem); font-weight: 700 }
  p { margin: 0.2rem 0 0; color: #c5dcd2 }
}

.playroom { grid-area: playroom; display: flex; flex-direction: column }

@media (max-width: 56rem) {
  main { display: flex; flex-direction: column; height: auto; padding: 1rem 0.6rem }
}
