/* A can and its works. */
.creature-cow { --tin: #fffdf6; --marking: #4a342b; --field: #86bb5c }
.creature-lamb { --tin: #f6e7cd; --marking: #77625c; --field: #8ccbe6 }
.creature-visitor { --tin: #a9e868; --marking: #6fc04e; --field: #4d3f8f }

.cutaway {
  stroke-linecap: round;
  stroke-linejoin: round;

  .tin, .rim, .horn, .wool, .eye, .lamp, .inked { stroke: var(--ink); stroke-width: 2.2 }
  .tin { fill: var(--tin) }
  .rim { fill: #cdd3d6 }
  .shade { fill: #33231c1c }
  .marking { fill: var(--marking) }
  .blush { fill: #f7b1a8 }
  .horn { fill: #f5dc9b }
  .wool, .eye { fill: #fff }
  .ink { fill: var(--ink) }
  .feeler { fill: none; stroke: var(--tin); stroke-width: 4 }
  .lamp { fill: #f08ac8 }

  .hollow { fill: #2a2024; stroke: #aab2b8; stroke-width: 3 }
  .bellows { fill: #8f3b30; stroke: #d9705a; stroke-width: 1.5 }
  .creases { stroke: #5f241f; stroke-width: 1.5 }
  .lead { fill: #93a3b3 }
  .gleam { fill: #d5dfe8 }
  .leak { fill: #2a2024 }
  .plate { stroke: #aab2b8; stroke-width: 4; stroke-linecap: butt }
  .reed { stroke: var(--brass); stroke-width: 3 }
  .rivet { fill: #fff0c2 }
  .reed-blur { fill: var(--brass); opacity: 0 }
  .air { fill: none; stroke: #c9f3ff; stroke-width: 2.5; stroke-dasharray: 3 9; opacity: 0 }
}

.mouth { fill: #4a1418 }

.cutaway.sounding {
  .air { opacity: 0.9 }
  .reed-blur { opacity: 0.4 }
  .lamp { fill: #fff36b }

  @media (prefers-reduced-motion: no-preference) {
    .reed { animation: flutter 45ms linear infinite alternate }
  }
}

@keyframes flutter {
  from { rotate: -5deg }
  to { rotate: 5deg }
}
