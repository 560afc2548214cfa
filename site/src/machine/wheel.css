.wheel { --face: var(--well); --mark: #5d787b; --bend: #d5e4e0 }
.wheel.wanted { --face: #221d0f; --mark: #c9a04a }
.wheel.lit { --face: var(--gold); --mark: #33230a; --bend: #33230a }
.wheel.stray { --face: var(--stray); --mark: #10232b; --bend: #10232b }

.face, .hub { fill: var(--face); transition: fill 0.18s }
.wanted .face { stroke: var(--gold); stroke-width: 3.5; stroke-dasharray: 10 8 }
.wanted.lit .face { stroke: #fff0c4; stroke-dasharray: none }

.bend { stroke: var(--bend); stroke-width: 9; stroke-linecap: round }
.hub { stroke: var(--bend); stroke-width: 2.5 }

.digits {
  fill: var(--mark);
  font: 700 38px var(--digits);
  text-anchor: middle;
  animation: roll 0.28s cubic-bezier(0.3, 1.35, 0.6, 1);
}

.digits text { dominant-baseline: central }
.hub + svg .digits { font-size: 26px }

.glass { fill: #bfefff26; stroke: #bfefffb0; stroke-width: 2 }
.glint { stroke: #ffffffb8; stroke-width: 3; stroke-linecap: round }

:global(.solved) .wheel.lit { animation: cheer 0.7s ease-in-out }
:global(.solved) .wheel:not(.lit) { opacity: 0.35; transition: opacity 0.8s }

@keyframes cheer { 40% { translate: 0 -16px; filter: brightness(1.35) } }
@keyframes roll { from { transform: translateY(78px) } }
