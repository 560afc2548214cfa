.machine {
  display: block;
  width: 100%;
  max-height: max(20rem, 100dvh - 14rem);
  padding: 0.5rem 0;
  border: 1px solid var(--seam);
  border-radius: 1.25rem;
  background: linear-gradient(#1a2d30, var(--case));
  box-shadow: inset 0 1px #ffffff14, 0 1.25rem 2.5rem #0006;
  touch-action: pinch-zoom;
  user-select: none;
  -webkit-user-select: none;
}

.casing, .pipe { fill: none; stroke-linejoin: round }
.casing { stroke: var(--well); stroke-width: 13 }
.pipe { stroke: #52c7a0; stroke-width: 7 }
.pipe-1 { stroke: #b79cf2 }
.pipe-2 { stroke: #ee8fb4 }

.drain { fill: var(--well); stroke: #678386; stroke-width: 2.5; stroke-linecap: round }

.margin { fill: #7d9799; font: 26px var(--digits); text-anchor: middle }
.margin.ahead { fill: var(--ink); font-size: 32px; font-weight: 700 }
.margin text { dominant-baseline: central; animation: changed 0.9s }

@keyframes changed { from, 40% { fill: var(--spark) } }
