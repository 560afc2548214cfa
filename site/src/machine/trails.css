.preview, .sparks { pointer-events: none }
.edge, .hop, .spark { fill: none; stroke-linecap: round; stroke-linejoin: round }
.edge { stroke: #2a0d05; stroke-width: 12 }
.hop { stroke: var(--spark); stroke-width: 7 }
.tip { fill: var(--spark); stroke: #2a0d05; stroke-width: 2.5; stroke-linejoin: round }
.ring { fill: none; stroke: var(--spark); stroke-width: 7 }

.worth rect { fill: var(--spark); stroke: #2a0d05; stroke-width: 2.5 }
.worth text { fill: #2a0d05; font: 700 22px var(--digits); text-anchor: middle; dominant-baseline: central }

.spark {
  --time: 0.12s;
  stroke: #fff6df;
  stroke-width: 11;
  stroke-dasharray: 1 2;
  filter: drop-shadow(0 0 8px var(--spark));
  animation: run var(--time) linear, fade 0.35s var(--time) forwards;
}

.spark.piped { --time: 0.34s }

.sparks .ring {
  stroke: #fff6df;
  transform-box: fill-box;
  transform-origin: center;
  animation: burst 0.45s ease-out forwards;
}

.beacon .ring { stroke: #7dffc9; stroke-width: 9; animation: beckon 0.6s infinite alternate }
.loop { fill: none; stroke: #ff4d5e; stroke-width: 12; stroke-linecap: round; animation: beckon 0.4s 6 alternate }

@keyframes beckon { to { opacity: 0.35 } }
@keyframes run { from { stroke-dashoffset: 1 } }
@keyframes fade { to { stroke: var(--spark); opacity: 0 } }
@keyframes burst { to { transform: scale(1.6); opacity: 0 } }
