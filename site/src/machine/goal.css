rect { fill: var(--well); stroke: #a8843a; stroke-width: 2 }
text { fill: var(--gold); font: 700 29px var(--digits); text-anchor: middle; dominant-baseline: central }

.met rect { fill: #1f5a46; stroke: #1f5a46 }
.met text { fill: var(--met) }
.check { fill: none; stroke: var(--met); stroke-width: 4; stroke-linecap: round; stroke-linejoin: round }
