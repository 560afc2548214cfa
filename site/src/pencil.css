.mark { fill: none; stroke: #fff; stroke-width: 4.5 }
.edge { stroke: var(--well); stroke-width: 10 }
