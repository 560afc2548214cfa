.key { fill: transparent; cursor: pointer; outline: none; -webkit-tap-highlight-color: transparent }
.key:focus-visible { stroke: var(--ink); stroke-width: 4 }
