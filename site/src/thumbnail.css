.thumbnail { display: block; width: 100%; height: 100% }
rect { fill: #ffffff0d }
rect.on { fill: var(--pixel, var(--gold)) }
