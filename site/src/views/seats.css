figure { margin: 0 }
figcaption { margin-top: 4px; color: var(--faint) }
svg { display: block; width: 100%; max-width: 380px }
.hull { fill: var(--night); stroke: #46567e; stroke-width: 1.5 }
.seat.spare { fill: transparent; stroke: #46567e }
.seat.kept { fill: transparent; stroke: var(--pickup); stroke-width: 2; stroke-dasharray: 3 2 }
.seat.rescued { stroke: var(--pickup); stroke-width: 2.5 }
