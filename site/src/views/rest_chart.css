.chart { overflow-x: auto }
svg { display: block; width: 100%; min-width: 780px; max-width: none }
text { fill: var(--faint); font-size: 11px }
.hour { text-anchor: middle }
.name { fill: var(--ink); font-size: 12px; font-weight: 600 }
.track { fill: #1d2a49 }
.grid { stroke: var(--line) }
.now { stroke: var(--chosen); stroke-width: 1.5 }
.block rect { fill: var(--safe); stroke: var(--panel) }
.block.overflow rect { fill: var(--trouble) }
.block text { fill: var(--night); font-size: 10px; font-weight: 700 }
