.road { overflow-x: auto }
svg { display: block; width: 100%; max-width: none }
text { fill: var(--ink); font-size: 11px; text-anchor: middle }

.asphalt { fill: #192238 }
.post { stroke: #36456a }
.post.finish { stroke: var(--ink); stroke-width: 4; stroke-dasharray: 4 }
.town { font-size: 10.5px; font-weight: 600 }
.caption, .lane-number { fill: var(--faint) }

.canopy { fill: #d9c58a }
.canopy.full { fill: var(--trouble) }
.bay { fill: #0a1020; stroke: #55668f }
.bay.taken { fill: var(--safe); stroke: var(--safe) }
.overflow-count { fill: var(--trouble); font-weight: 700 }

.lane { cursor: pointer; outline: none }
.strip { fill: transparent }
.lane:hover .strip { fill: #ffffff0d }
.lane.selected .strip { fill: #f7c94824 }
.lane:focus-visible .strip { stroke: var(--chosen) }
.selected .lane-number { fill: var(--chosen); font-weight: 700 }
.marking { stroke: #2a3655; stroke-dasharray: 10 12 }
.rest.in_bay { fill: var(--safe) }
.rest.overflow { fill: #192238; stroke: var(--trouble); stroke-width: 2.5 }
.call { fill: var(--pickup) }
.offered { fill: none; stroke: var(--pickup); stroke-width: 2 }
.arrival { fill: var(--safe); font-size: 11.5px; text-anchor: start }
.arrival.late { fill: var(--trouble) }

.coach { --paint: var(--ink); transition: translate 0.12s linear }
.selected .coach:is(.driving, .waiting, .arrived) { --paint: var(--chosen) }
.coach.resting { --paint: var(--safe) }
.coach.overflowing { --paint: var(--trouble) }
.coach.held { --paint: var(--tight) }
.coach.boarding { --paint: var(--pickup) }
.coach.broken { --paint: #52202d }
.coach.broken .body { stroke: var(--trouble); animation: hazard 1s steps(2) infinite }
.body { fill: var(--paint) }
.beam { fill: none }
.driving .beam { fill: #fff3b026 }
.windows { stroke: #1c2b52; stroke-width: 4; stroke-dasharray: 4 1 }
.wheels { stroke: #050912; stroke-width: 4; stroke-linecap: round }
.coach text { fill: var(--night); font-size: 15px; font-weight: 700 }
.coach.broken text { fill: var(--ink) }

.deadlines { fill: var(--chosen); text-anchor: start }
.leave-by { font-size: 15px; font-weight: 700 }
.leave-by.unsafe { fill: var(--tight) }

.legend { display: flex; flex-wrap: wrap; gap: 2px 20px; margin: 0; padding: 6px 16px; border-top: 1px solid var(--line); color: var(--faint); font-size: 12px }
.legend li { display: flex; align-items: center; gap: 6px; margin: 0 }
i { width: 10px; height: 10px; border-radius: 50% }
i.in_bay { background: var(--safe) }
i.overflow { border: 2.5px solid var(--trouble) }
i.boarding { border-radius: 0; background: var(--pickup); rotate: 45deg; scale: 0.85 }

@keyframes hazard { to { stroke: var(--chosen) } }

@media (prefers-reduced-motion: reduce) {
  .coach { transition: none }
  .coach.broken .body { animation: none }
}
