section { --gap: 12px }
h2 { display: flex; align-items: baseline; justify-content: space-between; color: var(--chosen); font-size: 19px }
small { font-size: 13px; font-weight: 400 }
button { flex: 1; padding-inline: 8px }
.gauge { height: 6px; margin-top: 4px; overflow: hidden; border-radius: 3px; background: var(--line) }
.gauge div { height: 100%; background: var(--safe) }
.gauge.due div { background: var(--tight) }
