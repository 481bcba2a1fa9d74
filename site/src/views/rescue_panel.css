section { --gap: 8px }
.urgent { border-color: var(--trouble) }
h2 { font-size: 17px }
ul { margin: 0; padding: 0; list-style: none }
li { margin: 0; padding: 6px 0; border-top: 1px solid var(--line) }
.families { color: var(--faint); font-size: 12px; overflow-wrap: anywhere }
